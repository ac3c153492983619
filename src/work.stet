// The work that a change adds to the schedule, or takes out of it.
import time { YearMonth }
import ./maintenance { Maintenance }
import ./spans { cover, Span }

// It changes nothing but these components, and those only during these windows.
pub data Work { components: List<Text>, windows: List<Span> }

// Several jobs are taken as one, so a component of one is never the partner of another.
pub fn Work.of(jobs: [Maintenance]) -> Work {
  claim every component: Text {
    result.components.has(component) == any job in jobs { job.components.has(component) }
  }

  claim every window: Span {
    result.windows.has(window) == any job in jobs { job.work() == window }
  }

  Work {
    components: Set.of(jobs.flat_map(job => job.components)).keys(),
    windows: Set.of(jobs.map(job => job.work())).keys(),
  }
}

pub spec fn Work.takes(self, component: Text, second: Int) -> Bool {
  @components.has(component) and cover(@windows, second)
}

pub fn Work.months(self) -> List<YearMonth> {
  claim every second: Int, month: YearMonth {
    if cover(@windows, second) and spans.is_in_month(second, month) { result.has(month) }
  }

  Set.of(@windows.flat_map(window => spans.months_of(window))).keys()
}
