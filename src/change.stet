// A change to the schedule, which is a booking, an extension or the cancellation of some jobs.
import time { YearMonth }
import ./maintenance { Maintenance }
import ./spans { cover, Span }

// The components that one job takes out of service. A job's partners are outside its scope, so two
// scopes can't be joined without losing some.
pub type Scope = List<Text>

pub data Change {
  // What changes: nothing but these components, and those only during these windows.
  components: Scope,
  windows: List<Span>,
  // Whose failing partners it has to allow for: its own, and for a cancellation those of each job
  // that's left in its windows.
  counts_partners_of: List<Scope>,
} where counts_partners_of.has(components)

// A booking or an extension, which adds this window of the job to the schedule.
pub fn Change.adding(job: Maintenance, window: Span) -> Change {
  Change { components: job.components, windows: [window], counts_partners_of: [job.components] }
}

// Several jobs are taken as one, so a component of one is never the partner of another. This counts
// no other job's partners yet.
pub fn Change.canceling(jobs: [Maintenance]) -> Change {
  claim every component: Text {
    result.components.has(component) == any job in jobs { job.components.has(component) }
  }

  claim every window: Span {
    result.windows.has(window) == any job in jobs { job.work() == window }
  }

  components = Set.of(jobs.flat_map(job => job.components)).keys()
  windows = Set.of(jobs.map(job => job.work())).keys()
  Change { components, windows, counts_partners_of: [components] }
}

pub spec fn Change.takes(self, component: Text, second: Int) -> Bool {
  @components.has(component) and cover(@windows, second)
}

pub spec fn Change.is_ahead_of(self, now: Int) -> Bool {
  every window in @windows { now <= window.start }
}

pub fn Change.months(self) -> List<YearMonth> {
  claim every second: Int, month: YearMonth {
    if cover(@windows, second) and spans.is_in_month(second, month) { result.has(month) }
  }

  Set.of(@windows.flat_map(window => spans.months_of(window))).keys()
}
