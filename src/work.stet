// The work that a change adds to the schedule, or takes out of it.
import time { YearMonth }
import ./spans { cover, Span }

// It changes nothing but these components, and those only during these windows.
pub data Work { components: List<Text>, windows: List<Span> }

pub spec fn Work.takes(self, component: Text, second: Int) -> Bool {
  @components.has(component) and cover(@windows, second)
}

pub fn Work.months(self) -> List<YearMonth> {
  claim every second: Int, month: YearMonth {
    if cover(@windows, second) and spans.is_in_month(second, month) { result.has(month) }
  }

  Set.of(@windows.flat_map(window => spans.months_of(window))).keys()
}
