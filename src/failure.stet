// A report that a component failed, wholly or in part.
import ./downtime { is_out, Outage }
import ./spans { end_of_time, Second, Span }

pub type LostPercent = Int where 1 <= it <= 100

// A monitor whose clock isn't set would otherwise earn its customers every fee since 1970.
pub const max_monitor_age_seconds = 7 * 86_400

// A false alarm is retracted and not removed, so that it stays on record who waived it.
pub data Failure {
  component: Text,
  percent: LostPercent,
  started_at: Second,
  ended_at: Second?,
  reported_by: Text,
  ended_by: Text? = none,  // This is also none for an end that an earlier version saved.
  retracted_by: Text? = none,
}

pub fn Failure.is_open(self) -> Bool { @ended_at is none and @retracted_by is none }

// When the report may count. One that's open may go on for good, and a false alarm takes no time.
pub fn Failure.span(self) -> Span {
  end = if @retracted_by is none { @ended_at else end_of_time } else { @started_at }
  Span { start: @started_at, end }
}

// A report can be ended once and retracted once, and can't change in any other way.
pub fn Failure.may_become(self, next: Failure) -> Bool {
  next == Failure {
    ..self,
    ended_at: @ended_at else next.ended_at,
    ended_by: if @ended_at is none { next.ended_by } else { @ended_by },
    retracted_by: @retracted_by else next.retracted_by,
  }
}

// Whether the report takes at least this percentage of the component at this second.
pub spec fn Failure.takes(
  self,
  component: Text,
  second: Int,
  percent: Int,
  open_until: Int,
) -> Bool {
  @component == component
    and @retracted_by is none
    and @started_at <= second < (@ended_at else open_until)
    and @percent >= percent
}

// A failure that hasn't ended counts up to `open_until`.
pub fn outages(failures: [Failure], open_until: Second) -> List<Outage> {
  claim every component: Text, second: Int, percent: Int {
    is_out(result, component, second, percent)
      == any failure in failures { failure.takes(component, second, percent, open_until) }
  }

  failures.filter_map(failure => {
    if failure.retracted_by is not none { return none }
    span = Span { start: failure.started_at, end: failure.ended_at else open_until }
    Outage { component: failure.component, span, percent: failure.percent }
  })
}
