// Announced work that takes components out of service, and how much of it is excused.
import server/store
import ./customer { NoticeHours }
import ./downtime { is_out, Outage }
import ./spans { Second, Span }

// An end that an earlier version saved doesn't say who recorded it, or when.
pub data RecordedEnd { ended_at: Second, ended_by: Text?, recorded_at: Second? }

// The work is taken to fill its window, unless an engineer says that it ended early or late. The
// `last` end holds, and those that it `corrected` are kept, oldest first.
pub type Outcome = as_announced | ended(last: RecordedEnd, corrected: List<RecordedEnd>) | canceled

// Customers learned at `announced_at` that the window would go on past `previous_end`.
pub data Extension { previous_end: Second, announced_at: Second }

// The window includes all of the `extensions`, which are kept oldest first.
pub data Maintenance {
  components: List<Text>,
  description: Text = "",
  window: Span,
  announced_at: Second,
  announced_by: Text = "",
  outcome: Outcome = :as_announced,
  extensions: List<Extension> = [],
}

pub fn Maintenance.recorded_ends(self) -> List<RecordedEnd> {
  if @outcome is :ended(last, corrected) { corrected + [last] } else { [] }
}

pub fn Maintenance.original_end(self) -> Second {
  @extensions.first()?.previous_end else @window.end
}

// When the components are out of service.
pub fn Maintenance.work(self) -> Span {
  end = match @outcome {
    :as_announced => @window.end
    :ended(last, _) => last.ended_at
    :canceled => @window.start
  }

  Span { start: @window.start, end }
}

pub spec fn Maintenance.is_under_way(self, second: Int) -> Bool {
  second >= @window.start and match @outcome {
    :as_announced => second < @window.end
    :ended(last, _) => second < last.ended_at
    :canceled => false
  }
}

pub spec fn Maintenance.is_excused(self, second: Int, notice_hours: Int) -> Bool {
  @is_under_way(second)
    and @window.covers(second)
    and second - @announced_at >= notice_hours * 3_600
    and every extension in @extensions {
      second < extension.previous_end or second - extension.announced_at >= notice_hours * 3_600
    }
}

fn Maintenance.excused(self, notice_hours: NoticeHours) -> List<Span> {
  claim every second: Int {
    result.any(span => span.covers(second)) == @is_excused(second, notice_hours)
  }

  late = @extensions.map(extension => Span {
    start: extension.previous_end,
    end: @notice_served(extension.announced_at, notice_hours),
  })

  noticed = Span { start: @notice_served(@announced_at, notice_hours), end: @window.end }
  @work().overlap(noticed).without(late)
}

// When the customer has had their notice of an announcement, or else the end of the window.
fn Maintenance.notice_served(self, announced_at: Second, notice_hours: NoticeHours) -> Second {
  min(announced_at + notice_hours * 3_600, @window.end)
}

fn Maintenance.outages_during(self, span: Span) -> List<Outage> {
  claim every component: Text, second: Int, percent: Int {
    is_out(result, component, second, percent)
      == (@components.has(component) and span.covers(second) and percent <= 100)
  }

  @components.map(component => Outage { component, span, percent: 100 })
}

pub fn outages(schedule: [Maintenance]) -> List<Outage> {
  claim every component: Text, second: Int {
    every percent in 1..=100 {
      is_out(result, component, second, percent)
        == any job in schedule { job.components.has(component) and job.is_under_way(second) }
    }
  }

  schedule.flat_map(job => job.outages_during(job.work()))
}

// The parts of those outages that are excused, for a customer who is promised this much notice.
pub fn excuses(schedule: [Maintenance], notice_hours: NoticeHours) -> List<Outage> {
  claim every component: Text, second: Int {
    is_out(result, component, second, 1) == any job in schedule {
      job.components.has(component) and job.is_excused(second, notice_hours)
    }
  }

  schedule.flat_map(job => job.excused(notice_hours).flat_map(span => job.outages_during(span)))
}

// Work can be canceled until its window begins. After that its end can be recorded, and corrected.
// Work that has ended has begun, even if the clock has since been set back.
pub fn Maintenance.may_become(self, outcome: Outcome, now: Second) -> Bool {
  match outcome {
    :as_announced => false
    :canceled => now < @window.start and @outcome is not :ended(_, _)
    :ended(last, _) => @outcome is not :canceled and @window.start <= last.ended_at <= now
  }
}

pub fn Maintenance.is_finished(self, now: Second) -> Bool {
  @outcome is not :as_announced or now >= @window.end
}

pub fn Maintenance.extended(self, end: Second, now: Second) -> Maintenance {
  claim result.original_end() == @original_end()

  // Nobody loses their notice of the added time, and the time before it is excused as it was.
  claim every second: Int, notice_hours: Int {
    if second < min(@window.end, end) {
      result.is_excused(second, notice_hours) == @is_excused(second, notice_hours)
    } else {
      not result.is_excused(second, notice_hours) or second - now >= notice_hours * 3_600
    }
  }

  Maintenance {
    ..self,
    window: Span { start: @window.start, end },
    extensions: @extensions + [Extension { previous_end: @window.end, announced_at: now }],
  }
}

// The first version saved only the time of a job's last end.
type OutcomeV1 = as_announced | ended(Second) | canceled

data MaintenanceV1 {
  components: List<Text>,
  description: Text = "",
  window: Span,
  announced_at: Second,
  announced_by: Text = "",
  outcome: OutcomeV1 = :as_announced,
}

pub MaintenanceV1 is store.Row

pub Maintenance is store.Row {
  version = 2
  fn upgrade(take old: MaintenanceV1) -> Maintenance {
    Maintenance {
      components: old.components,
      description: old.description,
      window: old.window,
      announced_at: old.announced_at,
      announced_by: old.announced_by,
      outcome: match old.outcome {
        :as_announced => :as_announced
        :ended(ended_at) => :ended(RecordedEnd { ended_at, ended_by: none, recorded_at: none }, [])
        :canceled => :canceled
      },
    }
  }
}
