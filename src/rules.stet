// The conditions of the rules that `State.rules` lists, in the same order. `all_changes` gives each
// row that changed, as it was and as it is, with none for one that's new or removed.
import time
import ./access
import ./failure { max_monitor_age_seconds }
import ./maintenance { Extension, Maintenance }
import ./spans { Second, Span, start_of_time }
import ./state { State }

// What one request did to the stored data, and who sent it.
pub data Write { before: read State, after: read State, user_id: Text, role: Int, now: Second }

pub fn Write.keeps_components(self) -> Bool {
  @after.components.all_changes(@before.components, (_, _, row) => row is not none)
}

// This is `inline` because the prover finds its proof only then.
pub inline fn Write.keeps_past_needs(self) -> Bool {
  past = Span { start: start_of_time, end: @now }
  @after.plans.all_changes(@before.plans, (_, was, row) => {
    was is none or was?.needs_during(past) == row?.needs_during(past)
  })
}

pub fn Write.keeps_reports(self) -> Bool {
  @after.failures.all_changes(@before.failures, (_, was, row) => {
    earlier = was else return true
    row is some(later) and earlier.may_become(later)
  })
}

pub fn Write.has_recent_reports(self) -> Bool {
  @after.failures.all_changes(@before.failures, (_, was, row) => {
    report = row else return true
    was is not none
      or not access.is_monitor(@role)
      or @now - report.started_at <= max_monitor_age_seconds
  })
}

pub fn Write.signs_failure_ends(self) -> Bool {
  @after.failures.all_changes(@before.failures, (_, was, row) => {
    later = row else return false
    if was is some(earlier) and earlier.ended_at is not none { return true }
    if later.ended_at is none {
      later.ended_by == was?.ended_by
    } else {
      later.ended_by == @user_id
    }
  })
}

pub fn Write.keeps_jobs(self) -> Bool {
  @after.maintenance.all_changes(@before.maintenance, (_, _, row) => row is not none)
}

pub fn Write.announces_now(self) -> Bool {
  @after.maintenance.all_changes(@before.maintenance, (_, was, row) => {
    (none, some(job)) = (was, row) else return true
    job.announced_at == @now and job.window.start >= @now and job.extensions.is_empty()
  })
}

pub fn Write.keeps_announcements(self) -> Bool {
  @after.maintenance.all_changes(@before.maintenance, (_, was, row) => {
    (some(earlier), some(later)) = (was, row) else return true
    later == Maintenance { ..earlier, outcome: later.outcome } or is_extension(earlier, later, @now)
  })
}

// Whether work that isn't over has only been given a later end, which is on record as announced
// now.
fn is_extension(earlier: Maintenance, later: Maintenance, now: Second) -> Bool {
  extension = Extension { previous_end: earlier.window.end, announced_at: now }
  earlier.outcome is :as_announced
    and now < earlier.window.end < later.window.end
    and later.window.start == earlier.window.start
    and later == Maintenance {
      ..earlier,
      window: later.window,
      extensions: earlier.extensions + [extension],
    }
}

// A job is canceled only before it begins, and ends between its start and now.
pub fn Write.has_timely_outcomes(self) -> Bool {
  @after.maintenance.all_changes(@before.maintenance, (_, was, row) => {
    (some(earlier), some(later)) = (was, row) else return true
    later.outcome == earlier.outcome or earlier.may_become(later.outcome, @now)
  })
}

pub fn Write.keeps_job_ends(self) -> Bool {
  @after.maintenance.all_changes(@before.maintenance, (_, was, row) => {
    later = row else return false
    ends = was?.recorded_ends() else []
    :ended(last, corrected) = later.outcome else return ends.is_empty()
    later.outcome == was?.outcome
      or (corrected == ends and last.ended_by == @user_id and last.recorded_at == @now)
  })
}

pub fn Write.keeps_notes(self) -> Bool { @after.notes.all_old_rows(@before.notes, _ => false) }

// Keys can't repeat, so the new notes have all the numbers in this range.
pub fn Write.numbers_notes_in_turn(self) -> Bool {
  @after.notes.all_changes(@before.notes, (number, was, _) => {
    was is not none or @before.notes.size() < number <= @after.notes.size()
  })
}

pub fn Write.signs_notes(self) -> Bool {
  @after.notes.all_changes(@before.notes, (_, _, row) => {
    note = row else return true
    note.issued_by == @user_id and note.issued_at == @now
  })
}

pub fn Write.keeps_settled_months(self) -> Bool {
  @after.settled.all_changes(@before.settled, (_, _, row) => row is not none)
}

// An admin is let off, so that a mistake in a customer's terms can be put right.
pub fn Write.keeps_promises(self) -> Bool {
  @after.customers.all_changes(@before.customers, (_, was, row) => {
    earlier = was else return true
    later = row else return false
    earlier.keeps_past(later, time.date(Moment.from_seconds(@now)))
      or access.may_act_as(:admin, @role)
  })
}
