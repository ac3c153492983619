// What it means for a change to the schedule to fit everyone's allowance, in terms of the saved
// data before and after it. budget.stet is proved against this, and none of it is built.
import time { YearMonth }
import ./account { Account }
import ./change { Change, Scope }
import ./downtime { Outage }
import ./facts { saved_jobs, saved_needs, saved_reports }
import ./maintenance { Maintenance }
import ./plan { is_needed }
import ./spans { cover, end_of_time, Span }
import ./state { State }

// Whether each job that a write announces, extends or cancels keeps the allowances. A booking has
// to allow for its own partners, an extension for those that it has in the added time, and a
// cancellation also for those of the work that's left in its windows. Recording a job's real end is
// let through, whatever it costs.
pub spec fn is_checked(before: State, after: State, now: Int) -> Bool {
  every id: Text {
    match (before.maintenance.row(id), after.maintenance.row(id)) {
      (none, some(job)) => addition_fits(before, after, job, job.work(), now)
      (some(job), some(later)) if later.window != job.window => {
        added = Span { start: job.window.end, end: later.window.end }
        addition_fits(before, after, job, added, now)
      }
      else => canceled(before, after, id) is none or cancellation_fits(before, after, now)
    }
  }
}

// Time that's added to the schedule has to allow for the partners of its own job alone.
spec fn addition_fits(
  before: State,
  after: State,
  job: Maintenance,
  added: Span,
  now: Int,
) -> Bool {
  change = Change {
    components: job.components,
    windows: [added],
    counts_partners_of: [job.components],
  }

  keeps_allowances(before, after, change, now)
}

// The job as it was, if the write does anything to it but extend it or record its end.
pub spec fn canceled(before: State, after: State, id: Text) -> Maintenance? {
  (job, later) = (try before.maintenance.row(id), try after.maintenance.row(id))
  if later != job and later.window == job.window and later.outcome is not :ended(_, _) {
    job
  } else {
    none
  }
}

// All the jobs that a write cancels are judged as one change, which has all of their components and
// windows. Like any Change, it counts its own partners.
pub spec fn cancellation_fits(before: State, after: State, now: Int) -> Bool {
  any change: Change {
    is_all_that_is_canceled(change, before, after)
      and has_jobs_left(change.counts_partners_of, after, change.windows)
      and keeps_allowances(before, after, change, now)
  }
}

pub spec fn is_all_that_is_canceled(change: Change, before: State, after: State) -> Bool {
  (every component: Text {
    change.components.has(component) == any id: Text {
      canceled(before, after, id) is some(job) and job.components.has(component)
    }
  })
    and every window: Span {
      change.windows.has(window) == any id: Text {
        canceled(before, after, id) is some(job) and job.work() == window
      }
    }
}

// Whether the list has the scope of every job that shares a second with the windows. It may have
// more, since that only asks more of a change (`fewer_partners_fit`).
pub spec fn has_jobs_left(scopes: [Scope], state: State, windows: [Span]) -> Bool {
  every job in saved_jobs(state) {
    every second: Int {
      if job.is_under_way(second) and cover(windows, second) { scopes.has(job.components) }
    }
  }
}

// No customer is overspent in any month, whichever open failures of the change's partners go on.
pub spec fn keeps_allowances(before: State, after: State, change: Change, now: Int) -> Bool {
  every account: Account, lasting: List<Outage> {
    if account.is_in(before) and may_last(lasting, before, account.month, change, now) {
      fits(account, before, after, now, lasting)
    }
  }
}

// Whether there's no reason to refuse: everyone fits, and none of the change's partners is failing.
pub spec fn plainly_fits(before: State, after: State, change: Change, now: Int) -> Bool {
  (every account: Account {
    if account.is_in(before) { fits(account, before, after, now, []) }
  }) and every month: YearMonth { not has_failing_partner(before, month, change) }
}

pub spec fn has_failing_partner(state: State, month: YearMonth, change: Change) -> Bool {
  any report in saved_reports(state) {
    report.ended_at is none
      and report.retracted_by is none
      and is_partner(report.component, state, month, change)
  }
}

// The month's downtime stays within the allowance, or else gets no worse.
pub spec fn fits(
  account: Account,
  before: State,
  after: State,
  now: Int,
  lasting: [Outage],
) -> Bool {
  account.downtime(after, now, lasting, end_of_time) <= max(
    account.terms.allowance_minutes * 60_00,
    account.downtime(before, now, lasting, end_of_time),
  )
}

pub spec fn may_last(
  lasting: [Outage],
  state: State,
  month: YearMonth,
  change: Change,
  now: Int,
) -> Bool {
  every outage in lasting { is_risk(outage, state, month, change, now) }
}

// Whether this is an open failure of one of the change's partners, going on for good.
pub spec fn is_risk(
  outage: Outage,
  state: State,
  month: YearMonth,
  change: Change,
  now: Int,
) -> Bool {
  outage.span.start == now
    and outage.span.end == end_of_time
    and is_partner(outage.component, state, month, change)
    and any report in saved_reports(state) {
      report.component == outage.component
        and report.percent == outage.percent
        and report.started_at <= now
        and report.ended_at is none
        and report.retracted_by is none
    }
}

pub spec fn is_partner(component: Text, state: State, month: YearMonth, change: Change) -> Bool {
  any account: Account, group: List<Text>, second: Int {
    account.month == month
      and account.is_in(state)
      and spans.is_in_month(second, month)
      and cover(change.windows, second)
      and is_needed(saved_needs(state, account.terms.plan), group, second)
      and stands_in(component, group, change.counts_partners_of)
  }
}

// Whether it's in the group, and one of the scopes has another member but not this one.
pub spec fn stands_in(component: Text, group: List<Text>, scopes: [Scope]) -> Bool {
  group.has(component)
    and any scope in scopes { works_on(scope, group) and not scope.has(component) }
}

pub spec fn works_on(scope: Scope, group: List<Text>) -> Bool {
  any member in group { scope.has(member) }
}

// Whether the plan needs the group at this second of the windows, and a job whose partners count
// works on it.
pub spec fn touch(
  change: Change,
  state: State,
  plan: Text,
  group: List<Text>,
  second: Int,
) -> Bool {
  cover(change.windows, second)
    and is_needed(saved_needs(state, plan), group, second)
    and any scope in change.counts_partners_of { works_on(scope, group) }
}

// Whether the change is all that the states differ in.
pub spec fn differ_by(change: Change, before: State, after: State) -> Bool {
  identical(after.customers, before.customers)
    and identical(after.plans, before.plans)
    and identical(after.failures, before.failures)
    and every component: Text, second: Int {
      change.takes(component, second)
        or facts.agree_on(saved_jobs(before), saved_jobs(after), component, second)
    }
}

// Whether the change touches the account's plan in the account's month.
pub spec fn is_exposed(account: Account, state: State, change: Change) -> Bool {
  any group: List<Text>, second: Int {
    spans.is_in_month(second, account.month)
      and touch(change, state, account.terms.plan, group, second)
  }
}

// So only the exposed accounts need a forecast.
pub proof fn others_fit(
  account: Account,
  before: State,
  after: State,
  change: Change,
  now: Int,
  lasting: [Outage],
) {
  require differ_by(change, before, after) and account.is_in(before)
  claim is_exposed(account, before, change) or fits(account, before, after, now, lasting)

  if not is_exposed(account, before, change) {
    (was, planned) = (facts.saved(before, now, lasting), facts.saved(after, now, lasting))
    (needs, notice) = (saved_needs(before, account.terms.plan), account.terms.notice_hours)
    prove every component: Text, second: Int, percent: Int {
      if not change.takes(component, second) {
        planned.is_down(component, second, percent) == was.is_down(component, second, percent)
          and planned.is_excused(notice, component, second)
            == was.is_excused(notice, component, second)
      }
    }

    planned.charge_no_more(needs, was, needs, notice, account.served.start, account.served.end)
  }
}

// A change that fits still does if fewer jobs' partners count.
pub proof fn fewer_partners_fit(
  before: State,
  after: State,
  fewer: Change,
  more: Change,
  now: Int,
) {
  require fewer.windows == more.windows
  require every scope in fewer.counts_partners_of { more.counts_partners_of.has(scope) }
  claim if keeps_allowances(before, after, more, now) {
    keeps_allowances(before, after, fewer, now)
  }

  prove every component: Text, month: YearMonth {
    if is_partner(component, before, month, fewer) { is_partner(component, before, month, more) }
  }
}
