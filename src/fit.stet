// What it means for a change to the schedule to fit everyone's allowance, in terms of the saved
// data before and after it. budget.stet is proved against this, and none of it is built.
import time { YearMonth }
import ./account { Account }
import ./downtime { Outage }
import ./facts { saved_jobs, saved_needs, saved_reports }
import ./maintenance { Maintenance }
import ./plan { is_needed }
import ./spans { cover, end_of_time, Span }
import ./state { State }
import ./work { Work }

// Whether each job that a change announces, extends or cancels keeps the allowances. A booking has
// to allow for its own partners, an extension for those that it has in the added time, and a
// cancellation also for those of the work that's left in its windows. Recording a job's real end is
// let through, whatever it costs.
pub spec fn is_checked(before: State, after: State, now: Int) -> Bool {
  every id: Text {
    match (before.maintenance.row(id), after.maintenance.row(id)) {
      (none, some(job)) => keeps_allowances(before, after, [job.components], [job.work()], now)
      (some(job), some(later)) if later.window != job.window => {
        added = Span { start: job.window.end, end: later.window.end }
        keeps_allowances(before, after, [job.components], [added], now)
      }
      else => canceled(before, after, id) is none or cancellation_fits(before, after, now)
    }
  }
}

// The job as it was, if the change does anything to it but extend it or record its end.
pub spec fn canceled(before: State, after: State, id: Text) -> Maintenance? {
  (job, later) = (try before.maintenance.row(id), try after.maintenance.row(id))
  if later != job and later.window == job.window and later.outcome is not :ended(_, _) {
    job
  } else {
    none
  }
}

// All that a change cancels is judged as one job, which has all of their components and windows.
pub spec fn cancellation_fits(before: State, after: State, now: Int) -> Bool {
  any work: Work {
    is_all_that_is_canceled(work, before, after)
      and keeps_allowances(
        before,
        after,
        [work.components] + jobs_during(after, work.windows),
        work.windows,
        now,
      )
  }
}

pub spec fn is_all_that_is_canceled(work: Work, before: State, after: State) -> Bool {
  (every component: Text {
    work.components.has(component) == any id: Text {
      canceled(before, after, id) is some(job) and job.components.has(component)
    }
  })
    and every window: Span {
      work.windows.has(window) == any id: Text {
        canceled(before, after, id) is some(job) and job.work() == window
      }
    }
}

// The components of each job that shares a second with the windows.
pub spec fn jobs_during(state: State, windows: [Span]) -> [List<Text>] {
  saved_jobs(state)
    .filter(job => any second: Int { job.is_under_way(second) and cover(windows, second) })
    .map(job => job.components)
}

// No customer is overspent in any month, whichever open failures of the jobs' partners go on. From
// here on, a job is just its components.
pub spec fn keeps_allowances(
  before: State,
  after: State,
  jobs: [List<Text>],
  windows: [Span],
  now: Int,
) -> Bool {
  every account: Account, lasting: List<Outage> {
    if account.is_in(before) and may_last(lasting, before, account.month, jobs, windows, now) {
      fits(account, before, after, now, lasting)
    }
  }
}

// Whether there's no reason to refuse: everyone fits, and none of the jobs' partners is failing.
pub spec fn plainly_fits(
  before: State,
  after: State,
  jobs: [List<Text>],
  windows: [Span],
  now: Int,
) -> Bool {
  (every account: Account {
    if account.is_in(before) { fits(account, before, after, now, []) }
  }) and every month: YearMonth { not has_failing_partner(before, month, jobs, windows) }
}

pub spec fn has_failing_partner(
  state: State,
  month: YearMonth,
  jobs: [List<Text>],
  windows: [Span],
) -> Bool {
  any report in saved_reports(state) {
    report.ended_at is none
      and report.retracted_by is none
      and is_partner(report.component, state, month, jobs, windows)
  }
}

// The month's downtime stays within the allowance, or else gets no worse.
pub spec fn fits(
  account: Account,
  before: State,
  after: State,
  now: Int,
  lasting: [Outage],
) -> Bool {
  account.downtime(after, now, lasting, end_of_time) <= max(
    account.terms.allowance_minutes * 60_00,
    account.downtime(before, now, lasting, end_of_time),
  )
}

pub spec fn may_last(
  lasting: [Outage],
  state: State,
  month: YearMonth,
  jobs: [List<Text>],
  windows: [Span],
  now: Int,
) -> Bool {
  every outage in lasting { is_risk(outage, state, month, jobs, windows, now) }
}

// Whether this is an open failure of one of the jobs' partners, going on for good.
pub spec fn is_risk(
  outage: Outage,
  state: State,
  month: YearMonth,
  jobs: [List<Text>],
  windows: [Span],
  now: Int,
) -> Bool {
  outage.span.start == now
    and outage.span.end == end_of_time
    and is_partner(outage.component, state, month, jobs, windows)
    and any report in saved_reports(state) {
      report.component == outage.component
        and report.percent == outage.percent
        and report.started_at <= now
        and report.ended_at is none
        and report.retracted_by is none
    }
}

pub spec fn is_partner(
  component: Text,
  state: State,
  month: YearMonth,
  jobs: [List<Text>],
  windows: [Span],
) -> Bool {
  any account: Account, group: List<Text>, second: Int {
    account.month == month
      and account.is_in(state)
      and spans.is_in_month(second, month)
      and cover(windows, second)
      and is_needed(saved_needs(state, account.terms.plan), group, second)
      and stands_in(component, group, jobs)
  }
}

// Whether it's in the group, and one of the jobs has another member but not this one.
pub spec fn stands_in(component: Text, group: List<Text>, jobs: [List<Text>]) -> Bool {
  group.has(component) and any job in jobs { works_on(job, group) and not job.has(component) }
}

pub spec fn works_on(job: List<Text>, group: List<Text>) -> Bool {
  any member in group { job.has(member) }
}

// Whether the plan needs the group at this second of the windows, and one of the jobs works on it.
pub spec fn touch(
  jobs: [List<Text>],
  windows: [Span],
  state: State,
  plan: Text,
  group: List<Text>,
  second: Int,
) -> Bool {
  cover(windows, second)
    and is_needed(saved_needs(state, plan), group, second)
    and any job in jobs { works_on(job, group) }
}

// Whether the work is all that the states differ in.
pub spec fn differ_by(work: Work, before: State, after: State) -> Bool {
  identical(after.customers, before.customers)
    and identical(after.plans, before.plans)
    and identical(after.failures, before.failures)
    and every component: Text, second: Int {
      work.takes(component, second)
        or facts.agree_on(saved_jobs(before), saved_jobs(after), component, second)
    }
}

// Whether the jobs touch the account's plan in the account's month.
pub spec fn is_exposed(
  account: Account,
  state: State,
  jobs: [List<Text>],
  windows: [Span],
) -> Bool {
  any group: List<Text>, second: Int {
    spans.is_in_month(second, account.month)
      and touch(jobs, windows, state, account.terms.plan, group, second)
  }
}

// So only the exposed accounts need a forecast.
pub proof fn others_fit(
  account: Account,
  before: State,
  after: State,
  work: Work,
  jobs: [List<Text>],
  now: Int,
  lasting: [Outage],
) {
  require differ_by(work, before, after) and jobs.has(work.components) and account.is_in(before)
  claim is_exposed(account, before, jobs, work.windows)
    or fits(account, before, after, now, lasting)

  if not is_exposed(account, before, jobs, work.windows) {
    (was, planned) = (facts.saved(before, now, lasting), facts.saved(after, now, lasting))
    (needs, notice) = (saved_needs(before, account.terms.plan), account.terms.notice_hours)
    prove every component: Text, second: Int, percent: Int {
      if not work.takes(component, second) {
        planned.is_down(component, second, percent) == was.is_down(component, second, percent)
          and planned.is_excused(notice, component, second)
            == was.is_excused(notice, component, second)
      }
    }

    planned.charge_no_more(needs, was, needs, notice, account.served.start, account.served.end)
  }
}

pub proof fn fewer_jobs_fit(
  before: State,
  after: State,
  fewer: [List<Text>],
  more: [List<Text>],
  windows: [Span],
  now: Int,
) {
  require every job in fewer { more.has(job) }
  claim if keeps_allowances(before, after, more, windows, now) {
    keeps_allowances(before, after, fewer, windows, now)
  }

  prove every component: Text, month: YearMonth {
    if is_partner(component, before, month, fewer, windows) {
      is_partner(component, before, month, more, windows)
    }
  }
}
