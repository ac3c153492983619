// What it means for a change to the schedule to fit everyone's allowance, in terms of the saved
// data before and after it. budget.stet is proved against this, and none of it is built.
import time { YearMonth }
import ./books { Account }
import ./downtime { Outage }
import ./facts { saved_jobs, saved_needs, saved_reports }
import ./maintenance { Maintenance }
import ./plan { is_needed }
import ./spans { end_of_time }
import ./state { State }

// Whether each job that a change announces or cancels keeps the allowances. Recording a job's real
// end is let through, whatever it costs.
pub spec fn is_checked(before: State, after: State, now: Int) -> Bool {
  every id: Text {
    match (before.maintenance.row(id), after.maintenance.row(id)) {
      (none, some(job)) => keeps_allowances(before, after, job, now)
      (some(job), some(later)) if later != job and later.outcome is not :ended(_) =>
        keeps_allowances(before, after, job, now)
      else => true
    }
  }
}

// No customer is overspent in any month, whichever of the partners' open failures go on.
pub spec fn keeps_allowances(before: State, after: State, job: Maintenance, now: Int) -> Bool {
  every account: Account, lasting: List<Outage> {
    if account.is_in(before) and may_last(lasting, before, account.month, job, now) {
      fits(account, before, after, now, lasting)
    }
  }
}

// Whether there's no reason to refuse: everyone fits, and none of the job's partners is failing.
pub spec fn plainly_fits(before: State, after: State, job: Maintenance, now: Int) -> Bool {
  (every account: Account {
    if account.is_in(before) { fits(account, before, after, now, []) }
  }) and every month: YearMonth { not has_failing_partner(before, month, job) }
}

pub spec fn has_failing_partner(state: State, month: YearMonth, job: Maintenance) -> Bool {
  any report in saved_reports(state) {
    report.ended_at is none
      and report.retracted_by is none
      and is_partner(report.component, state, month, job)
  }
}

// The month's downtime stays within the allowance, or else gets no worse.
pub spec fn fits(
  account: Account,
  before: State,
  after: State,
  now: Int,
  lasting: [Outage],
) -> Bool {
  account.downtime(after, now, lasting, end_of_time) <= max(
    account.terms.allowance_minutes * 60_00,
    account.downtime(before, now, lasting, end_of_time),
  )
}

pub spec fn may_last(
  lasting: [Outage],
  state: State,
  month: YearMonth,
  job: Maintenance,
  now: Int,
) -> Bool {
  every outage in lasting { is_risk(outage, state, month, job, now) }
}

// Whether this is an open failure of one of the job's partners, going on for good.
pub spec fn is_risk(
  outage: Outage,
  state: State,
  month: YearMonth,
  job: Maintenance,
  now: Int,
) -> Bool {
  outage.span.start == now
    and outage.span.end == end_of_time
    and is_partner(outage.component, state, month, job)
    and any report in saved_reports(state) {
      report.component == outage.component
        and report.percent == outage.percent
        and report.started_at <= now
        and report.ended_at is none
        and report.retracted_by is none
    }
}

pub spec fn is_partner(component: Text, state: State, month: YearMonth, job: Maintenance) -> Bool {
  not job.components.has(component) and any account: Account, group: List<Text>, second: Int {
    account.month == month
      and account.is_in(state)
      and spans.is_in_month(second, month)
      and group.has(component)
      and works_on(job, state, account.terms.plan, group, second)
  }
}

// Whether the plan needs the group at this second, while the job has one of its members.
pub spec fn works_on(
  job: Maintenance,
  state: State,
  plan: Text,
  group: List<Text>,
  second: Int,
) -> Bool {
  job.is_under_way(second)
    and is_needed(saved_needs(state, plan), group, second)
    and any member in group { job.components.has(member) }
}

// Whether the job is all that the states differ in, leaving aside canceled work.
pub spec fn differ_by(job: Maintenance, before: State, after: State) -> Bool {
  identical(after.customers, before.customers)
    and identical(after.plans, before.plans)
    and identical(after.failures, before.failures)
    and every other: Maintenance {
      other == job
        or other.outcome is :canceled
        or saved_jobs(after).has(other) == saved_jobs(before).has(other)
    }
}

// Whether the job touches the account's plan in the account's month.
pub spec fn is_exposed(account: Account, state: State, job: Maintenance) -> Bool {
  any group: List<Text>, second: Int {
    spans.is_in_month(second, account.month)
      and works_on(job, state, account.terms.plan, group, second)
  }
}

// So only the exposed accounts need a forecast.
pub proof fn others_fit(
  account: Account,
  before: State,
  after: State,
  job: Maintenance,
  now: Int,
  lasting: [Outage],
) {
  require differ_by(job, before, after) and account.is_in(before)
  claim is_exposed(account, before, job) or fits(account, before, after, now, lasting)

  if not is_exposed(account, before, job) {
    (was, planned) = (facts.saved(before, now, lasting), facts.saved(after, now, lasting))
    (needs, notice) = (saved_needs(before, account.terms.plan), account.terms.notice_hours)
    prove every component: Text, second: Int, percent: Int {
      if not (job.components.has(component) and job.is_under_way(second)) {
        planned.is_down(component, second, percent) == was.is_down(component, second, percent)
          and planned.is_excused(notice, component, second)
            == was.is_excused(notice, component, second)
      }
    }

    planned.charge_no_more(needs, was, needs, notice, account.served.start, account.served.end)
  }
}
