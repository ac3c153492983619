// Gathers from the store all that bears on some customers' downtime in one month.
import time { YearMonth }
import ./account { Account, times_listed }
import ./cohort { are_needs_during, Cohort, cohorts_of, components_of, uses_component }
import ./downtime { Outage }
import ./facts { Facts, saved_jobs, saved_needs, saved_reports }
import ./failure { Failure }
import ./filing { may_fail_during, may_work_during }
import ./maintenance { Maintenance }
import ./spans
import ./state { State }

// `failures` are the month's reports on the components that the cohorts need, and `schedule` has
// all of the month's jobs.
pub data Books {
  month: YearMonth,
  cohorts: List<Cohort>,
  failures: List<Failure>,
  schedule: List<Maintenance>,
}

pub spec fn Books.facts(self, now: Int, lasting: [Outage]) -> Facts {
  Facts { failures: @failures, schedule: @schedule, now, lasting }
}

// Whether they have only saved rows, and all of those that could matter in the month.
pub spec fn Books.are_from(self, state: State) -> Bool {
  span = spans.of_month(@month)
  (every cohort in @cohorts { cohort.is_right(state, @month) })
    and (every report: Failure {
      @failures.has(report)
        == (saved_reports(state).has(report)
          and uses_component(@cohorts, report.component)
          and may_fail_during(report, span))
    })
    and @has_schedule_of(state)
}

pub spec fn Books.has_schedule_of(self, state: State) -> Bool {
  every job: Maintenance {
    @schedule.has(job)
      == (saved_jobs(state).has(job) and may_work_during(job, spans.of_month(@month)))
  }
}

pub fn Books.gather(state: State, month: YearMonth, accounts: [Account]) -> Books {
  claim result.month == month and result.are_from(state)
  claim every cohort in result.cohorts {
    any account in accounts { cohort.has(account) }
  }

  claim every account: Account {
    accounts.has(account) == any cohort in result.cohorts { cohort.has(account) }
  }

  claim every id: Text {
    result.cohorts.sum(it => it.times_listed(id)) == times_listed(accounts, id)
  }

  cohorts = cohorts_of(state, month, accounts)
  components = components_of(cohorts)
  Books {
    month,
    cohorts,
    failures: filing.reports_in(state, components, month),
    schedule: filing.jobs_in(state, month),
  }
}

pub fn Books.with_schedule_of(self, state: State) -> Books {
  claim identical(result.cohorts, @cohorts) and result.failures == @failures
  claim result.month == @month and result.has_schedule_of(state)

  Books { ..self, schedule: filing.jobs_in(state, @month) }
}

pub proof fn Books.schedule_as_saved(self, state: State) {
  require @has_schedule_of(state)
  claim every component: Text, second: Int {
    if spans.of_month(@month).covers(second) {
      facts.agree_on(@schedule, saved_jobs(state), component, second)
    }
  }

  prove every job: Maintenance, second: Int {
    if spans.of_month(@month).covers(second) and job.is_under_way(second) {
      @schedule.has(job) == saved_jobs(state).has(job)
    }
  }
}

// What was left out of the books makes no difference to any account in them.
pub proof fn Books.charge_as_saved(
  self,
  state: State,
  cohort: Cohort,
  account: Account,
  now: Int,
  lasting: [Outage],
  until: Int,
) {
  require @are_from(state) and account.month == @month and @cohorts.has(cohort)
  require cohort.has(account) and account.is_in(state)
  claim account.downtime(state, now, lasting, until) == @facts(now, lasting).downtime(
    cohort.needs,
    cohort.notice_hours,
    account.served.start,
    min(account.served.end, until),
  )

  (own, all) = (@facts(now, lasting), facts.saved(state, now, lasting))
  (needs, notice) = (saved_needs(state, account.terms.plan), cohort.notice_hours)
  (start, end) = (account.served.start, min(account.served.end, until))
  month = spans.of_month(@month)
  @schedule_as_saved(state)
  prove are_needs_during(cohort.needs, needs, month)
  prove every component: Text, second: Int, percent: Int {
    if month.covers(second) and uses_component(@cohorts, component) {
      own.is_down(component, second, percent) == all.is_down(component, second, percent)
    }
  }

  prove every component: Text, second: Int {
    if month.covers(second) {
      own.is_excused(notice, component, second) == all.is_excused(notice, component, second)
    }
  }

  prove every need in cohort.needs {
    every second: Int, percent: Int {
      if month.covers(second) {
        own.charges_for(need.any_of, notice, second, percent)
          == all.charges_for(need.any_of, notice, second, percent)
      }
    }
  }

  prove every second: Int, percent: Int {
    if month.covers(second) {
      own.is_charged(cohort.needs, notice, second, percent)
        == all.is_charged(needs, notice, second, percent)
    }
  }

  own.charge_no_more(cohort.needs, all, needs, notice, start, end)
  all.charge_no_more(needs, own, cohort.needs, notice, start, end)
}
