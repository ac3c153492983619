// Finds the open failures that could leave a job's components without their redundant partners.
import time { YearMonth }
import ./books { Account, Books }
import ./downtime { Need, Outage }
import ./fit { is_exposed, is_risk, works_on }
import ./maintenance { Maintenance }
import ./plan { is_needed }
import ./spans { end_of_time, Second, Span }
import ./state { State }

// The outages that would follow if the open failures of the job's redundant partners never ended.
pub fn risks(books: Books, job: Maintenance, now: Second) -> List<Outage> {
  claim every outage: Outage { result.has(outage) == is_risk_in(books, job, now, outage) }

  partners = partners_of(books, job)
  for_good = Span { start: now, end: end_of_time }
  outages = books.failures
    .filter(report => report.is_open() and partners.has(report.component))
    .map(report => Outage { component: report.component, span: for_good, percent: report.percent })
  Set.of(outages).keys()
}

fn partners_of(books: Books, job: Maintenance) -> Set<Text> {
  claim every component: Text {
    result.has(component) == is_partner_in(books, job, component)
  }

  worked_on = Set.of(job.components)
  needs = books.cohorts.flat_map(cohort => cohort.needs)
  prove every need: Need {
    needs.has(need) == any cohort in books.cohorts { cohort.needs.has(need) }
  }

  groups =
    needs.filter(need => need.has_any(worked_on) and not need.during.overlap(job.work()).is_empty())
  prove every need: Need {
    groups.has(need) == (needs.has(need) and is_touched(need, job))
  }

  members = groups.flat_map(need => need.any_of)
  prove every component: Text {
    members.has(component) == any need in groups { need.any_of.has(component) }
  }

  Set.of(members).difference(worked_on)
}

pub spec fn is_touched(need: Need, job: Maintenance) -> Bool {
  need.any_of.any(member => job.components.has(member))
    and max(need.during.start, job.work().start) < min(need.during.end, job.work().end)
}

pub spec fn is_partner_in(books: Books, job: Maintenance, component: Text) -> Bool {
  not job.components.has(component) and any cohort in books.cohorts {
    any need in cohort.needs { need.any_of.has(component) and is_touched(need, job) }
  }
}

pub spec fn is_risk_in(books: Books, job: Maintenance, now: Int, outage: Outage) -> Bool {
  outage.span.start == now
    and outage.span.end == end_of_time
    and is_partner_in(books, job, outage.component)
    and any report in books.failures {
      report.is_open() and report.component == outage.component and report.percent == outage.percent
    }
}

// These two show that the books have the same partners as the saved data.

pub proof fn risk_is_in_books(
  outage: Outage,
  books: Books,
  state: State,
  month: YearMonth,
  job: Maintenance,
  now: Int,
) {
  require books.are_from(state, month) and now <= job.window.start
  require every account: Account {
    if account.month == month and account.is_in(state) and is_exposed(account, state, job) {
      any cohort in books.cohorts { cohort.has(account) }
    }
  }

  require is_risk(outage, state, month, job, now)
  claim is_risk_in(books, job, now, outage)

  // The partner's group is among the needs of that account's cohort.
  prove every account: Account, group: List<Text>, second: Int {
    if account.month == month
        and account.is_in(state)
        and spans.is_in_month(second, month)
        and works_on(job, state, account.terms.plan, group, second) {
      any cohort in books.cohorts {
        any need in cohort.needs { need.any_of == group and is_touched(need, job) }
      }
    }
  } by {
    prove any cohort in books.cohorts { is_needed(cohort.needs, group, second) }
  }

  prove is_partner_in(books, job, outage.component)
  prove now < spans.of_month(month).end
}

pub proof fn partner_is_saved(
  component: Text,
  books: Books,
  state: State,
  month: YearMonth,
  job: Maintenance,
) {
  require books.are_from(state, month) and is_partner_in(books, job, component)
  require every cohort in books.cohorts {
    any account: Account {
      cohort.has(account) and account.month == month and account.is_in(state)
    }
  }

  claim fit.is_partner(component, state, month, job)

  prove every cohort in books.cohorts {
    every need in cohort.needs {
      every account: Account {
        if cohort.has(account) and is_touched(need, job) {
          second = max(need.during.start, job.work().start)
          is_needed(cohort.needs, need.any_of, second)
            and spans.is_in_month(second, month)
            and works_on(job, state, account.terms.plan, need.any_of, second)
        }
      }
    }
  }
}
