// Decides whether a change to the maintenance schedule would overspend anyone's allowance. A
// month's forecast is its downtime so far and all the maintenance that's booked for the rest of it.
import time { YearMonth }
import ./books { Account, accounts_in, Books, Cohort }
import ./credit
import ./downtime { Outage }
import ./facts { are_among, Facts }
import ./fit
import ./maintenance { Maintenance }
import ./reckoning { Reckoning }
import ./spans { end_of_time, Second, Span }
import ./state { State }
import ./timeline { Timeline }

pub data Overspend { account: Account, forecast: Int }

// Saves the new job, unless it returns some overspends.
pub fn announce(edit state: State, id: Text, job: Maintenance, now: Second) -> List<Overspend> {
  var planned = copy state
  planned.maintenance.insert(id, job)
  found = overspends(state, planned, job, now)
  if found.is_empty() { state = planned }
  found
}

// Cancels the job that's saved as `id`, unless it returns some overspends. There can be some if
// late work was let in under cover of this window.
pub fn cancel(edit state: State, id: Text, job: Maintenance, now: Second) -> List<Overspend> {
  var planned = copy state
  planned.maintenance.put(id, Maintenance { ..job, outcome: :canceled })
  found = overspends(state, planned, job, now)
  if found.is_empty() { state = planned }
  found
}

// The states differ only in that one of them has the job.
fn overspends(before: State, after: State, job: Maintenance, now: Second) -> List<Overspend> {
  spans.months_of(job.work()).flat_map(month => overspends_in(month, before, after, job, now))
}

fn overspends_in(
  month: YearMonth,
  before: State,
  after: State,
  job: Maintenance,
  now: Second,
) -> List<Overspend> {
  books = Books.gather(before, month, accounts_exposed(before, month, job))
  compare(books, books.with_schedule_of(after, month), job, now)
}

// The accounts whose plan uses one of the job's components.
fn accounts_exposed(state: State, month: YearMonth, job: Maintenance) -> List<Account> {
  worked_on = Set.of(job.components)
  var plans = Set<Text>()
  for row in state.plans.all() {
    if row.value().needs_during(job.work()).any(need => need.has_any(worked_on)) {
      plans.add(row.key())
    }
  }

  accounts_in(state, month).filter(account => plans.has(account.terms.plan))
}

// The books differ only in their schedules.
fn compare(books: Books, changed: Books, job: Maintenance, now: Second) -> List<Overspend> {
  (before, after) = (Reckoning(books, now), Reckoning(changed, now))
  found = books.cohorts.flat_map(cohort => {
    overspent(cohort, before.charged(cohort), after.charged(cohort))
  })

  if not found.is_empty() { return found }

  // Nobody knows when an open failure will end, so the change also has to fit if any of them leave
  // the job's components without their partners.
  risks = partners_failures(books, job, now)
  doubtful = Set.of(risks.map(risk => risk.component) + job.components)
    .union(Set.of(books.schedule.flat_map(other => other.components)))
  books.cohorts.flat_map(cohort => {
    own = risks_to(cohort, risks, doubtful)
    if own.is_empty() { [] } else { search(before, after, cohort, [], own, max_splits) }
  })
}

// The outages that would follow if the open failures of the job's redundant partners never ended.
fn partners_failures(books: Books, job: Maintenance, now: Second) -> List<Outage> {
  worked_on = Set.of(job.components)
  groups = books.cohorts.flat_map(cohort => cohort.needs.filter(need => {
    need.has_any(worked_on) and not need.during.overlap(job.work()).is_empty()
  }))

  partners = Set.of(groups.flat_map(need => need.any_of)).difference(worked_on)
  for_good = Span { start: now, end: end_of_time }
  outages = books.failures
    .filter(report => report.is_open() and partners.has(report.component))
    .map(report => Outage { component: report.component, span: for_good, percent: report.percent })
  Set.of(outages).keys()
}

// The risks to components that the cohort uses, in the order that ends a search soonest. Those in
// a group whose members are all `doubtful` come first, since no other group can go down.
fn risks_to(cohort: Cohort, risks: [Outage], doubtful: Set<Text>) -> List<Outage> {
  used = Set.of(cohort.needs.flat_map(need => need.any_of))
  weak_groups = cohort.needs.filter(need => need.any_of.all(member => doubtful.has(member)))
  urgent = Set.of(weak_groups.flat_map(need => need.any_of))
  risks
    .filter(risk => used.has(risk.component))
    .sorted_by(risk => (not urgent.has(risk.component), -risk.percent))
}

// Each split can double the search, and other writes wait for it.
const max_splits = 8

// Looks for an overspend when `lasting` happen, along with any choice of `undecided`. Trying them
// all together isn't enough, since one that takes the service down anyway hides what the job costs.
fn search(
  before: Reckoning,
  after: Reckoning,
  cohort: Cohort,
  lasting: [Outage],
  undecided: [Outage],
  splits: Size,
) -> List<Overspend> {
  claim terminates
  claim if result.is_empty() {
    every chosen: List<Outage> {
      if are_among(lasting, chosen, cohort.needs)
          and are_among(chosen, lasting + undecided, cohort.needs) {
        cohort_fits(cohort, before.facts(chosen), after.facts(chosen))
      }
    }
  }

  // No choice is better before the change than `least`, or worse after it than `most`.
  least = before.charged(cohort, lasting)
  most = after.charged(cohort, lasting + undecided)
  possible = overspent(cohort, least, most)
  prove every chosen: List<Outage> {
    if possible.is_empty()
        and are_among(lasting, chosen, cohort.needs)
        and are_among(chosen, lasting + undecided, cohort.needs) {
      cohort_fits(cohort, before.facts(chosen), after.facts(chosen))
    }
  } by {
    fits_between(before, after, cohort, lasting, chosen, lasting + undecided)
  }

  if possible.is_empty() or undecided.is_empty() { return possible }

  certain = overspent(cohort, before.charged(cohort, lasting + undecided), most)
  if not certain.is_empty() { return certain }

  // What can't be ruled out in time is refused.
  if splits == 0 { return possible }

  // allow(deep-input): `splits` limits the depth.
  found = search(before, after, cohort, lasting + [undecided[0]], undecided[1..], splits - 1)
  if not found.is_empty() { return found }
  search(before, after, cohort, lasting, undecided[1..], splits - 1)
}

spec fn cohort_fits(cohort: Cohort, before: Facts, after: Facts) -> Bool {
  every served, accounts in cohort.accounts {
    every account in accounts {
      after.downtime(cohort.needs, cohort.notice_hours, served.start, served.end) <= max(
        account.terms.allowance_minutes * 60_00,
        before.downtime(cohort.needs, cohort.notice_hours, served.start, served.end),
      )
    }
  }
}

proof fn fits_between(
  before: Reckoning,
  after: Reckoning,
  cohort: Cohort,
  fewest: [Outage],
  chosen: [Outage],
  most: [Outage],
) {
  require are_among(fewest, chosen, cohort.needs) and are_among(chosen, most, cohort.needs)
  require cohort_fits(cohort, before.facts(fewest), after.facts(most))
  claim cohort_fits(cohort, before.facts(chosen), after.facts(chosen))

  (needs, notice) = (cohort.needs, cohort.notice_hours)
  prove every start: Int, end: Int {
    before.facts(fewest).downtime(needs, notice, start, end)
        <= before.facts(chosen).downtime(needs, notice, start, end)
      and after.facts(chosen).downtime(needs, notice, start, end)
        <= after.facts(most).downtime(needs, notice, start, end)
  } by {
    before.facts(fewest).more_outages_cost_no_less(before.facts(chosen), needs, notice, start, end)
    after.facts(chosen).more_outages_cost_no_less(after.facts(most), needs, notice, start, end)
  }
}

// A change that costs a customer nothing is let through even if they're already over, or the
// repairs for a bad month could never be booked.
fn overspent(cohort: Cohort, before: Timeline, after: Timeline) -> List<Overspend> {
  claim result.is_empty() == every served, accounts in cohort.accounts {
    every account in accounts {
      after.sum(served.start, served.end)
        <= max(account.terms.allowance_minutes * 60_00, before.sum(served.start, served.end))
    }
  }

  var found = List<Overspend>()
  for served, accounts in cohort.accounts {
    forecast = after.total(served)
    if forecast <= before.total(served) { continue }
    for account in accounts {
      if forecast > credit.allowance(account.terms) { found.push(Overspend { account, forecast }) }
    }
  }

  found
}
