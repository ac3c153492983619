// Decides whether a change to the maintenance schedule would overspend anyone's allowance. A
// month's forecast is its downtime so far and all the maintenance that's booked for the rest of it.
import time { YearMonth }
import ./books { Account, accounts_in, Books, Cohort }
import ./credit
import ./downtime { Need, Outage }
import ./facts { are_among, Facts, saved_needs }
import ./fit {
  differ_by, fits, is_exposed, is_risk, keeps_allowances, may_last, plainly_fits, works_on,
}
import ./maintenance { Maintenance }
import ./plan { is_needed }
import ./reckoning { Reckoning }
import ./spans { end_of_time, Second, Span }
import ./state { State }
import ./timeline { Timeline }

pub data Overspend { account: Account, forecast: Int }

// Saves the new job, unless it returns some overspends.
pub fn announce(edit state: State, id: Text, job: Maintenance, now: Second) -> List<Overspend> {
  proved require now <= job.window.start
  claim fit.is_checked(old state, state, now)
  claim if not result.is_empty() { identical(state, old state) }
  claim if result.is_empty() { state.maintenance.row(id) == job }

  var planned = copy state
  planned.maintenance.insert(id, job)
  found = overspends(state, planned, job, now)
  if found.is_empty() { state = planned }
  found
}

// Cancels the job that's saved as `id`, unless it returns some overspends. There can be some if
// late work was let in under cover of this window.
pub fn cancel(edit state: State, id: Text, job: Maintenance, now: Second) -> List<Overspend> {
  proved require state.maintenance.row(id) == job and now <= job.window.start
  claim fit.is_checked(old state, state, now)
  claim if not result.is_empty() { identical(state, old state) }

  var planned = copy state
  planned.maintenance.put(id, Maintenance { ..job, outcome: :canceled })
  found = overspends(state, planned, job, now)
  if found.is_empty() { state = planned }
  found
}

// The states differ only in that one of them has the job.
fn overspends(before: State, after: State, job: Maintenance, now: Second) -> List<Overspend> {
  proved require differ_by(job, before, after) and now <= job.window.start
  claim if result.is_empty() { keeps_allowances(before, after, job, now) }
  claim if plainly_fits(before, after, job, now) { result.is_empty() }

  prove every account: Account, lasting: List<Outage> {
    if account.is_in(before) {
      is_exposed(account, before, job) or fits(account, before, after, now, lasting)
    }
  } by {
    fit.others_fit(account, before, after, job, now, lasting)
  }

  months = spans.months_of(job.work())
  prove every account: Account {
    if is_exposed(account, before, job) { months.has(account.month) }
  }

  var found = List<Overspend>()
  for done, month in months {
    invariant if found.is_empty() {
      every i in 0..done { exposed_fit(months[i], before, after, job, now) }
    }

    found.append(overspends_in(month, before, after, job, now))
  }

  found
}

spec fn exposed_fit(
  month: YearMonth,
  before: State,
  after: State,
  job: Maintenance,
  now: Int,
) -> Bool {
  every account: Account, lasting: List<Outage> {
    if account.month == month
        and account.is_in(before)
        and is_exposed(account, before, job)
        and may_last(lasting, before, month, job, now) {
      fits(account, before, after, now, lasting)
    }
  }
}

fn overspends_in(
  month: YearMonth,
  before: State,
  after: State,
  job: Maintenance,
  now: Second,
) -> List<Overspend> {
  proved require differ_by(job, before, after) and now <= job.window.start
  claim if result.is_empty() { exposed_fit(month, before, after, job, now) }
  claim if plainly_fits(before, after, job, now) { result.is_empty() }

  books = Books.gather(before, month, accounts_exposed(before, month, job))
  changed = books.with_schedule_of(after, month)
  risks = partners_failures(books, job, now)
  prove changed.are_from(after, month)
  prove every outage: Outage {
    if is_risk(outage, before, month, job, now) { risks.has(outage) }
  } by {
    risk_is_in_books(outage, books, before, month, job, now)
  }

  prove every cohort in books.cohorts {
    every account: Account, lasting: List<Outage> {
      if cohort.has(account) {
        fits(account, before, after, now, lasting)
          == account_fits(account, cohort, books.facts(now, lasting), changed.facts(now, lasting))
      }
    }
  } by {
    books.charge_as_saved(before, cohort, account, now, lasting, end_of_time)
    changed.charge_as_saved(after, cohort, account, now, lasting, end_of_time)
  }

  prove if not risks.is_empty() { fit.has_failing_partner(before, month, job) } by {
    partner_is_saved(risks[0].component, books, before, month, job)
  }

  compare(books, changed, risks, job, now)
}

// The accounts whose plan uses one of the job's components.
fn accounts_exposed(state: State, month: YearMonth, job: Maintenance) -> List<Account> {
  claim every account in result { account.month == month and account.is_in(state) }
  claim every account: Account {
    if account.month == month and account.is_in(state) and is_exposed(account, state, job) {
      result.has(account)
    }
  }

  plans = plans_exposed(state, job)
  accounts_in(state, month).filter(account => plans.has(account.terms.plan))
}

fn plans_exposed(state: State, job: Maintenance) -> Set<Text> {
  claim every plan: Text, group: List<Text>, second: Int {
    if works_on(job, state, plan, group, second) { result.has(plan) }
  }

  worked_on = Set.of(job.components)
  Set.of(state.plans.all().to_list().filter_map(((name, plan)) => {
    if plan.needs_during(job.work()).any(need => need.has_any(worked_on)) { name } else { none }
  }))
}

// The books differ only in their schedules.
fn compare(
  books: Books,
  changed: Books,
  risks: [Outage],
  job: Maintenance,
  now: Second,
) -> List<Overspend> {
  claim if result.is_empty() {
    every cohort in books.cohorts {
      every chosen: List<Outage> {
        if chosen.all(outage => risks.has(outage)) {
          cohort_fits(cohort, books.facts(now, chosen), changed.facts(now, chosen))
        }
      }
    }
  }

  claim if risks.is_empty() and books.cohorts.all(cohort => {
    cohort.is_filed_by_span() and cohort_fits(cohort, books.facts(now, []), changed.facts(now, []))
  }) {
    result.is_empty()
  }

  (before, after) = (Reckoning(books, now), Reckoning(changed, now))
  found = books.cohorts.flat_map(cohort => overspent_if(before, after, cohort, []))
  if not found.is_empty() { return found }

  // Nobody knows when an open failure will end, so the change also has to fit if any of them leave
  // the job's components without their partners.
  doubtful = Set.of(risks.map(risk => risk.component) + job.components)
    .union(Set.of(books.schedule.flat_map(other => other.components)))
  books.cohorts.flat_map(cohort => overspent_if_lasting(before, after, cohort, risks, doubtful))
}

fn overspent_if(
  before: Reckoning,
  after: Reckoning,
  cohort: Cohort,
  lasting: [Outage],
) -> List<Overspend> {
  claim if result.is_empty() {
    cohort_fits(cohort, before.facts(lasting), after.facts(lasting))
  }

  claim if cohort.is_filed_by_span()
      and cohort_fits(cohort, before.facts(lasting), after.facts(lasting)) {
    result.is_empty()
  }

  overspent(cohort, before.charged(cohort, lasting), after.charged(cohort, lasting))
}

fn overspent_if_lasting(
  before: Reckoning,
  after: Reckoning,
  cohort: Cohort,
  risks: [Outage],
  doubtful: Set<Text>,
) -> List<Overspend> {
  proved require cohort_fits(cohort, before.facts([]), after.facts([]))
  claim if result.is_empty() {
    every chosen: List<Outage> {
      if chosen.all(outage => risks.has(outage)) {
        cohort_fits(cohort, before.facts(chosen), after.facts(chosen))
      }
    }
  }

  claim if risks.is_empty() { result.is_empty() }

  own = risks_to(cohort, risks, doubtful)
  if not own.is_empty() { return search(before, after, cohort, [], own, max_splits) }
  prove every chosen: List<Outage> {
    if chosen.all(outage => risks.has(outage)) {
      cohort_fits(cohort, before.facts(chosen), after.facts(chosen))
    }
  } by {
    fits_between(before, after, cohort, [], chosen, [])
  }

  []
}

spec fn is_touched(need: Need, job: Maintenance) -> Bool {
  need.any_of.any(member => job.components.has(member))
    and max(need.during.start, job.work().start) < min(need.during.end, job.work().end)
}

spec fn is_partner_in(books: Books, job: Maintenance, component: Text) -> Bool {
  not job.components.has(component) and any cohort in books.cohorts {
    any need in cohort.needs { need.any_of.has(component) and is_touched(need, job) }
  }
}

spec fn is_risk_in(books: Books, job: Maintenance, now: Int, outage: Outage) -> Bool {
  outage.span.start == now
    and outage.span.end == end_of_time
    and is_partner_in(books, job, outage.component)
    and any report in books.failures {
      report.is_open() and report.component == outage.component and report.percent == outage.percent
    }
}

proof fn risk_is_in_books(
  outage: Outage,
  books: Books,
  state: State,
  month: YearMonth,
  job: Maintenance,
  now: Int,
) {
  require books.are_from(state, month) and now <= job.window.start
  require every account: Account {
    if account.month == month and account.is_in(state) and is_exposed(account, state, job) {
      any cohort in books.cohorts { cohort.has(account) }
    }
  }

  require is_risk(outage, state, month, job, now)
  claim is_risk_in(books, job, now, outage)

  // The partner's group is among the needs of that account's cohort.
  prove every account: Account, group: List<Text>, second: Int {
    if account.month == month
        and account.is_in(state)
        and spans.is_in_month(second, month)
        and works_on(job, state, account.terms.plan, group, second) {
      any cohort in books.cohorts {
        any need in cohort.needs { need.any_of == group and is_touched(need, job) }
      }
    }
  } by {
    prove any cohort in books.cohorts { is_needed(cohort.needs, group, second) }
  }

  prove is_partner_in(books, job, outage.component)
  prove now < spans.of_month(month).end
}

proof fn partner_is_saved(
  component: Text,
  books: Books,
  state: State,
  month: YearMonth,
  job: Maintenance,
) {
  require books.are_from(state, month) and is_partner_in(books, job, component)
  require every cohort in books.cohorts {
    any account: Account {
      cohort.has(account) and account.month == month and account.is_in(state)
    }
  }

  claim fit.is_partner(component, state, month, job)

  prove every cohort in books.cohorts {
    every need in cohort.needs {
      every account: Account {
        if cohort.has(account) and is_touched(need, job) {
          second = max(need.during.start, job.work().start)
          is_needed(cohort.needs, need.any_of, second)
            and spans.is_in_month(second, month)
            and works_on(job, state, account.terms.plan, need.any_of, second)
        }
      }
    }
  }
}

fn partners_of(books: Books, job: Maintenance) -> Set<Text> {
  claim every component: Text {
    result.has(component) == is_partner_in(books, job, component)
  }

  worked_on = Set.of(job.components)
  needs = books.cohorts.flat_map(cohort => cohort.needs)
  prove every need: Need {
    needs.has(need) == any cohort in books.cohorts { cohort.needs.has(need) }
  }

  groups =
    needs.filter(need => need.has_any(worked_on) and not need.during.overlap(job.work()).is_empty())
  prove every need: Need {
    groups.has(need) == (needs.has(need) and is_touched(need, job))
  }

  members = groups.flat_map(need => need.any_of)
  prove every component: Text {
    members.has(component) == any need in groups { need.any_of.has(component) }
  }

  Set.of(members).difference(worked_on)
}

// The outages that would follow if the open failures of the job's redundant partners never ended.
fn partners_failures(books: Books, job: Maintenance, now: Second) -> List<Outage> {
  claim every outage: Outage { result.has(outage) == is_risk_in(books, job, now, outage) }

  partners = partners_of(books, job)
  for_good = Span { start: now, end: end_of_time }
  outages = books.failures
    .filter(report => report.is_open() and partners.has(report.component))
    .map(report => Outage { component: report.component, span: for_good, percent: report.percent })
  Set.of(outages).keys()
}

// The risks to components that the cohort uses, in the order that ends a search soonest. Those in
// a group whose members are all `doubtful` come first, since no other group can go down.
fn risks_to(cohort: Cohort, risks: [Outage], doubtful: Set<Text>) -> List<Outage> {
  claim are_among(risks, result, cohort.needs)
  claim every risk in result { risks.has(risk) }

  used = Set.of(cohort.needs.flat_map(need => need.any_of))
  weak_groups = cohort.needs.filter(need => need.any_of.all(member => doubtful.has(member)))
  urgent = Set.of(weak_groups.flat_map(need => need.any_of))
  risks
    .filter(risk => used.has(risk.component))
    .sorted_by(risk => (not urgent.has(risk.component), -risk.percent))
}

// Each split can double the search, and other writes wait for it.
const max_splits = 8

// Looks for an overspend when `lasting` happen, along with any choice of `undecided`. Trying them
// all together isn't enough, since one that takes the service down anyway hides what the job costs.
fn search(
  before: Reckoning,
  after: Reckoning,
  cohort: Cohort,
  lasting: [Outage],
  undecided: [Outage],
  splits: Size,
) -> List<Overspend> {
  claim terminates
  claim if result.is_empty() {
    every chosen: List<Outage> {
      if are_among(lasting, chosen, cohort.needs)
          and are_among(chosen, lasting + undecided, cohort.needs) {
        cohort_fits(cohort, before.facts(chosen), after.facts(chosen))
      }
    }
  }

  // No choice is better before the change than `least`, or worse after it than `most`.
  least = before.charged(cohort, lasting)
  most = after.charged(cohort, lasting + undecided)
  possible = overspent(cohort, least, most)
  prove every chosen: List<Outage> {
    if possible.is_empty()
        and are_among(lasting, chosen, cohort.needs)
        and are_among(chosen, lasting + undecided, cohort.needs) {
      cohort_fits(cohort, before.facts(chosen), after.facts(chosen))
    }
  } by {
    fits_between(before, after, cohort, lasting, chosen, lasting + undecided)
  }

  if possible.is_empty() or undecided.is_empty() { return possible }

  certain = overspent(cohort, before.charged(cohort, lasting + undecided), most)
  if not certain.is_empty() { return certain }

  // What can't be ruled out in time is refused.
  if splits == 0 { return possible }

  // allow(deep-input): `splits` limits the depth.
  found = search(before, after, cohort, lasting + [undecided[0]], undecided[1..], splits - 1)
  if not found.is_empty() { return found }
  search(before, after, cohort, lasting, undecided[1..], splits - 1)
}

spec fn account_fits(account: Account, cohort: Cohort, before: Facts, after: Facts) -> Bool {
  (start, end) = (account.served.start, account.served.end)
  after.downtime(cohort.needs, cohort.notice_hours, start, end) <= max(
    account.terms.allowance_minutes * 60_00,
    before.downtime(cohort.needs, cohort.notice_hours, start, end),
  )
}

spec fn cohort_fits(cohort: Cohort, before: Facts, after: Facts) -> Bool {
  every account: Account {
    if cohort.has(account) { account_fits(account, cohort, before, after) }
  }
}

proof fn fits_between(
  before: Reckoning,
  after: Reckoning,
  cohort: Cohort,
  fewest: [Outage],
  chosen: [Outage],
  most: [Outage],
) {
  require are_among(fewest, chosen, cohort.needs) and are_among(chosen, most, cohort.needs)
  require cohort_fits(cohort, before.facts(fewest), after.facts(most))
  claim cohort_fits(cohort, before.facts(chosen), after.facts(chosen))

  (needs, notice) = (cohort.needs, cohort.notice_hours)
  prove every start: Int, end: Int {
    before.facts(fewest).downtime(needs, notice, start, end)
        <= before.facts(chosen).downtime(needs, notice, start, end)
      and after.facts(chosen).downtime(needs, notice, start, end)
        <= after.facts(most).downtime(needs, notice, start, end)
  } by {
    before.facts(fewest).more_outages_cost_no_less(before.facts(chosen), needs, notice, start, end)
    after.facts(chosen).more_outages_cost_no_less(after.facts(most), needs, notice, start, end)
  }
}

// A change that costs a customer nothing is let through even if they're already over, or the
// repairs for a bad month could never be booked.
fn overspent(cohort: Cohort, before: Timeline, after: Timeline) -> List<Overspend> {
  claim result.is_empty() == every served, accounts in cohort.accounts {
    every account in accounts {
      after.sum(served.start, served.end)
        <= max(account.terms.allowance_minutes * 60_00, before.sum(served.start, served.end))
    }
  }

  var found = List<Overspend>()
  for served, accounts in cohort.accounts {
    forecast = after.total(served)
    if forecast <= before.total(served) { continue }
    for account in accounts {
      if forecast > credit.allowance(account.terms) { found.push(Overspend { account, forecast }) }
    }
  }

  found
}
