// Compares one month's forecasts from before and after a change to the schedule.
import ./account { Account }
import ./books { Books }
import ./change { Change }
import ./cohort { Cohort }
import ./credit
import ./downtime { Need, Outage }
import ./facts { adds_nothing, are_among, Facts }
import ./reckoning { Reckoning }
import ./spans { Second }
import ./timeline { Timeline }

pub data Overspend { account: Account, forecast: Int }

pub spec fn account_fits(account: Account, cohort: Cohort, before: Facts, after: Facts) -> Bool {
  (start, end) = (account.served.start, account.served.end)
  after.downtime(cohort.needs, cohort.notice_hours, start, end) <= max(
    account.terms.allowance_minutes * 60_00,
    before.downtime(cohort.needs, cohort.notice_hours, start, end),
  )
}

pub spec fn cohort_fits(cohort: Cohort, before: Facts, after: Facts) -> Bool {
  every account: Account {
    if cohort.has(account) { account_fits(account, cohort, before, after) }
  }
}

// `risks` are outages that may or may not happen.
pub fn compare(
  books: Books,
  changed: Books,
  risks: [Outage],
  change: Change,
  now: Second,
) -> List<Overspend> {
  proved require every cohort in books.cohorts {
    books.facts(now, []).differ_by(change, changed.facts(now, []), cohort.needs)
  }

  claim if result.is_empty() {
    every cohort in books.cohorts {
      every chosen: List<Outage> {
        if chosen.all(outage => risks.has(outage)) {
          cohort_fits(cohort, books.facts(now, chosen), changed.facts(now, chosen))
        }
      }
    }
  }

  claim if risks.is_empty() and books.cohorts.all(cohort => {
    cohort.is_filed_by_span() and cohort_fits(cohort, books.facts(now, []), changed.facts(now, []))
  }) {
    result.is_empty()
  }

  (before, after) = (Reckoning(books, now), Reckoning(changed, now))
  found = books.cohorts.flat_map(cohort => overspent_if(before, after, cohort, []))
  if not found.is_empty() { return found }

  // Nobody knows when an open failure will end, so the change also has to fit if any of them leave
  // the change's components without their partners.
  doubtful = Set.of(risks.map(risk => risk.component) + change.components)
    .union(Set.of(books.schedule.flat_map(other => other.components)))
  by_component = risks.group_by(risk => risk.component)
  prove every risk in risks { is_filed(risk, by_component) }
  prove if risks.is_empty() { by_component.is_empty() }

  var at_risk = List<Overspend>()
  for done, cohort in books.cohorts {
    invariant if at_risk.is_empty() {
      every earlier in books.cohorts[..done] {
        every chosen: List<Outage> {
          if chosen.all(outage => risks.has(outage)) {
            cohort_fits(earlier, before.facts(chosen), after.facts(chosen))
          }
        }
      }
    }

    var splits: Size = max_splits
    at_risk.append(
      overspent_if_lasting(before, after, cohort, change, by_component, doubtful, edit splits)
    )

    // The change is refused, and a longer list isn't worth more searches as slow as that one.
    if splits == 0 and not at_risk.is_empty() { break }
  }

  at_risk
}

// Outages that may or may not happen, by component.
type Risks = Map<Text, List<Outage>>

spec fn is_filed(outage: Outage, risks: Risks) -> Bool {
  risks.get(outage.component) is some(own) and own.has(outage)
}

fn overspent_if(
  before: Reckoning,
  after: Reckoning,
  cohort: Cohort,
  lasting: [Outage],
) -> List<Overspend> {
  claim if result.is_empty() {
    cohort_fits(cohort, before.facts(lasting), after.facts(lasting))
  }

  claim if cohort.is_filed_by_span()
      and cohort_fits(cohort, before.facts(lasting), after.facts(lasting)) {
    result.is_empty()
  }

  overspent(cohort, before.charged(cohort, lasting), after.charged(cohort, lasting))
}

fn overspent_if_lasting(
  before: Reckoning,
  after: Reckoning,
  cohort: Cohort,
  change: Change,
  risks: Risks,
  doubtful: Set<Text>,
  edit splits: Size,
) -> List<Overspend> {
  proved require before.facts([]).differ_by(change, after.facts([]), cohort.needs)
  proved require cohort_fits(cohort, before.facts([]), after.facts([]))
  claim if result.is_empty() {
    every chosen: List<Outage> {
      if chosen.all(outage => is_filed(outage, risks)) {
        cohort_fits(cohort, before.facts(chosen), after.facts(chosen))
      }
    }
  }

  claim if risks.is_empty() { result.is_empty() }

  own = risks_to(cohort, risks, doubtful)
  if not own.is_empty() {
    if is_free(before, after, cohort, change, own) { return [] }
    return search(before, after, cohort, [], own, edit splits)
  }

  prove every chosen: List<Outage> {
    if chosen.all(outage => is_filed(outage, risks)) {
      cohort_fits(cohort, before.facts(chosen), after.facts(chosen))
    }
  } by {
    fits_between(before, after, cohort, [], chosen, [])
  }

  []
}

// Whether the change's groups cost nothing during its windows, even if all of the risks happen.
// Then it doesn't matter what they do to the rest of the plan, so there's nothing to search for.
fn is_free(
  before: Reckoning,
  after: Reckoning,
  cohort: Cohort,
  change: Change,
  risks: [Outage],
) -> Bool {
  proved require before.facts([]).differ_by(change, after.facts([]), cohort.needs)
  claim if result {
    every chosen: List<Outage> {
      if are_among(chosen, risks, cohort.needs) {
        cohort_fits(cohort, before.facts(chosen), after.facts(chosen))
      }
    }
  }

  worked_on = Set.of(change.components)
  touched = Cohort { ..cohort, needs: cohort.needs.filter(need => need.has_any(worked_on)) }
  at_worst = after.charged(touched, risks)
  if change.windows.any(window => at_worst.total(window) > 0) { return false }

  spec notice = cohort.notice_hours
  prove every chosen: List<Outage> {
    every window in change.windows {
      if are_among(chosen, risks, cohort.needs) {
        after.facts(chosen).downtime(touched.needs, notice, window.start, window.end) == 0
      }
    }
  } by {
    after.facts(chosen).more_outages_cost_no_less(
      after.facts(risks),
      touched.needs,
      notice,
      window.start,
      window.end,
    )
  }

  prove every chosen: List<Outage>, start: Int, end: Int {
    if are_among(chosen, risks, cohort.needs) {
      after.facts(chosen).downtime(cohort.needs, notice, start, end)
        <= before.facts(chosen).downtime(cohort.needs, notice, start, end)
    }
  } by {
    before.facts(chosen).free_work_adds_nothing(
      change,
      after.facts(chosen),
      cohort.needs,
      touched.needs,
      notice,
      start,
      end,
    )
  }

  true
}

// The risks to components that the cohort uses, in the order that ends a search soonest. Those in
// a group whose members are all `doubtful` come first, since no other group can go down.
fn risks_to(cohort: Cohort, risks: Risks, doubtful: Set<Text>) -> List<Outage> {
  claim every risk: Outage {
    if is_filed(risk, risks) { result.has(risk) or adds_nothing(risk, [], cohort.needs) }
  }

  claim if risks.is_empty() { result.is_empty() }

  used = Set.of(cohort.needs.flat_map(need => need.any_of))
  weak_groups = cohort.needs.filter(need => need.any_of.all(member => doubtful.has(member)))
  urgent = Set.of(weak_groups.flat_map(need => need.any_of))
  own = used.keys().flat_map(component => risks.get(component) else [])
  prove every need in cohort.needs {
    every member in need.any_of { used.keys().has(member) }
  }

  prove every risk: Outage {
    if is_filed(risk, risks) and used.keys().has(risk.component) { own.has(risk) }
  }

  own.sorted_by(risk => (not urgent.has(risk.component), -risk.percent))
}

// Other writes wait for a search. This is enough to tell 256 combinations apart.
const max_splits = 255

// Looks for an overspend when `lasting` happen, along with any choice of `undecided`. Trying them
// all together isn't enough, since one that takes the service down anyway hides what the job costs.
// `splits` is how many the whole search has left.
fn search(
  before: Reckoning,
  after: Reckoning,
  cohort: Cohort,
  lasting: [Outage],
  undecided: [Outage],
  edit splits: Size,
) -> List<Overspend> {
  claim terminates
  claim if result.is_empty() {
    every chosen: List<Outage> {
      if is_choice(chosen, lasting, undecided, cohort.needs) {
        cohort_fits(cohort, before.facts(chosen), after.facts(chosen))
      }
    }
  }

  decreases undecided.size

  // No choice is better before the change than `least`, or worse after it than `most`.
  least = before.charged(cohort, lasting)
  most = after.charged(cohort, lasting + undecided)
  possible = overspent(cohort, least, most)
  prove every chosen: List<Outage> {
    if possible.is_empty() and is_choice(chosen, lasting, undecided, cohort.needs) {
      cohort_fits(cohort, before.facts(chosen), after.facts(chosen))
    }
  } by {
    fits_between(before, after, cohort, lasting, chosen, lasting + undecided)
  }

  if possible.is_empty() or undecided.is_empty() { return possible }

  certain = overspent(cohort, before.charged(cohort, lasting + undecided), most)
  if not certain.is_empty() { return certain }

  // What can't be ruled out in time is refused.
  if splits == 0 { return possible }
  splits -= 1

  // If the next one lasts, the lesser failures of its component make no difference.
  (next, rest) = (undecided[0], undecided[1..])
  others = rest.filter(risk => not next.includes(risk))

  // allow(deep-input): `splits` limits the depth.
  found = search(before, after, cohort, lasting + [next], others, edit splits)
  if not found.is_empty() { return found }
  search(before, after, cohort, lasting, rest, edit splits)
}

// Whether `chosen` comes to the same as `lasting` and some of `undecided`.
spec fn is_choice(chosen: [Outage], lasting: [Outage], undecided: [Outage], needs: [Need]) -> Bool {
  lasting.all(outage => chosen.has(outage)) and every outage in chosen {
    undecided.has(outage) or adds_nothing(outage, lasting, needs)
  }
}

proof fn fits_between(
  before: Reckoning,
  after: Reckoning,
  cohort: Cohort,
  fewest: [Outage],
  chosen: [Outage],
  most: [Outage],
) {
  require are_among(fewest, chosen, cohort.needs) and are_among(chosen, most, cohort.needs)
  require cohort_fits(cohort, before.facts(fewest), after.facts(most))
  claim cohort_fits(cohort, before.facts(chosen), after.facts(chosen))

  (needs, notice) = (cohort.needs, cohort.notice_hours)
  prove every start: Int, end: Int {
    before.facts(fewest).downtime(needs, notice, start, end)
        <= before.facts(chosen).downtime(needs, notice, start, end)
      and after.facts(chosen).downtime(needs, notice, start, end)
        <= after.facts(most).downtime(needs, notice, start, end)
  } by {
    before.facts(fewest).more_outages_cost_no_less(before.facts(chosen), needs, notice, start, end)
    after.facts(chosen).more_outages_cost_no_less(after.facts(most), needs, notice, start, end)
  }
}

// A change that costs a customer nothing is let through even if they're already over, or the
// repairs for a bad month could never be booked.
fn overspent(cohort: Cohort, before: Timeline, after: Timeline) -> List<Overspend> {
  claim result.is_empty() == every served, accounts in cohort.accounts {
    every account in accounts {
      after.sum(served.start, served.end)
        <= max(account.terms.allowance_minutes * 60_00, before.sum(served.start, served.end))
    }
  }

  var found = List<Overspend>()
  for served, accounts in cohort.accounts {
    forecast = after.total(served)
    if forecast <= before.total(served) { continue }
    for account in accounts {
      if forecast > credit.allowance(account.terms) { found.push(Overspend { account, forecast }) }
    }
  }

  found
}
