// Finds the open failures that could leave a job's components without their redundant partners.
import ./account { Account }
import ./books { Books }
import ./change { Change, Scope }
import ./downtime { Need, Outage }
import ./fit { is_exposed, is_risk, stands_in, touch, works_on }
import ./plan { is_needed }
import ./spans { cover, end_of_time, Second, Span }
import ./state { State }

// The outages that would follow if the open failures of the change's partners never ended.
pub fn risks(books: Books, change: Change, now: Second) -> List<Outage> {
  claim every outage: Outage { result.has(outage) == is_risk_in(books, change, now, outage) }

  partners = partners_of(books, change)
  for_good = Span { start: now, end: end_of_time }
  outages = books.failures
    .filter(report => report.is_open() and partners.has(report.component))
    .map(report => Outage { component: report.component, span: for_good, percent: report.percent })
  Set.of(outages).keys()
}

fn partners_of(books: Books, change: Change) -> Set<Text> {
  claim every component: Text {
    result.has(component) == is_partner_in(books, change, component)
  }

  index = index_of(change.counts_partners_of)
  var found = Set<Text>()
  for done, cohort in books.cohorts {
    invariant every component: Text {
      found.has(component)
        == any earlier in books.cohorts[..done] { has_partner(earlier.needs, change, component) }
    }

    found.extend(partners_in(cohort.needs, change, index))
  }

  found
}

fn partners_in(needs: [Need], change: Change, index: ScopeIndex) -> List<Text> {
  proved require is_index_of(index, change.counts_partners_of)
  claim every component: Text {
    result.has(component) == has_partner(needs, change, component)
  }

  groups = needs.filter(need => need.during.meets(change.windows))
  members = groups.flat_map(need => stand_ins(need.any_of, change.counts_partners_of, index))
  prove every component: Text {
    members.has(component)
      == any need in groups { stands_in(component, need.any_of, change.counts_partners_of) }
  }

  members
}

// For each component, the positions of the scopes that have it. A window may hold thousands of
// jobs, and this saves going through them all for each plan.
type ScopeIndex = Map<Text, Set<Int>>

fn lists(index: ScopeIndex, component: Text, at: Int) -> Bool {
  index.get(component) is some(positions) and positions.has(at)
}

spec fn is_index_of(index: ScopeIndex, scopes: [Scope]) -> Bool {
  every component: Text, at: Int {
    lists(index, component, at) == (0 <= at < scopes.size and scopes[at].has(component))
  }
}

fn index_of(scopes: [Scope]) -> ScopeIndex {
  claim is_index_of(result, scopes)

  var index = ScopeIndex()
  for at, scope in scopes {
    invariant is_index_of(index, scopes[..at])  // It lists just the scopes so far.

    for done, component in scope {
      invariant every name: Text, other: Int {
        lists(index, name, other)
          == if other == at {
            scope[..done].has(name)
          } else {
            0 <= other < at and scopes[other].has(name)
          }
      }

      index.get_or_insert(component, Set()).add(at)
    }
  }

  index
}

fn stand_ins(group: List<Text>, scopes: [Scope], index: ScopeIndex) -> List<Text> {
  proved require is_index_of(index, scopes)
  claim every component: Text { result.has(component) == stands_in(component, group, scopes) }

  at_work = Set.of(group.flat_map(member => index.get(member)?.keys() else []))
  prove every at: Int {
    at_work.has(at) == (0 <= at < scopes.size and works_on(scopes[at], group))
  }

  group.filter(member => at_work.any(at => not lists(index, member, at)))
}

pub spec fn is_during(need: Need, windows: [Span]) -> Bool {
  any second: Int { need.during.covers(second) and cover(windows, second) }
}

pub spec fn is_partner_in(books: Books, change: Change, component: Text) -> Bool {
  any cohort in books.cohorts { has_partner(cohort.needs, change, component) }
}

spec fn has_partner(needs: [Need], change: Change, component: Text) -> Bool {
  any need in needs {
    is_during(need, change.windows) and stands_in(component, need.any_of, change.counts_partners_of)
  }
}

pub spec fn is_risk_in(books: Books, change: Change, now: Int, outage: Outage) -> Bool {
  outage.span.start == now
    and outage.span.end == end_of_time
    and is_partner_in(books, change, outage.component)
    and any report in books.failures {
      report.is_open() and report.component == outage.component and report.percent == outage.percent
    }
}

// These two show that the books have the same partners as the saved data.

pub proof fn risk_is_in_books(
  outage: Outage,
  books: Books,
  state: State,
  change: Change,
  now: Int,
) {
  require books.are_from(state) and change.is_ahead_of(now)
  require every account: Account {
    if account.month == books.month
        and account.is_in(state)
        and is_exposed(account, state, change) {
      any cohort in books.cohorts { cohort.has(account) }
    }
  }

  require is_risk(outage, state, books.month, change, now)
  claim is_risk_in(books, change, now, outage)

  // The partner's group is among the needs of that account's cohort.
  prove every account: Account, group: List<Text>, second: Int {
    if account.month == books.month
        and account.is_in(state)
        and spans.is_in_month(second, books.month)
        and touch(change, state, account.terms.plan, group, second) {
      any cohort in books.cohorts {
        any need in cohort.needs { need.any_of == group and is_during(need, change.windows) }
      }
    }
  } by {
    prove any cohort in books.cohorts { is_needed(cohort.needs, group, second) }
  }

  prove is_partner_in(books, change, outage.component)
  prove now < spans.of_month(books.month).end
}

pub proof fn partner_is_saved(component: Text, books: Books, state: State, change: Change) {
  require books.are_from(state) and is_partner_in(books, change, component)
  require every cohort in books.cohorts {
    any account: Account {
      cohort.has(account) and account.month == books.month and account.is_in(state)
    }
  }

  claim fit.is_partner(component, state, books.month, change)
}
