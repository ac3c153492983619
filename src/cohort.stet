// Sorts a month's accounts into cohorts, so that each timeline of downtime is worked out once.
import time { YearMonth }
import ./account { Account, times_listed }
import ./customer { NoticeHours }
import ./downtime { Need }
import ./facts { saved_needs }
import ./plan { is_needed }
import ./spans { Span }
import ./state { State }

// Accounts that have the same plan and notice, and so share one timeline of downtime. Those that
// were served for the same span share its total too.
pub data Cohort { needs: List<Need>, notice_hours: NoticeHours, accounts: Map<Span, List<Account>> }

pub spec fn Cohort.has(self, account: Account) -> Bool {
  @accounts.get(account.served) is some(alike) and alike.has(account)
}

pub spec fn Cohort.times_listed(self, id: Text) -> Int {
  @accounts.entry_list().sum(entry => times_listed(entry.value, id))
}

pub spec fn Cohort.is_filed_by_span(self) -> Bool {
  every served, alike in @accounts {
    every account in alike { account.served == served }
  }
}

// Whether it has the notice and the needs of each of its accounts.
pub spec fn Cohort.is_right(self, state: State, month: YearMonth) -> Bool {
  @is_filed_by_span() and every account: Account {
    if @has(account) {
      account.terms.notice_hours == @notice_hours
        and are_needs_during(@needs, saved_needs(state, account.terms.plan), spans.of_month(month))
    }
  }
}

pub spec fn are_needs_during(needs: [Need], all: [Need], span: Span) -> Bool {
  every group: List<Text>, second: Int {
    is_needed(needs, group, second) == (span.covers(second) and is_needed(all, group, second))
  }
}

pub fn cohorts_of(state: State, month: YearMonth, accounts: [Account]) -> List<Cohort> {
  claim every cohort in result { cohort.is_right(state, month) }
  claim every cohort in result {
    any account in accounts { cohort.has(account) }
  }

  claim every account: Account {
    accounts.has(account) == any cohort in result { cohort.has(account) }
  }

  claim every id: Text {
    result.sum(it => it.times_listed(id)) == times_listed(accounts, id)
  }

  groups = accounts.group_by(account => (account.terms.plan, account.terms.notice_hours))
  prove every id: Text {
    groups.entry_list().sum(entry => times_listed(entry.value, id)) == times_listed(accounts, id)
  } by {
    sum_by_groups(
      accounts,
      account => (account.terms.plan, account.terms.notice_hours),
      groups,
      account => if account.id == id { 1 } else { 0 },
    )
  }

  groups.map((key, alike) => Cohort.of(state, month, key.0, key.1, alike))
}

fn Cohort.of(
  state: State,
  month: YearMonth,
  plan: Text,
  notice_hours: NoticeHours,
  accounts: [Account],
) -> Cohort {
  claim every account: Account { result.has(account) == accounts.has(account) }
  claim if accounts.all(it => it.terms.plan == plan and it.terms.notice_hours == notice_hours) {
    result.is_right(state, month)
  }

  claim every id: Text { result.times_listed(id) == times_listed(accounts, id) } by {
    sum_by_groups(
      accounts,
      account => account.served,
      result.accounts,
      account => if account.id == id { 1 } else { 0 },
    )
  }

  Cohort {
    needs: state.read_plan(plan, saved => saved.needs_during(spans.of_month(month))),
    notice_hours,
    accounts: accounts.group_by(account => account.served),
  }
}

pub spec fn uses_component(cohorts: [Cohort], component: Text) -> Bool {
  any cohort in cohorts {
    any need in cohort.needs { need.any_of.has(component) }
  }
}

// This loops, since a `flat_map` would copy the members of every plan's groups at once.
pub fn components_of(cohorts: [Cohort]) -> Set<Text> {
  claim every component: Text { result.has(component) == uses_component(cohorts, component) }

  var used = Set<Text>()
  for done, cohort in cohorts {
    for at, need in cohort.needs {
      invariant every component: Text {
        used.has(component)
          == (uses_component(cohorts[..done], component)
            or cohort.needs[..at].any(earlier => earlier.any_of.has(component)))
      }

      used.extend(need.any_of)
    }
  }

  used
}
