// Lists the customers who are owed a credit for a month.
import time { YearMonth }
import ./account { Account, accounts_in, times_listed }
import ./books { Books }
import ./cohort { Cohort }
import ./credit
import ./customer { Money }
import ./reckoning { Reckoning }
import ./spans { Second }
import ./standing { Standing }
import ./state { State }
import ./statement { Statement }
import ./timeline { Timeline }

// A customer who's owed a credit, whether or not it has been paid.
pub data Creditor { customer: Text, name: Text, allowance_minutes: Int, standing: Standing }

// The largest credit comes first. `payable` is the sum of the positive dues.
pub data Credits { creditors: List<Creditor>, total: Money, payable: Money }

// Whether this is the account, and it's owed something for this much downtime.
pub spec fn Creditor.is_for(self, state: State, account: Account, charged: Int) -> Bool {
  @customer == account.id and @standing.is_for(state, account, charged) and @standing.credit > 0
}

// Whether this is what the saved data gives one of the month's customers.
pub spec fn Creditor.is_current(self, state: State, month: YearMonth, now: Int) -> Bool {
  any account: Account {
    account.month == month
      and account.is_in(state)
      and @is_for(state, account, account.downtime(state, now, [], now))
  }
}

spec fn earns_credit(account: Account, charged: Int) -> Bool {
  charged > account.terms.allowance_minutes * 60_00
    and account.terms.credit_per_minute > 0
    and account.terms.monthly_fee > 0
}

pub spec fn times_credited(creditors: [Creditor], id: Text) -> Int {
  creditors.count(creditor => creditor.customer == id)
}

pub fn Credits.at(state: State, month: YearMonth, now: Second) -> Credits {
  claim every creditor in result.creditors { creditor.is_current(state, month, now) }
  claim every account: Account {
    if account.month == month
        and account.is_in(state)
        and earns_credit(account, account.downtime(state, now, [], now)) {
      any creditor in result.creditors {
        creditor.is_for(state, account, account.downtime(state, now, [], now))
      }
    }
  }

  claim every id: Text { times_credited(result.creditors, id) <= 1 }
  claim result.total.units == result.creditors.sum(creditor => creditor.standing.credit.units)
  claim result.payable.units
    == result.creditors.sum(creditor => max(creditor.standing.due.units, 0))

  books = Books.gather(state, month, accounts_in(state, month))
  reckoning = Reckoning(books, now)
  var creditors = List<Creditor>()
  for done, cohort in books.cohorts {
    invariant every creditor in creditors { creditor.is_current(state, month, now) }
    invariant every earlier in books.cohorts[..done] {
      every account: Account {
        if earlier.has(account) and earns_credit(account, account.downtime(state, now, [], now)) {
          any creditor in creditors {
            creditor.is_for(state, account, account.downtime(state, now, [], now))
          }
        }
      }
    }

    invariant every id: Text {
      times_credited(creditors, id) <= books.cohorts[..done].sum(it => it.times_listed(id))
    }

    line = reckoning.charged(cohort)
    prove every account: Account {
      if cohort.has(account) { account.month == month and account.is_in(state) }
    }

    prove every account: Account {
      if cohort.has(account) {
        account.downtime(state, now, [], now) == account.sum(line, now)
      }
    } by {
      books.charge_as_saved(state, cohort, account, now, [], now)
    }

    creditors.append(creditors_in_cohort(state, cohort, line, now))
  }

  creditors.sort_by(creditor => (-creditor.standing.credit.units, creditor.customer[..]))
  Credits {
    total: creditors.sum(creditor => creditor.standing.credit),
    payable: creditors.sum(creditor => max(creditor.standing.due, 0)),
    creditors,
  }
}

fn creditors_in_cohort(
  state: State,
  cohort: Cohort,
  charged: Timeline,
  now: Second,
) -> List<Creditor> {
  proved require cohort.is_filed_by_span()
  claim every id: Text { times_credited(result, id) <= cohort.times_listed(id) }
  claim every creditor in result {
    any account: Account {
      cohort.has(account) and creditor.is_for(state, account, account.sum(charged, now))
    }
  }

  claim every account: Account {
    if cohort.has(account) and earns_credit(account, account.sum(charged, now)) {
      any creditor in result { creditor.is_for(state, account, account.sum(charged, now)) }
    }
  }

  var creditors = List<Creditor>()
  for served, accounts in cohort.accounts {
    invariant every account: Account {
      if cohort.has(account)
          and not _rest.has(account.served)
          and earns_credit(account, account.sum(charged, now)) {
        any creditor in creditors { creditor.is_for(state, account, account.sum(charged, now)) }
      }
    }

    total = charged.total(served.before(now))
    creditors.append(creditors_among(state, accounts, total))
  }

  creditors
}

// Each of the accounts is charged this much.
fn creditors_among(state: State, accounts: [Account], charged: Int) -> List<Creditor> {
  claim every id: Text { times_credited(result, id) <= times_listed(accounts, id) }
  claim every creditor in result {
    any account in accounts { creditor.is_for(state, account, charged) }
  }

  claim every account in accounts {
    if earns_credit(account, charged) {
      any creditor in result { creditor.is_for(state, account, charged) }
    }
  }

  accounts.filter_map(account => Creditor.of(state, account, charged))
}

fn Creditor.of(state: State, account: Account, charged: Int) -> Creditor? {
  claim if result is some(creditor) {
    creditor.is_for(state, account, charged)
  } else {
    not earns_credit(account, charged)
  }

  // Most customers are owed nothing, and this saves looking up their notes.
  if credit.owed(account.terms, charged) == 0 { return none }
  Creditor {
    customer: account.id,
    name: account.name,
    allowance_minutes: account.terms.allowance_minutes,
    standing: Standing.of(state, account, charged),
  }
}

// A customer is in the list just when their statement has a credit, and for the same amount.
pub proof fn statement_and_credits_agree(state: State, id: Str, month: YearMonth, now: Second) {
  claim if Statement.at(state, id, month, now) returns some(own)
      and Credits.at(state, month, now) returns all {
    (own.standing.credit > 0) == all.creditors.any(creditor => creditor.customer == id)
      and every creditor in all.creditors {
        if creditor.customer == id {
          creditor.standing.credit == own.standing.credit
            and creditor.standing.charged == own.standing.charged
        }
      }
  }
}
