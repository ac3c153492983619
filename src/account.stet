// A customer's account for a month, which is what downtime is charged to.
import time { YearMonth }
import ./customer { Customer, Terms }
import ./downtime { Outage }
import ./facts { saved_needs }
import ./spans { is_in_month, Span }
import ./state { State }
import ./timeline { Timeline }

// One customer in one month. `served` is the part of the month that they were a customer for.
pub data Account { id: Text, name: Text, month: YearMonth, terms: Terms, served: Span }

pub spec fn Account.is_of(self, customer: Customer) -> Bool {
  @name == customer.name
    and @terms == customer.terms_in(@month)
    and @served == customer.served().overlap(spans.of_month(@month))
    and @served.start < @served.end
}

// Whether this is a saved customer's account for its month.
pub spec fn Account.is_in(self, state: State) -> Bool {
  state.customers.row(@id) is some(customer) and @is_of(customer)
}

// What the rules charge the account before `until`, given all that's saved.
pub spec fn Account.downtime(self, state: State, now: Int, lasting: [Outage], until: Int) -> Int {
  needs = saved_needs(state, @terms.plan)
  end = min(@served.end, until)
  facts.saved(state, now, lasting).downtime(needs, @terms.notice_hours, @served.start, end)
}

// The part of the timeline that falls in the account's service, before `until`.
pub spec fn Account.sum(self, line: Timeline, until: Int) -> Int {
  line.sum(@served.start, min(@served.end, until))
}

// Returns none if they weren't a customer in that month.
fn account_in(month: YearMonth, id: Str, customer: Customer) -> Account? {
  claim every account: Account {
    (result == account) == (account.id == id and account.month == month and account.is_of(customer))
  }

  claim every second: Int {
    (result is some(account) and account.served.covers(second))
      == (is_in_month(second, month) and customer.is_served_at(second))
  }

  served = customer.served().overlap(spans.of_month(month))
  if served.is_empty() { return none }
  Account { id, name: customer.name, month, terms: customer.terms_in(month), served }
}

// Returns none if there's no such customer, or they weren't one in that month.
pub fn saved_account(state: State, id: Str, month: YearMonth) -> Account? {
  claim every account: Account {
    (result == account) == (account.id == id and account.month == month and account.is_in(state))
  }

  account_in(month, id, try state.customers.get(id))
}

pub spec fn times_listed(accounts: [Account], id: Text) -> Int {
  accounts.sum(account => if account.id == id { 1 } else { 0 })
}

pub fn accounts_in(state: State, month: YearMonth) -> List<Account> {
  claim every account: Account {
    result.has(account) == (account.month == month and account.is_in(state))
  }

  claim every id: Text { times_listed(result, id) <= 1 }

  rows = state.customers.all().to_list()
  var accounts = List<Account>()
  for done, (id, customer) in rows {
    invariant every account: Account {
      accounts.has(account)
        == (account.month == month
          and any row in rows[..done] { row.0 == account.id and account.is_of(row.1) })
    }

    invariant every other: Text {
      times_listed(accounts, other) <= if rows[..done].any(row => row.0 == other) { 1 } else { 0 }
    }

    if account_in(month, id, customer) is some(account) { accounts.push(account) }
  }

  accounts
}
