// Where one customer stands for one month: what they were charged, and what they're owed for it.
import time { YearMonth }
import ./account { Account, saved_account }
import ./books { Books }
import ./credit
import ./customer { Money }
import ./payments
import ./reckoning { Reckoning }
import ./spans { Second }
import ./state { State }

// `charged` is in hundredths of a second.
pub data Standing { charged: Int, credit: Money, issued: Money, due: Money }

// Whether it follows from the account's terms and notes, if this much downtime is charged.
pub spec fn Standing.is_for(self, state: State, account: Account, charged: Int) -> Bool {
  @charged == charged
    and @credit == credit.owed(account.terms, @charged)
    and @issued.units == payments.issued(state, account.id, account.month)
    and @due.units == payments.due(state, account.id, account.month, @credit.units)
}

// Whether it's the account's standing for the time that has passed, given all that's saved.
pub spec fn Standing.is_current(self, state: State, account: Account, now: Int) -> Bool {
  @is_for(state, account, account.downtime(state, now, [], now))
}

pub fn Standing.of(state: State, account: Account, charged: Int) -> Standing {
  claim result.is_for(state, account, charged)

  amount = credit.owed(account.terms, charged)
  balance = state.balance(account.id, account.month)
  Standing { charged, credit: amount, issued: balance.issued, due: balance.due(amount) }
}

// Someone who isn't a customer in that month has no charge or credit, but may still have been paid.
pub fn Standing.at(state: State, id: Text, month: YearMonth, now: Second) -> Standing {
  claim result.issued.units == payments.issued(state, id, month)
  claim result.due.units == payments.due(state, id, month, result.credit.units)
  claim every account: Account {
    if account.id == id and account.month == month and account.is_in(state) {
      result.is_current(state, account, now)
    }
  }

  claim (result.charged == 0 and result.credit == 0) or any account: Account {
    account.id == id and account.month == month and account.is_in(state)
  }

  if saved_account(state, id, month) is some(account) {
    books = Books.gather(state, month, [account])
    cohort = books.cohorts[0]
    proof books.charge_as_saved(state, cohort, account, now, [], now)
    charged = Reckoning(books, now).charged(cohort)
    return Standing.of(state, account, charged.total(account.served.before(now)))
  }

  balance = state.balance(id, month)
  Standing { charged: 0, credit: 0, issued: balance.issued, due: balance.due(0) }
}
