// One customer's month in full: their standing, and when they lost service.
import time { YearMonth }
import ./account { Account, saved_account }
import ./books { Books }
import ./reckoning { Reckoning }
import ./spans { Second, Span }
import ./standing { Standing }
import ./state { State }
import ./timeline { Timeline }

// Of the timelines, only what's in `elapsed` counts. That's the account's service up to now.
pub data Statement {
  account: Account,
  standing: Standing,
  elapsed: Span,
  affected: Timeline,
  charged: Timeline,
}

// Returns none unless they were a customer in that month.
pub fn Statement.at(state: State, id: Str, month: YearMonth, now: Second) -> Statement? {
  claim if result is some(found) {
    found.account.id == id and found.account.month == month and found.account.is_in(state)
  }

  claim every account: Account {
    if account.id == id and account.month == month and account.is_in(state) {
      result is some(found)
        and found.account == account
        and found.standing.is_current(state, account, now)
    }
  }

  account = try saved_account(state, id, month)
  books = Books.gather(state, month, [account])
  cohort = books.cohorts[0]
  proof books.charge_as_saved(state, cohort, account, now, [], now)
  reckoning = Reckoning(books, now)
  (affected, charged) = (reckoning.affected(cohort), reckoning.charged(cohort))
  elapsed = account.served.before(now)
  standing = Standing.of(state, account, charged.total(elapsed))
  Statement { account, standing, elapsed, affected, charged }
}
