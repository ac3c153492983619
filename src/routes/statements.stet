// The routes that tell account managers what customers lost, and what they're owed. Both count
// only the time that has passed.
import error
import json { Json }
import time { Timestamp, YearMonth }
import server/http { Request }
import server/verbs { Verbs }
import ../access { AccountManager }
import ../account { Account, accounts_in, times_listed }
import ../books { Books }
import ../cohort { Cohort }
import ../credit
import ../customer { Money, Terms }
import ../payments
import ../reckoning { Reckoning }
import ../spans { Second, Span }
import ../state { database, State }
import ../statement { Statement }
import ../timeline { Timeline }
import ./times { Seconds }

pub fn add_routes(edit router: http.Router<Text>) {
  router.read("GET /customers/:id/statements/:month", show_statement)
  router.read("GET /credits/:month", list_credits)
}

data Period { start: Timestamp, end: Timestamp, percent: Int }

data StatementView {
  customer: Text,
  name: Text,
  month: YearMonth,
  terms: Terms,
  affected_seconds: Seconds,
  excused_seconds: Seconds,
  charged_seconds: Seconds,
  remaining_seconds: Seconds,
  credit: Money,
  issued: Money,
  due: Money,
  affected: List<Period>,
  charged: List<Period>,
}

StatementView is Json

fn show_statement(_: AccountManager, request: Request, id: Str, month: YearMonth) -> StatementView {
  now = spans.second_of(Clock.now())
  database.read(request, state => statement_view(error.found(Statement.at(state, id, month, now))))
}

fn statement_view(statement: Statement) -> StatementView {
  claim result.terms == statement.account.terms
  claim result.charged_seconds.units == statement.standing.charged
  claim result.remaining_seconds.units
    == statement.account.terms.allowance_minutes * 60_00 - statement.standing.charged
  claim result.credit == statement.standing.credit
  claim result.issued == statement.standing.issued and result.due == statement.standing.due

  Statement { account, standing, elapsed, affected, charged } = statement
  affected_total = affected.total(elapsed)
  StatementView {
    customer: account.id,
    name: account.name,
    month: account.month,
    terms: account.terms,
    affected_seconds: Seconds.units(affected_total),
    excused_seconds: Seconds.units(affected_total - standing.charged),
    charged_seconds: Seconds.units(standing.charged),
    remaining_seconds: Seconds.units(credit.allowance(account.terms) - standing.charged),
    credit: standing.credit,
    issued: standing.issued,
    due: standing.due,
    affected: periods(affected, elapsed),
    charged: periods(charged, elapsed),
  }
}

fn periods(line: Timeline, within: Span) -> List<Period> {
  line.periods(within).map(((span, percent)) => {
    Period { start: times.shown(span.start), end: times.shown(span.end), percent }
  })
}

pub data Owed {
  customer: Text,
  name: Text,
  allowance_minutes: Int,
  charged_seconds: Seconds,
  credit: Money,
  issued: Money,
  due: Money,
}

pub data Credits {
  month: YearMonth,
  total: Money,
  payable: Money,
  settled: Bool,
  items: List<Owed>,
}

pub Credits is Json

fn list_credits(_: AccountManager, request: Request, month: YearMonth) -> Credits {
  now = spans.second_of(Clock.now())
  database.read(request, state => credits(state, month, now))
}

// Whether this is the entry for an account that's owed something for this much downtime.
pub spec fn Owed.is_for(self, state: State, account: Account, charged: Int) -> Bool {
  @customer == account.id
    and @charged_seconds.units == charged
    and @credit == credit.owed(account.terms, @charged_seconds.units)
    and @credit > 0
    and @issued.units == payments.issued(state, account.id, account.month)
    and @due.units == payments.due(state, account.id, account.month, @credit.units)
}

spec fn is_owed(account: Account, charged: Int) -> Bool {
  charged > account.terms.allowance_minutes * 60_00
    and account.terms.credit_per_minute > 0
    and account.terms.monthly_fee > 0
}

pub spec fn times_owed(items: [Owed], id: Text) -> Int { items.count(item => item.customer == id) }

// This isn't sent in pages, so that the items always add up to the total.
pub fn credits(state: State, month: YearMonth, now: Second) -> Credits {
  claim every item in result.items {
    any account: Account {
      account.month == month
        and account.is_in(state)
        and item.is_for(state, account, account.downtime(state, now, [], now))
    }
  }

  claim every account: Account {
    if account.month == month
        and account.is_in(state)
        and is_owed(account, account.downtime(state, now, [], now)) {
      any item in result.items {
        item.is_for(state, account, account.downtime(state, now, [], now))
      }
    }
  }

  claim every id: Text { times_owed(result.items, id) <= 1 }
  claim result.total.units == result.items.sum(item => item.credit.units)
  claim result.payable.units == result.items.sum(item => max(item.due.units, 0))

  books = Books.gather(state, month, accounts_in(state, month))
  reckoning = Reckoning(books, now)
  var items = List<Owed>()
  for done, cohort in books.cohorts {
    invariant every item in items {
      any account: Account {
        account.month == month
          and account.is_in(state)
          and item.is_for(state, account, account.downtime(state, now, [], now))
      }
    }

    invariant every earlier in books.cohorts[..done] {
      every account: Account {
        if earlier.has(account) and is_owed(account, account.downtime(state, now, [], now)) {
          any item in items {
            item.is_for(state, account, account.downtime(state, now, [], now))
          }
        }
      }
    }

    invariant every id: Text {
      times_owed(items, id) <= books.cohorts[..done].sum(it => it.times_listed(id))
    }

    line = reckoning.charged(cohort)
    prove every account: Account {
      if cohort.has(account) { account.month == month and account.is_in(state) }
    }

    prove every account: Account {
      if cohort.has(account) {
        account.downtime(state, now, [], now) == account.sum(line, now)
      }
    } by {
      books.charge_as_saved(state, cohort, account, now, [], now)
    }

    items.append(owed_in(state, cohort, line, now))
  }

  items.sort_by(item => (-item.credit.units, item.customer[..]))
  Credits {
    month,
    total: items.sum(item => item.credit),
    payable: items.sum(item => max(item.due, 0)),
    settled: state.settled.has(month),
    items,
  }
}

fn owed_in(state: State, cohort: Cohort, charged: Timeline, now: Second) -> List<Owed> {
  proved require cohort.is_filed_by_span()
  claim every id: Text { times_owed(result, id) <= cohort.times_listed(id) }
  claim every item in result {
    any account: Account {
      cohort.has(account) and item.is_for(state, account, account.sum(charged, now))
    }
  }

  claim every account: Account {
    if cohort.has(account) and is_owed(account, account.sum(charged, now)) {
      any item in result { item.is_for(state, account, account.sum(charged, now)) }
    }
  }

  var items = List<Owed>()
  for served, accounts in cohort.accounts {
    invariant every account: Account {
      if cohort.has(account)
          and not _rest.has(account.served)
          and is_owed(account, account.sum(charged, now)) {
        any item in items { item.is_for(state, account, account.sum(charged, now)) }
      }
    }

    total = charged.total(served.before(now))
    items.append(owed_to_each(state, accounts, total))
  }

  items
}

fn owed_to_each(state: State, accounts: [Account], charged: Int) -> List<Owed> {
  claim every id: Text { times_owed(result, id) <= times_listed(accounts, id) }
  claim every item in result {
    any account in accounts { item.is_for(state, account, charged) }
  }

  claim every account in accounts {
    if is_owed(account, charged) {
      any item in result { item.is_for(state, account, charged) }
    }
  }

  accounts.filter_map(account => owed_to(state, account, charged))
}

fn owed_to(state: State, account: Account, charged: Int) -> Owed? {
  claim if result is some(item) {
    item.is_for(state, account, charged)
  } else {
    not is_owed(account, charged)
  }

  amount = credit.owed(account.terms, charged)
  if amount == 0 { return none }
  balance = state.balance(account.id, account.month)
  Owed {
    customer: account.id,
    name: account.name,
    allowance_minutes: account.terms.allowance_minutes,
    charged_seconds: Seconds.units(charged),
    credit: amount,
    issued: balance.issued,
    due: balance.due(amount),
  }
}

// A customer is in the list just when their statement has a credit, and for the same amount.
pub proof fn statement_and_credits_agree(state: State, id: Str, month: YearMonth, now: Second) {
  claim if Statement.at(state, id, month, now) returns some(own)
      and credits(state, month, now) returns all {
    (own.standing.credit > 0) == all.items.any(item => item.customer == id)
      and every item in all.items {
        if item.customer == id {
          item.credit == own.standing.credit and item.charged_seconds.units == own.standing.charged
        }
      }
  }
}
