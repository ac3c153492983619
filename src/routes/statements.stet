// The routes that tell account managers what customers lost, and what they're owed. Both count
// only the time that has passed.
import error
import json { Json }
import time { Timestamp, YearMonth }
import server/http { Request }
import server/verbs { Verbs }
import ../access { AccountManager }
import ../books { Account, account_in, accounts_in, Books }
import ../credit
import ../customer { Money, Terms }
import ../reckoning { Reckoning }
import ../spans { Second, Span }
import ../state { database, State }
import ../timeline { Timeline }
import ./times { Seconds }

pub fn add_routes(edit router: http.Router<Text>) {
  router.read("GET /customers/:id/statements/:month", show_statement)
  router.read("GET /credits/:month", list_credits)
}

data Period { start: Timestamp, end: Timestamp, percent: Int }

data Statement is Json {
  customer: Text,
  name: Text,
  month: YearMonth,
  terms: Terms,
  affected_seconds: Seconds,
  excused_seconds: Seconds,
  charged_seconds: Seconds,
  remaining_seconds: Seconds,
  credit: Money,
  affected: List<Period>,
  charged: List<Period>,
}

fn show_statement(_: AccountManager, request: Request, id: Str, month: YearMonth) -> Statement {
  now = spans.second_of(Clock.now())
  database.read(request, state => error.found(statement(state, id, month, now)))
}

// Returns none unless they were a customer in that month.
fn statement(state: State, id: Str, month: YearMonth, now: Second) -> Statement? {
  account = try account_in(month, id, try state.customers.get(id))
  books = Books.gather(state, month, [account])
  reckoning = Reckoning(books, now)
  affected = reckoning.affected(books.cohorts[0])
  charged = reckoning.charged(books.cohorts[0])
  elapsed = account.served.before(now)
  (affected_total, charged_total) = (affected.total(elapsed), charged.total(elapsed))
  Statement {
    customer: id,
    name: account.name,
    month,
    terms: account.terms,
    affected_seconds: Seconds.units(affected_total),
    excused_seconds: Seconds.units(affected_total - charged_total),
    charged_seconds: Seconds.units(charged_total),
    remaining_seconds: Seconds.units(credit.allowance(account.terms) - charged_total),
    credit: credit.owed(account.terms, charged_total),
    affected: periods(affected, elapsed),
    charged: periods(charged, elapsed),
  }
}

fn periods(line: Timeline, within: Span) -> List<Period> {
  line.periods(within).map(((span, percent)) => {
    Period { start: times.shown(span.start), end: times.shown(span.end), percent }
  })
}

data Owed {
  customer: Text,
  name: Text,
  allowance_minutes: Int,
  charged_seconds: Seconds,
  credit: Money,
}

data Credits is Json { month: YearMonth, total: Money, items: List<Owed> }

fn list_credits(_: AccountManager, request: Request, month: YearMonth) -> Credits {
  now = spans.second_of(Clock.now())
  database.read(request, state => credits(state, month, now))
}

// This isn't sent in pages, so that the items always add up to the total.
fn credits(state: State, month: YearMonth, now: Second) -> Credits {
  books = Books.gather(state, month, accounts_in(state, month))
  reckoning = Reckoning(books, now)
  var items = List<Owed>()
  for cohort in books.cohorts {
    line = reckoning.charged(cohort)
    for served, accounts in cohort.accounts {
      charged = line.total(served.before(now))
      items.append(accounts.filter_map(account => owed_to(account, charged)))
    }
  }

  items.sort_by(item => (-item.credit.units, item.customer[..]))
  Credits { month, total: items.sum(item => item.credit), items }
}

fn owed_to(account: Account, charged: Int) -> Owed? {
  amount = credit.owed(account.terms, charged)
  if amount == 0 { return none }
  Owed {
    customer: account.id,
    name: account.name,
    allowance_minutes: account.terms.allowance_minutes,
    charged_seconds: Seconds.units(charged),
    credit: amount,
  }
}
