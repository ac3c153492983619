// The routes that tell account managers what customers lost, and what they're owed. Both count
// only the time that has passed.
import error
import json { Json }
import time { Timestamp, YearMonth }
import server/http { Request }
import server/verbs { Verbs }
import ../access { AccountManager }
import ../credit
import ../creditors { Creditor, Credits }
import ../customer { Money, Terms }
import ../spans { Span }
import ../state { database, State }
import ../statement { Statement }
import ../timeline { Timeline }
import ./times { Seconds }

pub fn add_routes(edit router: http.Router<Text>) {
  router.read("GET /customers/:id/statements/:month", show_statement)
  router.read("GET /credits/:month", list_credits)
}

data Period { start: Timestamp, end: Timestamp, percent: Int }

data StatementView {
  customer: Text,
  name: Text,
  month: YearMonth,
  terms: Terms,
  affected_seconds: Seconds,
  excused_seconds: Seconds,
  charged_seconds: Seconds,
  remaining_seconds: Seconds,
  credit: Money,
  issued: Money,
  due: Money,
  affected: List<Period>,
  charged: List<Period>,
}

StatementView is Json

fn show_statement(_: AccountManager, request: Request, id: Str, month: YearMonth) -> StatementView {
  now = spans.second_of(Clock.now())
  database.read(request, state => statement_view(error.found(Statement.at(state, id, month, now))))
}

fn statement_view(statement: Statement) -> StatementView {
  claim result.terms == statement.account.terms
  claim result.charged_seconds.units == statement.standing.charged
  claim result.remaining_seconds.units
    == statement.account.terms.allowance_minutes * 60_00 - statement.standing.charged
  claim result.credit == statement.standing.credit
  claim result.issued == statement.standing.issued and result.due == statement.standing.due

  Statement { account, standing, elapsed, affected, charged } = statement
  affected_total = affected.total(elapsed)
  StatementView {
    customer: account.id,
    name: account.name,
    month: account.month,
    terms: account.terms,
    affected_seconds: Seconds.units(affected_total),
    excused_seconds: Seconds.units(affected_total - standing.charged),
    charged_seconds: Seconds.units(standing.charged),
    remaining_seconds: Seconds.units(credit.allowance(account.terms) - standing.charged),
    credit: standing.credit,
    issued: standing.issued,
    due: standing.due,
    affected: periods(affected, elapsed),
    charged: periods(charged, elapsed),
  }
}

fn periods(line: Timeline, within: Span) -> List<Period> {
  line.periods(within).map(((span, percent)) => {
    Period { start: times.shown(span.start), end: times.shown(span.end), percent }
  })
}

pub data CreditorView {
  customer: Text,
  name: Text,
  allowance_minutes: Int,
  charged_seconds: Seconds,
  credit: Money,
  issued: Money,
  due: Money,
}

// This isn't sent in pages, so that the items always add up to the total.
pub data CreditsView {
  month: YearMonth,
  total: Money,
  payable: Money,
  settled: Bool,
  items: List<CreditorView>,
}

pub CreditsView is Json

fn list_credits(_: AccountManager, request: Request, month: YearMonth) -> CreditsView {
  now = spans.second_of(Clock.now())
  database.read(request, state => credits_view(state, month, Credits.at(state, month, now)))
}

spec fn CreditorView.shows(self, creditor: Creditor) -> Bool {
  @customer == creditor.customer
    and @charged_seconds.units == creditor.standing.charged
    and @credit == creditor.standing.credit
    and @issued == creditor.standing.issued
    and @due == creditor.standing.due
}

// This takes the list apart, so that a large company's names aren't copied.
fn credits_view(state: State, month: YearMonth, take credits: Credits) -> CreditsView {
  claim result.total == (old credits).total and result.payable == (old credits).payable
  claim result.items.size == (old credits).creditors.size
  claim every at, item in result.items { item.shows((old credits).creditors[at]) }

  Credits { total, payable, creditors } = take credits
  var items = List<CreditorView>()
  items.reserve(creditors.size)
  for creditor in take creditors {
    Creditor { customer, name, allowance_minutes, standing } = take creditor
    items.push(CreditorView {
      customer,
      name,
      allowance_minutes,
      charged_seconds: Seconds.units(standing.charged),
      credit: standing.credit,
      issued: standing.issued,
      due: standing.due,
    })
  }

  CreditsView { month, total, payable, settled: state.settled.has(month), items }
}
