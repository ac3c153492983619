// The routes by which months are paid in credit notes, and followed up if they change afterward.
import json { Json }
import time { Timestamp, YearMonth }
import server/http { Request, Response }
import server/verbs { Verbs }
import ../access { AccountManager }
import ../credit_note { CreditNote, Kind }
import ../customer { Money }
import ../spans { Second }
import ../state { database, Settled, State }
import ./paging { Page, PageSize }
import ./statements { Owed }
import ./times { Seconds }

pub fn add_routes(edit router: http.Router<Text>) {
  router.read("GET /credit-notes", list_notes)

  // The credits are worked out inside the change, so that two requests can't pay the same due.
  router.with(http.Options { cpu: 10s }, group => {
    group.write("POST /credits/:month/settle", settle)
  })
}

data NoteView {
  number: Int,
  kind: Kind,
  customer: Text,
  month: YearMonth,
  amount: Money,
  reason: Text?,
  issued_by: Text,
  issued_at: Timestamp,
  credit: Money,
  charged_seconds: Seconds,
}

NoteView is Json { writes_null = true }

fn view(number: Int, note: CreditNote) -> NoteView {
  CreditNote { kind, customer, month, amount, reason, issued_by, issued_at, credit, charged } = note
  NoteView {
    number,
    kind,
    customer,
    month,
    amount,
    reason,
    issued_by,
    issued_at: times.shown(issued_at),
    credit,
    charged_seconds: Seconds.units(charged),
  }
}

data Search is http.Query {
  customer: Text?,
  month: YearMonth?,
  from: Text = "",
  limit: PageSize = 50,
}

fn list_notes(_: AccountManager, request: Request, search: Search) -> Page<NoteView> {
  Search { from, limit, .. } = search
  database.read(request, state => {
    notes = state.notes
    Page.of(match (search.customer, search.month) {
      (none, none) => notes.all().page(from, limit, (number, note) => view(number, note))
      (some(id), none) => notes
        .all_with_key(it => it.customer, id)
        .page(from, limit, (number, note) => view(number, note))
      (none, some(month)) => notes
        .all_with_key(it => it.month, month)
        .page(from, limit, (number, note) => view(number, note))
      (some(id), some(month)) => notes
        .all_with_key(it => it.account, (id, month))
        .page(from, limit, (number, note) => view(number, note))
    })
  })
}

data Settlement is Json { month: YearMonth, count: Int, total: Money }

fn settle(by: AccountManager, request: Request, month: YearMonth) -> Response {
  database.write(request, by.caller, (state, tx) => {
    now = spans.second_of(tx.now)
    credits = statements.credits(state, month, now)
    unpaid = credits.items
      .filter(item => item.due > 0)
      .sorted_by(item => (-item.due.units, item.customer[..]))
    pay(edit state, month, unpaid, tx.user_id, now)
    http.json_of(200, Settlement { month, count: unpaid.size, total: credits.payable })
  })
}

fn pay(edit state: State, month: YearMonth, unpaid: [Owed], issued_by: Text, now: Second) {
  for item in unpaid {
    _ = state.issue(CreditNote {
      kind: :credit,
      customer: item.customer,
      month,
      amount: item.due,
      reason: none,
      issued_by,
      issued_at: now,
      credit: item.credit,
      charged: item.charged_seconds.units,
    })
  }

  state.settled.put(month, Settled {})
}
