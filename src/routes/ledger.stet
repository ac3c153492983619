// The routes by which months are paid in credit notes, and followed up if they change afterward.
import error
import json { Json }
import time { Timestamp, YearMonth }
import server/http { Request, Response, Staff }
import server/verbs { Verbs }
import ../access { AccountManager }
import ../credit_note { CreditNote, Kind }
import ../creditors { Credits }
import ../customer { Money }
import ../ledger { Adjustment, Decision }
import ../spans
import ../state { database }
import ./paging { Page, PageSize }
import ./times { Seconds }

pub fn add_routes(edit router: http.Router<Text>) {
  router.read("GET /credit-notes", list_notes)

  // This may work out the credits of every settled month, and has to finish on a busy server too.
  router.with(http.Options { slow: :finish }, group => {
    group.read("GET /adjustments", list_adjustments)
  })

  // The credits are worked out inside the change, so that two requests can't pay the same due.
  router.with(http.Options { cpu: 10s }, group => {
    group.write("POST /credits/:month/settle", settle)
    group.write("POST /customers/:id/overpayments/:month", decide_overpayment)
  })
}

data NoteView {
  number: Int,
  kind: Kind,
  customer: Text,
  month: YearMonth,
  amount: Money,
  reason: Text?,
  issued_by: Text,
  issued_at: Timestamp,
  credit: Money,
  charged_seconds: Seconds,
}

NoteView is Json { writes_null = true }

fn view(number: Int, note: CreditNote) -> NoteView {
  CreditNote { kind, customer, month, amount, reason, issued_by, issued_at, credit, charged } = note
  NoteView {
    number,
    kind,
    customer,
    month,
    amount,
    reason,
    issued_by,
    issued_at: times.shown(issued_at),
    credit,
    charged_seconds: Seconds.units(charged),
  }
}

data Search is http.Query {
  customer: Text?,
  month: YearMonth?,
  from: Text = "",
  limit: PageSize = 50,
}

fn list_notes(_: AccountManager, request: Request, search: Search) -> Page<NoteView> {
  Search { from, limit, .. } = search
  database.read(request, state => {
    notes = state.notes
    Page.of(match (search.customer, search.month) {
      (none, none) => notes.all().page(from, limit, (number, note) => view(number, note))
      (some(id), none) => notes
        .all_with_key(it => it.customer, id)
        .page(from, limit, (number, note) => view(number, note))
      (none, some(month)) => notes
        .all_with_key(it => it.month, month)
        .page(from, limit, (number, note) => view(number, note))
      (some(id), some(month)) => notes
        .all_with_key(it => it.account, (id, month))
        .page(from, limit, (number, note) => view(number, note))
    })
  })
}

data Approval is Json { expected_total: Money?, despite_open: Bool = false }
data Settlement is Json { month: YearMonth, count: Int, total: Money }

fn settle(by: AccountManager, request: Request, month: YearMonth, approval: Approval) -> Response {
  database.write(request, by.caller, (state, tx) => {
    now = spans.second_of(tx.now)
    end = spans.of_month(month).end
    if now < end {
      fail error.conflict("the month hasn't ended", code: "month_not_over")
    }

    open = state.failures.all_by(it => it.open_since).before(end).count()
    if open > 0 and not approval.despite_open { return open_failures(open) }

    credits = Credits.at(state, month, now)
    if approval.expected_total is some(expected) and expected != credits.payable {
      return total_changed(credits.payable)
    }

    count = ledger.pay(edit state, month, credits.creditors, tx.user_id, now)
    http.json_of(200, Settlement { month, count, total: credits.payable })
  })
}

data OpenFailures is Json { error: Text, message: Text, count: Int }

fn open_failures(count: Int) -> Response {
  message = "end or retract the failures that are still open, or send despite_open"
  http.json(409, json.encode(OpenFailures { error: "open_failures", message, count }))
}

data TotalChanged is Json { error: Text, message: Text, payable: Money }

fn total_changed(payable: Money) -> Response {
  message = "what's payable isn't the expected total"
  http.json(409, json.encode(TotalChanged { error: "total_changed", message, payable }))
}

// A page's `next` is its last item's month and customer. As in the other lists, any other `from`
// gets the first page.
fn list_adjustments(_: AccountManager, request: Request, search: Search) -> Page<Adjustment> {
  now = spans.second_of(Clock.now())
  Search { customer, month, from, limit } = search
  filter = ledger.Filter { customer, month, after: read_cursor(from) }

  // One more than fits shows whether there's another page.
  var items = database.read(request, state => ledger.adjustments(state, filter, limit + 1, now))
  if items.size <= limit { return Page { items, next: none } }
  items.truncate(limit)
  last = items[limit - 1]
  Page { next: "{last.month}.{last.customer}", items }
}

fn read_cursor(from: Str) -> (YearMonth, Text)? {
  (month, customer) = from.cut('.')
  (try YearMonth.parse(month), try customer)
}

fn decide_overpayment(
  admin: Staff<Text>,
  request: Request,
  id: Str,
  month: YearMonth,
  decision: Decision,
) -> Response {
  database.write(request, admin, (state, tx) => {
    if not state.customers.has(id) { fail error.not_found() }
    note = ledger.overpayment_note(state, id, month, decision, tx.user_id, spans.second_of(tx.now))
      else fail error.conflict("nothing is due back for that month", code: "not_overpaid")
    http.json_of(201, view(state.issue(note), note))
  })
}
