// The routes by which months are paid in credit notes, and followed up if they change afterward.
import error
import json { Json }
import time { Timestamp, YearMonth }
import server/http { Request, Response, Staff }
import server/verbs { Verbs }
import ../access { AccountManager }
import ../credit_note { CreditNote, Kind, Reason }
import ../creditors { Creditor, Credits, times_credited }
import ../customer { Money }
import ../payments
import ../spans { Second }
import ../standing { Standing }
import ../state { database, Settled, State }
import ./paging { Page, PageSize }
import ./times { Seconds }

pub fn add_routes(edit router: http.Router<Text>) {
  router.read("GET /credit-notes", list_notes)

  // This may work out the credits of every settled month, and has to finish on a busy server too.
  router.with(http.Options { slow: :finish }, group => {
    group.read("GET /adjustments", list_adjustments)
  })

  // The credits are worked out inside the change, so that two requests can't pay the same due.
  router.with(http.Options { cpu: 10s }, group => {
    group.write("POST /credits/:month/settle", settle)
    group.write("POST /customers/:id/overpayments/:month", decide_overpayment)
  })
}

data NoteView {
  number: Int,
  kind: Kind,
  customer: Text,
  month: YearMonth,
  amount: Money,
  reason: Text?,
  issued_by: Text,
  issued_at: Timestamp,
  credit: Money,
  charged_seconds: Seconds,
}

NoteView is Json { writes_null = true }

fn view(number: Int, note: CreditNote) -> NoteView {
  CreditNote { kind, customer, month, amount, reason, issued_by, issued_at, credit, charged } = note
  NoteView {
    number,
    kind,
    customer,
    month,
    amount,
    reason,
    issued_by,
    issued_at: times.shown(issued_at),
    credit,
    charged_seconds: Seconds.units(charged),
  }
}

data Search is http.Query {
  customer: Text?,
  month: YearMonth?,
  from: Text = "",
  limit: PageSize = 50,
}

fn list_notes(_: AccountManager, request: Request, search: Search) -> Page<NoteView> {
  Search { from, limit, .. } = search
  database.read(request, state => {
    notes = state.notes
    Page.of(match (search.customer, search.month) {
      (none, none) => notes.all().page(from, limit, (number, note) => view(number, note))
      (some(id), none) => notes
        .all_with_key(it => it.customer, id)
        .page(from, limit, (number, note) => view(number, note))
      (none, some(month)) => notes
        .all_with_key(it => it.month, month)
        .page(from, limit, (number, note) => view(number, note))
      (some(id), some(month)) => notes
        .all_with_key(it => it.account, (id, month))
        .page(from, limit, (number, note) => view(number, note))
    })
  })
}

data Approval is Json { expected_total: Money?, despite_open: Bool = false }
data Settlement is Json { month: YearMonth, count: Int, total: Money }

fn settle(by: AccountManager, request: Request, month: YearMonth, approval: Approval) -> Response {
  database.write(request, by.caller, (state, tx) => {
    now = spans.second_of(tx.now)
    end = spans.of_month(month).end
    if now < end {
      fail error.conflict("the month hasn't ended", code: "month_not_over")
    }

    open = state.failures.all_by(it => it.open_since).before(end).count()
    if open > 0 and not approval.despite_open { return open_failures(open) }

    credits = Credits.at(state, month, now)
    if approval.expected_total is some(expected) and expected != credits.payable {
      return total_changed(credits.payable)
    }

    count = pay(edit state, month, credits.creditors, tx.user_id, now)
    http.json_of(200, Settlement { month, count, total: credits.payable })
  })
}

data OpenFailures is Json { error: Text, message: Text, count: Int }

fn open_failures(count: Int) -> Response {
  message = "end or retract the failures that are still open, or send despite_open"
  http.json(409, json.encode(OpenFailures { error: "open_failures", message, count }))
}

data TotalChanged is Json { error: Text, message: Text, payable: Money }

fn total_changed(payable: Money) -> Response {
  message = "what's payable isn't the expected total"
  http.json(409, json.encode(TotalChanged { error: "total_changed", message, payable }))
}

// Returns how many notes it issued.
fn pay(
  edit state: State,
  month: YearMonth,
  creditors: [Creditor],
  issued_by: Text,
  now: Second,
) -> Int {
  proved require every id: Text { times_credited(creditors, id) <= 1 }
  proved require every creditor in creditors { creditor.is_current(state, month, now) }
  claim payments.are_right(old state, state, now)

  // Nobody who's owed something is left out.
  claim every creditor in creditors {
    payments.issued(state, creditor.customer, month) >= creditor.standing.credit.units
  }

  spec before = state
  var unpaid = creditors.filter(creditor => creditor.standing.due > 0)
  unpaid.sort_by(creditor => (-creditor.standing.due.units, creditor.customer[..]))
  prove every id: Text { times_credited(unpaid, id) <= 1 }
  prove every creditor in unpaid {
    creditor.standing.due > 0 and creditor.is_current(before, month, now)
  }

  for done, creditor in unpaid {
    invariant state.notes.size() >= before.notes.size()
    invariant payments.only_ledger_differs(before, state) and payments.are_right(before, state, now)
    invariant every number: Int {
      if before.notes.row(number) is none and state.notes.row(number) is some(note) {
        times_credited(unpaid[..done], note.customer) > 0
      }
    }

    invariant every id: Text {
      times_credited(unpaid[..done], id) > 0
        or payments.issued(state, id, month) == payments.issued(before, id, month)
    }

    invariant every id: Text {
      payments.issued(state, id, month) >= payments.issued(before, id, month)
    }

    invariant every paid in unpaid[..done] {
      payments.issued(state, paid.customer, month) >= paid.standing.credit.units
    }

    prove times_credited(unpaid[..done], creditor.customer) == 0
    _ = state.issue(CreditNote {
      kind: :credit,
      customer: creditor.customer,
      month,
      amount: creditor.standing.due,
      reason: none,
      issued_by,
      issued_at: now,
      credit: creditor.standing.credit,
      charged: creditor.standing.charged,
    })
  }

  state.settled.put(month, Settled {})
  unpaid.size
}

data Adjustment is Json {
  customer: Text,
  name: Text,
  month: YearMonth,
  credit: Money,
  issued: Money,
  due: Money,
}

fn list_adjustments(_: AccountManager, request: Request, search: Search) -> Page<Adjustment> {
  now = spans.second_of(Clock.now())
  database.read(request, state => adjustments(state, search, now))
}

// Adjustments aren't saved, so that no kind of late change can be missed. A page's `next` is its
// last item's month and customer. As in the other lists, any other `from` gets the first page.
fn adjustments(state: State, search: Search, now: Second) -> Page<Adjustment> {
  after = read_cursor(search.from)
  var items = List<Adjustment>()
  for month in state.settled.all().keys() {
    if search.month is some(only) and month != only { continue }
    if after is some(place) and month < place.0 { continue }
    for item in adjustments_in(state, month, search.customer, now) {
      if after is some(place) and month == place.0 and item.customer <= place.1 { continue }
      if items.size == search.limit {
        last = items[items.size - 1]
        return Page { next: "{last.month}.{last.customer}", items }
      }

      items.push(item)
    }
  }

  Page { items, next: none }
}

fn read_cursor(from: Str) -> (YearMonth, Text)? {
  (month, customer) = from.cut('.')
  (try YearMonth.parse(month), try customer)
}

// In the order of the customers' ids. It includes those who aren't customers in that month any
// more.
fn adjustments_in(state: State, month: YearMonth, only: Text?, now: Second) -> List<Adjustment> {
  if only is some(id) {
    credit = Standing.at(state, id, month, now).credit
    return if adjustment(state, id, month, credit) is some(item) { [item] } else { [] }
  }

  owed = Map.of(Credits.at(state, month, now).creditors, it => (it.customer, it.standing.credit))
  state.customers.all().keys().filter_map(id => adjustment(state, id, month, owed.get(id) else 0))
}

fn adjustment(state: State, id: Text, month: YearMonth, credit: Money) -> Adjustment? {
  balance = state.balance(id, month)
  due = balance.due(credit)
  if due == 0 { return none }
  customer = state.customers.get(id) else panic("a customer is never removed")
  Adjustment { customer: id, name: customer.name, month, credit, issued: balance.issued, due }
}

type Action = reclaim | waive
data Decision is Json { action: Action, reason: Reason }

fn decide_overpayment(
  admin: Staff<Text>,
  request: Request,
  id: Str,
  month: YearMonth,
  decision: Decision,
) -> Response {
  database.write(request, admin, (state, tx) => {
    if not state.customers.has(id) { fail error.not_found() }
    note = overpayment_note(state, id, month, decision, tx.user_id, spans.second_of(tx.now))
      else fail error.conflict("nothing is due back for that month", code: "not_overpaid")
    http.json_of(201, view(state.issue(note), note))
  })
}

// Returns none unless the due is negative.
fn overpayment_note(
  state: State,
  id: Text,
  month: YearMonth,
  decision: Decision,
  issued_by: Text,
  now: Second,
) -> CreditNote? {
  claim if result is some(note) {
    note.is_for(id, month)
      and note.kind is not :credit
      and payments.has_true_credit(note, state, now)
      and payments.is_for_the_due(note, state)
  }

  // Waived money is never asked for again.
  claim if result is some(note) {
    payments.issued(state, id, month) + note.amount.units
      >= note.credit.units + payments.waived(state, id, month)
  }

  Standing { charged, credit, due, .. } = Standing.at(state, id, month, now)
  if due >= 0 { return none }
  (kind, amount) = match decision.action {
    :reclaim => (Kind.reclaim, due)
    :waive => (Kind.waiver, Money.units(0))
  }

  CreditNote {
    kind,
    customer: id,
    month,
    amount,
    reason: decision.reason,
    issued_by,
    issued_at: now,
    credit,
    charged,
  }
}
