// Pays a month's creditors in notes, and follows up a month that changes after it's paid.
import json { Json }
import time { YearMonth }
import ./credit_note { CreditNote, Kind, Reason }
import ./creditors { Creditor, Credits, times_credited }
import ./customer { Money }
import ./payments
import ./spans { Second }
import ./standing { Standing }
import ./state { Settled, State }

// Issues a note for each positive due, and marks the month as settled. Returns how many it issued.
pub fn pay(
  edit state: State,
  month: YearMonth,
  creditors: [Creditor],
  issued_by: Text,
  now: Second,
) -> Int {
  proved require every id: Text { times_credited(creditors, id) <= 1 }
  proved require every creditor in creditors { creditor.is_current(state, month, now) }
  claim payments.are_right(old state, state, now)

  // Nobody who's owed something is left out.
  claim every creditor in creditors {
    payments.issued(state, creditor.customer, month) >= creditor.standing.credit.units
  }

  spec before = state
  var unpaid = creditors.filter(creditor => creditor.standing.due > 0)
  unpaid.sort_by(creditor => (-creditor.standing.due.units, creditor.customer[..]))
  prove every id: Text { times_credited(unpaid, id) <= 1 }
  prove every creditor in unpaid {
    creditor.standing.due > 0 and creditor.is_current(before, month, now)
  }

  for done, creditor in unpaid {
    invariant state.notes.size() >= before.notes.size()
    invariant payments.only_ledger_differs(before, state) and payments.are_right(before, state, now)
    invariant every number: Int {
      if before.notes.row(number) is none and state.notes.row(number) is some(note) {
        times_credited(unpaid[..done], note.customer) > 0
      }
    }

    invariant every id: Text {
      times_credited(unpaid[..done], id) > 0
        or payments.issued(state, id, month) == payments.issued(before, id, month)
    }

    invariant every id: Text {
      payments.issued(state, id, month) >= payments.issued(before, id, month)
    }

    invariant every paid in unpaid[..done] {
      payments.issued(state, paid.customer, month) >= paid.standing.credit.units
    }

    proof not_listed_earlier(unpaid, done)
    _ = state.issue(CreditNote {
      kind: :credit,
      customer: creditor.customer,
      month,
      amount: creditor.standing.due,
      reason: none,
      issued_by,
      issued_at: now,
      credit: creditor.standing.credit,
      charged: creditor.standing.charged,
    })
  }

  state.settled.put(month, Settled {})
  unpaid.size
}

proof fn not_listed_earlier(creditors: [Creditor], at: Int) {
  require 0 <= at < creditors.size and times_credited(creditors, creditors[at].customer) <= 1
  claim times_credited(creditors[..at], creditors[at].customer) == 0
}

// A due that isn't 0, in a settled month.
pub data Adjustment {
  customer: Text,
  name: Text,
  month: YearMonth,
  credit: Money,
  issued: Money,
  due: Money,
}

pub Adjustment is Json

// `after` is the month and customer to go on from.
pub data Filter {
  customer: Text? = none,
  month: YearMonth? = none,
  after: (YearMonth, Text)? = none,
}

// The first `limit` that match, by month and then customer. Adjustments aren't saved, so that no
// kind of late change can be missed.
pub fn adjustments(state: State, filter: Filter, limit: Size, now: Second) -> List<Adjustment> {
  require limit > 0

  var items = List<Adjustment>()
  for month in state.settled.all().keys() {
    if filter.month is some(only) and month != only { continue }
    if filter.after is some(place) and month < place.0 { continue }
    for item in adjustments_in(state, month, filter.customer, now) {
      if filter.after is some(place) and month == place.0 and item.customer <= place.1 { continue }
      items.push(item)
      if items.size == limit { return items }
    }
  }

  items
}

// In the order of the customers' ids. It includes those who aren't customers in that month any
// more.
fn adjustments_in(state: State, month: YearMonth, only: Text?, now: Second) -> List<Adjustment> {
  if only is some(id) {
    credit = Standing.at(state, id, month, now).credit
    return if adjustment(state, id, month, credit) is some(item) { [item] } else { [] }
  }

  owed = Map.of(Credits.at(state, month, now).creditors, it => (it.customer, it.standing.credit))
  state.customers.all().keys().filter_map(id => adjustment(state, id, month, owed.get(id) else 0))
}

fn adjustment(state: State, id: Text, month: YearMonth, credit: Money) -> Adjustment? {
  balance = state.balance(id, month)
  due = balance.due(credit)
  if due == 0 { return none }
  customer = state.customers.get(id) else panic("a customer is never removed")
  Adjustment { customer: id, name: customer.name, month, credit, issued: balance.issued, due }
}

pub type Action = reclaim | waive

// What an admin does about an overpayment, and why.
pub data Decision { action: Action, reason: Reason }
pub Decision is Json

// Returns none unless the due is negative.
pub fn overpayment_note(
  state: State,
  id: Text,
  month: YearMonth,
  decision: Decision,
  issued_by: Text,
  now: Second,
) -> CreditNote? {
  claim if result is some(note) {
    note.is_for(id, month)
      and note.kind is not :credit
      and payments.has_true_credit(note, state, now)
      and payments.is_for_the_due(note, state)
  }

  // Waived money is never asked for again.
  claim if result is some(note) {
    payments.issued(state, id, month) + note.amount.units
      >= note.credit.units + payments.waived(state, id, month)
  }

  Standing { charged, credit, due, .. } = Standing.at(state, id, month, now)
  if due >= 0 { return none }
  (kind, amount) = match decision.action {
    :reclaim => (Kind.reclaim, due)
    :waive => (Kind.waiver, Money.units(0))
  }

  CreditNote {
    kind,
    customer: id,
    month,
    amount,
    reason: decision.reason,
    issued_by,
    issued_at: now,
    credit,
    charged,
  }
}
