// The rules for credit notes, stated over all the saved rows for claims to use. None of this is
// built, and its amounts are in cents.
import time { YearMonth }
import ./account { Account }
import ./credit
import ./credit_note { CreditNote }
import ./downtime { Outage }
import ./state { State }

// The sum of all the customer's notes for the month.
pub spec fn issued(state: State, customer: Text, month: YearMonth) -> Int {
  state.notes.entries().sum(entry => {
    if entry.1.is_for(customer, month) { entry.1.amount.units } else { 0 }
  })
}

// The most by which `issued` exceeded the customer's credit at any of the month's waivers, or 0.
pub spec fn waived(state: State, customer: Text, month: YearMonth) -> Int {
  own = state.notes.entries().filter(entry => entry.1.is_for(customer, month))
  most_waived(own.map(entry => entry.1))
}

pub spec fn most_waived(notes: [CreditNote]) -> Int {
  claim result >= 0

  last = notes.last() else return 0
  excess = notes.sum(note => note.amount.units) - last.credit.units
  max(most_waived(notes[..notes.size - 1]), if last.kind is :waiver { excess } else { 0 })
}

pub spec fn due(state: State, customer: Text, month: YearMonth, owed: Int) -> Int {
  if owed > issued(state, customer, month) { return owed - issued(state, customer, month) }
  -max(issued(state, customer, month) - waived(state, customer, month) - owed, 0)
}

// Whether each note that a change issues is right, and nobody is paid twice. That's judged after
// the whole change, so two notes in it can't both pay one due.
pub spec fn are_right(before: State, after: State, now: Int) -> Bool {
  every number: Int {
    if before.notes.row(number) is none and after.notes.row(number) is some(note) {
      only_ledger_differs(before, after)
        and has_true_credit(note, before, now)
        and is_for_the_due(note, before)
        and (note.kind is not :credit
          or issued(after, note.customer, note.month) == note.credit.units)
        and (note.kind is not :reclaim or spares_waived_money(number, note, before, after))
    }
  }
}

// Whether the customer keeps their credit and all that was waived. The note has to be the change's
// only one for their month, so that it can't come with a waiver that isn't counted here.
spec fn spares_waived_money(number: Int, note: CreditNote, before: State, after: State) -> Bool {
  CreditNote { customer, month, .. } = note
  issued(after, customer, month) >= note.credit.units + waived(before, customer, month)
    and every other: Int {
      if before.notes.row(other) is none and after.notes.row(other) is some(new) {
        other == number or not new.is_for(customer, month)
      }
    }
}

pub spec fn only_ledger_differs(before: State, after: State) -> Bool {
  identical(after, State { ..before, notes: after.notes, settled: after.settled })
}

// Someone who has no account in the month has no credit and no charge.
pub spec fn has_true_credit(note: CreditNote, state: State, now: Int) -> Bool {
  if any account: Account {
    note.is_for(account.id, account.month) and account.is_in(state)
  } {
    any account: Account {
      note.is_for(account.id, account.month)
        and account.is_in(state)
        and note.charged == account.downtime(state, now, [], now)
        and note.credit == credit.owed(account.terms, note.charged)
    }
  } else {
    note.credit == 0 and note.charged == 0
  }
}

pub spec fn is_for_the_due(note: CreditNote, state: State) -> Bool {
  cents = due(state, note.customer, note.month, note.credit.units)
  match note.kind {
    :credit => cents > 0 and note.amount.units == cents
    :reclaim => cents < 0 and note.amount.units == cents
    :waiver => cents < 0 and note.amount == 0
  }
}

// Credits and the forecasts that judge maintenance are both made of these two things.
pub proof fn notes_change_no_downtime(
  before: State,
  after: State,
  account: Account,
  now: Int,
  lasting: [Outage],
  until: Int,
) {
  require only_ledger_differs(before, after)
  claim account.is_in(after) == account.is_in(before)
  claim account.downtime(after, now, lasting, until)
    == account.downtime(before, now, lasting, until)
}
