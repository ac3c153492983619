// The rules for credit notes, stated over all the saved rows for claims to use. None of this is
// built, and its amounts are in cents.
import time { YearMonth }
import ./state { State }

// The sum of all the customer's notes for the month.
pub spec fn issued(state: State, customer: Text, month: YearMonth) -> Int {
  state.notes.entries().sum(entry => {
    if entry.1.is_for(customer, month) { entry.1.amount.units } else { 0 }
  })
}

// The credit on the last of those notes, or 0 if there are none.
pub spec fn last_credit(state: State, customer: Text, month: YearMonth) -> Int {
  own = state.notes.entries().filter(entry => entry.1.is_for(customer, month))
  if own.last() is some(entry) { entry.1.credit.units } else { 0 }
}

pub spec fn due(state: State, customer: Text, month: YearMonth, credit: Int) -> Int {
  if credit > issued(state, customer, month) { return credit - issued(state, customer, month) }
  -max(last_credit(state, customer, month) - credit, 0)
}
