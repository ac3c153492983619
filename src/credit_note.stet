// A credit note, and what's due to a customer who has had some.
import json { Json }
import time { YearMonth }
import ./customer { Money }
import ./spans { Second }

pub type Kind = credit | reclaim | waiver
pub Kind is Json

pub type Reason = Text where 1 <= it.char_count() <= 1_000

// `credit` and `charged` are the customer's for the month, as they were when the note was issued.
pub data CreditNote {
  kind: Kind,
  customer: Text,
  month: YearMonth,
  amount: Money,
  reason: Reason?,
  issued_by: Text,
  issued_at: Second,
  credit: Money,
  charged: Int,  // in hundredths of a second
}

pub spec fn CreditNote.is_for(self, customer: Text, month: YearMonth) -> Bool {
  @customer == customer and @month == month
}

// What one customer's notes for one month come to. With no notes, both are 0.
pub data Balance { issued: Money, last_credit: Money }

// The notes are in the order that they were issued.
pub fn Balance.of(notes: [CreditNote]) -> Balance {
  Balance { issued: notes.sum(note => note.amount), last_credit: notes.last()?.credit else 0 }
}

// A fall is measured from the last note and not from `issued`, so that what has been waived isn't
// asked for again.
pub fn Balance.due(self, credit: Money) -> Money {
  claim (result > 0) == (credit > @issued)
  claim if result > 0 { @issued + result == credit }
  claim if result <= 0 { result.units == min(credit.units - @last_credit.units, 0) }

  // Taking money back never leaves a customer short, if their last note didn't.
  claim if @issued >= @last_credit { @issued + result >= credit }

  if credit > @issued { return credit - @issued }
  if credit < @last_credit { credit - @last_credit } else { 0 }
}
