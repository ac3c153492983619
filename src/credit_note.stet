// A credit note, and what's due to a customer who has had some.
import json { Json }
import time { YearMonth }
import ./customer { Money }
import ./payments
import ./spans { Second }

pub type Kind = credit | reclaim | waiver
pub Kind is Json

pub type Reason = Text where 1 <= it.char_count() <= 1_000

// `credit` and `charged` are the customer's for the month, as they were when the note was issued.
pub data CreditNote {
  kind: Kind,
  customer: Text,
  month: YearMonth,
  amount: Money,
  reason: Reason?,
  issued_by: Text,
  issued_at: Second,
  credit: Money,
  charged: Int,  // in hundredths of a second
}

pub spec fn CreditNote.is_for(self, customer: Text, month: YearMonth) -> Bool {
  @customer == customer and @month == month
}

// What one customer's notes for one month come to. With no notes, both are 0.
pub data Balance { issued: Money, waived: Money }

// The notes are in the order that they were issued.
pub fn Balance.of(notes: [CreditNote]) -> Balance {
  claim result.issued.units == notes.sum(note => note.amount.units)
  claim result.waived.units == payments.most_waived(notes)

  var issued = Money.units(0), waived = Money.units(0)
  for note in notes {
    issued += note.amount
    if note.kind is :waiver { waived = max(waived, issued - note.credit) }
  }

  Balance { issued, waived }
}

// Waived money isn't asked for again, but it counts toward a credit that rises.
pub fn Balance.due(self, credit: Money) -> Money {
  claim (result > 0) == (credit > @issued)
  claim if result > 0 { @issued + result == credit }
  claim if result <= 0 {
    result.units == min(credit.units + @waived.units - @issued.units, 0)
  }

  if credit > @issued { return credit - @issued }
  min(credit + @waived - @issued, 0)
}
