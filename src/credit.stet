// What a month's downtime costs the company. Downtime is in hundredths of a second, as a timeline
// totals it, so that a partial failure is never rounded.
import ./customer { Money, Terms }

const minute = 60_00

pub fn allowance(terms: Terms) -> Int { terms.allowance_minutes * minute }

// The rate for each minute over the allowance, or part of one, up to the monthly fee.
pub fn owed(terms: Terms, charged: Int) -> Money {
  claim 0 <= result <= terms.monthly_fee
  claim (result > 0)
    == (charged > terms.allowance_minutes * 60_00
      and terms.credit_per_minute > 0
      and terms.monthly_fee > 0)
  claim every over: Int {
    if over >= 1
        and (terms.allowance_minutes + over - 1) * 60_00
          < charged
          <= (terms.allowance_minutes + over) * 60_00 {
      result.units == min(over * terms.credit_per_minute.units, terms.monthly_fee.units)
    }
  }

  if charged <= allowance(terms) { return 0 }
  minutes_over = (charged - allowance(terms)).ceil_div(minute)
  uncapped = i128(minutes_over) * i128(terms.credit_per_minute.units)
  Money.units(Int(min(uncapped, i128(terms.monthly_fee.units))))
}
