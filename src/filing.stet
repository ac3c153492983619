// How reports and jobs are indexed, so that a month can go straight to those that touch it.
//
// A span is on a shelf with all that run on for the same number of months, in order of the month
// that they begin in. So on each shelf, those that touch any one month are next to each other. Few
// shelves are in use, since nearly everything ends in the month that it began.
import time { YearMonth }
import ./spans { end_of_time, month_of, Second, Span }

// The calendar has 120,000 months, so a look back from one never reaches the shelf below.
const shelf_size = 1_000_000

pub type Key = Int where 0 <= it < 120_000 * shelf_size

fn number_of(month: YearMonth) -> Int { month.year * 12 + month.month - 1 }

fn number_at(second: Second) -> Int {
  claim 0 <= result < 120_000
  claim every month: YearMonth {
    (second >= spans.of_month(month).end or result <= number_of(month))
      and (second < spans.of_month(month).start or result >= number_of(month))
  }

  number_of(month_of(min(second, end_of_time - 1)))
}

// An empty span is filed under the month that it's in.
pub fn key_of(span: Span) -> Key {
  claim every month: YearMonth {
    if span.start < spans.of_month(month).end and spans.of_month(month).start < span.end {
      touches(result, month)
    }
  }

  first = number_at(span.start)
  more = max(number_at(max(span.start, span.end - 1)) - first, 0)
  more * shelf_size + first
}

// Whether the month is one of those from the span's first to its last.
pub fn touches(key: Key, month: YearMonth) -> Bool {
  key % shelf_size <= number_of(month) <= key % shelf_size + key / shelf_size
}

// Where to look after this key, skipping those that don't touch the month.
pub fn next_after(key: Key, month: YearMonth) -> Int {
  claim result > key
  claim every skipped: Key {
    if key < skipped < result { not touches(skipped, month) }
  }

  is_shelf_done = key % shelf_size >= number_of(month)
  shelf = key / shelf_size + if is_shelf_done { 1 } else { 0 }
  max(key + 1, shelf * shelf_size + number_of(month) - shelf)
}
