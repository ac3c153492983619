// Time, which the service counts in whole seconds, in UTC.
import time { Date, YearMonth }

// The start of the year 0 and the end of the year 9999, between which every timestamp falls.
pub const start_of_time = -62_167_219_200
pub const end_of_time = 253_402_300_800

// Seconds since 1970.
pub type Second = Int where start_of_time <= it <= end_of_time

// The seconds from `start` up to but not including `end`. It's empty unless `start < end`.
pub data Span { start: Second, end: Second }

pub spec fn Span.covers(self, second: Int) -> Bool { @start <= second < @end }

pub fn Span.is_empty(self) -> Bool { @start >= @end }

pub fn Span.overlap(self, other: Span) -> Span {
  claim every second: Int {
    result.covers(second) == (@covers(second) and other.covers(second))
  }

  Span { start: max(@start, other.start), end: min(@end, other.end) }
}

pub spec fn cover(spans: [Span], second: Int) -> Bool {
  any span in spans { span.covers(second) }
}

// Whether it shares a second with any of the others.
pub fn Span.meets(self, others: [Span]) -> Bool {
  claim result == any second: Int { @covers(second) and cover(others, second) }

  prove every other in others {
    first = max(@start, other.start)
    @overlap(other).is_empty() or (@covers(first) and cover(others, first))
  }

  others.any(other => not @overlap(other).is_empty())
}

pub fn Span.before(self, end: Second) -> Span {
  claim every second: Int { result.covers(second) == (@covers(second) and second < end) }

  Span { start: @start, end: min(@end, end) }
}

// The pieces that are left once the gaps are cut out. Only a gap that isn't empty splits it.
pub fn Span.without(self, gaps: [Span]) -> List<Span> {
  claim every second: Int {
    result.any(piece => piece.covers(second))
      == (@covers(second) and not gaps.any(gap => gap.covers(second)))
  }

  var pieces = List<Span>(), rest = self
  in_order = gaps.sorted_by(gap => gap.start)
  for done, gap in in_order {
    // No later gap can reach back into a piece.
    invariant every piece in pieces {
      every later in in_order[done..] { piece.end <= later.start }
    }

    invariant every second: Int {
      (rest.covers(second) or pieces.any(piece => piece.covers(second)))
        == (@covers(second) and not in_order[..done].any(cut => cut.covers(second)))
    }

    if gap.is_empty() { continue }
    pieces.push(rest.before(gap.start))
    rest.start = max(rest.start, gap.end)
  }

  pieces.push(rest)
  pieces.filter(piece => not piece.is_empty())
}

// Drops any fraction of a second.
pub fn second_of(moment: Moment) -> Second { moment.round_down(1s).seconds() }

// The date in UTC, by the standard library's calendar.
pub spec fn date_at(second: Int) -> Date { time.date_of_epoch_day(second.floor_div(86_400)) }

pub spec fn is_in_month(second: Int, month: YearMonth) -> Bool {
  start_of_time <= second < end_of_time
    and date_at(second).year == month.year
    and date_at(second).month == month.month
}

pub fn of_day(day: Date) -> Span {
  claim every second in start_of_time..end_of_time {
    (second >= result.start) == (date_at(second) >= day)
      and (second < result.end) == (date_at(second) <= day)
  }

  Span { start: day.day_number() * 86_400, end: (day.day_number() + 1) * 86_400 }
}

pub fn of_month(month: YearMonth) -> Span {
  claim every second: Int { result.covers(second) == is_in_month(second, month) }

  Span { start: of_day(month.first_day()).start, end: of_day(month.last_day()).end }
}

pub fn months_of(span: Span) -> List<YearMonth> {
  claim every second: Int, month: YearMonth {
    if span.covers(second) and is_in_month(second, month) { result.has(month) }
  }

  if span.is_empty() { return [] }
  (first, last) = (month_of(span.start), month_of(span.end - 1))
  months = first.through(last)
  prove months.size == max(first.months_until(last) + 1, 0)
  prove every month: YearMonth {
    if first <= month <= last { months[first.months_until(month)] == month }
  }

  // Dates never go backward, so no second falls outside the first and last months.
  prove every second: Int, month: YearMonth {
    if span.covers(second) and is_in_month(second, month) { first <= month <= last }
  } by {
    dates_are_in_order(span.start, second)    // not before the first
    dates_are_in_order(second, span.end - 1)  // and not after the last
  }

  months
}

proof fn dates_are_in_order(earlier: Int, later: Int) {
  require start_of_time <= earlier <= later < end_of_time
  claim date_at(earlier) <= date_at(later)
}

pub fn month_of(second: Second) -> YearMonth {
  claim if second < end_of_time { is_in_month(second, result) }

  time.date(Moment.from_seconds(second)).year_month()
}
