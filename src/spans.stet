// Time, which the service counts in whole seconds, in UTC.
import time { Date, YearMonth }

// The start of the year 0 and the end of the year 9999, between which every timestamp falls.
pub const start_of_time = -62_167_219_200
pub const end_of_time = 253_402_300_800

// Seconds since 1970.
pub type Second = Int where start_of_time <= it <= end_of_time

// The seconds from `start` up to but not including `end`. It's empty unless `start < end`.
pub data Span { start: Second, end: Second }

pub spec fn Span.covers(self, second: Int) -> Bool { @start <= second < @end }

pub fn Span.is_empty(self) -> Bool { @start >= @end }

pub fn Span.overlap(self, other: Span) -> Span {
  claim every second: Int {
    result.covers(second) == (@covers(second) and other.covers(second))
  }

  Span { start: max(@start, other.start), end: min(@end, other.end) }
}

pub fn Span.before(self, end: Second) -> Span { Span { start: @start, end: min(@end, end) } }

// Drops any fraction of a second.
pub fn second_of(moment: Moment) -> Second { moment.round_down(1s).seconds() }

pub fn of_day(day: Date) -> Span {
  Span { start: day.day_number() * 86_400, end: (day.day_number() + 1) * 86_400 }
}

pub fn of_month(month: YearMonth) -> Span {
  Span { start: of_day(month.first_day()).start, end: of_day(month.last_day()).end }
}

pub fn months_of(span: Span) -> List<YearMonth> {
  if span.is_empty() { [] } else { month_of(span.start).through(month_of(span.end - 1)) }
}

fn month_of(second: Second) -> YearMonth { time.date(Moment.from_seconds(second)).year_month() }
