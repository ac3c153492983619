// A customer, and what they've been promised.
import json { Json }
import time { Date, YearMonth }
import ./names { Name }
import ./spans { date_at, end_of_time, Span, start_of_time }

pub type Money = Decimal(2)
pub type Amount = Money where 0 <= it <= 1_000_000_000_000

type AllowanceMinutes = Int where 0 <= it <= 31 * 24 * 60
pub type NoticeHours = Int where 0 <= it <= 366 * 24

pub data Terms {
  plan: Name,
  allowance_minutes: AllowanceMinutes,
  notice_hours: NoticeHours,
  monthly_fee: Amount,
  credit_per_minute: Amount,
}

pub Terms is Json

// Replaces the terms from the month `from`, until an amendment with a later one begins.
pub data Amendment { from: YearMonth, terms: Terms }
pub Amendment is Json

pub type CustomerName = Text where 1 <= it.size <= 200

// The customer is served from the start of `first_day` to the end of `last_day`. Amendments are in
// the order that they were made.
pub data Customer {
  name: CustomerName,
  first_day: Date,
  last_day: Date? = none,
  first_terms: Terms,
  amendments: List<Amendment> = [],
}

pub fn Customer.terms_in(self, month: YearMonth) -> Terms {
  claim if @amendments.all(amendment => amendment.from > month) { result == @first_terms }

  claim every at in 0..@amendments.size {
    if holds_in(month, @amendments, at) { result == @amendments[at].terms }
  }

  latest = @amendments.map(amendment => amendment.from).filter(from => from <= month).max()
  @amendments.last_where(amendment => amendment.from == latest)?.terms else @first_terms
}

// Of the amendments that have begun, the one that began last holds. If several began together, it's
// the one that was made last.
spec fn holds_in(month: YearMonth, amendments: [Amendment], at: Int) -> Bool {
  amendments.get(at) is some(own) and own.from <= month and every position, other in amendments {
    other.from > month or other.from < own.from or (other.from == own.from and position <= at)
  }
}

// An amendment never changes a month that one with a later `from` covers.
pub proof fn later_terms_stand(
  before: Customer,
  after: Customer,
  new: Amendment,
  month: YearMonth,
) {
  require after.amendments == before.amendments + [new]
  require any later in before.amendments { new.from < later.from <= month }
  claim after.terms_in(month) == before.terms_in(month)
}

pub spec fn Customer.is_served_at(self, second: Int) -> Bool {
  start_of_time <= second < end_of_time
    and @first_day <= date_at(second)
    and not (@last_day is some(day) and day < date_at(second))
}

pub fn Customer.served(self) -> Span {
  claim every second: Int { result.covers(second) == @is_served_at(second) }

  end = @last_day.map(day => spans.of_day(day).end) else end_of_time
  Span { start: spans.of_day(@first_day).start, end }
}

pub fn Customer.has_left(self, today: Date) -> Bool { @last_day is some(day) and day < today }

// Whether `next` leaves alone the days that have passed, and the terms of the months that have
// begun.
pub fn Customer.keeps_past(self, next: Customer, today: Date) -> Bool {
  next.first_day == @first_day
    and (next.last_day == @last_day or not (@has_left(today) or next.has_left(today)))
    and next.first_terms == @first_terms
    and next.amendments_begun(today) == @amendments_begun(today)
}

fn Customer.amendments_begun(self, today: Date) -> List<Amendment> {
  @amendments.filter(amendment => amendment.from <= today.year_month())
}
