// Turns a month's failures and maintenance into each cohort's timelines.
import ./books { Books, Cohort }
import ./downtime { Losses, Need, Outage }
import ./failure { LostPercent }
import ./maintenance
import ./spans { Second, Span }
import ./timeline { Timeline }

// `excused` has an entry for each number of hours' notice that a cohort in the books is promised.
pub type Reckoning { books: read Books, now: Second, lost: Losses, excused: Map<Int, Losses> }
  claim every component: Text, second: Int {
    every percent in 1..=100 {
      (@lost.at(component, second) >= percent) == is_down(@books, @now, component, second, percent)
    }
  }
  claim are_excuses(@excused, @books)

// Whether a report or some maintenance takes at least this percentage of the component.
spec fn is_down(books: Books, now: Int, component: Text, second: Int, percent: Int) -> Bool {
  books.failures.any(report => report.takes(component, second, percent, now))
    or books.schedule.any(job => job.components.has(component) and job.is_under_way(second))
}

spec fn is_excused(books: Books, notice_hours: Int, component: Text, second: Int) -> Bool {
  books.schedule.any(job => job.components.has(component) and job.is_excused(second, notice_hours))
}

spec fn are_excuses(excused: Map<Int, Losses>, books: Books) -> Bool {
  every hours: Int, component: Text, second: Int {
    if excused.get(hours) is some(losses) {
      (losses.at(component, second) >= 1) == is_excused(books, hours, component, second)
    }
  }
}

// A failure that's still open counts up to `now`.
pub fn Reckoning.new(books: Books, now: Second) -> Reckoning {
  claim identical(result.books, books) and result.now == now

  var excused = Map<Int, Losses>()
  for hours in Set.of(books.cohorts.map(cohort => cohort.notice_hours)) {
    invariant are_excuses(excused, books)

    excused[hours] = Losses.of(maintenance.excuses(books.schedule, hours))
  }

  outages = failure.outages(books.failures, now) + maintenance.outages(books.schedule)
  Reckoning { books, now, lost: Losses.of(outages), excused }
}

pub fn Reckoning.affected(self, cohort: Cohort) -> Timeline {
  downtime.affected(cohort.needs, @lost)
}

pub fn Reckoning.charged(self, cohort: Cohort) -> Timeline {
  claim every second: Int {
    every percent in 1..=100 {
      (result.at(second) >= percent) == any need in cohort.needs {
        need.during.covers(second)
          and (every member in need.any_of { is_down(@books, @now, member, second, percent) })
          and any member in need.any_of {
            not is_excused(@books, cohort.notice_hours, member, second)
          }
      }
    }
  }

  excused = @excused.get(cohort.notice_hours) else panic("the cohort is from the same books")
  downtime.charged(cohort.needs, @lost, excused)
}

// What would be charged if these outages happened too.
pub fn Reckoning.charged_with(self, cohort: Cohort, extra: [Outage]) -> Timeline {
  if extra.is_empty() { return @charged(cohort) }
  excused = @excused.get(cohort.notice_hours) else panic("the cohort is from the same books")
  downtime.charged(cohort.needs, @lost.worsened_by(extra), excused)
}

// What follows is the harm that must never be done, from the reports through to the charge.

pub proof fn Reckoning.a_working_partner_costs_nothing(self, cohort: Cohort, second: Int) {
  require every need in cohort.needs {
    if need.during.covers(second) {
      any member in need.any_of { not is_down(@books, @now, member, second, 1) }
    }
  }

  claim if @charged(cohort) returns line { line.at(second) == 0 }
}

pub proof fn Reckoning.no_unexcused_outage_is_missed(
  self,
  cohort: Cohort,
  need: Need,
  second: Int,
  percent: LostPercent,
) {
  require cohort.needs.has(need) and need.during.covers(second)
  require every member in need.any_of { is_down(@books, @now, member, second, percent) }
  require any member in need.any_of { not is_excused(@books, cohort.notice_hours, member, second) }
  claim if @charged(cohort) returns line { line.at(second) >= percent }
}

// Reports never add up: a second costs no more than the worst single thing that was wrong then.
pub proof fn Reckoning.no_second_is_charged_twice(
  self,
  cohort: Cohort,
  second: Int,
  percent: LostPercent,
) {
  require every need in cohort.needs { need.any_of.size > 0 }
  require every component: Text { not is_down(@books, @now, component, second, percent) }
  claim if @charged(cohort) returns line { line.at(second) < percent }
}

pub proof fn no_more_is_charged_than_the_time_that_passed(line: Timeline, span: Span) {
  claim line.total(span) <= 100 * max(span.end - span.start, 0)
}
