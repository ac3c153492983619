// Turns a month's failures and maintenance into each cohort's timelines.
import ./books { Books }
import ./cohort { Cohort }
import ./downtime { Losses, Need, Outage }
import ./facts { Facts }
import ./failure { LostPercent }
import ./maintenance
import ./spans { Second, Span }
import ./timeline { Timeline }

// `excused` has an entry for each number of hours' notice that a cohort in the books is promised.
pub type Reckoning { books: read Books, now: Second, lost: Losses, excused: Map<Int, Losses> }
  claim every component: Text, second: Int {
    every percent in 1..=100 {
      (@lost.at(component, second) >= percent)
        == @books.facts(@now, []).is_down(component, second, percent)
    }
  }
  claim are_excuses(@excused, @books.facts(@now, []))

spec fn are_excuses(excused: Map<Int, Losses>, facts: Facts) -> Bool {
  every hours: Int, component: Text, second: Int {
    if excused.get(hours) is some(losses) {
      (losses.at(component, second) >= 1) == facts.is_excused(hours, component, second)
    }
  }
}

pub spec fn Reckoning.facts(self, lasting: [Outage]) -> Facts { @books.facts(@now, lasting) }

// A failure that's still open counts up to `now`.
pub fn Reckoning.new(books: Books, now: Second) -> Reckoning {
  claim every lasting: List<Outage> { identical(result.facts(lasting), books.facts(now, lasting)) }

  var excused = Map<Int, Losses>()
  for hours in Set.of(books.cohorts.map(cohort => cohort.notice_hours)) {
    invariant are_excuses(excused, books.facts(now, []))

    excused[hours] = Losses.of(maintenance.excuses(books.schedule, hours))
  }

  var outages = failure.outages(books.failures, now)
  outages.append(maintenance.outages(books.schedule))
  Reckoning { books, now, lost: Losses.of(outages), excused }
}

pub fn Reckoning.affected(self, cohort: Cohort) -> Timeline {
  downtime.affected(cohort.needs, @lost)
}

// `lasting` is for a forecast, which supposes that those outages happen too.
pub fn Reckoning.charged(self, cohort: Cohort, lasting: [Outage] = []) -> Timeline {
  claim @facts(lasting).are_shown_by(result, cohort.needs, cohort.notice_hours)
  claim every start: Int, end: Int {
    result.sum(start, end)
      == @facts(lasting).downtime(cohort.needs, cohort.notice_hours, start, end)
  } by {
    @facts(lasting).sum_is_downtime(result, cohort.needs, cohort.notice_hours, start, end)
  }

  excused = @excused.get(cohort.notice_hours) else panic("the cohort is from the same books")
  if lasting.is_empty() { return downtime.charged(cohort.needs, @lost, excused) }
  downtime.charged(cohort.needs, @lost.only_for(cohort.needs).worsened_by(lasting), excused)
}

// What follows is the harm that must never be done, from the reports through to the charge.

pub proof fn Reckoning.a_working_partner_costs_nothing(self, cohort: Cohort, second: Int) {
  require every need in cohort.needs {
    if need.during.covers(second) {
      any member in need.any_of { not @facts([]).is_down(member, second, 1) }
    }
  }

  claim if @charged(cohort) returns line { line.at(second) == 0 }
}

pub proof fn Reckoning.no_unexcused_outage_is_missed(
  self,
  cohort: Cohort,
  need: Need,
  second: Int,
  percent: LostPercent,
) {
  require cohort.needs.has(need) and need.during.covers(second)
  require every member in need.any_of { @facts([]).is_down(member, second, percent) }
  require any member in need.any_of {
    not @facts([]).is_excused(cohort.notice_hours, member, second)
  }

  claim if @charged(cohort) returns line { line.at(second) >= percent }
}

// Reports never add up: a second costs no more than the worst single thing that was wrong then.
pub proof fn Reckoning.no_second_is_charged_twice(
  self,
  cohort: Cohort,
  second: Int,
  percent: LostPercent,
) {
  require every need in cohort.needs { need.any_of.size > 0 }
  require every component: Text { not @facts([]).is_down(component, second, percent) }
  claim if @charged(cohort) returns line { line.at(second) < percent }
}

pub proof fn no_more_is_charged_than_the_time_that_passed(line: Timeline, span: Span) {
  claim line.total(span) <= 100 * max(span.end - span.start, 0)
}
