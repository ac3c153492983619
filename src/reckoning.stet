// Turns a month's failures and maintenance into each cohort's timelines.
import ./books { Books, Cohort }
import ./downtime { Losses }
import ./failure
import ./maintenance
import ./spans { Second }
import ./timeline { Timeline }

// `excused` has an entry for each number of hours' notice that a cohort in the books is promised.
pub type Reckoning { lost: Losses, excused: Map<Int, Losses> }

// A failure that's still open counts up to `now`.
pub fn Reckoning.new(books: Books, now: Second) -> Reckoning {
  var excused = Map<Int, Losses>()
  for hours in Set.of(books.cohorts.map(cohort => cohort.notice_hours)) {
    excused[hours] = Losses.of(maintenance.excuses(books.schedule, hours))
  }

  outages = failure.outages(books.failures, now) + maintenance.outages(books.schedule)
  Reckoning { lost: Losses.of(outages), excused }
}

pub fn Reckoning.affected(self, cohort: Cohort) -> Timeline {
  downtime.affected(cohort.needs, @lost)
}

pub fn Reckoning.charged(self, cohort: Cohort) -> Timeline {
  excused = @excused.get(cohort.notice_hours) else panic("the cohort is from the same books")
  downtime.charged(cohort.needs, @lost, excused)
}
