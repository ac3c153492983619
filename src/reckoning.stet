// Turns a month's reports into each cohort's timelines.
import ./books { Books, Cohort }
import ./downtime { Losses }
import ./failure
import ./spans { Second }
import ./timeline { Timeline }

pub type Reckoning { lost: Losses }

// A failure that's still open counts up to `now`.
pub fn Reckoning.new(books: Books, now: Second) -> Reckoning {
  Reckoning { lost: Losses.of(failure.outages(books.failures, now)) }
}

pub fn Reckoning.affected(self, cohort: Cohort) -> Timeline {
  downtime.affected(cohort.needs, @lost)
}

pub fn Reckoning.charged(self, cohort: Cohort) -> Timeline {
  downtime.charged(cohort.needs, @lost, Losses.of([]))
}
