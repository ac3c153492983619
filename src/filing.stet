// Files reports and jobs in the store's indexes, and finds those that touch a month without reading
// the rest.
//
// A span is on a shelf with all that run on for the same number of months, in order of the month
// that they begin in. So on each shelf, those that touch any one month are next to each other. Few
// shelves are in use, since nearly everything ends in the month that it began.
import time { YearMonth }
import ./facts { saved_jobs, saved_reports }
import ./failure { Failure }
import ./maintenance { Maintenance }
import ./spans { end_of_time, month_of, Second, Span }
import ./state { State }

// The calendar has 120,000 months, so a look back from one never reaches the shelf below.
const shelf_size = 1_000_000

pub type Key = Int where 0 <= it < 120_000 * shelf_size

fn number_of(month: YearMonth) -> Int { month.year * 12 + month.month - 1 }

fn number_at(second: Second) -> Int {
  claim 0 <= result < 120_000
  claim every month: YearMonth {
    (second >= spans.of_month(month).end or result <= number_of(month))
      and (second < spans.of_month(month).start or result >= number_of(month))
  }

  number_of(month_of(min(second, end_of_time - 1)))
}

// An empty span is filed under the month that it's in.
pub fn key_of(span: Span) -> Key {
  claim every month: YearMonth {
    if span.start < spans.of_month(month).end and spans.of_month(month).start < span.end {
      touches(result, month)
    }
  }

  first = number_at(span.start)
  more = max(number_at(max(span.start, span.end - 1)) - first, 0)
  more * shelf_size + first
}

// Whether the month is one of those from the span's first to its last.
fn touches(key: Key, month: YearMonth) -> Bool {
  key % shelf_size <= number_of(month) <= key % shelf_size + key / shelf_size
}

// Where to look after this key, skipping those that don't touch the month.
fn next_after(key: Key, month: YearMonth) -> Int {
  claim result > key
  claim every skipped: Key {
    if key < skipped < result { not touches(skipped, month) }
  }

  is_shelf_done = key % shelf_size >= number_of(month)
  shelf = key / shelf_size + if is_shelf_done { 1 } else { 0 }
  max(key + 1, shelf * shelf_size + number_of(month) - shelf)
}

// Each component's reports have a set of shelves, and the jobs have another.
type Shelves = reports_on(Text) | jobs

spec fn is_in_use(state: State, shelves: Shelves, key: Int) -> Bool {
  match shelves {
    :reports_on(component) => any id: Text {
      state.failures.row(id) is some(report)
        and report.component == component
        and key_of(report.span()) == key
    }
    :jobs => any id: Text {
      state.maintenance.row(id) is some(job) and key_of(job.work()) == key
    }
  }
}

// Walks the shelves for the keys that are in use and touch the month.
fn keys_touching(state: State, shelves: Shelves, month: YearMonth) -> List<Key> {
  claim every key: Key {
    if is_in_use(state, shelves, key) and touches(key, month) { result.has(key) }
  }

  var keys = List<Key>(), from = 0
  while first_key(state, shelves, from) is some(key) {
    invariant every passed: Key {
      if passed < from and is_in_use(state, shelves, passed) and touches(passed, month) {
        keys.has(passed)
      }
    }

    if touches(key, month) { keys.push(key) }
    from = next_after(key, month)
  }

  keys
}

// The lowest key in use, from `from` on.
fn first_key(state: State, shelves: Shelves, from: Int) -> Key? {
  claim every used: Key {
    if used >= from and is_in_use(state, shelves, used) { result is some(key) and key <= used }
  }

  match shelves {
    :reports_on(component) => first_report_key(state, component, from)
    :jobs => first_job_key(state, from)
  }
}

fn first_report_key(state: State, component: Text, from: Int) -> Key? {
  claim every id: Text {
    if state.failures.row(id) is some(report) and report.component == component {
      key_of(report.span()) < from or (result is some(key) and key <= key_of(report.span()))
    }
  }

  next = state.failures.all_by(it => it.months).from((component, from)).limit(1).values()
  prove every id: Text {
    if state.failures.row(id) is some(report) and report.component == component {
      if key_of(report.span()) >= from {
        next.size > 0
          and next[0].component == component
          and key_of(next[0].span()) <= key_of(report.span())
      }
    }
  }

  first = try next.first()
  if first.component == component { key_of(first.span()) } else { none }
}

fn first_job_key(state: State, from: Int) -> Key? {
  claim every id: Text {
    if state.maintenance.row(id) is some(job) and key_of(job.work()) >= from {
      result is some(key) and key <= key_of(job.work())
    }
  }

  next = try state.maintenance.all_by(it => it.months).from(from).limit(1).values().first()
  key_of(next.work())
}

pub spec fn may_fail_during(report: Failure, span: Span) -> Bool {
  report.retracted_by is none
    and report.started_at < span.end
    and span.start < (report.ended_at else end_of_time)
}

pub spec fn may_work_during(job: Maintenance, span: Span) -> Bool {
  job.window.start < span.end and span.start < job.work().end
}

pub fn reports_in(state: State, components: Set<Text>, month: YearMonth) -> List<Failure> {
  claim every report: Failure {
    result.has(report)
      == (saved_reports(state).has(report)
        and components.has(report.component)
        and may_fail_during(report, spans.of_month(month)))
  }

  components.keys().flat_map(component => reports_on(state, component, month))
}

fn reports_on(state: State, component: Text, month: YearMonth) -> List<Failure> {
  claim every report: Failure {
    result.has(report)
      == (saved_reports(state).has(report)
        and report.component == component
        and may_fail_during(report, spans.of_month(month)))
  }

  keys = keys_touching(state, :reports_on(component), month)
  var found = keys.flat_map(key => reports_at(state, component, key))
  prove every report in saved_reports(state) {
    if report.component == component and keys.has(key_of(report.span())) { found.has(report) }
  }

  // A month may have half a million reports, and `filter` would copy them.
  span = spans.of_month(month)
  found.retain(report => {
    report.retracted_by is none and report.started_at < span.end and span.start < report.span().end
  })

  found
}

fn reports_at(state: State, component: Text, key: Key) -> List<Failure> {
  claim every report: Failure {
    result.has(report)
      == (saved_reports(state).has(report)
        and report.component == component
        and key_of(report.span()) == key)
  }

  state.failures.all_with_key(it => it.months, (component, key)).values()
}

pub fn jobs_in(state: State, month: YearMonth) -> List<Maintenance> {
  claim every job: Maintenance {
    result.has(job) == (saved_jobs(state).has(job) and may_work_during(job, spans.of_month(month)))
  }

  keys = keys_touching(state, :jobs, month)
  var found = keys.flat_map(key => jobs_at(state, key))
  prove every job in saved_jobs(state) {
    if keys.has(key_of(job.work())) { found.has(job) }
  }

  span = spans.of_month(month)
  found.retain(job => job.window.start < span.end and span.start < job.work().end)
  found
}

fn jobs_at(state: State, key: Key) -> List<Maintenance> {
  claim every job: Maintenance {
    result.has(job) == (saved_jobs(state).has(job) and key_of(job.work()) == key)
  }

  state.maintenance.all_with_key(it => it.months, key).values()
}
