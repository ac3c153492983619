// The charging rules, stated plainly for claims to use. None of this is built, so it can go through
// every report for every second.
import ./change { Change }
import ./downtime { is_out, Need, Outage }
import ./failure { Failure }
import ./maintenance { Maintenance }
import ./state { State }
import ./timeline { Timeline }

// An open failure counts up to `now`. `lasting` is what a forecast supposes will be down after
// that.
pub spec data Facts {
  failures: List<Failure>,
  schedule: List<Maintenance>,
  now: Int,
  lasting: List<Outage>,
}

// Every report and all the maintenance that has ever been saved.
pub spec fn saved(state: State, now: Int, lasting: [Outage]) -> Facts {
  Facts { failures: saved_reports(state), schedule: saved_jobs(state), now, lasting }
}

pub spec fn saved_reports(state: State) -> [Failure] {
  claim every report: Failure {
    result.has(report) == any id: Text { state.failures.row(id) == report }
  }

  state.failures.entries().map(entry => entry.1)
}

pub spec fn saved_jobs(state: State) -> [Maintenance] {
  claim every job: Maintenance {
    result.has(job) == any id: Text { state.maintenance.row(id) == job }
  }

  state.maintenance.entries().map(entry => entry.1)
}

pub spec fn saved_needs(state: State, plan: Text) -> [Need] {
  if state.plans.row(plan) is some(found) { found.needs } else { [] }
}

// Whether anything takes at least this percentage of the component.
pub spec fn Facts.is_down(self, component: Text, second: Int, percent: Int) -> Bool {
  @failures.any(report => report.takes(component, second, percent, @now))
    or @schedule.any(job => job.components.has(component) and job.is_under_way(second))
    or is_out(@lasting, component, second, percent)
}

pub spec fn Facts.is_excused(self, notice_hours: Int, component: Text, second: Int) -> Bool {
  @schedule.any(job => job.components.has(component) and job.is_excused(second, notice_hours))
}

// Whether the whole group is down by at least this percentage, and not all of it is excused.
pub spec fn Facts.charges_for(
  self,
  group: List<Text>,
  notice_hours: Int,
  second: Int,
  percent: Int,
) -> Bool {
  (every member in group { @is_down(member, second, percent) })
    and any member in group { not @is_excused(notice_hours, member, second) }
}

pub spec fn Facts.is_charged(
  self,
  needs: [Need],
  notice_hours: Int,
  second: Int,
  percent: Int,
) -> Bool {
  any need in needs {
    need.during.covers(second) and @charges_for(need.any_of, notice_hours, second, percent)
  }
}

// The highest percentage, up to `limit`, that's charged for this second.
spec fn Facts.charge(self, needs: [Need], notice_hours: Int, second: Int, limit: Int) -> Int {
  claim 0 <= result <= max(limit, 0)
  claim result == 0 or @is_charged(needs, notice_hours, second, result)
  claim every percent in result + 1..=limit {
    not @is_charged(needs, notice_hours, second, percent)
  }

  decreases max(limit, 0)

  if limit <= 0 { return 0 }
  if @is_charged(needs, notice_hours, second, limit) { return limit }
  @charge(needs, notice_hours, second, limit - 1)
}

// What's charged from `start` up to `end`, in hundredths of a second.
pub spec fn Facts.downtime(self, needs: [Need], notice_hours: Int, start: Int, end: Int) -> Int {
  claim 0 <= result <= 100 * max(end - start, 0)
  decreases max(end - start, 0)

  if end <= start { return 0 }
  @downtime(needs, notice_hours, start, end - 1) + @charge(needs, notice_hours, end - 1, 100)
}

// Whether the timeline has just what's charged at each second.
pub spec fn Facts.are_shown_by(self, line: Timeline, needs: [Need], notice_hours: Int) -> Bool {
  every second: Int {
    every percent in 1..=100 {
      (line.at(second) >= percent) == @is_charged(needs, notice_hours, second, percent)
    }
  }
}

pub proof fn Facts.sum_is_downtime(
  self,
  line: Timeline,
  needs: [Need],
  notice_hours: Int,
  start: Int,
  end: Int,
) {
  require @are_shown_by(line, needs, notice_hours)
  claim line.sum(start, end) == @downtime(needs, notice_hours, start, end)
  decreases max(end - start, 0)

  if start < end { @sum_is_downtime(line, needs, notice_hours, start, end - 1) }
}

// Downtime is no greater than under other facts, if those charge all that these do.
pub proof fn Facts.charge_no_more(
  self,
  needs: [Need],
  other: Facts,
  other_needs: [Need],
  notice_hours: Int,
  start: Int,
  end: Int,
) {
  require every second in start..end {
    every percent in 1..=100 {
      if @is_charged(needs, notice_hours, second, percent) {
        other.is_charged(other_needs, notice_hours, second, percent)
      }
    }
  }

  claim @downtime(needs, notice_hours, start, end)
    <= other.downtime(other_needs, notice_hours, start, end)
  decreases max(end - start, 0)

  if start < end {
    @charge_no_more(needs, other, other_needs, notice_hours, start, end - 1)
  }
}

// Whether one of the others is at least as bad, or else nothing in `needs` has the component.
pub spec fn adds_nothing(outage: Outage, others: [Outage], needs: [Need]) -> Bool {
  others.any(other => other.includes(outage))
    or every need in needs { not need.any_of.has(outage.component) }
}

pub spec fn are_among(fewer: [Outage], more: [Outage], needs: [Need]) -> Bool {
  every outage in fewer { adds_nothing(outage, more, needs) }
}

pub proof fn Facts.more_outages_cost_no_less(
  self,
  more: Facts,
  needs: [Need],
  notice_hours: Int,
  start: Int,
  end: Int,
) {
  require more.failures == @failures and more.schedule == @schedule and more.now == @now
  require are_among(@lasting, more.lasting, needs)
  claim @downtime(needs, notice_hours, start, end) <= more.downtime(needs, notice_hours, start, end)

  // Each group is charged no less at each second, and so the total is too.
  @charge_no_more(needs, more, needs, notice_hours, start, end)
}

// Whether both schedules take the component out of service at this second, and excuse that, alike.
pub spec fn agree_on(
  one: [Maintenance],
  other: [Maintenance],
  component: Text,
  second: Int,
) -> Bool {
  one.any(job => job.components.has(component) and job.is_under_way(second))
      == other.any(job => job.components.has(component) and job.is_under_way(second))
    and every hours: Int {
      one.any(job => job.components.has(component) and job.is_excused(second, hours))
        == other.any(job => job.components.has(component) and job.is_excused(second, hours))
    }
}

// Whether the change is all that they differ in, while any of `needs` holds.
pub spec fn Facts.differ_by(self, change: Change, other: Facts, needs: [Need]) -> Bool {
  other.failures == @failures
    and other.now == @now
    and other.lasting == @lasting
    and every component: Text, second: Int {
      if needs.any(need => need.during.covers(second)) {
        change.takes(component, second) or agree_on(@schedule, other.schedule, component, second)
      }
    }
}

// A change can only add downtime through the groups that it has `touched`, and in its windows.
pub proof fn Facts.free_work_adds_nothing(
  self,
  change: Change,
  after: Facts,
  needs: [Need],
  touched: [Need],
  notice_hours: Int,
  start: Int,
  end: Int,
) {
  require @differ_by(change, after, needs)
  require every need in needs {
    touched.has(need) or every member in need.any_of { not change.components.has(member) }
  }

  require every window in change.windows {
    after.downtime(touched, notice_hours, window.start, window.end) == 0
  }

  claim after.downtime(needs, notice_hours, start, end)
    <= @downtime(needs, notice_hours, start, end)

  prove every window in change.windows {
    every second in window.start..window.end {
      every percent in 1..=100 { not after.is_charged(touched, notice_hours, second, percent) }
    }
  } by {
    after.nothing_is_charged(touched, notice_hours, window.start, window.end)
  }

  // Everywhere else, the two agree on what's down and what's excused.
  prove every component: Text, second: Int, percent: Int {
    if needs.any(need => need.during.covers(second)) and not change.takes(component, second) {
      after.is_down(component, second, percent) == @is_down(component, second, percent)
        and after.is_excused(notice_hours, component, second)
          == @is_excused(notice_hours, component, second)
    }
  }

  after.charge_no_more(needs, self, needs, notice_hours, start, end)
}

proof fn Facts.nothing_is_charged(self, needs: [Need], notice_hours: Int, start: Int, end: Int) {
  require @downtime(needs, notice_hours, start, end) == 0
  claim every second in start..end {
    every percent in 1..=100 { not @is_charged(needs, notice_hours, second, percent) }
  }

  decreases max(end - start, 0)

  if start < end { @nothing_is_charged(needs, notice_hours, start, end - 1) }
}
