// The charging rules, stated plainly for claims to use. None of this is built, so it can go through
// every report for every second.
import ./downtime { is_out, Need, Outage }
import ./failure { Failure }
import ./maintenance { Maintenance }
import ./timeline { Timeline }

// An open failure counts up to `now`. `lasting` is what a forecast supposes will be down after
// that.
pub spec data Facts {
  failures: List<Failure>,
  schedule: List<Maintenance>,
  now: Int,
  lasting: List<Outage>,
}

// Whether anything takes at least this percentage of the component.
pub spec fn Facts.is_down(self, component: Text, second: Int, percent: Int) -> Bool {
  @failures.any(report => report.takes(component, second, percent, @now))
    or @schedule.any(job => job.components.has(component) and job.is_under_way(second))
    or is_out(@lasting, component, second, percent)
}

pub spec fn Facts.is_excused(self, notice_hours: Int, component: Text, second: Int) -> Bool {
  @schedule.any(job => job.components.has(component) and job.is_excused(second, notice_hours))
}

// Whether a whole group is down by at least this percentage, and not all of it is excused.
pub spec fn Facts.is_charged(
  self,
  needs: [Need],
  notice_hours: Int,
  second: Int,
  percent: Int,
) -> Bool {
  any need in needs {
    need.during.covers(second)
      and (every member in need.any_of { @is_down(member, second, percent) })
      and any member in need.any_of { not @is_excused(notice_hours, member, second) }
  }
}

// The highest percentage, up to `limit`, that's charged for this second.
spec fn Facts.charge(self, needs: [Need], notice_hours: Int, second: Int, limit: Int) -> Int {
  claim 0 <= result <= max(limit, 0)
  claim result == 0 or @is_charged(needs, notice_hours, second, result)
  claim every percent in result + 1..=limit {
    not @is_charged(needs, notice_hours, second, percent)
  }

  decreases max(limit, 0)

  if limit <= 0 { return 0 }
  if @is_charged(needs, notice_hours, second, limit) { return limit }
  @charge(needs, notice_hours, second, limit - 1)
}

// What's charged from `start` up to `end`, in hundredths of a second.
pub spec fn Facts.downtime(self, needs: [Need], notice_hours: Int, start: Int, end: Int) -> Int {
  claim 0 <= result <= 100 * max(end - start, 0)
  decreases max(end - start, 0)

  if end <= start { return 0 }
  @downtime(needs, notice_hours, start, end - 1) + @charge(needs, notice_hours, end - 1, 100)
}

// Whether the timeline has just what's charged at each second.
pub spec fn Facts.are_shown_by(self, line: Timeline, needs: [Need], notice_hours: Int) -> Bool {
  every second: Int {
    every percent in 1..=100 {
      (line.at(second) >= percent) == @is_charged(needs, notice_hours, second, percent)
    }
  }
}

pub proof fn Facts.sum_is_downtime(
  self,
  line: Timeline,
  needs: [Need],
  notice_hours: Int,
  start: Int,
  end: Int,
) {
  require @are_shown_by(line, needs, notice_hours)
  claim line.sum(start, end) == @downtime(needs, notice_hours, start, end)
  decreases max(end - start, 0)

  if start < end {
    prove line.at(end - 1) == @charge(needs, notice_hours, end - 1, 100)
    @sum_is_downtime(line, needs, notice_hours, start, end - 1)
  }
}
