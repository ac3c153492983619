// A slow, plain model of the rules in NOTES.md, which judges one hour at a time and calls none of
// the service's code. Hours count from the start of 2027-02-28, so March begins at hour 24.
import random
import time { Date, YearMonth }
import ./customer { Customer, Terms }
import ./failure { Failure }
import ./maintenance { Maintenance }
import ./plan { Plan }
import ./spans { Second, Span }
import ./state { State }

pub data Report { component: Text, percent: Int, start: Int, end: Int?, is_false: Bool }
pub data Job { components: List<Text>, announced: Int, start: Int, end: Int, really_ends: Int }
data Layout { first: List<List<Text>>, later: List<List<Text>>, changed: Int }
pub data Client { plan: Size, notice: Int, allowance: Int, first_hour: Int }

pub data World {
  now: Int,
  reports: List<Report>,
  jobs: List<Job>,
  plans: List<Layout>,
  clients: List<Client>,
}

pub table Month | number: Int | first_hour: Int | end_hour: Int {
  february      | 2           | 0               | 24
  march         | 3           | 24              | 60
}

// There are few, so that outages often meet.
const components: List<Text> = ["a", "b", "c", "d"]

fn some_components(edit rng: random.Rng) -> List<Text> {
  List.filled_by(1 + rng.below(2), _ => components[rng.below(4)])
}

fn some_groups(edit rng: random.Rng) -> List<List<Text>> {
  List.filled_by(1 + rng.below(3), _ => some_components(edit rng))
}

pub fn some_job(edit rng: random.Rng, announced: Int) -> Job {
  start = announced + rng.below(5)
  end = start + 1 + rng.below(6)
  Job { components: some_components(edit rng), announced, start, end, really_ends: end }
}

pub fn some_world(edit rng: random.Rng) -> World {
  now = 16 + rng.below(20)
  reports = List.filled_by(rng.below(10), _ => {
    start = rng.below(now)
    Report {
      component: components[rng.below(4)],
      percent: [1, 30, 100, 100][rng.below(4)],
      start,
      end: if rng.below(4) == 0 { none } else { min(start + rng.below(8), now) },
      is_false: rng.below(8) == 0,
    }
  })

  var jobs = List.filled_by(rng.below(8), _ => some_job(edit rng, rng.below(now)))
  for edit job in jobs {
    if rng.below(2) == 0 { job.really_ends = job.start + rng.below(9) }
  }

  plans = List.filled_by(2, _ => Layout {
    first: some_groups(edit rng),
    later: some_groups(edit rng),
    changed: rng.below(now),
  })

  clients = List.filled_by(5, _ => Client {
    plan: rng.below(2),
    notice: 3 * rng.below(3),
    allowance: 60 * rng.below(10),
    first_hour: 24 * rng.below(2),
  })

  World { now, reports, jobs, plans, clients }
}

fn World.groups(self, client: Client, hour: Int) -> List<List<Text>> {
  plan = @plans[client.plan]
  if hour < client.first_hour { [] } else if hour < plan.changed { plan.first } else { plan.later }
}

fn World.jobs_on(self, component: Str, hour: Int) -> List<Job> {
  @jobs.filter(job => job.components.has(component) and job.start <= hour < job.really_ends)
}

fn World.loss(self, component: Str, hour: Int) -> Int {
  if not @jobs_on(component, hour).is_empty() { return 100 }
  var worst = 0
  for report in @reports {
    if report.is_false or report.component != component { continue }
    if report.start <= hour < (report.end else @now) { worst = max(worst, report.percent) }
  }

  worst
}

// In hundredths of a second.
pub fn World.downtime(self, client: Client, month: Month, until: Int, with_excuses: Bool) -> Int {
  var total = 0
  for hour in month.first_hour..min(month.end_hour, until) {
    var worst = 0
    for group in @groups(client, hour) {
      is_excused = group.all(
        member => @jobs_on(member, hour).any(job => job.announced + client.notice <= hour < job.end)
      )
      if with_excuses and is_excused { continue }
      best = group.map(member => @loss(member, hour)).min() else panic("a group has members")
      worst = max(worst, best)
    }

    total += worst * 3_600
  }

  total
}

// The rest of this file puts the same world in the service's terms.

pub fn Month.year_month(self) -> YearMonth { YearMonth { year: 2027, month: @number } }

pub fn second_at(hour: Int) -> Second { 1_803_772_800 + hour * 3_600 }

pub fn Job.stored(self) -> Maintenance {
  Maintenance {
    components: @components,
    window: Span { start: second_at(@start), end: second_at(@end) },
    announced_at: second_at(@announced),
    outcome: if @really_ends == @end {
      :as_announced
    } else if @really_ends == @start {
      :canceled
    } else {
      :ended(second_at(@really_ends))
    },
  }
}

// Each row's id is its position in the world's list.
pub fn World.stored(self) -> State {
  var state = State {}
  for at, job in @jobs { state.maintenance.put("{at}", job.stored()) }
  for at, report in @reports {
    state.failures.put("{at}", Failure {
      component: report.component,
      percent: report.percent,
      started_at: second_at(report.start),
      ended_at: report.end.map(second_at),
      reported_by: "monitor",
      retracted_by: if report.is_false { "eve" } else { none },
    })
  }

  for at, layout in @plans {
    var plan = Plan(layout.first)
    plan.redefine(layout.later, second_at(layout.changed))
    state.plans.put("{at}", plan)
  }

  for at, client in @clients {
    state.customers.put("{at}", Customer {
      name: "Acme",
      first_day: time.date(Moment.from_seconds(second_at(client.first_hour))),
      first_terms: Terms {
        plan: "{client.plan}",
        allowance_minutes: client.allowance,
        notice_hours: client.notice,
        monthly_fee: 500,
        credit_per_minute: 1,
      },
    })
  }

  state
}
