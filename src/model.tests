// A slow, plain model of the rules in NOTES.md, which calls none of the service's code. Times are
// seconds since 1970. A world is set around the turn of a month, and most of its times are at or
// next to a midnight, so that a slip of one second at any edge changes an answer.
import random
import time { Date, YearMonth }
import ./customer { Amendment, Customer, Money, Terms }
import ./failure { Failure }
import ./maintenance { Extension, Maintenance, RecordedEnd }
import ./plan { Plan }
import ./spans { Span }
import ./state { State }

const day = 86_400

pub data Month { name: YearMonth, start: Int, end: Int }
pub data Report { component: Text, percent: Int, start: Int, end: Int?, is_false: Bool }

// The job's end was moved from `from`, at the time `announced`.
pub data Move { from: Int, announced: Int }

pub data Job {
  components: List<Text>,
  announced: Int,
  start: Int,
  end: Int,
  really_ends: Int,
  moves: List<Move> = [],
}

data Layout { groups: List<List<Text>>, from: Int }

// `fee` and `rate` are in cents.
pub data Deal { from: Month, plan: Size, notice: Int, allowance: Int, fee: Int, rate: Int }

// They're served from the midnight `joins` to the midnight `leaves`. Deals are in the order that
// they were made, and the first one's `from` is ignored.
pub data Client { joins: Int, leaves: Int?, deals: List<Deal> }

// Each plan is a list of layouts, in the order that they were sent.
pub data World {
  months: List<Month>,
  now: Int,
  reports: List<Report>,
  jobs: List<Job>,
  plans: List<List<Layout>>,
  clients: List<Client>,
}

pub fn Client.deal(self, month: Month) -> Deal {
  var found = @deals[0]
  for deal in @deals[1..].sorted_by(deal => deal.from.start) {
    if deal.from.start <= month.start { found = deal }
  }

  found
}

pub fn Client.is_served_in(self, month: Month) -> Bool {
  @joins < month.end and month.start < (@leaves else month.end)
}

fn World.groups(self, plan: Size, second: Int) -> List<List<Text>> {
  var found = @plans[plan][0]
  for layout in @plans[plan] {
    if layout.from <= second { found = layout }
  }

  found.groups
}

fn Job.takes(self, component: Str, second: Int) -> Bool {
  @start <= second < @really_ends and @components.has(component)
}

// When customers had been told that the window has this second.
fn Job.told(self, second: Int) -> Int {
  var told = @announced
  for move in @moves {
    if move.from <= second { told = max(told, move.announced) }
  }

  told
}

pub fn Job.extended(self, end: Int, now: Int) -> Job {
  Job { ..self, end, really_ends: end, moves: @moves + [Move { from: @end, announced: now }] }
}

fn World.loss(self, component: Str, second: Int) -> Int {
  if @jobs.any(job => job.takes(component, second)) { return 100 }
  var worst = 0
  for report in @reports {
    if report.is_false or report.component != component { continue }
    if report.start <= second < (report.end else @now) { worst = max(worst, report.percent) }
  }

  worst
}

pub type Measure = affected | charged

fn World.percent_at(self, client: Client, deal: Deal, second: Int, measure: Measure) -> Int {
  if second < client.joins or (client.leaves is some(leaves) and second >= leaves) { return 0 }
  var worst = 0
  for group in @groups(deal.plan, second) {
    is_excused = group.all(member => @jobs.any(job => {
      job.takes(member, second) and job.told(second) + deal.notice * 3_600 <= second < job.end
    }))

    if measure is :charged and is_excused { continue }
    best = group.map(member => @loss(member, second)).min() else panic("a group has members")
    worst = max(worst, best)
  }

  worst
}

// Every time at which anything changes for the client. Each second is like the last of these.
fn World.edges(self, client: Client, deal: Deal) -> List<Int> {
  [@now, client.joins, client.leaves else @now]
    + @plans[deal.plan].map(layout => layout.from)
    + @reports.flat_map(report => [report.start, report.end else @now])
    + @jobs.flat_map(job => {
      [job.start, job.end, job.really_ends, job.announced + deal.notice * 3_600]
        + job.moves.flat_map(move => [move.from, move.announced + deal.notice * 3_600])
    })
}

pub data Stretch { start: Int, end: Int, percent: Int }

// When the client lost anything in the month, before `until`.
pub fn World.losses(
  self,
  client: Client,
  month: Month,
  until: Int,
  measure: Measure,
) -> List<Stretch> {
  deal = client.deal(month)
  stop = min(month.end, until)
  var found = List<Stretch>(), start = month.start
  for end in (@edges(client, deal) + [stop]).sorted() {
    if end <= start or end > stop { continue }
    percent = @percent_at(client, deal, start, measure)
    if edit found.last() is some(last) and last.end == start and last.percent == percent {
      last.end = end
    } else if percent > 0 {
      found.push(Stretch { start, end, percent })
    }

    start = end
  }

  found
}

// In hundredths of a second.
pub fn total(losses: [Stretch]) -> Int { losses.sum(it => (it.end - it.start) * it.percent) }

// `lasting` has the positions of the open reports that never end. The others end now.
pub fn World.forecast(self, client: Client, month: Month, lasting: [Size]) -> Int {
  var outlook = copy self
  for at in lasting { outlook.reports[at].end = month.end }
  total(outlook.losses(client, month, month.end, :charged))
}

pub fn World.jobs_during(self, job: Job) -> List<Job> {
  @jobs.filter(other => max(other.start, job.start) < min(other.really_ends, job.end))
}

// Every choice of the open failures of the partners that the jobs have at this second, beginning
// with none of them.
pub fn World.outlooks(self, jobs: [Job], second: Int, month: Month) -> List<List<Size>> {
  groups = @clients
    .filter(client => client.is_served_in(month))
    .flat_map(client => @groups(client.deal(month).plan, second))
  var choices: List<List<Size>> = [[]]
  for at, report in @reports {
    if report.end is not none or report.is_false { continue }
    mates = groups.filter(group => group.has(report.component)).flat_map(group => group)
    is_partner = jobs.any(job => {
      not job.components.has(report.component) and job.components.any(own => mates.has(own))
    })

    if is_partner { choices.append(choices.map(choice => choice + [at])) }
  }

  choices
}

pub fn Deal.cents_owed(self, charged: Int) -> Int {
  minutes_begun = charged / 60_00 + if charged % 60_00 == 0 { 0 } else { 1 }
  min(max(minutes_begun - @allowance, 0) * @rate, @fee)
}

// `client` is a position in the world's list, and the amounts are in cents.
pub data Note { kind: Text, client: Size, month: YearMonth, amount: Int, credit: Int, charged: Int }
pub data Standing { charged: Int, credit: Int, issued: Int, due: Int }

pub fn World.standing(self, client: Size, month: Month, notes: [Note]) -> Standing {
  charged = total(@losses(@clients[client], month, @now, :charged))
  credit = @clients[client].deal(month).cents_owed(charged)
  var issued = 0, waived = 0
  for note in notes {
    if note.client != client or note.month != month.name { continue }
    issued += note.amount
    if note.kind == "waiver" { waived = max(waived, issued - note.credit) }
  }

  fall = max(issued - waived - credit, 0)
  Standing { charged, credit, issued, due: if credit > issued { credit - issued } else { -fall } }
}

// Worlds are made up from here on.

fn month(year: Int, number: Int, start: Int, days: Int) -> Month {
  Month { name: YearMonth { year, month: number }, start, end: start + days * day }
}

// The end of a short February, of a year, and of a leap February.
const turns: List<List<Month>> = [
  [month(2027, 2, 1_801_440_000, 28), month(2027, 3, 1_803_859_200, 31)],
  [month(2027, 12, 1_827_619_200, 31), month(2028, 1, 1_830_297_600, 31)],
  [month(2028, 2, 1_832_976_000, 29), month(2028, 3, 1_835_481_600, 31)],
]

// There are few, so that outages often meet.
const components: List<Text> = ["a", "b", "c", "d"]

fn pick<T: Copy + Owned>(edit rng: random.Rng, choices: [T]) -> T {
  choices[rng.below(choices.size)]
}

fn some_time(edit rng: random.Rng, turn: Int) -> Int {
  turn
    + pick(edit rng, [-day, 0, 0, day])
    + pick(edit rng, [-3_600, -61, -60, -1, -1, 0, 0, 1, 1, 59, 60, 3_600])
}

// A time after `start`, which is either a moment later or at one of the usual times.
fn some_end(edit rng: random.Rng, turn: Int, start: Int) -> Int {
  max(some_time(edit rng, turn), start + pick(edit rng, [1, 2, 59, 60, 61, 121]))
}

fn some_components(edit rng: random.Rng) -> List<Text> {
  List.filled_by(pick(edit rng, [1, 1, 2, 2, 3]), _ => pick(edit rng, components))
}

fn some_job(edit rng: random.Rng, turn: Int, announced: Int) -> Job {
  start = max(announced, some_time(edit rng, turn))
  end = some_end(edit rng, turn, start)
  Job { components: some_components(edit rng), announced, start, end, really_ends: end }
}

pub fn World.some_new_job(self, edit rng: random.Rng) -> Job {
  some_job(edit rng, @months[1].start, @now)
}

pub fn World.some_extension(self, edit rng: random.Rng, job: Job) -> Job {
  job.extended(some_end(edit rng, @months[1].start, job.end), @now)
}

// Half are extended, perhaps after the clock was set back. Half are canceled, or ended early or
// late.
fn some_old_job(edit rng: random.Rng, turn: Int, now: Int) -> Job {
  announced = min(some_time(edit rng, turn) - pick(edit rng, [0, 3_600, day]), now)
  var job = some_job(edit rng, turn, announced)
  for _ in 0..pick(edit rng, [0, 0, 0, 1, 2, 3]) {
    sent = min(job.end - pick(edit rng, [1, 3_599, 3_600, day - 1, day, 2 * day]), now)
    job = job.extended(some_end(edit rng, turn, job.end), sent)
  }

  if rng.below(2) == 0 {
    ended = pick(edit rng, [job.end - 1, job.end + 1, some_time(edit rng, turn)])
    job.really_ends = max(job.start, min(ended, now))
  }

  job
}

fn some_report(edit rng: random.Rng, turn: Int, now: Int) -> Report {
  start = min(some_time(edit rng, turn), now)
  Report {
    component: pick(edit rng, components),
    percent: pick(edit rng, [1, 30, 100, 100]),
    start,
    end: if rng.below(3) == 0 { none } else { min(some_end(edit rng, turn, start), now) },
    is_false: rng.below(8) == 0,
  }
}

// The clock may have been set back between any two layouts.
fn some_plan(edit rng: random.Rng, turn: Int, now: Int) -> List<Layout> {
  List.filled_by(1 + rng.below(4), _ => Layout {
    groups: List.filled_by(1 + rng.below(3), _ => some_components(edit rng)),
    from: min(some_time(edit rng, turn), now),
  })
}

fn some_client(edit rng: random.Rng, months: [Month]) -> Client {
  turn = months[1].start
  joins = turn + day * pick(edit rng, [-90, -90, -1, 0, 1])
  leaves = max(joins + day, turn + day * pick(edit rng, [-1, 0, 1, 2]))
  deals = List.filled_by(1 + rng.below(4), _ => Deal {
    from: pick(edit rng, months),
    plan: rng.below(2),
    notice: pick(edit rng, [0, 1, 24]),
    allowance: pick(edit rng, [0, 1, 2, 60, 1_440, 2_000, 44_640]),
    fee: pick(edit rng, [0, 2_50, 9_999_99, 9_999_99]),
    rate: pick(edit rng, [1, 1_50]),
  })

  Client { joins, leaves: if rng.below(3) == 0 { leaves } else { none }, deals }
}

pub fn some_world(edit rng: random.Rng) -> World {
  months = pick(edit rng, turns)
  turn = months[1].start
  now = some_time(edit rng, turn)
  World {
    months,
    now,
    reports: List.filled_by(rng.below(10), _ => some_report(edit rng, turn, now)),
    jobs: List.filled_by(rng.below(6), _ => some_old_job(edit rng, turn, now)),
    plans: List.filled_by(2, _ => some_plan(edit rng, turn, now)),
    clients: List.filled_by(5, _ => some_client(edit rng, months)),
  }
}

// Anything that can change a month after it has been paid.
pub fn World.change_late(edit self, edit rng: random.Rng) {
  turn = @months[1].start
  match rng.below(5) {
    0 => @reports.push(some_report(edit rng, turn, @now))
    1 => for edit report in @reports { report.is_false = report.is_false or rng.below(2) == 0 }
    2 => for edit job in @jobs { job.really_ends = some_end(edit rng, turn, job.start) }
    3 => @clients.push(some_client(edit rng, @months))
    else => {
      at = rng.below(@clients.size)
      @clients[at] = some_client(edit rng, @months)
    }
  }
}

// Nearly everything is failing, and the new job is on one component, so it has several partners.
pub fn some_failing_world(edit rng: random.Rng) -> (World, Job) {
  var world = some_world(edit rng)
  world.reports = components.map(component => Report {
    component,
    percent: pick(edit rng, [1, 30, 100, 100]),
    start: world.now - rng.below(2),
    end: none,
    is_false: rng.below(8) == 0,
  })

  world.jobs.truncate(2)
  job = Job { ..world.some_new_job(edit rng), components: ["a"] }
  (world, job)
}

// Nearly everything is failing, and the job is excused. Other work is inside its window, across one
// of its edges or just outside it, and some of that is canceled.
pub fn some_covered_world(edit rng: random.Rng) -> (World, Job) {
  world = some_failing_world(edit rng).0
  cover = Job { ..world.some_new_job(edit rng), announced: world.now - day }
  jobs = List.filled_by(1 + rng.below(3), _ => {
    start = pick(edit rng, [cover.start - 60, cover.start, cover.start, cover.end - 1, cover.end])
    end = start + pick(edit rng, [1, 60, 61, day])
    really_ends = if rng.below(5) == 0 { start } else { end }
    Job {
      components: some_components(edit rng),
      announced: world.now - 60,
      start,
      end,
      really_ends,
    }
  })

  (World { ..world, jobs }, cover)
}

// The rest of this file puts the same world in the service's terms.

pub fn Job.stored(self) -> Maintenance {
  Maintenance {
    components: @components,
    window: Span { start: @start, end: @end },
    announced_at: @announced,
    extensions: @moves.map(move => Extension {
      previous_end: move.from,
      announced_at: move.announced,
    }),
    outcome: if @really_ends == @end {
      :as_announced
    } else if @really_ends == @start {
      :canceled
    } else {
      :ended(RecordedEnd { ended_at: @really_ends, ended_by: "eve", recorded_at: @really_ends }, [])
    },
  }
}

pub fn Deal.stored(self) -> Terms {
  Terms {
    plan: "{@plan}",
    allowance_minutes: @allowance,
    notice_hours: @notice,
    monthly_fee: Money.units(@fee),
    credit_per_minute: Money.units(@rate),
  }
}

fn date_at(second: Int) -> Date { time.date(Moment.from_seconds(second)) }

// Each row's id is its position in the world's list.
pub fn World.stored(self) -> State {
  var state = State {}
  for at, job in @jobs { state.maintenance.put("{at}", job.stored()) }
  for at, report in @reports {
    state.failures.put("{at}", Failure {
      component: report.component,
      percent: report.percent,
      started_at: report.start,
      ended_at: report.end,
      reported_by: "monitor",
      retracted_by: if report.is_false { "eve" } else { none },
    })
  }

  for at, layouts in @plans {
    var plan = Plan(layouts[0].groups)
    for layout in layouts[1..] { plan.redefine(layout.groups, layout.from) }
    state.plans.put("{at}", plan)
  }

  for at, client in @clients {
    state.customers.put("{at}", Customer {
      name: "Acme",
      first_day: date_at(client.joins),
      last_day: client.leaves.map(leaves => date_at(leaves - 1)),
      first_terms: client.deals[0].stored(),
      amendments: client.deals[1..].map(deal => {
        Amendment { from: deal.from.name, terms: deal.stored() }
      }),
    })
  }

  state
}
