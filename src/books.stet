// Gathers from the store all that bears on some customers' downtime in one month.
import time { YearMonth }
import ./customer { Customer, NoticeHours, Terms }
import ./downtime { Need, Outage }
import ./facts { Facts, saved_jobs, saved_needs, saved_reports }
import ./failure { Failure }
import ./filing { Key }
import ./maintenance { Maintenance }
import ./plan { is_needed }
import ./spans { end_of_time, is_in_month, Span }
import ./state { State }
import ./timeline { Timeline }

// One customer in one month. `served` is the part of the month that they were a customer for.
pub data Account { id: Text, name: Text, month: YearMonth, terms: Terms, served: Span }

pub spec fn Account.is_of(self, customer: Customer) -> Bool {
  @name == customer.name
    and @terms == customer.terms_in(@month)
    and @served == customer.served().overlap(spans.of_month(@month))
    and @served.start < @served.end
}

// Whether this is a saved customer's account for its month.
pub spec fn Account.is_in(self, state: State) -> Bool {
  state.customers.row(@id) is some(customer) and @is_of(customer)
}

// What the rules charge the account before `until`, given all that's saved.
pub spec fn Account.downtime(self, state: State, now: Int, lasting: [Outage], until: Int) -> Int {
  needs = saved_needs(state, @terms.plan)
  end = min(@served.end, until)
  facts.saved(state, now, lasting).downtime(needs, @terms.notice_hours, @served.start, end)
}

// The part of the timeline that falls in the account's service, before `until`.
pub spec fn Account.sum(self, line: Timeline, until: Int) -> Int {
  line.sum(@served.start, min(@served.end, until))
}

// Returns none if they weren't a customer in that month.
pub fn account_in(month: YearMonth, id: Str, customer: Customer) -> Account? {
  claim every account: Account {
    (result == account) == (account.id == id and account.month == month and account.is_of(customer))
  }

  claim every second: Int {
    (result is some(account) and account.served.covers(second))
      == (is_in_month(second, month) and customer.is_served_at(second))
  }

  served = customer.served().overlap(spans.of_month(month))
  if served.is_empty() { return none }
  Account { id, name: customer.name, month, terms: customer.terms_in(month), served }
}

pub spec fn times_listed(accounts: [Account], id: Text) -> Int {
  accounts.sum(account => if account.id == id { 1 } else { 0 })
}

pub fn accounts_in(state: State, month: YearMonth) -> List<Account> {
  claim every account: Account {
    result.has(account) == (account.month == month and account.is_in(state))
  }

  claim every id: Text { times_listed(result, id) <= 1 }

  rows = state.customers.all().to_list()
  var accounts = List<Account>()
  for done, (id, customer) in rows {
    invariant every account: Account {
      accounts.has(account)
        == (account.month == month
          and any row in rows[..done] { row.0 == account.id and account.is_of(row.1) })
    }

    invariant every other: Text {
      times_listed(accounts, other) <= if rows[..done].any(row => row.0 == other) { 1 } else { 0 }
    }

    if account_in(month, id, customer) is some(account) { accounts.push(account) }
  }

  accounts
}

// Accounts that have the same plan and notice, and so share one timeline of downtime. Those that
// were served for the same span share its total too.
pub data Cohort { needs: List<Need>, notice_hours: NoticeHours, accounts: Map<Span, List<Account>> }

pub spec fn Cohort.has(self, account: Account) -> Bool {
  @accounts.get(account.served) is some(alike) and alike.has(account)
}

pub spec fn Cohort.times_listed(self, id: Text) -> Int {
  @accounts.entry_list().sum(entry => times_listed(entry.value, id))
}

pub spec fn Cohort.is_filed_by_span(self) -> Bool {
  every served, alike in @accounts {
    every account in alike { account.served == served }
  }
}

// Whether it has the notice and the needs of each of its accounts.
pub spec fn Cohort.is_right(self, state: State, month: YearMonth) -> Bool {
  @is_filed_by_span() and every account: Account {
    if @has(account) {
      account.terms.notice_hours == @notice_hours
        and are_needs_during(@needs, saved_needs(state, account.terms.plan), spans.of_month(month))
    }
  }
}

spec fn are_needs_during(needs: [Need], all: [Need], span: Span) -> Bool {
  every group: List<Text>, second: Int {
    is_needed(needs, group, second) == (span.covers(second) and is_needed(all, group, second))
  }
}

pub data Books { cohorts: List<Cohort>, failures: List<Failure>, schedule: List<Maintenance> }

pub spec fn Books.facts(self, now: Int, lasting: [Outage]) -> Facts {
  Facts { failures: @failures, schedule: @schedule, now, lasting }
}

pub spec fn uses_component(cohorts: [Cohort], component: Text) -> Bool {
  any cohort in cohorts {
    any need in cohort.needs { need.any_of.has(component) }
  }
}

// Whether they have only saved rows, and all of those that could matter in the month.
pub spec fn Books.are_from(self, state: State, month: YearMonth) -> Bool {
  span = spans.of_month(month)
  (every cohort in @cohorts { cohort.is_right(state, month) })
    and (every report: Failure {
      @failures.has(report)
        == (saved_reports(state).has(report)
          and uses_component(@cohorts, report.component)
          and may_fail_during(report, span))
    })
    and @has_schedule_of(state, month)
}

pub spec fn Books.has_schedule_of(self, state: State, month: YearMonth) -> Bool {
  every job: Maintenance {
    @schedule.has(job)
      == (saved_jobs(state).has(job) and may_work_during(job, spans.of_month(month)))
  }
}

spec fn may_fail_during(report: Failure, span: Span) -> Bool {
  report.retracted_by is none
    and report.started_at < span.end
    and span.start < (report.ended_at else end_of_time)
}

spec fn may_work_during(job: Maintenance, span: Span) -> Bool {
  job.window.start < span.end and span.start < job.work().end
}

pub fn Books.gather(state: State, month: YearMonth, accounts: [Account]) -> Books {
  claim result.are_from(state, month)
  claim every cohort in result.cohorts {
    any account in accounts { cohort.has(account) }
  }

  claim every account: Account {
    accounts.has(account) == any cohort in result.cohorts { cohort.has(account) }
  }

  claim every id: Text {
    result.cohorts.sum(it => it.times_listed(id)) == times_listed(accounts, id)
  }

  cohorts = cohorts_of(state, month, accounts)
  components = components_of(cohorts)
  Books {
    cohorts,
    failures: failures_in(state, components, month),
    schedule: maintenance_in(state, month),
  }
}

pub fn Books.with_schedule_of(self, state: State, month: YearMonth) -> Books {
  claim identical(result.cohorts, @cohorts) and result.failures == @failures
  claim result.has_schedule_of(state, month)

  Books { ..self, schedule: maintenance_in(state, month) }
}

fn cohorts_of(state: State, month: YearMonth, accounts: [Account]) -> List<Cohort> {
  claim every cohort in result { cohort.is_right(state, month) }
  claim every cohort in result {
    any account in accounts { cohort.has(account) }
  }

  claim every account: Account {
    accounts.has(account) == any cohort in result { cohort.has(account) }
  }

  claim every id: Text {
    result.sum(it => it.times_listed(id)) == times_listed(accounts, id)
  }

  groups = accounts.group_by(account => (account.terms.plan, account.terms.notice_hours))
  prove every id: Text {
    groups.entry_list().sum(entry => times_listed(entry.value, id)) == times_listed(accounts, id)
  } by {
    sum_by_groups(
      accounts,
      account => (account.terms.plan, account.terms.notice_hours),
      groups,
      account => if account.id == id { 1 } else { 0 },
    )
  }

  groups.map((key, alike) => Cohort.of(state, month, key.0, key.1, alike))
}

fn Cohort.of(
  state: State,
  month: YearMonth,
  plan: Text,
  notice_hours: NoticeHours,
  accounts: [Account],
) -> Cohort {
  claim every account: Account { result.has(account) == accounts.has(account) }
  claim if accounts.all(it => it.terms.plan == plan and it.terms.notice_hours == notice_hours) {
    result.is_right(state, month)
  }

  claim every id: Text { result.times_listed(id) == times_listed(accounts, id) } by {
    sum_by_groups(
      accounts,
      account => account.served,
      result.accounts,
      account => if account.id == id { 1 } else { 0 },
    )
  }

  Cohort {
    needs: state.plans.read(plan, saved => saved.needs_during(spans.of_month(month)))
      else panic("a plan is never removed"),
    notice_hours,
    accounts: accounts.group_by(account => account.served),
  }
}

fn components_of(cohorts: [Cohort]) -> Set<Text> {
  claim every component: Text { result.has(component) == uses_component(cohorts, component) }

  var used = Set<Text>()
  for done, cohort in cohorts {
    for at, need in cohort.needs {
      invariant every component: Text {
        used.has(component)
          == (uses_component(cohorts[..done], component)
            or cohort.needs[..at].any(earlier => earlier.any_of.has(component)))
      }

      used.extend(need.any_of)
    }
  }

  used
}

fn failures_in(state: State, components: Set<Text>, month: YearMonth) -> List<Failure> {
  claim every report: Failure {
    result.has(report)
      == (saved_reports(state).has(report)
        and components.has(report.component)
        and may_fail_during(report, spans.of_month(month)))
  }

  components.keys().flat_map(component => failures_of(state, component, month))
}

fn failures_of(state: State, component: Text, month: YearMonth) -> List<Failure> {
  claim every report: Failure {
    result.has(report)
      == (saved_reports(state).has(report)
        and report.component == component
        and may_fail_during(report, spans.of_month(month)))
  }

  var found = List<Failure>(), from = 0
  while next_report_key(state, component, from) is some(key) {
    invariant every report in found {
      saved_reports(state).has(report) and report.component == component
    }

    invariant every report in saved_reports(state) {
      if report.component == component and filing.key_of(report.span()) < from {
        found.has(report) or not filing.touches(filing.key_of(report.span()), month)
      }
    }

    if filing.touches(key, month) { found.append(reports_at(state, component, key)) }
    from = filing.next_after(key, month)
  }

  span = spans.of_month(month)
  found.retain(report => {
    report.retracted_by is none and report.started_at < span.end and span.start < report.span().end
  })

  found
}

// The component's lowest key from `from` on.
fn next_report_key(state: State, component: Text, from: Int) -> Key? {
  claim every id: Text {
    if state.failures.row(id) is some(report) and report.component == component {
      filing.key_of(report.span()) < from
        or (result is some(key) and key <= filing.key_of(report.span()))
    }
  }

  next = state.failures.all_by(it => it.months).from((component, from)).limit(1).values()
  prove every id: Text {
    if state.failures.row(id) is some(report) and report.component == component {
      if filing.key_of(report.span()) >= from {
        next.size > 0
          and next[0].component == component
          and filing.key_of(next[0].span()) <= filing.key_of(report.span())
      }
    }
  }

  first = try next.first()
  if first.component == component { filing.key_of(first.span()) } else { none }
}

fn reports_at(state: State, component: Text, key: Key) -> List<Failure> {
  claim every report: Failure {
    result.has(report)
      == (saved_reports(state).has(report)
        and report.component == component
        and filing.key_of(report.span()) == key)
  }

  state.failures.all_with_key(it => it.months, (component, key)).values()
}

pub fn maintenance_in(state: State, month: YearMonth) -> List<Maintenance> {
  claim every job: Maintenance {
    result.has(job) == (saved_jobs(state).has(job) and may_work_during(job, spans.of_month(month)))
  }

  var found = List<Maintenance>(), from = 0
  while next_job_key(state, from) is some(key) {
    invariant every job in found { saved_jobs(state).has(job) }
    invariant every job in saved_jobs(state) {
      if filing.key_of(job.work()) < from {
        found.has(job) or not filing.touches(filing.key_of(job.work()), month)
      }
    }

    if filing.touches(key, month) { found.append(jobs_at(state, key)) }
    from = filing.next_after(key, month)
  }

  span = spans.of_month(month)
  found.retain(job => job.window.start < span.end and span.start < job.work().end)
  found
}

fn next_job_key(state: State, from: Int) -> Key? {
  claim every id: Text {
    if state.maintenance.row(id) is some(job) and filing.key_of(job.work()) >= from {
      result is some(key) and key <= filing.key_of(job.work())
    }
  }

  next = try state.maintenance.all_by(it => it.months).from(from).limit(1).values().first()
  filing.key_of(next.work())
}

fn jobs_at(state: State, key: Key) -> List<Maintenance> {
  claim every job: Maintenance {
    result.has(job) == (saved_jobs(state).has(job) and filing.key_of(job.work()) == key)
  }

  state.maintenance.all_with_key(it => it.months, key).values()
}

pub proof fn Books.schedule_as_saved(self, state: State, month: YearMonth) {
  require @has_schedule_of(state, month)
  claim every component: Text, second: Int {
    if spans.of_month(month).covers(second) {
      facts.agree_on(@schedule, saved_jobs(state), component, second)
    }
  }

  prove every job: Maintenance, second: Int {
    if spans.of_month(month).covers(second) and job.is_under_way(second) {
      @schedule.has(job) == saved_jobs(state).has(job)
    }
  }
}

// What was left out of the books makes no difference to any account in them.
pub proof fn Books.charge_as_saved(
  self,
  state: State,
  cohort: Cohort,
  account: Account,
  now: Int,
  lasting: [Outage],
  until: Int,
) {
  require @are_from(state, account.month) and @cohorts.has(cohort)
  require cohort.has(account) and account.is_in(state)
  claim account.downtime(state, now, lasting, until) == @facts(now, lasting).downtime(
    cohort.needs,
    cohort.notice_hours,
    account.served.start,
    min(account.served.end, until),
  )

  (own, all) = (@facts(now, lasting), facts.saved(state, now, lasting))
  (needs, notice) = (saved_needs(state, account.terms.plan), cohort.notice_hours)
  (start, end) = (account.served.start, min(account.served.end, until))
  month = spans.of_month(account.month)
  @schedule_as_saved(state, account.month)
  prove are_needs_during(cohort.needs, needs, month)
  prove every component: Text, second: Int, percent: Int {
    if month.covers(second) and uses_component(@cohorts, component) {
      own.is_down(component, second, percent) == all.is_down(component, second, percent)
    }
  }

  prove every component: Text, second: Int {
    if month.covers(second) {
      own.is_excused(notice, component, second) == all.is_excused(notice, component, second)
    }
  }

  prove every need in cohort.needs {
    every second: Int, percent: Int {
      if month.covers(second) {
        own.charges_for(need.any_of, notice, second, percent)
          == all.charges_for(need.any_of, notice, second, percent)
      }
    }
  }

  prove every second: Int, percent: Int {
    if month.covers(second) {
      own.is_charged(cohort.needs, notice, second, percent)
        == all.is_charged(needs, notice, second, percent)
    }
  }

  own.charge_no_more(cohort.needs, all, needs, notice, start, end)
  all.charge_no_more(needs, own, cohort.needs, notice, start, end)
}
