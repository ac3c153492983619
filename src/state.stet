// The stored data, and the rules that every write to it has to pass.
import time { YearMonth }
import server/saved_state { Tx }
import server/store
import ./credit_note { Balance, CreditNote }
import ./customer { Customer }
import ./failure { Failure }
import ./filing
import ./fit
import ./maintenance { Maintenance }
import ./payments
import ./plan { Plan }
import ./rules { Write }
import ./spans { end_of_time }

pub type Description = Text where it.size <= 1_000

pub data Component { description: Description }

// `end` and `open` are for the lists, and `months` and `open_since` for working out a month. Each
// key that has a text begins with the component.
pub data FailureIndexes {
  end: store.Index<(Text, Int)>,
  open: store.Index<Text>,
  months: store.Index<(Text, Int)>,
  open_since: store.Index<Int>,
}

pub FailureIndexes is store.Indexes<Text, Failure> {
  fn add_keys(edit self, _id: Text, failure: Failure) {
    @end.add((failure.component, failure.ended_at else end_of_time))
    @months.add((failure.component, filing.key_of(failure.span())))
    if failure.is_open() {
      @open.add(failure.component)
      @open_since.add(failure.started_at)
    }
  }
}

pub data MaintenanceIndexes { months: store.Index<Int> }

pub MaintenanceIndexes is store.Indexes<Text, Maintenance> {
  fn add_keys(edit self, _id: Text, job: Maintenance) { @months.add(filing.key_of(job.work())) }
}

pub data NoteIndexes {
  customer: store.Index<Text>,
  month: store.Index<YearMonth>,
  account: store.Index<(Text, YearMonth)>,
}

pub NoteIndexes is store.Indexes<Int, CreditNote> {
  fn add_keys(edit self, _number: Int, note: CreditNote) {
    @customer.add(note.customer)
    @month.add(note.month)
    @account.add((note.customer, note.month))
  }
}

// Marks a month that has been settled at least once.
pub data Settled {}

// Components and plans are kept by name, notes by number, and failures, customers and maintenance
// by a generated id.
pub type State {
  pub components: store.Table<Text, Component> = store.Table(),
  pub plans: store.Table<Text, Plan> = store.Table(),
  pub failures: store.Table<Text, Failure, store.InMemory, FailureIndexes> = store.Table(),
  pub customers: store.Table<Text, Customer> = store.Table(),
  pub maintenance: store.Table<Text, Maintenance, store.InMemory, MaintenanceIndexes> =
    store.Table(),
  pub notes: store.Table<Int, CreditNote, store.InMemory, NoteIndexes> = store.Table(),
  pub settled: store.Table<YearMonth, Settled> = store.Table(),
}

pub State is store.Tables

pub const database = saved_state.Database<State>.new()

// Reads a plan that's known to have been saved. This lends it where `get` would copy it, since a
// plan has every group that it has ever had, and a month may read thousands of plans.
pub inline fn State.read_plan<T: Owned>(self, name: Text, reader: fn(Plan) -> T) -> T {
  @plans.read(name, reader) else panic("a plan is never removed")
}

pub fn State.balance(self, customer: Text, month: YearMonth) -> Balance {
  claim result.issued.units == payments.issued(self, customer, month)
  claim result.waived.units == payments.waived(self, customer, month)

  rows = @notes.all_with_key(it => it.account, (customer, month)).to_list()
  spec own = @notes.entries().filter(entry => entry.1.is_for(customer, month))
  prove every row in rows { own.has(row) }
  prove every row in own { rows.has(row) }
  proof same_members_sorted(rows, own, (a, b) => a.0 < b.0)
  Balance.of(rows.map(row => row.1))
}

// Returns the note's number.
pub fn State.issue(edit self, note: CreditNote) -> Int {
  claim every customer: Text, month: YearMonth {
    payments.issued(self, customer, month)
      == payments.issued(old self, customer, month)
        + if note.is_for(customer, month) { note.amount.units } else { 0 }
  }

  number = @notes.size() + 1
  @notes.insert(number, note)
  number
}

pub State is saved_state.Stored {
  keeps_members = true

  // To add a rule, `enforce` it under its table, write its condition in rules.stet, and break it in
  // rules.tests. The two that are only proved would work out each forecast or credit a second time
  // if they were guarded.
  fn rules(before: State, after: State, edit tx: Tx) {
    // A new table won't compile until it's listed here, as a reminder to give it rules.
    State {
      components: _,
      plans: _,
      failures: _,
      customers: _,
      maintenance: _,
      notes: _,
      settled: _,
    } = after

    now = spans.second_of(tx.now)
    write = Write { before, after, user_id: tx.user_id, role: tx.role, now }

    // Components
    enforce(edit tx, "a component is never removed", write.keeps_components())

    // Plans
    enforce(edit tx, "a plan keeps what it needed in the past", write.keeps_past_needs())

    // Failures
    enforce(edit tx, "a report is never erased or rewritten", write.keeps_reports())
    enforce(edit tx, "a monitor's report goes back at most 7 days", write.has_recent_reports())
    enforce(edit tx, "a failure's end says who sent it", write.signs_failure_ends())

    // Maintenance
    enforce(edit tx, "a job is never removed", write.keeps_jobs())
    enforce(edit tx, "an announcement is never backdated", write.announces_now())
    enforce(edit tx, "a job changes only by an outcome or extension", write.keeps_announcements())
    enforce(edit tx, "a job's outcome comes at the right time", write.has_timely_outcomes())
    enforce(edit tx, "a job keeps every end, with who sent it and when", write.keeps_job_ends())
    if not tx.skips_proof {
      proved require fit.is_checked(before, after, now)
    }

    // Notes
    enforce(edit tx, "a note is never changed or removed", write.keeps_notes())
    enforce(edit tx, "notes are numbered without gaps", write.numbers_notes_in_turn())
    enforce(edit tx, "a note says who issued it and when", write.signs_notes())
    if not tx.skips_proof {
      proved require payments.are_right(before, after, now)
    }

    // Settled months
    enforce(edit tx, "a settled month stays settled", write.keeps_settled_months())

    // Customers. The routes leave this refusal to the rule, so it's guarded but can't be proved.
    tx.guard_rule(
      "a customer keeps what they were promised",
      write.keeps_promises(),
      message: "only an admin can change the terms of a month that has begun, or a day that has passed",
    )
  }
}

// The first line refuses a write that breaks the rule. The second never runs, and has the prover
// show that no route could make such a write. Call this straight from `State.rules`: the proof is
// passed on to the routes only through functions that have a `proved require` of their own.
fn enforce(edit tx: Tx, name: Literal, holds: Bool) {
  kept = tx.keeps_rule(name, holds)
  proved require kept
}
