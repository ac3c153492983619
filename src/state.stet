// The stored data, and the rules that every change to it has to pass.
import time { YearMonth }
import server/saved_state { Tx }
import server/store
import ./access
import ./credit_note { Balance, CreditNote }
import ./customer { Customer }
import ./failure { Failure, max_monitor_age_seconds }
import ./filing
import ./fit
import ./maintenance { Extension, Maintenance }
import ./payments
import ./plan { Plan }
import ./spans { end_of_time, Second, Span, start_of_time }

pub type Description = Text where it.size <= 1_000

pub data Component { description: Description }

// `end` and `open` are for the lists, and `months` and `open_since` for working out a month. Each
// key that has a text begins with the component.
pub data FailureIndexes {
  end: store.Index<(Text, Int)>,
  open: store.Index<Text>,
  months: store.Index<(Text, Int)>,
  open_since: store.Index<Int>,
}

pub FailureIndexes is store.Indexes<Text, Failure> {
  fn add_keys(edit self, _id: Text, failure: Failure) {
    @end.add((failure.component, failure.ended_at else end_of_time))
    @months.add((failure.component, filing.key_of(failure.span())))
    if failure.is_open() {
      @open.add(failure.component)
      @open_since.add(failure.started_at)
    }
  }
}

pub data MaintenanceIndexes { months: store.Index<Int> }

pub MaintenanceIndexes is store.Indexes<Text, Maintenance> {
  fn add_keys(edit self, _id: Text, job: Maintenance) { @months.add(filing.key_of(job.work())) }
}

pub data NoteIndexes {
  customer: store.Index<Text>,
  month: store.Index<YearMonth>,
  account: store.Index<(Text, YearMonth)>,
}

pub NoteIndexes is store.Indexes<Int, CreditNote> {
  fn add_keys(edit self, _number: Int, note: CreditNote) {
    @customer.add(note.customer)
    @month.add(note.month)
    @account.add((note.customer, note.month))
  }
}

// Marks a month that has been settled at least once.
pub data Settled {}

// Components and plans are kept by name, notes by number, and failures, customers and maintenance
// by a generated id.
pub type State {
  pub components: store.Table<Text, Component> = store.Table(),
  pub plans: store.Table<Text, Plan> = store.Table(),
  pub failures: store.Table<Text, Failure, store.InMemory, FailureIndexes> = store.Table(),
  pub customers: store.Table<Text, Customer> = store.Table(),
  pub maintenance: store.Table<Text, Maintenance, store.InMemory, MaintenanceIndexes> =
    store.Table(),
  pub notes: store.Table<Int, CreditNote, store.InMemory, NoteIndexes> = store.Table(),
  pub settled: store.Table<YearMonth, Settled> = store.Table(),
}

pub State is store.Tables

pub const database = saved_state.Database<State>.new()

// Reads a plan that's known to have been saved. This lends it where `get` would copy it, since a
// plan has every group that it has ever had, and a month may read thousands of plans.
pub inline fn State.read_plan<T: Owned>(self, name: Text, reader: fn(Plan) -> T) -> T {
  @plans.read(name, reader) else panic("a plan is never removed")
}

pub fn State.balance(self, customer: Text, month: YearMonth) -> Balance {
  claim result.issued.units == payments.issued(self, customer, month)
  claim result.waived.units == payments.waived(self, customer, month)

  rows = @notes.all_with_key(it => it.account, (customer, month)).to_list()
  spec own = @notes.entries().filter(entry => entry.1.is_for(customer, month))
  prove every row in rows { own.has(row) }
  prove every row in own { rows.has(row) }
  proof same_members_sorted(rows, own, (a, b) => a.0 < b.0)
  Balance.of(rows.map(row => row.1))
}

// Returns the note's number.
pub fn State.issue(edit self, note: CreditNote) -> Int {
  claim every customer: Text, month: YearMonth {
    payments.issued(self, customer, month)
      == payments.issued(old self, customer, month)
        + if note.is_for(customer, month) { note.amount.units } else { 0 }
  }

  number = @notes.size() + 1
  @notes.insert(number, note)
  number
}

// Whether work that isn't over has only been given a later end, which is on record as announced
// now.
fn is_extension(earlier: Maintenance, later: Maintenance, now: Second) -> Bool {
  extension = Extension { previous_end: earlier.window.end, announced_at: now }
  earlier.outcome is :as_announced
    and now < earlier.window.end < later.window.end
    and later.window.start == earlier.window.start
    and later == Maintenance {
      ..earlier,
      window: later.window,
      extensions: earlier.extensions + [extension],
    }
}

pub State is saved_state.Stored {
  keeps_members = true

  fn rules(before: State, after: State, edit tx: Tx) {
    // A new table won't compile until it's listed here.
    State { components, plans, failures, customers, maintenance, notes, settled } = after
    now = spans.second_of(tx.now)

    components_stay = components.all_changes(before.components, (_, _, row) => row is not none)
    kept_components_stay = tx.keeps_rule("a component is never removed", components_stay)
    proved require kept_components_stay

    past = Span { start: start_of_time, end: now }
    plans_keep_past = plans.all_changes(before.plans, (_, was, row) => {
      was is none or was?.needs_during(past) == row?.needs_during(past)
    })

    kept_plans_keep_past = tx.keeps_rule("a plan keeps what it needed in the past", plans_keep_past)
    proved require kept_plans_keep_past

    reports_stay = failures.all_changes(before.failures, (_, was, row) => {
      earlier = was else return true
      row is some(later) and earlier.may_become(later)
    })

    kept_reports_stay = tx.keeps_rule("a report is never erased or rewritten", reports_stay)
    proved require kept_reports_stay

    reports_are_recent = failures.all_changes(before.failures, (_, was, row) => {
      report = row else return true
      was is not none
        or not access.is_monitor(tx.role)
        or now - report.started_at <= max_monitor_age_seconds
    })

    kept_reports_are_recent =
      tx.keeps_rule("a monitor's report goes back at most 7 days", reports_are_recent)
    proved require kept_reports_are_recent

    announcements_stand = maintenance.all_changes(before.maintenance, (_, was, row) => {
      later = row else return false
      earlier = was
        else return later.announced_at == now
          and later.window.start >= now
          and later.extensions.is_empty()

      if later.window != earlier.window { return is_extension(earlier, later, now) }
      later == Maintenance { ..earlier, outcome: later.outcome }
        and (later == earlier or earlier.may_become(later.outcome, now))
    })

    kept_announcements_stand =
      tx.keeps_rule("an announcement is never backdated, moved or erased", announcements_stand)
    proved require kept_announcements_stand

    ends_are_signed = failures.all_changes(before.failures, (_, was, row) => {
      later = row else return false
      if was is some(earlier) and earlier.ended_at is not none { return true }
      if later.ended_at is none {
        later.ended_by == was?.ended_by
      } else {
        later.ended_by == tx.user_id
      }
    })

    kept_ends_are_signed = tx.keeps_rule("a failure's end says who sent it", ends_are_signed)
    proved require kept_ends_are_signed

    ends_stay = maintenance.all_changes(before.maintenance, (_, was, row) => {
      later = row else return false
      ends = was?.recorded_ends() else []
      :ended(last, corrected) = later.outcome else return ends.is_empty()
      later.outcome == was?.outcome
        or (corrected == ends and last.ended_by == tx.user_id and last.recorded_at == now)
    })

    kept_ends_stay = tx.keeps_rule("a job keeps every end, with who sent it and when", ends_stay)
    proved require kept_ends_stay

    notes_stay = notes.all_old_rows(before.notes, _ => false)
    kept_notes_stay = tx.keeps_rule("a note is never changed or removed", notes_stay)
    proved require kept_notes_stay

    // Keys can't repeat, so the new notes have all the numbers in this range.
    numbers_run_on = notes.all_changes(before.notes, (number, was, _) => {
      was is not none or before.notes.size() < number <= notes.size()
    })

    kept_numbers_run_on = tx.keeps_rule("notes are numbered without gaps", numbers_run_on)
    proved require kept_numbers_run_on

    notes_are_signed = notes.all_changes(before.notes, (_, _, row) => {
      note = row else return true
      note.issued_by == tx.user_id and note.issued_at == now
    })

    kept_notes_are_signed = tx.keeps_rule("a note says who issued it and when", notes_are_signed)
    proved require kept_notes_are_signed

    months_stay = settled.all_changes(before.settled, (_, _, row) => row is not none)
    kept_months_stay = tx.keeps_rule("a settled month stays settled", months_stay)
    proved require kept_months_stay

    // These are only proved, since a guard would work out each forecast or credit a second time.
    if not tx.skips_proof {
      proved require fit.is_checked(before, after, now)
      proved require payments.are_right(before, after, now)
    }

    // An admin is let off, so that a mistake in a customer's terms can be put right. The routes
    // leave this refusal to the rule.
    promises_stand = customers.all_changes(before.customers, (_, was, row) => {
      earlier = was else return true
      later = row else return false
      earlier.keeps_past(later, time.date(tx.now)) or access.may_act_as(:admin, tx.role)
    })

    tx.guard_rule(
      "a customer keeps what they were promised",
      promises_stand,
      message: "only an admin can change the terms of a month that has begun, or a day that has passed",
    )
  }
}
