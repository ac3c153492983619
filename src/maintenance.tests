import server/rules
import server/saved_state
import server/scenarios { run_command, start }
import ./customer { Terms }
import ./main
import ./scenes { extend_to, logged_in, set_clock }

const hour = 3_600

// It was booked at 0 for the hours 10 to 12, and then extended to 14 and to 16 at these hours.
fn extended_at(first: Int, second: Int) -> Maintenance {
  Maintenance {
    components: ["db"],
    window: hours(10, 16),
    announced_at: 0,
    extensions: [
      Extension { previous_end: 12 * hour, announced_at: first * hour },
      Extension { previous_end: 14 * hour, announced_at: second * hour },
    ],
  }
}

fn hours(start: Int, end: Int) -> Span { Span { start: start * hour, end: end * hour } }

test "each extension needs its own notice, and takes none from the time before it" {
  expect extended_at(8, 10).excused(4) == [hours(10, 16)]
  expect extended_at(9, 10).excused(4) == [hours(10, 12), hours(13, 16)]
  expect extended_at(8, 13).excused(4) == [hours(10, 14)]
  expect extended_at(9, 11).excused(4) == [hours(10, 12), hours(13, 14), hours(15, 16)]
  expect extended_at(11, 13).excused(0) == [hours(10, 16)]
}

test "setting the clock back doesn't give an extension earlier notice than what it extends" {
  expect extended_at(11, 0).excused(4) == [hours(10, 12), hours(15, 16)]
  expect extended_at(-9, -9).excused(15) == [hours(15, 16)]
}

// What the first version saved, in the two tables whose rows have changed since.
data FailureV1 {
  component: Text,
  percent: Int,
  started_at: Second,
  ended_at: Second?,
  reported_by: Text,
}

type StateV1 {
  failures: store.Table<Text, FailureV1> = store.Table(),
  maintenance: store.Table<Text, MaintenanceV1> = store.Table(),
}

StateV1 is store.Tables

StateV1 is saved_state.Stored {
  keeps_members = true
  fn rules(_before: StateV1, _after: StateV1, edit _tx: saved_state.Tx) {}
}

fn save_as_first_version() -> u8 {
  database = saved_state.Database<StateV1>.new()
  with saved_state.Store = database.open() {
    database.change(rules.no_caller(), (state, _) => {
      report = FailureV1 {
        component: "db",
        percent: 100,
        started_at: 0,
        ended_at: 60,
        reported_by: "eve",
      }

      state.failures.put("f", report)
      job = MaintenanceV1 {
        components: ["db"],
        window: Span { start: 0, end: 600 },
        announced_at: 0,
      }

      state.maintenance.put("booked", job)
      state.maintenance.put("canceled", MaintenanceV1 { ..job, outcome: :canceled })
      state.maintenance.put("ended", MaintenanceV1 { ..job, outcome: :ended(60) })
    })
  }

  0
}

test "an end that the first version saved is unsigned, and is kept when it's corrected"
    with scenarios {
  scenarios.run(main.main, autostart: false, other_programs: _ => save_as_first_version(), () => {
    expect run_command("", program: "first-version").exit_code == 0
    start(["ADMIN_NAME=root", "ADMIN_PASSWORD=root's own secret"])
    root = logged_in("root")
    retracted = root.post("/failures/f/retract", "")
    expect retracted.text_at("ended_at") == "1970-01-01T00:01:00Z"
    expect retracted.json_at("ended_by") == "null"

    unsigned = `{"ended_at":"1970-01-01T00:01:00Z","ended_by":null,"recorded_at":null}`
    jobs = root.get("/maintenance")
    expect [0, 1, 2].map(at => jobs.json_at("items.{at}.recorded_ends"))
      == ["[{unsigned}]", "[]", "[]"]
    expect [0, 1, 2].map(at => jobs.json_at("items.{at}.canceled")) == ["false", "true", "false"]

    corrected = root.post("/maintenance/ended/end", `{"ended_at":"1970-01-01T00:02:00Z"}`)
    expect corrected.int_at("recorded_ends.size") == 2
    expect corrected.json_at("recorded_ends.0") == unsigned
  })
}

test "data that the first version saved has no month settled" with scenarios {
  scenarios.run(main.main, autostart: false, other_programs: _ => save_as_first_version(), () => {
    expect run_command("", program: "first-version").exit_code == 0
    start(["ADMIN_NAME=root", "ADMIN_PASSWORD=root's own secret"])
    root = scenes.set_up_shop()
    _ = scenes.add_customer(root, Terms { ..scenes.acme_terms, allowance_minutes: 0 }, "1970-01-01")
    credits = root.get("/credits/1970-01")
    expect credits.json_at("settled") == "false" and credits.json_at("payable") == "10.00"
    expect root.get("/adjustments").int_at("items.size") == 0
    expect root.post("/credits/1970-01/settle", `{}`).json_at("total") == "10.00"
    expect root.get("/credit-notes").int_at("items.0.number") == 1
  })
}

// What was saved before jobs could be extended.
data MaintenanceV2 {
  components: List<Text>,
  description: Text = "",
  window: Span,
  announced_at: Second,
  announced_by: Text = "",
  outcome: Outcome = :as_announced,
}

MaintenanceV2 is store.Row {
  version = 2
  fn upgrade(take _old: MaintenanceV1) -> MaintenanceV2 { panic("it starts with no data") }
}

type StateV2 { maintenance: store.Table<Text, MaintenanceV2> = store.Table() }

StateV2 is store.Tables

StateV2 is saved_state.Stored {
  keeps_members = true
  fn rules(_before: StateV2, _after: StateV2, edit _tx: saved_state.Tx) {}
}

fn save_before_extensions() -> u8 {
  database = saved_state.Database<StateV2>.new()
  with saved_state.Store = database.open() {
    database.change(rules.no_caller(), (state, _) => {
      state.maintenance.put("booked", MaintenanceV2 {
        components: ["web-1"],
        window: Span { start: 1_799_575_200, end: 1_799_582_400 },
        announced_at: 1_799_236_800,
      })
    })
  }

  0
}

test "a job that was saved before there were extensions can be extended" with scenarios {
  scenarios.run(main.main, autostart: false, other_programs: _ => save_before_extensions(), () => {
    set_clock("2027-01-06T12:00")
    expect run_command("", program: "earlier-version").exit_code == 0
    start(["ADMIN_NAME=root", "ADMIN_PASSWORD=root's own secret"])
    (root, _) = scenes.set_up_january()
    expect root.get("/maintenance").text_at("items.0.original_ends_at") == "2027-01-10T12:00:00Z"

    extended = extend_to(root, "booked", "2027-01-10T13:00")
    expect extended.text_at("ends_at") == "2027-01-10T13:00:00Z"
    expect extended.text_at("original_ends_at") == "2027-01-10T12:00:00Z"
  })
}
