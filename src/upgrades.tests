// Tests that the data which earlier versions saved still opens, and means what it did.
import server/rules
import server/saved_state
import server/scenarios { run_command, start }
import server/store
import ./customer { Terms }
import ./main
import ./maintenance { Outcome }
import ./scenes {
  acme_terms, add_customer, extend_to, logged_in, set_clock, set_up_january, set_up_shop,
}
import ./spans { Second, Span }

// Runs the scene's other program, and then starts today's server on what that saved.
fn upgrade_from_earlier_version() {
  expect run_command("", program: "earlier-version").exit_code == 0
  start(["ADMIN_NAME=root", "ADMIN_PASSWORD=root's own secret"])
}

// What the first version saved, in the two tables whose rows have changed since.
data FailureV1 {
  component: Text,
  percent: Int,
  started_at: Second,
  ended_at: Second?,
  reported_by: Text,
}

type OutcomeV1 = as_announced | ended(Second) | canceled

data MaintenanceV1 {
  components: List<Text>,
  description: Text = "",
  window: Span,
  announced_at: Second,
  announced_by: Text = "",
  outcome: OutcomeV1 = :as_announced,
}

MaintenanceV1 is store.Row

type StateV1 {
  failures: store.Table<Text, FailureV1> = store.Table(),
  maintenance: store.Table<Text, MaintenanceV1> = store.Table(),
}

StateV1 is store.Tables

StateV1 is saved_state.Stored {
  keeps_members = true
  fn rules(_before: StateV1, _after: StateV1, edit _tx: saved_state.Tx) {}
}

fn save_as_first_version() -> u8 {
  database = saved_state.Database<StateV1>.new()
  with saved_state.Store = database.open() {
    database.change(rules.no_caller(), (state, _) => {
      report = FailureV1 {
        component: "db",
        percent: 100,
        started_at: 0,
        ended_at: 60,
        reported_by: "eve",
      }

      state.failures.put("f", report)
      job = MaintenanceV1 {
        components: ["db"],
        window: Span { start: 0, end: 600 },
        announced_at: 0,
      }

      state.maintenance.put("booked", job)
      state.maintenance.put("canceled", MaintenanceV1 { ..job, outcome: :canceled })
      state.maintenance.put("ended", MaintenanceV1 { ..job, outcome: :ended(60) })
    })
  }

  0
}

test "an end that the first version saved is unsigned, and is kept when it's corrected"
    with scenarios {
  scenarios.run(main.main, autostart: false, other_programs: _ => save_as_first_version(), () => {
    upgrade_from_earlier_version()
    root = logged_in("root")
    retracted = root.post("/failures/f/retract", "")
    expect retracted.text_at("ended_at") == "1970-01-01T00:01:00Z"
    expect retracted.json_at("ended_by") == "null"

    unsigned = `{"ended_at":"1970-01-01T00:01:00Z","ended_by":null,"recorded_at":null}`
    jobs = root.get("/maintenance")
    expect [0, 1, 2].map(at => jobs.json_at("items.{at}.recorded_ends"))
      == ["[{unsigned}]", "[]", "[]"]
    expect [0, 1, 2].map(at => jobs.json_at("items.{at}.canceled")) == ["false", "true", "false"]

    corrected = root.post("/maintenance/ended/end", `{"ended_at":"1970-01-01T00:02:00Z"}`)
    expect corrected.int_at("recorded_ends.size") == 2
    expect corrected.json_at("recorded_ends.0") == unsigned
  })
}

test "data that the first version saved has no month settled" with scenarios {
  scenarios.run(main.main, autostart: false, other_programs: _ => save_as_first_version(), () => {
    upgrade_from_earlier_version()
    root = set_up_shop()
    _ = add_customer(root, Terms { ..acme_terms, allowance_minutes: 0 }, "1970-01-01")
    credits = root.get("/credits/1970-01")
    expect credits.json_at("settled") == "false" and credits.json_at("payable") == "10.00"
    expect root.get("/adjustments").int_at("items.size") == 0
    expect root.post("/credits/1970-01/settle", `{}`).json_at("total") == "10.00"
    expect root.get("/credit-notes").int_at("items.0.number") == 1
  })
}

// What was saved before jobs could be extended.
data MaintenanceV2 {
  components: List<Text>,
  description: Text = "",
  window: Span,
  announced_at: Second,
  announced_by: Text = "",
  outcome: Outcome = :as_announced,
}

MaintenanceV2 is store.Row {
  version = 2
  fn upgrade(take _old: MaintenanceV1) -> MaintenanceV2 { panic("it starts with no data") }
}

type StateV2 { maintenance: store.Table<Text, MaintenanceV2> = store.Table() }

StateV2 is store.Tables

StateV2 is saved_state.Stored {
  keeps_members = true
  fn rules(_before: StateV2, _after: StateV2, edit _tx: saved_state.Tx) {}
}

fn save_before_extensions() -> u8 {
  database = saved_state.Database<StateV2>.new()
  with saved_state.Store = database.open() {
    database.change(rules.no_caller(), (state, _) => {
      state.maintenance.put("booked", MaintenanceV2 {
        components: ["web-1"],
        window: Span { start: 1_799_575_200, end: 1_799_582_400 },
        announced_at: 1_799_236_800,
      })
    })
  }

  0
}

test "a job that was saved before there were extensions can be extended" with scenarios {
  scenarios.run(main.main, autostart: false, other_programs: _ => save_before_extensions(), () => {
    set_clock("2027-01-06T12:00")
    upgrade_from_earlier_version()
    (root, _) = set_up_january()
    expect root.get("/maintenance").text_at("items.0.original_ends_at") == "2027-01-10T12:00:00Z"

    extended = extend_to(root, "booked", "2027-01-10T13:00")
    expect extended.text_at("ends_at") == "2027-01-10T13:00:00Z"
    expect extended.text_at("original_ends_at") == "2027-01-10T12:00:00Z"
  })
}
