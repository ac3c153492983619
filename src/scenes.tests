// Helpers for the tests that run the real server on a simulated network, disk and clock. Each
// scene begins on 2027-03-01, just after 09:00 UTC.
import json
import time
import server/scenarios { Reply, TestClient, anonymous, as_user }
import ./access { Role }
import ./customer { Terms }
import ./main

pub fn with_server(scene: fn()) {
  scenarios.run(main.main, settings: ["ADMIN_NAME=root", "ADMIN_PASSWORD=root's own secret"], scene)
}

pub fn logged_in(name: Str) -> TestClient {
  login = json.object().put("name", name).put("password", "{name}'s own secret").finish()
  as_user(name).with_login(anonymous().post("/login", login))
}

// Adds a member of staff, and logs them in.
pub fn hire(admin: TestClient, name: Str, role: Role) -> TestClient {
  person = json.object().put("name", name).put("password", "{name}'s own secret").put("role", role)
  expect admin.post("/staff", person.finish()).status() == 201
  logged_in(name)
}

// Describes the plan "shop", which needs db and one of web-1 and web-2. Returns the admin.
pub fn set_up_shop() -> TestClient {
  root = logged_in("root")
  for name in ["web-1", "web-2", "db"] { _ = root.put("/components/{name}", `{}`) }
  expect root.put("/plans/shop", `{"needs":[["web-1","web-2"],["db"]]}`).status() == 200
  root
}

pub fn add_monitor(admin: TestClient, label: Str) -> TestClient {
  key = admin.post("/monitors", json.object().put("label", label).finish())
  as_user(label).with_login(key, token_at: "key")
}

pub const usual_terms = Terms {
  plan: "shop",
  allowance_minutes: 30,
  notice_hours: 48,
  monthly_fee: 100,
  credit_per_minute: 1.50,
}

// Returns the customer's id.
pub fn add_customer(
  manager: TestClient,
  terms: Terms = usual_terms,
  first_day: Str = "2027-01-01",
) -> Text {
  body = json.object().put("name", "Acme").put("first_day", first_day).put("terms", terms)
  manager.post("/customers", body.finish()).text_at("id")
}

pub fn set_clock(to: Str) {
  moment = time.Timestamp.parse(to).moment()
  scenarios.move_clock(moment - Moment.from_ms(scenarios.checkpoint().at))
}

pub const acme_terms = Terms { ..usual_terms, credit_per_minute: 1 }

// Goes back to noon on 2027-01-06, when Acme has had the plan "shop" for a year. Returns the admin
// and Acme's id.
pub fn set_up_january() -> (TestClient, Text) {
  set_clock("2027-01-06T12:00:00Z")
  root = set_up_shop()
  (root, add_customer(root, acme_terms, "2026-01-01"))
}

pub fn amendment_json(from: Str, terms: Terms) -> Text {
  json.object().put("from", from).put("terms", terms).finish()
}

pub fn send_report(
  client: TestClient,
  component: Str,
  started_at: Str,
  ended_at: Str? = none,
  percent: Int = 100,
) -> Reply {
  body = json.object()
    .put("component", component)
    .put("percent", percent)
    .put("started_at", started_at)
    .put("ended_at", ended_at)
  client.post("/failures", body.finish())
}

// Times are in 2027, as in "03-01T08:00".
pub fn report_failure(client: TestClient, component: Str, from: Str, to: Str, percent: Int = 100) {
  expect send_report(client, component, "2027-{from}:00Z", "2027-{to}:00Z", percent).status() == 201
}

// `to` is in 2027, as in "01-10T13:00:00".
pub fn extend_to(engineer: TestClient, id: Str, to: Str) -> Reply {
  engineer.post("/maintenance/{id}/extend", json.object().put("ends_at", "2027-{to}Z").finish())
}

// Announces maintenance, with times as in `report_failure`.
pub fn book(engineer: TestClient, components: List<Text>, from: Str, to: Str) -> Reply {
  body = json.object()
    .put("components", components)
    .put("starts_at", "2027-{from}:00Z")
    .put("ends_at", "2027-{to}:00Z")
  engineer.post("/maintenance", body.finish())
}

pub fn cancel_with(engineer: TestClient, id: Str, others: [Text]) -> Reply {
  engineer.post("/maintenance/{id}/cancel", json.object().put("with", copy others).finish())
}
