// Helpers for the tests that run the real server on a simulated network, disk and clock. Each
// scene begins on 2027-03-01, just after 09:00 UTC.
import json
import time
import server/scenarios { Reply, TestClient, anonymous, as_user }
import ./access { Role }
import ./customer { Terms }
import ./main

pub fn with_server(scene: fn()) {
  scenarios.run(main.main, settings: ["ADMIN_NAME=root", "ADMIN_PASSWORD=root's own secret"], scene)
}

pub fn logged_in(name: Str) -> TestClient {
  login = json.object().put("name", name).put("password", "{name}'s own secret").finish()
  as_user(name).with_login(anonymous().post("/login", login))
}

// Adds a member of staff, and logs them in.
pub fn hire(admin: TestClient, name: Str, role: Role) -> TestClient {
  person = json.object().put("name", name).put("password", "{name}'s own secret").put("role", role)
  expect admin.post("/staff", person.finish()).status() == 201
  logged_in(name)
}

// Describes the plan "shop", which needs db and one of web-1 and web-2. Returns the admin.
pub fn set_up_shop() -> TestClient {
  root = logged_in("root")
  for name in ["web-1", "web-2", "db"] { _ = root.put("/components/{name}", `{}`) }
  expect root.put("/plans/shop", `{"needs":[["web-1","web-2"],["db"]]}`).status() == 200
  root
}

pub fn add_monitor(admin: TestClient, label: Str) -> TestClient {
  key = admin.post("/monitors", json.object().put("label", label).finish())
  as_user(label).with_login(key, token_at: "key")
}

pub const usual_terms = Terms {
  plan: "shop",
  allowance_minutes: 30,
  notice_hours: 48,
  monthly_fee: 100,
  credit_per_minute: 1.50,
}

// Returns the customer's id.
pub fn add_customer(
  manager: TestClient,
  terms: Terms = usual_terms,
  first_day: Str = "2027-01-01",
) -> Text {
  body = json.object().put("name", "Acme").put("first_day", first_day).put("terms", terms)
  manager.post("/customers", body.finish()).text_at("id")
}

// Every helper takes a time in UTC as "2027-03-01T08:00", with seconds only where they matter. This
// makes it a timestamp.
pub fn utc(at: Str) -> Text {
  if at.count(":") == 1 { "{at}:00Z" } else { "{at}Z" }
}

pub fn set_clock(to: Str) {
  moment = time.Timestamp.parse(utc(to)).moment()
  scenarios.move_clock(moment - Moment.from_ms(scenarios.checkpoint().at))
}

pub const acme_terms = Terms { ..usual_terms, credit_per_minute: 1 }

// Goes back to noon on 2027-01-06, when Acme has had the plan "shop" for a year. Returns the admin
// and Acme's id.
pub fn set_up_january() -> (TestClient, Text) {
  set_clock("2027-01-06T12:00")
  root = set_up_shop()
  (root, add_customer(root, acme_terms, "2026-01-01"))
}

pub fn amendment_json(from: Str, terms: Terms) -> Text {
  json.object().put("from", from).put("terms", terms).finish()
}

// Reports a failure, and expects that to get `status`. It starts now unless there's a `from`, and
// stays open unless there's a `to`.
pub fn report_failure(
  client: TestClient,
  component: Str,
  from: Str? = none,
  to: Str? = none,
  percent: Int = 100,
  status: Int = 201,
) -> Reply {
  body = json.object()
    .put("component", component)
    .put("percent", percent)
    .put("started_at", from.map(at => utc(at)))
    .put("ended_at", to.map(at => utc(at)))
  reply = client.post("/failures", body.finish())
  expect reply.status() == status
  reply
}

pub fn book(engineer: TestClient, components: List<Text>, from: Str, to: Str) -> Reply {
  body =
    json.object().put("components", components).put("starts_at", utc(from)).put("ends_at", utc(to))
  engineer.post("/maintenance", body.finish())
}

pub fn extend_to(engineer: TestClient, id: Str, to: Str) -> Reply {
  engineer.post("/maintenance/{id}/extend", json.object().put("ends_at", utc(to)).finish())
}

pub fn cancel_with(engineer: TestClient, id: Str, others: [Text]) -> Reply {
  engineer.post("/maintenance/{id}/cancel", json.object().put("with", copy others).finish())
}

// A statement's figures, exactly as they were sent. The first four are in seconds.
pub data Figures {
  affected: Text,
  excused: Text,
  charged: Text,
  remaining: Text,
  credit: Text,
  issued: Text,
  due: Text,
}

pub fn figures(manager: TestClient, customer: Str, month: Str) -> Figures {
  statement = manager.get("/customers/{customer}/statements/{month}")
  Figures {
    affected: statement.json_at("affected_seconds"),
    excused: statement.json_at("excused_seconds"),
    charged: statement.json_at("charged_seconds"),
    remaining: statement.json_at("remaining_seconds"),
    credit: statement.json_at("credit"),
    issued: statement.json_at("issued"),
    due: statement.json_at("due"),
  }
}
