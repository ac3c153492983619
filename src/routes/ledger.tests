import tasks
import server/scenarios { power_loss, Reply, start, TestClient }
import ../customer { Terms }
import ../scenes {
  acme_terms, add_customer, Figures, figures, hire, report_failure, set_clock, set_up_january,
  with_server,
}
import ./statements { CreditsView }

const bolt_terms = Terms {
  ..acme_terms,
  allowance_minutes: 10,
  monthly_fee: 120,
  credit_per_minute: 2,
}

// `acme` is a customer's id, and `outage` is a failure's.
type Company { root: TestClient, manager: TestClient, acme: Text, outage: Text }

// db was down for an hour in November, for which Acme is owed 30.00.
fn set_up_acme() -> Company {
  (root, acme) = set_up_january()
  outage = report_failure(root, "db", "2026-11-10T10:00", "2026-11-10T11:00").text_at("id")
  Company { manager: hire(root, "meg", :account_manager), root, acme, outage }
}

// Bolt is owed 100.00 for the same hour. Returns its id too.
fn set_up_acme_and_bolt() -> (Company, Text) {
  company = set_up_acme()
  bolt = add_customer(company.root, bolt_terms, "2026-01-01")
  (company, bolt)
}

fn Company.retract(self, failure: Str) {
  expect @root.post("/failures/{failure}/retract", "").status() == 200
}

fn Company.settle(self, body: Str = `{}`, month: Str = "2026-11") -> Reply {
  @manager.post("/credits/{month}/settle", body)
}

fn paid(reply: Reply) -> (Int, Money) {
  expect reply.status() == 200
  settlement = json.decode<Settlement>(reply.body)
  (settlement.count, settlement.total)
}

fn Company.credits(self) -> CreditsView {
  json.decode<CreditsView>(@manager.get("/credits/2026-11").body)
}

// Reads a whole list, in pages so small that most lists have several.
fn Company.read_all<T: Json + Owned>(self, path: Str, filter: Str) -> List<T> {
  var items = List<T>(), from = ""
  loop {
    page = json.decode<Page<T>>(@manager.get("{path}?limit=2&from={from}&{filter}").body)
    expect page.items.size == 2 or (page.items.size < 2 and page.next is none)
    expect from == "" or not page.items.is_empty()
    items.append(take page.items)
    from = page.next else return items
  }
}

fn Company.notes(self, filter: Str = "") -> List<NoteView> {
  @read_all<NoteView>("/credit-notes", filter)
}

// Each note's number, customer and amount.
fn Company.payments(self) -> List<(Int, Text, Money)> {
  @notes().map(note => (note.number, note.customer, note.amount))
}

fn Company.adjustments(self, filter: Str = "") -> List<Adjustment> {
  @read_all<Adjustment>("/adjustments", filter)
}

// Each adjustment's customer, credit, issued and due.
fn Company.dues(self, filter: Str = "") -> List<(Text, Money, Money, Money)> {
  @adjustments(filter).map(item => (item.customer, item.credit, item.issued, item.due))
}

test "settling pays each credit once, largest first, and survives a power loss" with scenarios {
  with_server(() => {
    (company, bolt) = set_up_acme_and_bolt()
    expect company.credits() is CreditsView { total: 130, payable: 130, settled: false, .. }
    expect company.adjustments().is_empty()
    set_clock("2027-01-06T12:30")
    expect company.settle().body == `{"month":"2026-11","count":2,"total":130.00}`
    expect paid(company.settle()) == (0, 0)
    power_loss()
    start([])

    expect company.credits() is CreditsView { total: 130, payable: 0, settled: true, .. }
    expect company.credits().items.map(item => (item.issued, item.due)) == [(100, 0), (30, 0)]
    expect paid(company.settle()) == (0, 0)
    expect company.payments() == [(1, bolt, 100), (2, company.acme, 30)]

    staff = company.root.get("/staff")
    meg = staff.text_at(
      if staff.text_at("items.0.name") == "meg" { "items.0.id" } else { "items.1.id" }
    )
    expect company.manager.get("/credit-notes").json_at("items.1")
      == (
        `{"number":2,"kind":"credit","customer":"ACME","month":"2026-11","amount":30.00,`
          + `"reason":null,"issued_by":"MEG","issued_at":"2027-01-06T12:30:00Z","credit":30.00,`
          + `"charged_seconds":3600.00}`
      )
        .replace("ACME", company.acme)
        .replace("MEG", meg)
  })
}

test "settling again pays the difference, by the size of the due and then by customer"
    with scenarios {
  with_server(() => {
    (company, bolt) = set_up_acme_and_bolt()
    twin = add_customer(company.manager, acme_terms, "2026-11-02")
    expect paid(company.settle()) == (3, 160)
    first_notes = company.notes()
    _ = report_failure(company.root, "db", "2026-11-20T10:00", "2026-11-20T10:25")
    expect figures(company.manager, company.acme, "2026-11")
      is Figures { credit: "55.00", issued: "30.00", due: "25.00", .. }

    expect paid(company.settle()) == (3, 70)
    expect company.notes()[..3] == first_notes
    expect company.payments()[3..] == [(4, company.acme, 25), (5, twin, 25), (6, bolt, 20)]
  })
}

test "twenty settlements at once pay as one does" with scenarios {
  with_server(() => {
    (company, bolt) = set_up_acme_and_bolt()
    replies = simulate(only: [], () => tasks.map_index(20, _ => company.settle()))
    expect replies.map(reply => paid(reply).0).filter(count => count != 0) == [2]
    expect company.payments() == [(1, bolt, 100), (2, company.acme, 30)]
  })
}

test "a settlement is saved whole or not at all, whatever fails" with scenarios {
  with_server(() => {
    (company, bolt) = set_up_acme_and_bolt()
    reply = simulate(() => company.settle())
    power_loss()
    start([])
    saved = (company.notes().size, company.credits().settled)
    expect saved == (2, true) or (saved == (0, false) and reply.end is not :status(200))
    expect company.settle().status() == 200
    expect company.payments() == [(1, bolt, 100), (2, company.acme, 30)]
  })
}

test "notes are numbered across months, and filtered by customer and month" with scenarios {
  with_server(() => {
    (company, bolt) = set_up_acme_and_bolt()
    _ = report_failure(company.root, "db", "2026-10-10T10:00", "2026-10-10T10:40")
    _ = company.settle()
    _ = company.settle(month: "2026-10")
    _ = report_failure(company.root, "db", "2026-11-20T10:00", "2026-11-20T10:25")
    _ = company.settle()
    cases: List<(Text, List<Int>)> = [
      ("", [1, 2, 3, 4, 5, 6]),
      ("customer={company.acme}", [2, 4, 5]),
      ("month=2026-11", [1, 2, 5, 6]),
      ("customer={bolt}&month=2026-11", [1, 6]),
      ("customer=nobody", []),
      ("month=2026-09", []),
    ]

    for (filter, numbers) in cases {
      expect company.notes(filter).map(note => note.number) == numbers
    }

    expect company.manager.get("/credit-notes?month=2026-13").status() == 400
  })
}

test "a cursor that makes no sense, or an empty or misspelled filter, is ignored" with scenarios {
  with_server(() => {
    (root, _) = set_up_january()
    _ = add_customer(root, acme_terms, "2026-01-01")
    _ = report_failure(root, "db", "2026-11-10T10:00", "2026-11-10T11:00")
    expect paid(root.post("/credits/2026-11/settle", `{}`)) == (2, 60)
    for query in ["from=x", "customer=", "costumer=nobody"] {
      page = json.decode<Page<NoteView>>(root.get("/credit-notes?{query}").body)
      expect page.items.map(note => note.number) == [1, 2]
    }
  })
}

fn refusal(reply: Reply) -> Text {
  expect reply.status() == 409
  reply.text_at("error")
}

test "a month is settled only for the total that was expected" with scenarios {
  with_server(() => {
    (company, _) = set_up_acme_and_bolt()
    for wrong in ["129.99", "130.01", "0", "-130"] {
      reply = company.settle(`{"expected_total":TOTAL}`.replace("TOTAL", wrong))
      expect refusal(reply) == "total_changed" and reply.json_at("payable") == "130.00"
    }

    expect company.notes().is_empty() and not company.credits().settled
    expect paid(company.settle(`{"expected_total":130}`)) == (2, 130)
    expect company.settle(`{"expected_total":130}`).json_at("payable") == "0.00"
  })
}

test "a month can't be settled until it has ended" with scenarios {
  with_server(() => {
    var company = set_up_acme_and_bolt().0
    _ = report_failure(company.root, "web-1")
    set_clock("2027-01-31T23:59:59")
    company.manager = scenes.logged_in("meg")
    for body in [`{}`, `{"expected_total":1}`, `{"despite_open":true}`] {
      expect refusal(company.settle(body, "2027-01")) == "month_not_over"
    }

    expect company.manager.get("/credits/2027-01").json_at("settled") == "false"
    set_clock("2027-02-01T00:00")
    expect paid(company.settle(`{"despite_open":true}`, "2027-01")) == (0, 0)
    expect company.manager.get("/credits/2027-01").json_at("settled") == "true"
    expect paid(company.settle(month: "0000-01")) == (0, 0)
    expect refusal(company.settle(month: "9999-12")) == "month_not_over"
  })
}

test "an open failure holds up a settlement until it's ended, retracted or overridden"
    with scenarios {
  way = each("end", "retract", "override")
  started_at = each("2026-11-30T23:59:59", "2026-03-01T00:00")
  with_server(() => {
    (company, _) = set_up_acme_and_bolt()
    path = "/failures/{report_failure(company.root, "web-1", started_at).text_at("id")}"
    _ = report_failure(company.root, "web-1", "2026-12-01T00:00")
    for body in [`{}`, `{"expected_total":1}`, `{"despite_open":false}`] {
      reply = company.settle(body)
      expect refusal(reply) == "open_failures" and reply.int_at("count") == 1
    }

    expect refusal(company.settle(`{"despite_open":true,"expected_total":1}`)) == "total_changed"
    expect company.notes().is_empty() and not company.credits().settled
    if way == "override" {
      expect paid(company.settle(`{"despite_open":true}`)) == (2, 130)
    } else {
      expect company.root.post("{path}/{way}", `{}`).status() == 200
      expect paid(company.settle()) == (2, 130)
    }
  })
}

test "an open failure that was paid for is an overpayment if it ended sooner" with scenarios {
  with_server(() => {
    (root, acme) = set_up_january()
    id = report_failure(root, "db", "2026-11-30T23:00").text_at("id")
    expect paid(root.post("/credits/2026-11/settle", `{"despite_open":true}`)) == (1, 30)
    expect figures(root, acme, "2026-12").credit == "100.00"

    expect root.post("/failures/{id}/end", `{"ended_at":"2026-11-30T23:40:00Z"}`).status() == 200
    expect figures(root, acme, "2026-11")
      is Figures { credit: "10.00", issued: "30.00", due: "-20.00", .. }
    listed = root.get("/adjustments")
    expect listed.int_at("items.size") == 1 and listed.json_at("items.0.due") == "-20.00"
    expect figures(root, acme, "2026-12").charged == "0.00"
  })
}

test "a late report is an adjustment until the month is settled again" with scenarios {
  with_server(() => {
    (company, bolt) = set_up_acme_and_bolt()
    _ = company.settle()
    expect company.adjustments().is_empty()
    engineer = hire(company.root, "eve", :engineer)
    _ = report_failure(engineer, "db", "2026-11-20T10:00", "2026-11-20T10:25")
    expect company.dues() == [(company.acme, 55, 30, 25), (bolt, 120, 100, 20)]
    expect company.manager.get("/adjustments").json_at("items.0").replace(company.acme, "ACME")
      == `{"customer":"ACME","name":"Acme","month":"2026-11","credit":55.00,"issued":30.00,"due":25.00}`

    _ = company.settle()
    expect company.payments()[2..] == [(3, company.acme, 25), (4, bolt, 20)]
    expect company.adjustments().is_empty()
  })
}

test "corrected dates and terms, and a new customer, are adjustments" with scenarios {
  with_server(() => {
    (company, bolt) = set_up_acme_and_bolt()
    Company { root, acme, .. } = company
    _ = company.settle()
    _ = root.put("/customers/{acme}/last-day", `{"last_day":"2026-10-31"}`)
    cheaper = scenes.amendment_json("2026-11", Terms { ..bolt_terms, monthly_fee: 80 })
    _ = root.post("/customers/{bolt}/amendments", cheaper)
    cove = add_customer(company.manager, acme_terms, "2026-11-01")
    expect company.dues() == [(acme, 0, 30, -30), (bolt, 80, 100, -20), (cove, 30, 0, 30)]
    expect company.dues("customer={acme}") == [(acme, 0, 30, -30)]
    expect company.credits() is CreditsView { total: 110, payable: 30, .. }

    expect paid(company.settle()) == (1, 30)
    expect company.payments()[2..] == [(3, cove, 30)]
    expect root.get("/customers/{acme}/statements/2026-11").status() == 404
    expect issued(decide(root, acme, "reclaim"))
      is NoteView { amount: -30, credit: 0, charged_seconds: 0, .. }
    expect company.dues() == [(bolt, 80, 100, -20)]
  })
}

test "only settled months have adjustments, which go by month and then by customer" with scenarios {
  with_server(() => {
    (company, bolt) = set_up_acme_and_bolt()
    _ = company.settle()
    expect paid(company.settle(month: "2026-10")) == (0, 0)
    for day in ["09-10", "10-10"] {
      _ = report_failure(company.root, "db", "2026-{day}T10:00", "2026-{day}T10:40")
    }

    expect company.dues() == [(company.acme, 10, 0, 10), (bolt, 60, 0, 60)]
    expect company.adjustments().all(item => "{item.month}" == "2026-10")

    _ = report_failure(company.root, "db", "2026-11-20T10:00", "2026-11-20T10:25")
    _ = add_customer(company.manager, Terms { ..acme_terms, monthly_fee: 7 }, "2026-01-01")
    cases: List<(Text, List<Money>)> = [
      ("", [10, 60, 7, 25, 20, 7]),
      ("customer={bolt}", [60, 20]),
      ("month=2026-11", [25, 20, 7]),
      ("customer={company.acme}&month=2026-10", [10]),
      ("customer=nobody", []),
      ("month=2026-09", []),
    ]

    for (filter, dues) in cases {
      expect company.adjustments(filter).map(item => item.due) == dues
    }

    for from in ["nonsense", "2026-11", "2026-13.a", "."] {
      expect company.manager.get("/adjustments?from={from}").int_at("items.size") == 6
    }
  })
}

test "no adjustment is skipped if those on an earlier page have been paid" with scenarios {
  with_server(() => {
    (company, _) = set_up_acme_and_bolt()
    for month in ["10", "11"] {
      _ = company.settle(month: "2026-{month}")
      _ = report_failure(company.root, "db", "2026-{month}-20T10:00", "2026-{month}-20T10:40")
    }

    next = company.manager.get("/adjustments?limit=1").text_at("next")
    _ = company.settle(month: "2026-10")
    rest = json.decode<Page<Adjustment>>(company.manager.get("/adjustments?from={next}").body)
    expect rest.items.map(item => item.due) == [40, 20]
  })
}

fn decide(client: TestClient, customer: Str, action: Str, reason: Str = "False alarm") -> Reply {
  body = json.object().put("action", action).put("reason", reason).finish()
  client.post("/customers/{customer}/overpayments/2026-11", body)
}

fn issued(reply: Reply) -> NoteView {
  expect reply.status() == 201
  json.decode<NoteView>(reply.body)
}

// Pays for the hour, and then for 25 minutes more, and retracts the hour. Returns the id of the
// failure that's left.
fn Company.overpay(self) -> Text {
  _ = @settle()
  late = report_failure(@root, "db", "2026-11-20T10:00", "2026-11-20T10:25").text_at("id")
  _ = @settle()
  @retract(@outage)
  late
}

test "an overpayment stays until an admin reclaims it or waives it" with scenarios {
  with_server(() => {
    (company, bolt) = set_up_acme_and_bolt()
    Company { root, acme, .. } = company
    _ = company.overpay()
    expect paid(company.settle()) == (0, 0)
    expect company.dues() == [(acme, 0, 55, -55), (bolt, 30, 120, -90)]
    expect company.credits().items.map(item => (item.customer, item.due)) == [(bolt, -90)]

    reclaim = issued(decide(root, acme, "reclaim"))
    waiver = issued(decide(root, bolt, "waive", "Goodwill"))
    expect reclaim is NoteView { number: 5, kind: :reclaim, amount: -55, credit: 0, .. }
    expect waiver is NoteView { number: 6, kind: :waiver, amount: 0, credit: 30, .. }
    expect reclaim.charged_seconds == 1500 and waiver.reason == "Goodwill"
    expect waiver.issued_by == root.get("/failures").text_at("items.0.reported_by")
    expect company.notes()[4..] == [reclaim, waiver]
    expect figures(root, acme, "2026-11").issued == "0.00"
    expect figures(root, bolt, "2026-11").issued == "120.00"

    expect company.adjustments().is_empty()
    for customer in [acme, bolt] {
      for action in ["reclaim", "waive"] {
        expect refusal(decide(root, customer, action)) == "not_overpaid"
      }
    }
  })
}

test "money that was waived counts toward a credit that rises again" with scenarios {
  with_server(() => {
    (company, bolt) = set_up_acme_and_bolt()
    Company { root, acme, .. } = company
    _ = company.overpay()
    _ = decide(root, acme, "reclaim")
    _ = decide(root, bolt, "waive")
    _ = report_failure(root, "db", "2026-11-25T10:00", "2026-11-25T10:15")
    expect company.credits().items.map(item => (item.credit, item.due)) == [(60, 0), (10, 10)]
    expect refusal(decide(root, acme, "reclaim")) == "not_overpaid"
    expect paid(company.settle()) == (1, 10)
    expect company.payments()[6..] == [(7, acme, 10)]
  })
}

test "after a waiver, only a further fall can be reclaimed" with scenarios {
  with_server(() => {
    (company, bolt) = set_up_acme_and_bolt()
    Company { root, acme, .. } = company
    late = company.overpay()
    _ = decide(root, acme, "reclaim")
    _ = decide(root, bolt, "waive")
    _ = root.post("/failures/{late}/retract", "")
    expect company.dues() == [(bolt, 0, 120, -30)]
    expect issued(decide(root, bolt, "reclaim")).amount == -30
    expect figures(root, bolt, "2026-11") is Figures { issued: "90.00", due: "0.00", .. }
  })
}

// Acme's credit, issued and due, which the adjustments have to agree with.
fn Company.standing(self) -> (Money, Money, Money) {
  own = figures(@manager, @acme, "2026-11")
  (credit, sum, due) = (money(own.credit), money(own.issued), money(own.due))
  expect @dues() == if due == 0 { [] } else { [(@acme, credit, sum, due)] }
  (credit, sum, due)
}

fn money(figure: Str) -> Money { json.decode<Money>(figure) }

test "a payment after a waiver doesn't put the waived money at stake again" with scenarios {
  action = each("reclaim", "waive")
  with_server(() => {
    company = set_up_acme()
    Company { root, acme, .. } = company
    expect paid(company.settle()) == (1, 30)
    company.retract(company.outage)
    _ = issued(decide(root, acme, "waive"))
    late = report_failure(root, "db", "2026-11-20T10:00", "2026-11-20T11:01").text_at("id")
    expect paid(company.settle()) == (1, 1)
    company.retract(late)
    expect company.standing() == (0, 31, -1)

    note = issued(decide(root, acme, action))
    expect refusal(decide(root, acme, "reclaim")) == "not_overpaid"
    if action == "reclaim" {
      expect note.amount == -1 and company.standing() == (0, 30, 0)
    } else {
      expect company.standing() == (0, 31, 0)
      _ = report_failure(root, "db", "2026-11-25T10:00", "2026-11-25T11:03")
      expect company.standing() == (33, 31, 2)
    }
  })
}

test "a credit may fall by as much as was waived before anything is due back" with scenarios {
  with_server(() => {
    company = set_up_acme()
    Company { root, acme, .. } = company
    forty = report_failure(root, "db", "2026-11-11T10:00", "2026-11-11T10:40").text_at("id")
    expect paid(company.settle()) == (1, 70)
    company.retract(forty)
    expect company.standing() == (30, 70, -40)
    _ = issued(decide(root, acme, "waive"))
    fifty = report_failure(root, "db", "2026-11-12T10:00", "2026-11-12T10:50").text_at("id")
    expect paid(company.settle()) == (1, 10)

    company.retract(fifty)
    expect company.standing() == (30, 80, -10)
    company.retract(company.outage)
    expect company.standing() == (0, 80, -40)
    _ = report_failure(root, "db", "2026-11-13T10:00", "2026-11-13T10:45")
    expect company.standing() == (15, 80, -25)
    _ = report_failure(root, "db", "2026-11-14T10:00", "2026-11-14T10:30")
    expect company.standing() == (45, 80, 0)
  })
}

test "of several decisions at once, one is issued" with scenarios {
  with_server(() => {
    (company, _) = set_up_acme_and_bolt()
    _ = company.overpay()
    actions: List<Text> = ["reclaim", "waive", "reclaim"]
    statuses = simulate(only: [], () => {
      tasks.map_index(3, at => decide(company.root, company.acme, actions[at]).status())
    })

    expect statuses.sorted() == [201, 409, 409] and company.notes().size == 5
  })
}

test "a settlement that meets a late report pays the expected total or nothing" with scenarios {
  with_server(() => {
    (company, _) = set_up_acme_and_bolt()
    (reply, _) = simulate(
      only: [],
      () => tasks.all(
        () => company.settle(`{"expected_total":130}`),
        () => report_failure(company.root, "db", "2026-11-20T10:00", "2026-11-20T10:25"),
      ),
    )

    expect (reply.status(), company.credits().payable) is (200, 45) | (409, 175)
  })
}

test "a decision needs a known customer and action, and a reason of 1 to 1,000 characters"
    with scenarios {
  with_server(() => {
    (company, _) = set_up_acme_and_bolt()
    Company { root, acme, .. } = company
    _ = company.overpay()
    expect decide(root, "nobody", "waive").status() == 404
    expect decide(root, acme, "waiver").status() == 400
    expect decide(root, acme, "waive", "").status() == 400
    expect decide(root, acme, "waive", "a".repeat(1_001)).status() == 400
    expect issued(decide(root, acme, "waive", "é".repeat(1_000))).reason == "é".repeat(1_000)
  })
}

test "the ledger is for account managers, and overpayments are for admins" with scenarios {
  with_server(() => {
    (company, _) = set_up_acme_and_bolt()
    _ = company.overpay()
    expect decide(company.manager, company.acme, "waive").status() == 403
    engineer = hire(company.root, "eve", :engineer)
    for (client, status) in [(engineer, 403), (scenes.add_monitor(company.root, "probe"), 401)] {
      expect client.get("/credit-notes").status() == status
      expect client.get("/adjustments").status() == status
      expect client.post("/credits/2026-11/settle", `{}`).status() == status
      expect decide(client, company.acme, "waive").status() == status
    }
  })
}

test "notes change no downtime, credit or refusal of maintenance" with scenarios {
  with_server(() => {
    (company, bolt) = set_up_acme_and_bolt()
    before = company.charges(bolt)
    _ = company.settle()
    expect company.charges(bolt) == before

    _ = company.overpay()
    corrected = company.charges(bolt)
    _ = issued(decide(company.root, company.acme, "reclaim"))
    _ = issued(decide(company.root, bolt, "waive"))
    expect company.charges(bolt) == corrected
    expect scenes.book(company.root, ["db"], "2027-01-06T13:00", "2027-01-06T13:10").status() == 201
  })
}

// November's charges and credits, and the refusal of a minute more work than Bolt allows.
fn Company.charges(self, bolt: Text) -> List<Text> {
  too_long = scenes.book(@root, ["db"], "2027-01-06T13:00", "2027-01-06T13:11")
  expect refusal(too_long) == "over_allowance"
  var found: List<Text> = [too_long.json_at("overspent")]
  for id in [@acme, bolt] {
    statement = @manager.get("/customers/{id}/statements/2026-11")
    for name in ["charged", "charged_seconds", "credit"] { found.push(statement.json_at(name)) }
  }

  found
}
