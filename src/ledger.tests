// Compares the ledger with the slow model. Its scenes are in routes/ledger.tests.
import random
import ./model
import ./samples { failed, shop }
import ./spans { Span }
import ./statement { Statement }

// The service's data, and the model's version of it.
type Twins { state: State, world: model.World, notes: List<model.Note> = [] }

test "the ledger agrees with the model through any late changes" (seed: u64) {
  var rng = random.new(seed), world = model.some_world(edit rng)
  world.now = world.months[1].end
  var twins = Twins { state: world.stored(), world }
  for month in world.months { twins.settle(month) }
  for _ in 0..8 {
    twins.change_late(edit rng)
    for month in world.months {
      if rng.below(3) == 0 { twins.settle(month) }
      for client in 0..twins.world.clients.size {
        if rng.below(2) == 0 { twins.decide(client, month, Action.all[rng.below(2)]) }
      }
    }

    twins.expect_same_notes()
    twins.expect_same_dues()
  }
}

fn Twins.change_late(edit self, edit rng: random.Rng) {
  @world.change_late(edit rng)
  @state = State { ..@world.stored(), notes: copy @state.notes, settled: copy @state.settled }
}

fn Twins.settle(edit self, month: model.Month) {
  var new = List<model.Note>()
  for client in 0..@world.clients.size {
    model.Standing { credit, charged, due, .. } = @world.standing(client, month, @notes)
    note = model.Note { kind: "credit", client, month: month.name, amount: due, credit, charged }
    if due > 0 { new.push(note) }
  }

  credits = Credits.at(@state, month.name, @world.now)
  expect credits.payable.units == new.sum(note => note.amount)
  expect pay(edit @state, month.name, credits.creditors, "meg", @world.now) == new.size
  @notes.append(new.sorted_by(note => (-note.amount, "{note.client}")))
}

fn Twins.decide(edit self, client: Size, month: model.Month, action: Action) {
  decision = Decision { action, reason: "False alarm" }
  if overpayment_note(@state, "{client}", month.name, decision, "root", @world.now) is some(note) {
    _ = @state.issue(note)
  }

  model.Standing { credit, charged, due, .. } = @world.standing(client, month, @notes)
  if due >= 0 { return }
  reclaim = model.Note { kind: "reclaim", client, month: month.name, amount: due, credit, charged }
  @notes.push(
    if action is :reclaim { reclaim } else { model.Note { ..reclaim, kind: "waiver", amount: 0 } }
  )
}

fn Twins.expect_same_notes(self) {
  expect @state.notes.size() == @notes.size
  for at, (number, note) in @state.notes.all().to_list() {
    model.Note { kind, client, month, amount, credit, charged } = @notes[at]
    expect number == at + 1 and note.kind.name == kind
    expect note.customer == "{client}" and note.month == month
    expect (note.amount.units, note.credit.units, note.charged) == (amount, credit, charged)
  }
}

fn Twins.expect_same_dues(self) {
  var expected = List<Adjustment>()
  for month in @world.months {
    for client in 0..@world.clients.size {
      standing = @world.standing(client, month, @notes)
      item = Adjustment {
        customer: "{client}",
        name: "Acme",
        month: month.name,
        credit: Money.units(standing.credit),
        issued: Money.units(standing.issued),
        due: Money.units(standing.due),
      }

      // Acting on a due never leaves a customer with less than their credit.
      expect item.issued + item.due >= item.credit
      if Statement.at(@state, item.customer, month.name, @world.now) is some(own) {
        expect own.standing.issued == item.issued and own.standing.due == item.due
      }

      if item.due != 0 { expected.push(item) }
    }
  }

  expected.sort_by(item => (item.month, item.customer[..]))
  expect adjustments(@state, Filter {}, 200, @world.now) == expected
  expect adjustments(@state, Filter { customer: "0" }, 200, @world.now)
    == expected.filter(item => item.customer == "0")
}

// The model's worlds seldom pay after a waiver, so here one month's credit jumps about at random.
test "a reclaim takes all of an overpayment but what was waived, whatever came before" (seed: u64) {
  var rng = random.new(seed), state = shop([["db"]])
  month = YearMonth { year: 2026, month: 11 }
  Span { start, end: now } = spans.of_month(month)

  var held = 0, gift = 0  // What Acme has been paid, and has been told that it may keep.
  for _ in 0..30 {
    credit = rng.below(60)
    state.failures.put("outage", failed("db", start, Second(start + 60 * (30 + credit))))
    _ = pay(edit state, month, Credits.at(state, month, now).creditors, "meg", now)
    held = max(held, credit)

    decision = Decision { action: Action.all[rng.below(2)], reason: "False alarm" }
    found = overpayment_note(state, "acme", month, decision, "root", now)
    expect (found is not none) == (held > credit + gift)
    if found is some(note) {
      _ = state.issue(note)
      if decision.action is :waive { gift = held - credit } else { held = credit + gift }
    }

    expect state.notes.all().values().sum(note => note.amount.units) == held * 100
  }
}
