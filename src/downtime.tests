import ./spans { Second }

const day = Span { start: 0, end: 86_400 }

fn out(component: Str, start: Second, end: Second, percent: Percent = 100) -> Outage {
  Outage { component, span: Span { start, end }, percent }
}

fn shop() -> List<Need> {
  [
    Need { any_of: Frozen.of(["web-1", "web-2"]), during: day },
    Need { any_of: Frozen.of(["db"]), during: day },
  ]
}

// In hundredths of a second.
fn charge(outages: [Outage], excuses: [Outage] = []) -> Int {
  charged(shop(), Losses.of(outages), Losses.of(excuses)).total(day)
}

test "overlapping failures are charged once" {
  expect charge([out("db", 10, 30), out("db", 0, 20), out("db", 0, 20)]) == 30_00
  expect charge([out("db", 0, 20), out("web-1", 10, 30), out("web-2", 10, 30)]) == 30_00
}

test "a failure is free while a partner works" {
  expect charge([out("web-1", 0, 20), out("web-2", 20, 40), out("unused", 0, 40)]) == 0
  expect charge([out("web-1", 0, 25), out("web-2", 20, 40)]) == 5_00
}

test "a partial failure costs its share" {
  expect charge([out("db", 0, 10, 30)]) == 3_00
  expect charge([out("db", 0, 10, 30), out("db", 0, 10, 80)]) == 8_00
  expect charge([out("web-1", 0, 10), out("web-2", 0, 10, 40)]) == 4_00
}

test "an excuse covers only its own group, and only if it covers all of it" {
  expect charge([out("db", 0, 30)], [out("db", 0, 20)]) == 10_00
  expect affected(shop(), Losses.of([out("db", 0, 30)])).total(day) == 30_00

  both_down = [out("web-1", 0, 10), out("web-2", 0, 10)]
  expect charge(both_down, both_down) == 0
  expect charge(both_down, [out(each("web-1", "db"), 0, 10)]) == 10_00
}
