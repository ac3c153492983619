const day = Span { start: 0, end: 86_400 }

fn lost(start: Second, end: Second, percent: Percent) -> Timeline {
  Timeline.of(Span { start, end }, percent)
}

test "each blend decides what an overlap counts as" {
  (slow, down) = (lost(0, 20, 30), lost(10, 40, 100))
  expect slow.combine(:worse, down).total(day) == 10 * 30 + 30 * 100
  expect slow.combine(:better, down).total(day) == 10 * 30
  expect down.combine(:unless, slow).total(day) == 20 * 100
}

test "spans that only touch don't overlap" {
  expect lost(0, 10, 100).combine(:better, lost(10, 20, 100)).total(day) == 0
  expect lost(0, 10, 100).combine(:worse, lost(10, 20, 100)) == lost(0, 20, 100)
}

test "a total counts only what's inside its span" {
  expect lost(0, 100, 50).total(Span { start: 90, end: 200 }) == 10 * 50
  expect lost(0, 100, 50).total(Span { start: 60, end: 40 }) == 0
  expect lost(100, 0, 50).total(day) == 0
}
