import random

test "a new description applies from now on" {
  var plan = Plan([["web"], ["db-1"]])
  plan.redefine([["db-1", "db-2"], ["web"], ["web"]], 50)
  expect plan.groups() == [["web"], ["db-1", "db-2"]]
  expect plan.needs_during(Span { start: 0, end: 80 }) == [
    Need { any_of: Frozen.of(["web"]), during: Span { start: 0, end: 80 } },
    Need { any_of: Frozen.of(["db-1"]), during: Span { start: 0, end: 50 } },
    Need { any_of: Frozen.of(["db-1", "db-2"]), during: Span { start: 50, end: 80 } },
  ]
}

test "a group that comes back wasn't needed in between" {
  var plan = Plan([["a"]])
  plan.redefine([["b"]], 10)
  plan.redefine([["a"]], 20)
  expect plan.groups() == [["a"]]
  between = Span { start: 10, end: 20 }
  expect plan.needs_during(between) == [Need { any_of: Frozen.of(["b"]), during: between }]
}

fn needed_at(plan: Plan, second: Second) -> Set<List<Text>> {
  Set.of(plan.needs_during(Span { start: second, end: second + 1 }).map(need => need.any_of))
}

test "a plan needs just what it shows from its last change on, wherever the clock goes" (
  seed: u64,
) {
  var rng = random.new(seed), plan = Plan([["0"]])
  for _ in 0..10 {
    groups: List<List<Text>> = List.filled_by(1 + rng.below(3), _ => ["{rng.below(3)}"])
    (before, now) = (copy plan, rng.below(6))
    plan.redefine(groups, now)
    expect plan.groups().sorted() == Set.of(groups).keys().sorted()
    for second in 0..7 {
      expect needed_at(plan, second)
        == if second < now { needed_at(before, second) } else { Set.of(groups) }
    }
  }
}
