test "a new description applies from now on" {
  var plan = Plan([["web"], ["db-1"]])
  plan.redefine([["db-1", "db-2"], ["web"], ["web"]], 50)
  expect plan.groups() == [["web"], ["db-1", "db-2"]]
  expect plan.needs_during(Span { start: 0, end: 80 }) == [
    Need { any_of: ["web"], during: Span { start: 0, end: 80 } },
    Need { any_of: ["db-1"], during: Span { start: 0, end: 50 } },
    Need { any_of: ["db-1", "db-2"], during: Span { start: 50, end: 80 } },
  ]
}

test "a group that comes back wasn't needed in between" {
  var plan = Plan([["a"]])
  plan.redefine([["b"]], 10)
  plan.redefine([["a"]], 20)
  expect plan.groups() == [["a"]]
  between = Span { start: 10, end: 20 }
  expect plan.needs_during(between) == [Need { any_of: ["b"], during: between }]
}
