const hour = 3_600

// It was booked at 0 for the hours 10 to 12, and then extended to 14 and to 16 at these hours.
fn extended_at(first: Int, second: Int) -> Maintenance {
  Maintenance {
    components: ["db"],
    window: hours(10, 16),
    announced_at: 0,
    extensions: [
      Extension { previous_end: 12 * hour, announced_at: first * hour },
      Extension { previous_end: 14 * hour, announced_at: second * hour },
    ],
  }
}

fn hours(start: Int, end: Int) -> Span { Span { start: start * hour, end: end * hour } }

test "each extension needs its own notice, and takes none from the time before it" {
  expect extended_at(8, 10).excused(4) == [hours(10, 16)]
  expect extended_at(9, 10).excused(4) == [hours(10, 12), hours(13, 16)]
  expect extended_at(8, 13).excused(4) == [hours(10, 14)]
  expect extended_at(9, 11).excused(4) == [hours(10, 12), hours(13, 14), hours(15, 16)]
  expect extended_at(11, 13).excused(0) == [hours(10, 16)]
}

test "setting the clock back doesn't give an extension earlier notice than what it extends" {
  expect extended_at(11, 0).excused(4) == [hours(10, 12), hours(15, 16)]
  expect extended_at(-9, -9).excused(15) == [hours(15, 16)]
}
