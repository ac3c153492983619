import json
import server/scenarios { TestClient, wait }
import ../scenes { set_up_shop, with_server }

// Starts something and ends it `length` later. Each time is left out if its clock is none, and is
// otherwise read from a clock that's that many seconds fast.
fn expect_ended(root: TestClient, path: Str, start_clock: Int?, end_clock: Int?, length: Int) {
  began = spans.second_of(Clock.now())
  (start_field, rest) = if path == "/failures" {
    ("started_at", json.object().put("component", "db"))
  } else {
    ("starts_at", json.object().put("components", ["db"]).put("ends_at", shown(began + 3_600)))
  }

  start = rest.put(start_field, start_clock.map(fast => shown(began + fast)))
  id = root.post(path, start.finish()).text_at("id")
  wait(1s * length)

  now = spans.second_of(Clock.now())
  end = json.object().put("ended_at", end_clock.map(fast => shown(now + fast)))
  reply = root.post("{path}/{id}/end", end.finish())
  expect reply.status() == 200

  // What's saved is in order, and is off by no more than the clock was.
  started_at = second(Timestamp.parse(reply.text_at(start_field)))
  ended_at = second(Timestamp.parse(reply.text_at("ended_at")))
  expect started_at <= ended_at <= spans.second_of(Clock.now())
  expect ended_at >= now + min(end_clock else 0, 0)
}

test "whatever has begun can be ended by any clock that's within a minute" with scenarios {
  with_server(() => {
    root = set_up_shop()
    clocks: List<Int?> = [none, -59, -30, -1, 0, 1, 59]
    for path in ["/failures", "/maintenance"] {
      for start_clock in clocks {
        // A window that's sent by a fast clock hasn't begun.
        if path == "/maintenance" and (start_clock else 0) > 0 { continue }
        for end_clock in clocks {
          for length in [0, 10, 58, 61] { expect_ended(root, path, start_clock, end_clock, length) }
        }
      }
    }
  })
}
