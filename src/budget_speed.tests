// Limits the work of checking a change to the schedule. In a test, CPU time is counted and not
// measured, so these don't depend on the machine.
import tasks
import ./budget { announce, cancel }
import ./customer { NoticeHours, Terms }
import ./maintenance { Maintenance }
import ./plan { Plan }
import ./samples { customer_on, failed, job_on, masked_by, shop }
import ./scenes { usual_terms }
import ./state { State }

// Each customer has a plan and a server of their own. They share two switches, one of which is
// failing, and a spare that stands in for any server.
fn dedicated_hosting(servers: [Text]) -> State {
  var state = shop([["switch-1"]], [("switch-2", 100)])
  for server in servers {
    state.plans.put(server, Plan([["switch-1", "switch-2"], [server, "spare"]]))
    state.customers.put(server, customer_on(Terms { ..usual_terms, plan: server }))
  }

  state
}

fn is_accepted_within(cpu: Duration, state: State, job: Maintenance) -> Bool {
  tasks.isolated(limits: tasks.Limits { cpu: :total(cpu) }, () => {
    var own = copy state
    announce(edit own, "new", job, 60).is_empty()
  })
}

test "a booking for thousands of plans is quick while a partner is failing" {
  servers = List.filled_by(4_000, at => "server-{at}")
  var state = dedicated_hosting(servers)
  for server in servers { state.failures.put(server, failed(server, 0, 5)) }
  expect is_accepted_within(200ms, state, job_on(["switch-1"], 60, 120))
}

type Trouble = has_failed | is_failing | has_maintenance

// The limit is about twice what's needed, and a pass over every server for each plan exceeds it.
test "a booking's work is in proportion to the plans, whatever their servers have been through" {
  servers = List.filled_by(10_000, at => "server-{at}")
  trouble = each(Trouble.all)
  var state = dedicated_hosting(servers)
  for server in servers {
    match trouble {
      :has_failed => state.failures.put(server, failed(server, 0, 5))
      :is_failing => state.failures.put(server, failed(server, 0, none))
      :has_maintenance => state.maintenance.put(server, job_on([server], 600, 660))
    }
  }

  expect is_accepted_within(400ms, state, job_on(["switch-1", "spare"], 60, 120))
}

test "a cancellation's work is in proportion to the plans, even if each has a job in the window" {
  servers = List.filled_by(10_000, at => "server-{at}")
  var state = dedicated_hosting(servers)
  for server in servers { state.maintenance.put(server, job_on([server], 60, 120)) }
  job = job_on(["switch-1"], 60, 120)
  state.maintenance.put("dropped", job)
  expect tasks.isolated(limits: tasks.Limits { cpu: :total(400ms) }, () => {
    var own = copy state
    cancel(edit own, ["dropped"], 0).is_empty()
  })
}

test "a search that has given up isn't made again for every other plan" {
  (groups, failures) = masked_by(vital_count: 8, vital_size: 2)
  var state = shop(groups, failures)
  for at in 0..200 {
    state.customers.put("{at}", customer_on(Terms {
      ..usual_terms,
      notice_hours: NoticeHours(100 + at),
    }))
  }

  expect not is_accepted_within(2s, state, job_on(["a"], 60, 120))
}
