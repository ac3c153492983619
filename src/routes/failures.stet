// The routes by which failures are reported, ended and retracted.
import error
import json { Json }
import time { Timestamp }
import server/http { Request, Response, SignedIn }
import server/verbs { Verbs }
import ../access { Engineer, Reporter }
import ../failure { Failure, LostPercent, max_monitor_age_seconds }
import ../names { Name }
import ../spans { Second }
import ../state { database }
import ./components
import ./paging { Page, PageSize }
import ./times

pub fn add_routes(edit router: http.Router<Text>) {
  router.with(access.open_to_monitors, group => {
    group.read("GET /failures", list)
    group.write("POST /failures", report)
    group.write("POST /failures/:id/end", end)
  })

  router.write("POST /failures/:id/retract", retract)
}

data FailureView {
  id: Text,
  component: Text,
  percent: Int,
  started_at: Timestamp,
  ended_at: Timestamp?,
  reported_by: Text,
  ended_by: Text?,
  retracted_by: Text?,
}

FailureView is Json { writes_null = true }

fn view(id: Str, failure: Failure) -> FailureView {
  FailureView {
    id,
    component: failure.component,
    percent: failure.percent,
    started_at: times.shown(failure.started_at),
    ended_at: failure.ended_at.map(times.shown),
    reported_by: failure.reported_by,
    ended_by: failure.ended_by,
    retracted_by: failure.retracted_by,
  }
}

data Search is http.Query {
  component: Name?,
  only_open: Bool = false,
  from: Text = "",
  limit: PageSize = 50,
}

fn list(_: SignedIn<Text>, request: Request, search: Search) -> Page<FailureView> {
  Search { component, only_open, from, limit } = search
  database.read(request, state => {
    failures = state.failures
    Page.of(match (component, only_open) {
      (none, false) => failures.all().reversed().page(from, limit, (id, row) => view(id, row))
      (none, true) => failures.all_by(it => it.open).page(from, limit, (id, row) => view(id, row))
      (some(name), false) => failures
        .all_by(it => it.end)
        .under(name)
        .reversed()
        .page(from, limit, (id, row) => view(id, row))
      (some(name), true) =>
        failures.all_with_key(it => it.open, name).page(from, limit, (id, row) => view(id, row))
    })
  })
}

data Report is Json {
  component: Name,
  percent: LostPercent = 100,
  started_at: Timestamp?,
  ended_at: Timestamp?,
}

fn report(by: Reporter, request: Request, new: Report) -> Response {
  database.write(request, by.caller, (state, tx) => {
    now = spans.second_of(tx.now)
    var failure = Failure {
      component: components.known(state, new.component, "component"),
      percent: new.percent,
      started_at: times.happened(new.started_at, now, "started_at"),
      ended_at: none,
      reported_by: tx.user_id,
    }

    if access.is_monitor(tx.role) and now - failure.started_at > max_monitor_age_seconds {
      fail error.with_field(error.bad_request("can't be more than 7 days ago"), "started_at")
    }

    if new.ended_at is not none {
      set_end(edit failure, times.happened(new.ended_at, now, "ended_at"), tx.user_id)
    }

    id = tx.new_id()
    state.failures.insert(id, failure)
    http.json_of(201, view(id, failure))
  })
}

fn set_end(edit failure: Failure, ended_at: Second, ended_by: Str) {
  error.check(ended_at >= failure.started_at, "a failure can't end before it started")
  failure.ended_at = ended_at
  failure.ended_by = ended_by
}

data Recovery is Json { ended_at: Timestamp? }

fn end(by: Reporter, request: Request, id: Str, recovery: Recovery) -> Response {
  database.write(request, by.caller, (state, tx) => {
    var failure = error.found(state.failures.get(id))
    if failure.ended_at is not none { fail error.conflict("it has already ended", code: "ended") }
    ended_at = times.ended(recovery.ended_at, failure.started_at, spans.second_of(tx.now))
    set_end(edit failure, ended_at, tx.user_id)
    state.failures.put(id, failure)
    http.json_of(200, view(id, failure))
  })
}

fn retract(by: Engineer, request: Request, id: Str) -> Response {
  database.write(request, by.caller, (state, tx) => {
    var failure = error.found(state.failures.get(id))
    if failure.retracted_by is none { failure.retracted_by = tx.user_id }
    state.failures.put(id, failure)
    http.json_of(200, view(id, failure))
  })
}
