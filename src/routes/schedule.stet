// The routes by which engineers announce and extend maintenance, and say how it turned out.
import error
import json { Json }
import time { Timestamp, YearMonth }
import server/http { Request, Response, SignedIn }
import server/verbs { Verbs }
import ../access { Engineer }
import ../budget
import ../credit
import ../forecast { Overspend }
import ../maintenance { Maintenance, Outcome, RecordedEnd }
import ../spans { Second, Span }
import ../state { database, Description }
import ./components { ComponentNames }
import ./paging { Page, PageQuery }
import ./times { Seconds }

const max_window_days = 31
const max_overspends_shown = 100

pub fn add_routes(edit router: http.Router<Text>) {
  router.read("GET /maintenance", list)
  router.write("POST /maintenance/:id/end", end)

  // These forecast inside their change, so that two bookings can't spend the same allowance. That
  // takes about 0.2 s for the company in test/run.stet, and the limit leaves room for a larger one.
  router.with(http.Options { cpu: 10s }, group => {
    group.write("POST /maintenance", announce)
    group.write("POST /maintenance/:id/extend", extend)

    // A body that has no `with` cancels the one job, whatever else is in it.
    group.with(http.Options { ignores_unknown_names: true }, lenient => {
      lenient.write("POST /maintenance/:id/cancel", cancel)
    })
  })
}

data EndView { ended_at: Timestamp, ended_by: Text?, recorded_at: Timestamp? }
EndView is Json { writes_null = true }

data MaintenanceView {
  id: Text,
  components: List<Text>,
  description: Text,
  starts_at: Timestamp,
  ends_at: Timestamp,
  original_ends_at: Timestamp,
  announced_at: Timestamp,
  announced_by: Text,
  ended_at: Timestamp?,
  recorded_ends: List<EndView>,
  canceled: Bool,
}

MaintenanceView is Json { writes_null = true }

fn view(id: Str, job: Maintenance) -> MaintenanceView {
  MaintenanceView {
    id,
    components: job.components,
    description: job.description,
    starts_at: times.shown(job.window.start),
    ends_at: times.shown(job.window.end),
    original_ends_at: times.shown(job.original_end()),
    announced_at: times.shown(job.announced_at),
    announced_by: job.announced_by,
    ended_at: if job.outcome is :ended(last, _) { times.shown(last.ended_at) } else { none },
    recorded_ends: job.recorded_ends().map(recorded => EndView {
      ended_at: times.shown(recorded.ended_at),
      ended_by: recorded.ended_by,
      recorded_at: recorded.recorded_at.map(times.shown),
    }),
    canceled: job.outcome is :canceled,
  }
}

fn list(_: SignedIn<Text>, request: Request, query: PageQuery) -> Page<MaintenanceView> {
  database.read(request, state => {
    newest_first = state.maintenance.all().reversed()
    Page.of(newest_first.page(query.from, query.limit, (id, job) => view(id, job)))
  })
}

data Announcement is Json {
  components: ComponentNames,
  description: Description = "",
  starts_at: Timestamp?,
  ends_at: Timestamp,
}

fn Announcement.window(self, now: Second) -> Span {
  window = Span { start: times.upcoming(@starts_at, now, "starts_at"), end: times.second(@ends_at) }
  error.check(not window.is_empty(), "a window has to end after it starts")
  check_length(window)
  window
}

fn check_length(window: Span) {
  error.check(
    window.end - window.start <= max_window_days * 86_400,
    "a window can last at most {max_window_days} days",
  )
}

fn announce(by: Engineer, request: Request, new: Announcement) -> Response {
  database.write(request, by.caller, (state, tx) => {
    now = spans.second_of(tx.now)
    job = Maintenance {
      components: new.components.map(name => components.known(state, name, "components")),
      description: new.description,
      window: new.window(now),
      announced_at: now,
      announced_by: tx.user_id,
    }

    id = tx.new_id()
    overspends = budget.announce(edit state, id, job, now)
    if overspends.is_empty() { http.json_of(201, view(id, job)) } else { refusal(overspends) }
  })
}

data NewEnd is Json { ends_at: Timestamp }

fn extend(by: Engineer, request: Request, id: Str, new: NewEnd) -> Response {
  database.write(request, by.caller, (state, tx) => {
    now = spans.second_of(tx.now)
    booked = error.found(state.maintenance.get(id))
    if booked.is_finished(now) {
      fail error.conflict("it was canceled, has ended or is past its window", code: "finished")
    }

    ends_at = times.second(new.ends_at)
    error.check(ends_at > booked.window.end, "the new end has to be later than the present one")
    check_length(Span { start: booked.window.start, end: ends_at })

    overspends = budget.extend(edit state, id, booked, ends_at, now)
    if not overspends.is_empty() { return refusal(overspends) }
    http.json_of(200, view(id, booked.extended(ends_at, now)))
  })
}

type JobIds = List<Text> where it.size <= 200, "can have at most 200 ids"

data Cancellation { others: JobIds? }
Cancellation is Json { others as "with" }

fn cancel(
  by: Engineer,
  request: Request,
  id: Str,
  body: http.Body,
  form: http.Later<Cancellation>,
) -> Response {
  var ids: List<Text> = [id]
  if not body.bytes.trim().is_empty() { ids.append(form.read().others else []) }
  database.write(request, by.caller, (state, tx) => {
    now = spans.second_of(tx.now)
    booked = ids.map(each => error.found(state.maintenance.get(each)))
    if not booked.all(job => job.may_become(:canceled, now)) {
      fail error.conflict("its window has begun, so end it instead", code: "begun")
    }

    overspends = budget.cancel(edit state, ids, now)
    if not overspends.is_empty() { return refusal(overspends) }
    http.json_of(200, view(id, Maintenance { ..booked[0], outcome: :canceled }))
  })
}

// Engineers see this, so it has no fees or credits.
data OverspendView {
  customer: Text,
  name: Text,
  plan: Text,
  month: YearMonth,
  allowance_minutes: Int,
  notice_hours: Int,
  forecast_seconds: Seconds,
}

data Refusal is Json { error: Text, message: Text, count: Int, overspent: List<OverspendView> }

fn refusal(take overspends: List<Overspend>) -> Response {
  overspends.sort_by_int(over => credit.allowance(over.account.terms) - over.forecast)
  worst = overspends.first_items(max_overspends_shown)
    .map((Overspend { account, forecast }) => OverspendView {
      customer: account.id,
      name: account.name,
      plan: account.terms.plan,
      month: account.month,
      allowance_minutes: account.terms.allowance_minutes,
      notice_hours: account.terms.notice_hours,
      forecast_seconds: Seconds.units(forecast),
    })

  body = Refusal {
    error: "over_allowance",
    message: "this would overspend a customer's downtime allowance",
    count: overspends.size,
    overspent: worst,
  }

  http.json(409, json.encode(body))
}

data Ending is Json { ended_at: Timestamp? }

// This records what happened, so it's accepted whatever it costs.
fn end(by: Engineer, request: Request, id: Str, ending: Ending) -> Response {
  database.write(request, by.caller, (state, tx) => {
    now = spans.second_of(tx.now)
    var job = error.found(state.maintenance.get(id))
    if job.outcome is :ended(_, _) and ending.ended_at is none {
      fail error.conflict("it has already ended, so send ended_at to correct that", code: "ended")
    }

    ended_at = times.ended(ending.ended_at, job.window.start, now)
    last = RecordedEnd { ended_at, ended_by: tx.user_id, recorded_at: now }
    outcome = Outcome.ended(last, job.recorded_ends())
    if not job.may_become(outcome, now) {
      fail error.conflict("it was canceled, or hadn't begun by then", code: "not_begun")
    }

    job.outcome = outcome
    state.maintenance.put(id, job)
    http.json_of(200, view(id, job))
  })
}
