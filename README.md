# Downtime Budget Keeper

This is an HTTP service for a hosting company that promises its customers no more than so many minutes of downtime a month. Engineers say which components each plan needs, and monitors report failures. The service works out what each customer lost, refuses maintenance that would overspend an allowance, and pays the credits that are owed in credit notes. NOTES.md has its rules, and AGENTS.md says where things are in the code.

## Running it

Build the server, and start it with its first admin:

    stet build
    ADMIN_NAME=root ADMIN_PASSWORD='choose a long password' tmp/main

It listens on `HOST` and `PORT` (127.0.0.1:8080), and saves its data in the folder `DATA` (data/). In another shell, describe a plan and a customer, report two failures, and ask what's owed:

```sh
api() { curl -s -X "$1" "127.0.0.1:8080$2" -H "Authorization: Bearer $TOKEN" ${3:+--json "$3"}; echo; }
TOKEN=$(curl -s 127.0.0.1:8080/login --json '{"name":"root","password":"choose a long password"}' |
  sed 's/.*"token":"\([^"]*\)".*/\1/')

# The plan needs db, and either web server.
for name in web-1 web-2 db; do api PUT /components/$name '{}'; done
api PUT /plans/shop '{"needs":[["web-1","web-2"],["db"]]}'
api POST /customers '{"name":"Acme","first_day":"2025-01-01","terms":{"plan":"shop",
  "allowance_minutes":30,"notice_hours":48,"monthly_fee":100,"credit_per_minute":1.50}}'

# web-2 covers the first failure. The second is 10 minutes too long, so Acme is owed 15.00.
api POST /failures '{"component":"web-1","started_at":"2025-06-10T08:00:00Z","ended_at":"2025-06-10T12:00:00Z"}'
api POST /failures '{"component":"db","started_at":"2025-06-10T10:00:00Z","ended_at":"2025-06-10T10:40:00Z"}'
api GET /credits/2025-06

# Three hours without notice are refused. This uses GNU date.
api POST /maintenance '{"components":["db"],"ends_at":"'$(date -u -d '+3 hours' +%FT%TZ)'"}'
```

Then pay the month in the same shell, and follow up what changes afterward:

```sh
# Review June, and settle for just that total. Note 1 pays Acme 15.00.
api GET /credits/2025-06
api POST /credits/2025-06/settle '{"expected_total":15}'

# A late report brings the credit to 45.00, so 30.00 is due. Settling again pays it, by note 2.
LATE=$(api POST /failures '{"component":"db","started_at":"2025-06-20T10:00:00Z","ended_at":"2025-06-20T10:20:00Z"}' |
  sed 's/.*"id":"\([^"]*\)".*/\1/')
api GET /adjustments
api POST /credits/2025-06/settle '{"expected_total":30}'

# It was a false alarm, so the due is -30.00. An admin takes that back, by note 3.
api POST /failures/$LATE/retract
api GET /adjustments
ACME=$(api GET /adjustments | sed 's/.*"customer":"\([^"]*\)".*/\1/')
api POST /customers/$ACME/overpayments/2025-06 '{"action":"reclaim","reason":"June 20 was a false alarm"}'

# The three notes add up to 15.00, and no adjustment is left.
api GET "/credit-notes?customer=$ACME&month=2025-06"
api GET /adjustments
```

For a customer and month, `issued` is the sum of their notes. If their credit exceeds that, `due` is the difference. Their waived amount is the most by which `issued` exceeded their credit at any of that month's waivers. If their credit is below `issued` less that amount, `due` is minus the difference, and otherwise it's 0. So money that's waived isn't asked for again, and counts toward a credit that rises later. Someone who's no longer a customer in that month has no credit.

## Routes

Bodies are JSON, and `?` marks an optional field. Send `{}` if you leave them all out. Times are RFC 3339. An admin may use every route.

| Route | Who | Body or reply |
|-|-|-|
| `POST /login` | anyone | `name`, `password`. Returns a bearer `token` |
| `POST /logout`, `POST /password` | staff | The second takes `old_password`, `new_password` |
| `POST /staff`, `GET /staff`, `DELETE /staff/:id` | admin | `name`, `password`, `role` (`engineer` or `account_manager`) |
| `POST /monitors`, `GET /monitors`, `DELETE /monitors/:id` | admin | `label`, and your `password` if you logged in over ten minutes ago. Returns a bearer `key`, once |
| `GET /components`, `/plans`, `/plans/:name`, `/maintenance` | staff | |
| `PUT /components/:name` | engineer | `description?` |
| `PUT /plans/:name` | engineer | `needs`: groups of components. The plan needs one working member of each |
| `GET /failures` | monitor, staff | Filter with `?component=db` and `?only_open=true` |
| `POST /failures` | monitor, engineer | `component`, `percent?` lost (100), `started_at?` (now), `ended_at?` (still open). A monitor gets 400 if `started_at` is more than 7 days (604,800 seconds) ago. Staff may go back any distance |
| `POST /failures/:id/end` | monitor, engineer | `ended_at?` (now), for a failure of any age |
| `POST /failures/:id/retract` | engineer | Marks a false alarm |
| `POST /maintenance` | engineer | `components`, `starts_at?` (now), `ends_at`, `description?` |
| `POST /maintenance/:id/extend` | engineer | `ends_at`, later than the present end and at most 31 days after the start. Returns the job. Gets a 409 `finished` if it's canceled, has a recorded end or has reached the end of its window, and `over_allowance` if the added time wouldn't fit |
| `POST /maintenance/:id/cancel` | engineer | `with?`, up to 200 more job ids, or no body. Cancels all of the jobs or none, and returns the one in the path. Gets a 404 if any is unknown, or else a 409 `begun` if any window has begun, and `over_allowance` if the work that's left in their windows wouldn't fit |
| `POST /maintenance/:id/end` | engineer | `ended_at?` (now), for work that ended early or late |
| `POST /customers`, `GET /customers`, `/customers/:id` | account manager | `name`, `first_day?` (today), `terms` as above |
| `POST /customers/:id/amendments` | account manager | `from`, a month such as `2027-04`, and `terms`. A month has the terms with the latest `from` that isn't after it, and of those, the ones sent last. All stay listed in the order sent |
| `PUT /customers/:id/last-day` | account manager | `last_day`, or null to stay |
| `GET /customers/:id/statements/:month` | account manager | The seconds affected, excused, charged and remaining, the credit, `issued`, `due`, and when the customer was affected and charged |
| `GET /credits/:month` | account manager | Everyone who's owed a credit, largest first, each with `issued` and `due`. Also the `total` credit, `payable` (the sum of the positive dues), and whether the month has ever been `settled` |
| `POST /credits/:month/settle` | account manager | `expected_total?`, `despite_open?` (false). Issues a `credit` note for each positive due, largest first and then by customer id, or else none. Returns `month`, and the new notes' `count` and `total` |
| `GET /credit-notes` | account manager | By `number`, each with `kind` (`credit`, `reclaim` or `waiver`), `customer`, `month`, `amount`, `reason` (null for `credit`), `issued_by`, `issued_at`, and that moment's `credit` and `charged_seconds`. Filter with `?customer=` and `?month=` |
| `GET /adjustments` | account manager | Every due that isn't 0 in a settled month, by month and then customer id: `customer`, `name`, `month`, `credit`, `issued`, `due`. It has the same filters |
| `POST /customers/:id/overpayments/:month` | admin | `action`, and a `reason` of 1 to 1,000 characters. `reclaim` issues a note for the negative due, and `waive` one for 0.00. Returns the note, or a 409 `not_overpaid` |

A list is `{"items": […], "next": …}`. Pass `next` back as `?from=`, and `?limit=` for up to 200 at a time. Monitors and credits come whole. An error is `{"error": code, "message": …}`. A 409 `over_allowance` also has the `count` of allowances that would be overspent, and the worst 100 in `overspent`. Send an `Idempotency-Key` header with a write that you may retry. Monitors should, since a duplicate report stays open until it too is ended.

Settling gets a 409, and saves nothing, for the first of these that applies:

1. `month_not_over`: the month hasn't ended in UTC.
2. `open_failures`, with their `count`: failures that started before it ended are neither ended nor retracted. `"despite_open": true` overrides this.
3. `total_changed`, with `payable`: that isn't the `expected_total`.

A failure shows `ended_by`, in the form of `reported_by`, or null until it's ended. A job shows `recorded_ends`: every end accepted for it, oldest first, each with `ended_at`, `ended_by` and `recorded_at`. The last one holds. An end that an earlier version saved has null for who recorded it and when.

A job's `ends_at` includes its extensions, and `original_ends_at` is the end that was first booked. It keeps its `announced_at`, but a customer's notice of added time runs from when that extension was sent. So with 48 hours promised, ten minutes that are added during the work count as downtime if they take the service down.

## How large a company can be paid

A month's credits and its settlement have to fit in one request's 256 MiB, and a settlement in 10 s of CPU. That depends on the month's own customers, plans, reports and jobs, and not on other months'. These were measured on the built server, each by itself:

| In one month | Can be paid | Settling takes | Past that |
|-|-|-|-|
| Customers on plans of their own, with 100 groups of 2, and 20,000 failures | 40,000 | 9 s, or 2 s for 10,000 | It's at the limit on CPU, where it gets a 422 |
| The same, with 200 groups of 2, or 50 groups of 20 | 10,000 | 4 s | Not measured |
| Customers who are due, on one plan | 200,000 | 3 s | 300,000 get a 413 |
| Reports on components that plans need | 500,000 | 1 s | 530,000 get a 413 |

A plan counts once for each different notice that its customers have, and with every group that it had during the month.

These limits can be reached too:

- **Adjustments.** `GET /adjustments` works out every settled month, and gets a 504 after 30 s. Either filter makes it short. For 10,000 customers and 25 months of 2,000 failures, it takes 2 s on one plan, and 9 to 11 s if nearly everyone has a plan or a notice of their own. For 60 months of 20,000 failures on 100 plans, it takes 4 to 7 s. For 10,000 plans of 100 groups, each month takes 0.5 to 2 s, so such a company needs `?month=` after a year or so.
- **Changes to the schedule.** Other writes wait for one, as they do for a settlement, and after 10 s of CPU it gets a 422. A booking takes 2 s with 10,000 plans that share a component that failed 2,000 times that month. It reached the limit with 300 combinations of plan and notice, that same component, and a partner with open reports at 100 percentages.
- **Canceling together.** This takes about as long as a booking for each month that the windows touch. For 10,000 customers on 100 plans, 201 jobs a week apart take 2 s. With 10,000 plans of 100 groups, jobs in seven months reached the limit, and have to be canceled a few months at a time.
- **Many large jobs.** If a month has 300 jobs of 200 components, memory runs out at about 50 different notices for a booking, and by 170 for the credits, settling and the adjustments.
- **Plans that change often.** A plan keeps every group that it has had, so one that's changed often enough can't be changed any more. The largest plan still could be after 400 changes of all its groups.

## Replacing an admin

1. Restart the server with the new admin's `ADMIN_NAME` and `ADMIN_PASSWORD`. Choose a name that nobody has, and that no removed admin had. This adds them, and removes nobody.
2. Log in as the new admin, find the old one's id in `GET /staff`, and send `DELETE /staff/:id`. That ends their sessions and their password for good, even if their name is put back in the settings. Their notes stand.
3. Look through `GET /staff` and `GET /monitors`, and remove any account or key whose secret they may know. Those outlast the admin who added them.

Only the admin whom `ADMIN_NAME` names at the latest start can remove another, and nobody can remove themselves. Any other attempt gets a 403. To hand that right to someone who's already an admin, restart with their name.

## Upgrading

Back up the data first, since an earlier version may not be able to open it afterward.

Data from before there were credit notes opens with no month settled. A month that was paid by hand can't be marked as paid, and has no adjustments until it's settled. Settling it issues notes for its whole credit, so managers have to match those against what they had already paid.

## What's proved, and what's only tested

The proofs hold for any saved data, and they trust the store, the calendar and the server's clock. They don't promise an answer, since a request can run out of time or memory, as the sizes above show. These things are proved:

- **Charges.** Each second is charged by the plan's worst group that isn't excused. So overlapping failures never add up, a working partner makes a failure free, and no unexcused outage is missed. Maintenance is excused just while it's under way, inside its window, and once the customer has had notice of the booking and of any extension that added that time. A customer is charged from their first day to their last, under that month's terms and the plan as it was at that second.
- **Credits.** A credit is the rate for each minute begun past the allowance, up to the fee. A statement's charged and remaining seconds, credit, `issued` and `due` follow the rules. The month's list has just those who are owed a credit, once each, and agrees with their statements and its own totals.
- **The schedule.** No route books, extends or cancels maintenance if that adds to a customer's downtime in a month and leaves them over their allowance, whichever of the failing partners that it has to allow for stay down. The check finds no overspend if everyone fits and no such partner is failing, and when it does find one, nothing is changed. Each change is judged only as it's made, so booked work can still come to overspend, as NOTES.md says.
- **Payments.** No route pays anyone twice: each `credit` note brings `issued` to exactly the customer's credit. A reclaim or a waiver needs a negative due, and a reclaim takes just that amount and never waived money. Every note shows the true credit and charge at that moment, and changes nobody's downtime.
- **The record.** No route erases or rewrites a note, a report, a recorded end or a plan's past, removes a component or a job, or unsettles a month. No announcement is backdated, and a window changes only by getting a later end. Notes are numbered without gaps, and each note and new end says who sent it. These rules are also checked on every write.

That only an admin can change a customer's past terms or dates is checked on every write, but isn't proved. Everything else is only tested, including these:

- Each route reads its request and the clock rightly, sends the right reply or error, and lets in only the right roles. This includes removing admins, and the limits of 7 days on a monitor's report and 31 days on a window.
- A statement's affected and excused seconds and its periods are right, and so are the adjustments, the customers that a refusal lists, and the order, filters and pages of every list.
- A route accepts work that fits, and jobs can be canceled together. A settlement pays everyone who's due, and an overpayment is reclaimed or waived as the admin chose.
- The rules hold through simultaneous requests, crashes and upgrades. A month's time and memory don't depend on other months, and a booking's work grows only in proportion to the number of plans.

Statements, credits, refusals, notes and adjustments are also compared with a plain model, and the scripts in test/ run the built server with 10,000 customers. To check everything, run `stet prove --thorough` and then `stet test --thorough --scripts`.

That leaves out the two scripts in slow/, which load years of reports and take minutes each. Run one after `stet build`, with an empty folder for its data:

    PROGRAM=$PWD/tmp/main DATA=$(mktemp -d) PORT=8090 URL=http://127.0.0.1:8090 stet run slow/old_month.stet
