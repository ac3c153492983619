# Reviews

## 2027-01-07, of cb68f33

Three bugs, all of them refusals. I saw no wrong charge, wrong payment or lost data.

Acme has the plan shop, 30 minutes, 48 hours' notice, a fee of 100 and 1.00 a minute. Unless a case says otherwise, shop needs db, and either web-1 or web-2.

### Bugs, worst first

**1. With many large plans, no month can be paid.**

- Input: 1,000 components, named `web-0.eu-west.example` and up. 10,000 customers with Acme's terms, each on a plan of their own that has 100 groups of 2. No maintenance. Both members of one group failed for an hour in November, so that the first customer's statement has 30.00 due.
- Right answer: the credits are listed and can be settled. Every plan is well inside the limits. NOTES.md gives timings for 10,000 customers with plans of their own, and warns of running out of memory only for hundreds of large jobs.
- What it did: `GET /credits/2026-11` got 507 `over_memory`, and settling got 413 "ask for less at once", though there's no way to ask for less. `GET /adjustments` got 507, also when filtered by an earlier month that had been settled at 7,500 customers. A restart didn't help, and it's the same with no failures at all. With plans of 50 groups of 20, the credits fail by 3,000 plans, and a booking by 2,000.

**2. A plan that has been changed often can't be changed again.**

- Input: components `c0` to `c999`. `PUT /plans/shop` once a second, for i = 0, 1, 2…, with 200 groups. Group g has 40 + i % 5 members, which are `c{(i + 5g + m) % 1000}` for m from 0.
- Right answer: 200 each time. Each request is inside the limits, and neither README.md nor NOTES.md limits a plan's changes.
- What it did: the 124th got 413 `over_memory`, and so did every retry, also after a restart. A plan of one component was still accepted. So the real description can't be entered, and the plan's customers go on being charged by the old one. With 50 groups of 20 and the names in bug 1, it's the 969th change, which is under three years of replacing the servers daily.

**3. A canceled job gets work refused that fits.**

- Input: shop needs any two of x, y and z, as `[x,y]`, `[x,z]` and `[y,z]`, after seven groups `[w0,p0,r0]` to `[w6,p6,r6]`. Book r0 to r6 for January 25 from 10:00 to 11:00, and cancel that. Report p0 to p6, y and z as down, with no end. Book w0 to w6 and x for January 20 from 10:00 to 10:10.
- Right answer: 201, which is what it gets if the canceled job was never booked. It adds at most 10 minutes. NOTES.md allows a needless refusal only past 8 failing partners in groups that could go down altogether. Here that's just y and z, since r0 to r6 are working and have no maintenance.
- What it did: 409 `over_allowance`, with a forecast of about 2,140,000 seconds for Acme.

### For the owner to decide

README.md or NOTES.md names each of these gaps. I tried them, and they could hurt someone.

1. **The order of two bookings decides whether both are accepted.** web-2 is down. 25 minutes on web-1, and then 25 on db, both get 201 without notice. If web-2 stays down, that's 50 minutes of Acme's 30. In the other order, the second gets 409. Should a booking allow for the failing partners of all of the month's work?
2. **Correcting a job's end can wipe out a real outage.** db is booked for January 10 to 20, and its end is recorded after an hour. It fails for three hours on the 15th, and Acme is owed 100.00. An engineer corrects the end to the 15th, and Acme is owed nothing. The correction is on record, but the failure still looks as if it counts.
3. **Ending a job with `{}` after its window charges all the time since.** A job that ran to plan was closed that way the next morning, and Acme was owed its whole fee, with no warning. It can be corrected. Should `ended_at` be required by then?
4. **Any monitor can clear anyone's open report.** One ended an engineer's report at its start, which took December's credit from 90.00 to nothing. It's on record in `ended_by`.
5. **`expected_total` doesn't say who is paid.** After a review that showed 30.00 for Acme, Acme's last day was moved back and another customer was added. Settling for 30 paid the other.
6. **A clock that's set back makes a paid month look overpaid.** An admin could then reclaim Acme's 30.00. It was due again once the clock was right.
7. **A charge inside a window isn't explained.** This is the second open question in NOTES.md. After a late extension, Acme's statement charged 30 minutes of a job whose `announced_at` was early enough.

These were settled earlier, and are still as NOTES.md says:

- Booked work isn't rechecked. An engineer can take db out of the plan, book three hours on it that had been refused, and put it back. Or they can book late work inside an excused window and end that window at its start, which cost Acme's whole fee.
- With 300 jobs of 200 components in a month, a booking got 413 at 50 different notices, and the credits got 507 at 170.

### What else I tried

All of this was right.

- 200 random companies on the built server, against a model written for this review: 6,000 statements with their periods, the notes and adjustments read in small pages, and 6,000 bookings, extensions and cancellations around the turn of a month while partners were failing.
- The staff routes as a stranger, a monitor and each role. A removed engineer and a revoked key. Two monitors with the same idempotency key, and a repeated extension.
- The years 0 and 9999, offsets, leap seconds and fractions, odd amounts, names and cursors, and the examples in README.md.
- Twenty settlements at once, and twenty extensions that competed for one allowance.
- A kill during writes, a second server on the same data, and data written by two earlier versions. A data file that's cut short stops the server with a clear error.
- Settling for 10,000 customers with 8,000 different notices and 20,000 failures, which took 4 s. I didn't reach the limit of 10 s of CPU.
