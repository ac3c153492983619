# Reviews

## 2027-01-07, of cb68f33

Three bugs, all of them refusals. I saw no wrong charge, wrong payment or lost data.

Acme has the plan shop, 30 minutes, 48 hours' notice, a fee of 100 and 1.00 a minute. Unless a case says otherwise, shop needs db, and either web-1 or web-2.

### Bugs, worst first

**1. With many large plans, no month can be paid.**

- Input: 1,000 components, named `web-0.eu-west.example` and up. 10,000 customers with Acme's terms, each on a plan of their own that has 100 groups of 2. No maintenance. Both members of one group failed for an hour in November, so that the first customer's statement has 30.00 due.
- Right answer: the credits are listed and can be settled. Every plan is well inside the limits. NOTES.md gives timings for 10,000 customers with plans of their own, and warns of running out of memory only for hundreds of large jobs.
- What it did: `GET /credits/2026-11` got 507 `over_memory`, and settling got 413 "ask for less at once", though there's no way to ask for less. `GET /adjustments` got 507, also when filtered by an earlier month that had been settled at 7,500 customers. A restart didn't help, and it's the same with no failures at all. With plans of 50 groups of 20, the credits fail by 3,000 plans, and a booking by 2,000.

**2. A plan that has been changed often can't be changed again.**

- Input: components `c0` to `c999`. `PUT /plans/shop` once a second, for i = 0, 1, 2…, with 200 groups. Group g has 40 + i % 5 members, which are `c{(i + 5g + m) % 1000}` for m from 0.
- Right answer: 200 each time. Each request is inside the limits, and neither README.md nor NOTES.md limits a plan's changes.
- What it did: the 124th got 413 `over_memory`, and so did every retry, also after a restart. A plan of one component was still accepted. So the real description can't be entered, and the plan's customers go on being charged by the old one. With 50 groups of 20 and the names in bug 1, it's the 969th change, which is under three years of replacing the servers daily.

**3. A canceled job gets work refused that fits.**

- Input: shop needs any two of x, y and z, as `[x,y]`, `[x,z]` and `[y,z]`, after seven groups `[w0,p0,r0]` to `[w6,p6,r6]`. Book r0 to r6 for January 25 from 10:00 to 11:00, and cancel that. Report p0 to p6, y and z as down, with no end. Book w0 to w6 and x for January 20 from 10:00 to 10:10.
- Right answer: 201, which is what it gets if the canceled job was never booked. It adds at most 10 minutes. NOTES.md allows a needless refusal only past 8 failing partners in groups that could go down altogether. Here that's just y and z, since r0 to r6 are working and have no maintenance.
- What it did: 409 `over_allowance`, with a forecast of about 2,140,000 seconds for Acme.

### For the owner to decide

README.md or NOTES.md names each of these gaps. I tried them, and they could hurt someone.

1. **The order of two bookings decides whether both are accepted.** web-2 is down. 25 minutes on web-1, and then 25 on db, both get 201 without notice. If web-2 stays down, that's 50 minutes of Acme's 30. In the other order, the second gets 409. Should a booking allow for the failing partners of all of the month's work?
2. **Correcting a job's end can wipe out a real outage.** db is booked for January 10 to 20, and its end is recorded after an hour. It fails for three hours on the 15th, and Acme is owed 100.00. An engineer corrects the end to the 15th, and Acme is owed nothing. The correction is on record, but the failure still looks as if it counts.
3. **Ending a job with `{}` after its window charges all the time since.** A job that ran to plan was closed that way the next morning, and Acme was owed its whole fee, with no warning. It can be corrected. Should `ended_at` be required by then?
4. **Any monitor can clear anyone's open report.** One ended an engineer's report at its start, which took December's credit from 90.00 to nothing. It's on record in `ended_by`.
5. **`expected_total` doesn't say who is paid.** After a review that showed 30.00 for Acme, Acme's last day was moved back and another customer was added. Settling for 30 paid the other.
6. **A clock that's set back makes a paid month look overpaid.** An admin could then reclaim Acme's 30.00. It was due again once the clock was right.
7. **A charge inside a window isn't explained.** This is the second open question in NOTES.md. After a late extension, Acme's statement charged 30 minutes of a job whose `announced_at` was early enough.

These were settled earlier, and are still as NOTES.md says:

- Booked work isn't rechecked. An engineer can take db out of the plan, book three hours on it that had been refused, and put it back. Or they can book late work inside an excused window and end that window at its start, which cost Acme's whole fee.
- With 300 jobs of 200 components in a month, a booking got 413 at 50 different notices, and the credits got 507 at 170.

### What else I tried

All of this was right.

- 200 random companies on the built server, against a model written for this review: 6,000 statements with their periods, the notes and adjustments read in small pages, and 6,000 bookings, extensions and cancellations around the turn of a month while partners were failing.
- The staff routes as a stranger, a monitor and each role. A removed engineer and a revoked key. Two monitors with the same idempotency key, and a repeated extension.
- The years 0 and 9999, offsets, leap seconds and fractions, odd amounts, names and cursors, and the examples in README.md.
- Twenty settlements at once, and twenty extensions that competed for one allowance.
- A kill during writes, a second server on the same data, and data written by two earlier versions. A data file that's cut short stops the server with a clear error.
- Settling for 10,000 customers with 8,000 different notices and 20,000 failures, which took 4 s. I didn't reach the limit of 10 s of CPU.

## 2027-01-07, second review, of d486cd5

Four more bugs, again all refusals. I saw no wrong charge, wrong payment or lost data. The code hasn't changed since the review above, so its bugs are still open. Acme and shop are as they are there.

### Bugs, worst first

**1. Later failures put an old month out of reach, and the adjustments with it.**

- Input: db fails for an hour on 2024-01-10, and January is settled. From February on, web-1 has a report of 10 seconds at 5% every minute, which costs nothing, and each month is settled. After December 2026, db is reported down for ten minutes on 2024-01-20.
- Right answer: the adjustments show 10.00 due to Acme, and settling pays it. January 2024 has just two reports, and NOTES.md says that a month is never closed.
- What it did: from the 24th month of reports (1,052,640 of them, where 1,008,000 still worked), January's credits got 507 `over_memory`. So did `GET /adjustments`, also with `?customer=`. At the end, after a restart, Acme's January statement got 507 too, and settling it or deciding an overpayment got 413. Reports are never removed, so this is for good. Recent months still took 0.05 s.
- It also shows as slowness, at the rate that README.md tests. With 10,000 customers on 100 plans, and 20,000 failures a month over 1,000 components, an empty `GET /adjustments` took 2 s after one year, 6 s after two, 13 s after three and 26 s after four. After five it got 504. Each month's credits took under 0.1 s while it was the latest, so all 60 should take about 5 s.

**2. Two jobs can each stop the other from being canceled.**

- Input, with no failures: on January 6 at 12:00, book A on db for January 10 from 10:00 to 12:00. On January 8 at 12:00, book B on db for January 10 from 11:00 to 14:00. On January 9 at 12:00, extend A to 14:00. All are accepted. Then the work is called off.
- Right answer: there's some way to cancel both, which leaves Acme with no downtime at all. NOTES.md says "Cancel that work first". Each refusal follows rule 9 by itself, so the owner may have to choose the way.
- What it did: canceling A got 409 `over_allowance` with a forecast of 3,600 seconds, and canceling B got it with 7,200. Ending A got `not_begun`, and booking a third job over both didn't help. So both stay booked until they begin. Left like that, they gave Acme 14,400 seconds affected, and excused a real failure of db from 11:00 to 13:00.
- It happens without an extension too. Book web-1 and web-2 as two jobs for January 20 from 10:00 to 13:00, and then report each as failing at 20%, with no end. Neither job could be canceled.

**3. A month can't be settled if 300,000 customers are due.**

- Input: 300,000 customers with Acme's terms, all on shop. db failed once, for an hour.
- Right answer: 300,000 notes for 30.00. NOTES.md says that it's the check on the schedule that limits the company's size, and a booking on db took 0.35 s here.
- What it did: the credits were listed in 0.6 s, but settling got 413 "ask for less at once", and there's no way to. With 200,000 it took 2 s. With 500,000, the credits, the adjustments and the booking were out of memory too.

**4. Groups that a plan has dropped get work refused that fits.**

- Input: as in bug 3 of the first review, but with no canceled job. Instead, the plan first has the groups `[w0,p0]` to `[w6,p6]`, and r0 to r6 are added to them on January 7, before the failures are reported.
- Right answer: 201, which is what it gets if the plan always had r0 to r6. The old groups can't go down any more, so again only y and z should count.
- What it did: 409 `over_allowance`, with a forecast of 2,137,385 seconds.

### For the owner to decide

1. **Waived money can be asked for again.** README.md says that it isn't, though the amounts follow the ticket's formula. Acme was paid 30.00, the failure was retracted, and an admin waived the 30.00. A late report of 61 minutes was settled for 1.00, and then retracted too. The due was -31.00, and reclaiming took all of it. There's no way to reclaim just the 1.00.
2. **Once someone is removed, nothing says who they were.** A manager settled a month and was removed. The notes' `issued_by` is an id that `GET /staff` no longer lists, and the log doesn't have the name. Reports and ends use the same ids, and a revoked monitor leaves its list too. Removal is the only way to take away access or replace a forgotten password.
3. **An admin's access can't be taken away.** A second admin got 403 `outranked` on removing the first. Restarting with another `ADMIN_NAME` or `ADMIN_PASSWORD` left the old password working. So an admin who has left, or whose password is stolen and changed, can go on paying and reclaiming.
4. **A slip in a plan's first description holds for all of the past, unseen.** A plan was sent as `[["web-1"],["web-2"]]`, and put right a second later, before it had any customer. Acme was then added, and three hours of web-1 alone were brought in for November. Acme was owed its whole fee, while `GET /plans` showed only the redundant group.
5. **A customer who's entered twice is paid twice.** A manager sent the same `POST /customers` again with no `Idempotency-Key`, and settling paid both. Neither can be removed. An admin can move the last day back to the first, and the customer's record doesn't show who did that, or what it was before.

### What else I tried

- Statements with up to 259,000 periods, which took 0.4 s. With 518,000 reports in one month, one every 5 seconds, the statement and the credits got 507.
- These were all right:
  - Eight managers reading the credits of 10,000 plans at once, while a monitor sent hundreds of reports a second.
  - Pages of the largest plans and jobs, 15,000 jobs of 200 components over several years, and a cursor from one filter of the failures sent with another.
  - Misspelled, repeated and null fields, and times without an offset. A misspelled filter is ignored, so it gets the whole list.
  - One idempotency key on two failures, and on a settlement that was refused, retried, and repeated after a kill.
  - A change of password, staff names that differ only in case, and an `ADMIN_NAME` that an engineer already has.
  - A data folder reached through a link. A data file that couldn't grow, which lost no accepted report. A folder that was replaced while in use, where writes got 503.
