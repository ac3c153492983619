# Notes

## Rules that must always hold

1. Overlapping failures never charge the same minute twice to one customer.
2. A failure costs nothing while a redundant partner keeps the service working.
3. Whenever a customer's service is down, it's charged, unless maintenance excuses it.
4. Maintenance is excused only inside its window, and only once the customer has had their notice. For time that an extension added, the notice runs from that extension. The rest of it counts as downtime.
5. New maintenance, including time that an extension adds, is refused if it would overspend anyone's allowance.
6. A customer is owed a credit only if their allowance is overspent, and never more than their fee.
7. The past isn't quietly rewritten: no announcement is backdated, no report is erased, and a new plan or new terms don't reach back.
8. An amendment never changes a month that an amendment with a later `from` covers.
9. Canceling one job, or several together, never adds downtime that leaves a customer over their allowance, whichever failing partners of the work left in their windows stay down.
10. No recorded end is ever lost or altered, and each new one says who sent it.
11. Nobody is paid twice. Each `credit` note brings the customer's `issued` for its month to exactly their credit at that moment, however requests repeat or overlap.
12. No note is ever changed or removed, and their numbers have no gaps or repeats.
13. Issuing a note never changes anyone's downtime or credit, or which maintenance is accepted.
14. Extending never adds a job to the schedule, moves a job's start or shortens its window.
15. A refused extension changes nothing.
16. Every report and job counts in each month that it touches, however long it lasts.
17. Waived money is never asked for again: no reclaim leaves `issued` below the credit plus the waived amount.
18. Only the admin whom `ADMIN_NAME` names at the latest start can remove an admin, and never themselves. A removed admin's sessions and password never work again.

## What's charged

- A partial failure takes away a percentage of a component, so ten minutes at 30% cost three minutes. Overlapping reports count as the worst of them, a redundant group is as good as its best member, and a plan is as bad as its worst group.
- Maintenance takes its components wholly out of service for its window, whether or not a monitor notices. An overrun counts once a monitor reports it or an engineer records the real end. After an early end, the rest of the window excuses nothing.
- Late maintenance is unexcused for the part that the customer had too little notice of. With 48 hours promised and 47 given, the first hour counts and the rest of the window is excused. It's announced when the service accepts it, and telling the customers is someone else's job.
- An extension leaves the time that was already booked as excused as it was. A job doesn't show when it was extended, so a manager can see a charge inside a window whose `announced_at` was early enough.
- A group is excused only while all its members are, so the company pays if a component fails while its partner is in excused maintenance. A failure in another group is charged during the window too.
- A statement counts only the time that has passed, so an open failure is charged up to now. Its remaining seconds go below zero when the allowance is overspent.

## Reports and ends

- A monitor's limit of 7 days gets no extra minute for its clock. A report that's saved counts, however old, until it's retracted.
- Any monitor may end any open report, even an engineer's. A retracted report stays retracted by whoever did that first, and can still be ended.
- A job's real end is accepted whatever it costs, and can be corrected at any later date. So a correction can excuse a failure that had been charged, and an end that's sent with no time after the window charges all the time since.
- A job or a failure may be ended at its start, which clears its charge.

## Changes to the schedule

- A booking, an extension or a cancellation is judged by each month's downtime so far plus all the maintenance that's booked. One that adds nothing to a customer's downtime is accepted even if they're already over.
- An extension is checked as a booking of just the added time. If it's refused, the work can still overrun, and that's charged. A missing or malformed `ends_at` gets its 400 even if the job is unknown or finished.
- A cancellation can overspend when other work was booked inside an excused window. Cancel that work first, or name it in `with`. If no other work is left in the windows, it's accepted whatever is failing.
- Jobs that are canceled together are judged as one job that has all of their components and windows. One that's already canceled adds nothing to the check, but gets `begun` once its window has begun, in `with` as it does alone. Repeated ids count toward the limit of 200.
- A cancellation ignores other fields, and a `with` of null, but gets a 400 for a body that isn't a JSON object.
- Booked work isn't rechecked, and nobody is told if it no longer fits. It can come to overspend by a later failure, an early end to a window that covered it, or a change to a plan or a customer, and none of those is refused on its account. Work that an earlier version booked or canceled while partners were failing may never have fitted.

## Failing partners

- A job's partner is a component outside the job that shares a group with one inside it, during the window, in a plan that any customer has that month. A change to the schedule has to fit whichever of the partners' open failures end now and whichever never do. Every other open failure is taken to end now.
- A booking or an extension allows only for its own job's partners, so two jobs may both be accepted in one order and not in the other. A cancellation also allows for those of every other job that shares a second with its windows, even if they're its own components. Those go by the groups that plans have during the canceled windows, and count for all of those windows.
- A change that would have fitted may be refused if one plan has over 256 combinations of failing partners. That's more than 8 of them, or fewer if they have open reports at several percentages. Only partners in groups that could go down altogether count, which are those where each member is in the job, is a failing partner or has maintenance that month. Canceled jobs count for that, and so do groups that the plan dropped earlier in the month. A job whose own groups would stay up or be excused is accepted however many there are.
- A refusal lists, for each month, everyone who would be overspent if the open failures all ended now. If that's nobody, it lists those who would be in the first bad case that it finds for their plan. If a plan has too many combinations, it lists that plan's customers who might be, and looks at no more plans that month.

## Credits and payments

- A credit is the customer's rate for each minute over the allowance, or part of one, up to their monthly fee. Downtime isn't rounded before that. All money is in one currency, with two decimal places.
- A customer who's served for part of a month has that month's whole allowance, and their credit is capped by the whole fee.
- A month is never closed, even once it's settled. A late report, a retraction, a corrected end or an admin's change to the customer changes its statement and what's due, and never a note. A note records a payment, and moving the money is someone else's job.
- An open failure holds up a settlement even if no plan needs its component. With `despite_open`, it's paid for up to the month's end.
- An `expected_total` is compared with `payable` alone, so changes that cancel out between customers aren't noticed. A null counts as not sent.
- Waived money that an earlier version reclaimed isn't paid back. That note stands, and the waiver still counts, so nothing more is due back until `issued` again exceeds the credit by more than was waived.

## Plans, customers and staff

- A plan's first description holds for all of the past, even one that's put right a second later and no longer shown. Each later one holds from when it's sent.
- An account manager may add a customer with any past first day, and they're owed credits for those months. A first day can't be changed.
- New terms begin with a future month, and a last day can't be set in the past or moved once it has passed. An admin may do these anyway, to correct a mistake, and earlier terms stay on record.
- Components, plans and customers are never removed, so a customer who's entered twice is paid twice. An admin can move one's last day back to their first, and nothing shows who did that.
- Admins are added only by the server's settings. If `ADMIN_NAME` isn't set, or names a removed admin or someone who isn't an admin, no admin can be removed until the next start.
- Once a member of staff or a monitor is removed, its notes, reports and ends show an id that no list explains.

## Requests

- Months and days are in UTC. Time is counted in whole seconds, and a fraction in a timestamp is dropped.
- A client's clock may be a minute off. A report up to a minute ahead, or a window that starts up to a minute ago, is taken as now. So is an end that's sent later, if it's up to a minute ago and before the start. Further than that is refused.
- Names are 1 to 64 of a-z, 0-9, `-`, `_` and `.`, and don't begin with a dot. A request may have 64 KiB, a plan 200 groups, a group or an announcement 200 components, and a window 31 days.
- A reason's length is counted in Unicode code points, and it's kept as it was sent.
- Filtering the notes or the adjustments by an unknown customer gives an empty list. An empty or misspelled filter is ignored, and a `from` that isn't a page's `next` gets the first page.

## If the server's clock is set back

- A due goes by the credit as a statement has it. So a settled month's customers may show as overpaid until the rest of that month has passed again.
- An extension's notice runs from the latest of the booking, that extension and those before it.
- A job that has a recorded end still can't be canceled. A cancellation that leaves no other work may be refused if a saved failure lies in one of its windows.
- A plan's new description replaces whatever is dated later. If an earlier version changed the plan while the clock was behind, the groups that it dropped still count for that stretch. Sending the plan again clears only the part that's still to come.
