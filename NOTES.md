# Notes

## Open questions for the owner

- **Should a canceled job whose window has since begun stop a cancellation that names it in `with`?** It does, with a 409 `begun`, which is what canceling it alone gets. The ticket says both that any job that has begun gets that, and that a canceled job is left so. Leaving its id out gets past it.

## Rules that must always hold

1. Overlapping failures never charge the same minute twice to one customer.
2. A failure costs nothing while a redundant partner keeps the service working.
3. Whenever a customer's service is down, it's charged, unless maintenance excuses it.
4. Maintenance is excused only inside its window, and only once the customer has had their notice. For time that an extension added, the notice runs from that extension. The rest of it counts as downtime.
5. New maintenance, including time that an extension adds, is refused if it would overspend anyone's allowance.
6. A customer is owed a credit only if their allowance is overspent, and never more than their fee.
7. The past isn't quietly rewritten: no announcement is backdated, no report is erased, and a new plan or new terms don't reach back.
8. An amendment never changes a month that an amendment with a later `from` covers.
9. Canceling one job, or several together, never adds downtime that leaves a customer over their allowance, whichever failing partners of the work left in their windows stay down.
10. No recorded end is ever lost or altered, and each new one says who sent it.
11. Nobody is paid twice. Each `credit` note brings the customer's `issued` for its month to exactly their credit at that moment, however requests repeat or overlap.
12. No note is ever changed or removed, and their numbers have no gaps or repeats.
13. Issuing a note never changes anyone's downtime or credit, or which maintenance is accepted.
14. Extending never adds a job to the schedule, moves a job's start or shortens its window.
15. A refused extension changes nothing.
16. Every report and job counts in each month that it touches, however long it lasts.
17. Waived money is never asked for again: no reclaim leaves `issued` below the credit plus the waived amount.
18. Only the admin whom `ADMIN_NAME` names at the latest start can remove an admin, and never themselves. A removed admin's sessions and password never work again.

## Other rules

- Late maintenance is unexcused for the part that the customer had too little notice of. With 48 hours promised and 47 given, the first hour counts and the rest of the window is excused.
- A partial failure takes away a percentage of a component, so ten minutes at 30% cost three minutes. Overlapping reports count as the worst of them, a redundant group is as good as its best member, and a plan is as bad as its worst group.
- A group is excused only while all its members are, so the company pays if a component fails while its partner is in excused maintenance. A failure in another group is charged during the window too.
- A credit is the customer's rate for each minute over the allowance, or part of one, up to their monthly fee.
- A month is never closed, even once it's settled. A failure that's reported or retracted late changes that month's statement and what's due, and never a note. A note records a payment, and moving the money is someone else's job.
- A month that was paid by hand, before there were notes, can't be marked as paid. It has no adjustments until it's settled, and settling it issues notes for its whole credit as it is then. Managers have to match those against what they had already paid.
- Waived money that an earlier version reclaimed isn't paid back. That note stands, and the waiver still counts, so nothing more is due back until `issued` again exceeds the credit by more than was waived.
- An open failure holds up the settling of the month that it started in and of every later one, even if no plan needs its component. With `despite_open`, it's paid for up to the month's end.
- An `expected_total` of null counts as not sent. It's compared with `payable` alone, so changes that cancel out between customers aren't noticed.
- A reason's length is counted in Unicode code points, and it's kept as it was sent.
- A due goes by the credit as a statement has it. If the clock is set back into or before a settled month, the rest of that month isn't counted until it has passed again, so its customers may show as overpaid.
- Filtering the notes or the adjustments by an unknown customer gives an empty list. A misspelled filter is ignored.
- Months and days are in UTC. Time is counted in whole seconds, and a fraction in a timestamp is dropped. Downtime isn't rounded until the credit is worked out.
- A client's clock may be a minute off. A report up to a minute ahead, or a window that starts up to a minute ago, is taken as now. So is an end that's sent later, if it's up to a minute ago and before the start. Further than that is refused.
- A monitor's report can't start more than 604,800 seconds ago, and gets no extra minute for its clock. Reports that are already saved still count, however old, until they're retracted.
- An account manager may add a customer with any past first day, and they're owed credits for those months. A customer who's entered twice is paid twice. An admin can move one's last day back to their first, and nothing shows who did that.
- Any monitor may end any open report, even an engineer's.
- A failure that's still open is charged up to now. A statement counts only the time that has passed, and its remaining seconds go below zero when the allowance is overspent.
- Maintenance is announced when the service accepts it. Telling the customers is someone else's job.
- Maintenance takes its components wholly out of service for its window, whether or not a monitor notices. An overrun counts once a monitor reports it or an engineer records the real end. After an early end, the rest of the window excuses nothing.
- The real end of maintenance is accepted whatever it costs, and can be corrected at any later date. So a correction can excuse a failure that had been charged, and an end that's sent with no time after the window charges all the time since. A job or a failure may be ended at its start, which clears its charge.
- A job that has a recorded end can't be canceled, even if the clock is set back to before its window.
- An extension leaves the time that was already booked as excused as it was. If the clock has been set back, the notice of the added time runs from the latest of the booking, this extension and those before it.
- A job doesn't show when it was extended, though that's saved. So a manager can see a charge inside a window whose `announced_at` was early enough.
- An extension is checked as a booking of just the added time, with the partners that the job has then. If it's refused, the work can still overrun, and that's charged.
- An extension whose `ends_at` is missing or malformed gets its 400 even if the job is unknown or finished.
- A change to the schedule is judged by each month's downtime so far plus all the maintenance that's booked. One that adds nothing to a customer's downtime is accepted even if they're already over.
- While a redundant partner has an open failure, a change to the schedule has to fit both if that failure ends now and if it never does. With several, it has to fit whichever of them go on. A partner is a component outside the job that shares a group with one inside it, during the window, in a plan that any customer has that month.
- A booking allows only for its own failing partners, and not for those of the month's other work. So two jobs may both be accepted in one order and not in the other.
- A refusal lists, for each month, everyone who would be overspent if the open failures all ended now. If that's nobody, it lists those who would be in the first bad case that it finds for their plan. If a plan has too many combinations to try, it lists that plan's customers who might be, and looks at no more plans that month.
- Canceling is refused if it would overspend an allowance, which happens when other work was booked inside an excused window. Cancel that work first, or name it in `with`.
- A cancellation allows for the job's own failing partners, and for those of every other job that shares a second with its window, even if they're the canceled job's own components. All of them go by the groups that plans have during the canceled window, and count for the whole of it. A window with no other work in it can be canceled while its component is down.
- Jobs that are canceled together are judged as one job that has all of their components and windows. So a component of one isn't a partner of another, but a failing partner of the work left in any of the windows counts in all of them. If no other work is left, it's accepted, unless the clock has been set back and a saved failure lies in a window.
- A job in `with` that's already canceled adds nothing to the check. Repeated ids count toward the limit of 200. A cancellation ignores other fields, and a `with` of null, but gets a 400 for a body that isn't a JSON object.
- A change to a plan or a customer isn't refused because of maintenance that's already booked.
- Booked work isn't rechecked, and nobody is told if it no longer fits. A later failure, an early end to a window that covered it, or a change to a plan or to terms can make it overspend. So can a booking or a cancellation that an earlier version accepted while partners were failing.
- A plan's first description holds for all of the past, even one that's put right a second later and no longer shown. Each later one holds from when it's sent. If the clock has been set back, it replaces whatever is dated later.
- A plan's past isn't mended if an earlier version changed it while the clock was behind. Groups that were dropped then still count for that stretch. Sending the plan again clears any of it that's still to come.
- New terms begin with a future month, and a last day can't be set in the past or moved once it has passed. An admin may do these anyway, to correct a mistake, and earlier terms stay on record. A first day can't be changed.
- A customer who's served for part of a month has that month's whole allowance, and their credit is capped by the whole fee. All money is in one currency, with two decimal places.
- Components, plans and customers are never removed. Admins are added only by the server's settings. If `ADMIN_NAME` isn't set, or names a removed admin or someone who isn't an admin, no admin can be removed until the next start.
- Once a member of staff or a monitor is removed, its notes, reports and ends show an id that no list explains. The accounts and keys that a removed admin added go on working.
- Names are 1 to 64 of a-z, 0-9, `-`, `_` and `.`, and don't begin with a dot. A request may have 64 KiB, a plan 200 groups, a group or an announcement 200 components, and a window 31 days.
- A change to the schedule may be refused though it would have fitted, if one plan has over 256 combinations of failing partners. That's more than 8 of them, or fewer if they have open reports at several percentages. Only partners in groups that could go down altogether count, which are those where each member is in the job, is a failing partner or has maintenance that month. Canceled jobs count for that, and so do groups that the plan dropped earlier in the month. A job whose own groups would stay up or be excused is accepted however many there are.
- A plan keeps every group that it has had, and each change saves them all again. So one that's changed often enough can't be changed any more. The largest plan still could be after 400 changes of all its groups.
- Other writes wait for the check on a change to the schedule, and after 10 s of CPU it's refused with a 422. With 10,000 plans that share a component that failed 2,000 times that month, it takes 2 s. The limit was reached with 300 combinations of plan and notice, that same component, and a partner with open reports at 100 percentages. Memory runs out if a month has 300 jobs of 200 components, at about 50 different notices for a booking and by 170 for the credits, which settling and the adjustments work out too.
- Canceling several jobs takes about as long as a booking for each month that their windows touch. For 10,000 customers on 100 plans, 201 jobs a week apart take 2 s. With 10,000 plans of 100 groups, jobs in seven months reached the limit on CPU, and have to be canceled a few months at a time.
- A month takes about the same time and memory whatever lies wholly in other months. README.md gives the size of company that can be paid.
- The adjustments are worked out when they're read, so a page can take as long as the credits of every settled month together. For 10,000 customers and 25 months of 2,000 failures, that's 2 s on one plan, and 9 to 11 s if nearly every customer has a plan or a notice of their own. For 60 months of 20,000 failures on 100 plans, it's 4 to 7 s. After 30 s it's a 504, and either filter makes it short. Other writes wait for a settlement, which is refused with a 422 after 10 s of CPU.
