# Notes

## Open questions for the owner

SPEC.md leaves these open. Each has the answer that the service gives today.

- **How much of late maintenance is unexcused?** The part that the customer had too little notice of. With 48 hours promised and 47 given, the first hour counts and the rest of the window is excused. A stricter reading would count all of it.
- **What is a partial failure?** One that takes away a percentage of a component. Ten minutes at 30% cost three minutes. Overlapping reports count as the worst of them, a redundant group is as good as its best member, and a plan is as bad as its worst group.
- **Who pays when a component fails while its partner is in excused maintenance?** The company, since the customer was never told of an outage. A group is excused only while all its members are. A failure in another group is charged during the window too.
- **How large is a credit?** The customer's rate for each minute over the allowance, or part of one, up to their monthly fee.
- **Is a month ever closed?** No. A failure that's reported or retracted late changes that month's statement. The service says what's owed, and doesn't record what was paid.

## Rules that must always hold

1. Overlapping failures never charge the same minute twice to one customer.
2. A failure costs nothing while a redundant partner keeps the service working.
3. Whenever a customer's service is down, it's charged, unless maintenance excuses it.
4. Maintenance is excused only inside its window, and only once the customer has had their notice. The rest of it counts as downtime.
5. New maintenance is refused if it would overspend anyone's allowance.
6. A customer is owed a credit only if their allowance is overspent, and never more than their fee.
7. The past isn't quietly rewritten: no announcement is backdated, no report is erased, and a new plan or new terms don't reach back.
