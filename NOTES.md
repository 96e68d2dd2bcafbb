# Notes

## Rules that must always hold
1. An event's range has every date that the accepted statements allow, and no other. So once a statement is withdrawn, the chronology is what it would be with only the other accepted statements.
2. The accepted statements of a case never contradict each other. A statement is set aside only if it can't fit, and the chain that's shown with it really does contradict it.
3. Two events are reported as ordered only when the opposite order is impossible, and putting them in different steps reports them as ordered. An event has a step exactly when a statement that's accepted now names it, at either end. Going down the list, steps start at 1 and never fall or skip a number. An event starts the next one exactly when every numbered event above it is `before` it, and `before` every numbered event below it.
4. A deadline is `met` or `missed` exactly when the accepted statements leave no other possibility. It isn't evidence: it never changes a range, an order, or whether a statement fits.
5. Only a supervisor settles a conflict or undoes a supervisor's acceptance, even one that displaced nothing or that an earlier version saved. No statement or deadline is ever lost or reworded. Nor is the record of who added, settled or withdrew it, or of who renamed an event that's still in its case.
6. Nobody but a supervisor renames an event that someone else's statement or deadline names.
7. Nobody outside the office's current staff sees or changes a case.
8. An invitation never changes or opens an existing member's account. It makes a new caseworker, or changes nothing.
9. A readmitted member's old passwords, sessions and codes never work again, not even for a moment. They can't choose a password that they had before their latest readmission, and no password is saved with less protection than the one that signs them in. README.md gives the limit for passwords from an earlier version.
10. Everything that's already saved opens and reads as before.

## Other rules

### Cases and events
- A case's limits on events, statements and deadlines count those that were withdrawn or dismissed. Past a limit, a write gets 409.
- There's no quota, and nothing that's said is deleted, so one caseworker can use up a case's statements or deadlines for good, or fill the server's memory. Writes then get 507, even withdrawals, until the server is given more. Joining or changing a password gets 503 meanwhile, since a password that can't be recorded couldn't be barred.
- Past an event's limit on renamings, a rename gets 409. Giving it the title that it has doesn't count, and gets 200 even if someone else's statement or deadline names it. The 403 for such an event comes before the 409.
- An author can rename an event that only their own statements and deadlines name, even if a supervisor accepted one of those statements.
- Even a withdrawn statement or deadline keeps the events that it names from being deleted. Deleting an event deletes its renamings too.
- The chronology lists events by earliest date and then by latest, with no earliest first and no latest last. An event is never listed above one that has to precede it, but its place doesn't claim an order.
- If gaps add up to a date outside the years 0 to 9999, it's written with a sign and at least six digits, as in +012026-03-14.

### Statements
- Of two statements that disagree, the one that arrived first is accepted.
- A statement that's impossible by itself, or that times an event from itself, gets 400 and isn't kept.
- A statement may contradict several chains, and one is shown at a time. Its `contradicted` keeps the ids of the chain that it was first set aside for.
- A withdrawal gets 403 `ruled_on` only if nothing else refuses it, so `not_yours` and `wrong_status` come first. It goes by the caller's present role, even if they made the ruling.
- To bring back a statement or a deadline that was withdrawn or dismissed, add it again.

### Deadlines
- A deadline shows its events by their ids. It shows its holidays as they were sent, with their order and repeats, and as `[]` if they were left out. One on a weekend changes nothing, and isn't moved to a weekday.
- A deadline's `because` may have statements to spare.

### Text and pages
- A rename to a title that shows nothing gets 400, even if it's the title that the event already has.
- A page has 50 items unless `limit` asks for 1 to 100. A page of conflicts or deadlines has 20 unless it asks for 1 to 20. Any other `limit` gets 400. A page ends early if its items are large, so only a null `next` means that a list has ended.

### Accounts
- Admins are trusted with everyone's account. An admin can use a reset's code themselves, even another admin's by demoting them first. An account that they invited and joined themselves still works once they've left, so check `GET /staff` then.
- An admin can't change their own role or disable themselves. Accounts are never deleted.
- The admin who holds the code from an invitation, a reset or a readmission could use it themselves, so it gets 403 while they're disabled or no longer an admin, and works again if they're enabled or promoted. A code from a build that didn't record its holder always gets 403. Another admin's reset gives a new one.
- Readmitting a former admin ends for good the codes that they were given for other people, since a thief may have them. Those people need a reset.
- Shutting someone out ends their sessions and any code for their account. While they're shut out, a reset gets 409, which points to readmitting.
