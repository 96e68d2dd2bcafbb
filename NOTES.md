# Notes

## Open questions about the spec
None.

## Rules that must always hold
1. An event's range has every date that the accepted statements allow, and no other.
2. The accepted statements of a case never contradict each other.
3. A statement is set aside only if it can't fit, and the chain that's shown with it really does contradict it.
4. Once a statement is withdrawn, the chronology is what it would be with only the other accepted statements.
5. Two events are reported as ordered only when the opposite order is impossible. Putting them in different steps reports them as ordered.
6. Only a supervisor settles a conflict, and no statement is ever lost or reworded. Nor is the record of who said or settled what, or who renamed an event that's still in its case.
7. Nobody outside the office's current staff sees or changes a case.
8. Nobody but a supervisor renames an event that someone else's statement or deadline names.
9. A readmitted member's old passwords, sessions and codes never work again, not even for a moment. They can't choose a password that they had before their latest readmission, and no password is saved with less protection than the one that signs them in. README.md gives the limit for passwords from an earlier version.
10. Everything that's already saved opens and reads as before.
11. A deadline is `met` or `missed` exactly when the accepted statements leave no other possibility.
12. A deadline isn't evidence: it never changes a range, an order, or whether a statement fits.
13. No deadline is ever lost or reworded, nor is the record of who added or withdrew it.
14. Steps start at 1, and going down the list they never fall or skip a number.
15. Steps come only from the statements that are accepted now. An event has one exactly when such a statement names it, at either end.
16. An event starts the next step exactly when every numbered event above it is `before` it, and `before` every numbered event below it.
17. An invitation never changes or opens an existing member's account. It makes a new caseworker, or changes nothing.
18. Only a supervisor undoes a supervisor's acceptance, even one that displaced nothing or that an earlier version saved.

## Other rules
- A server belongs to one office, and all of its current staff see every case. Nobody can sign up without an invitation.
- A case has at most 500 events, 10,000 statements and 200 deadlines, counting those that were withdrawn or dismissed. Past that, a write gets 409.
- There's no quota, and nothing that's said is deleted, so one caseworker can use up a case's statements or deadlines for good, or fill the server's memory. Writes then get 507, even withdrawals, until the server is given more. Joining or changing a password gets 503 meanwhile, since a password that can't be recorded couldn't be barred.
- An event can be renamed 50 times, and only a supervisor makes the last 10 of those. Past that, a rename gets 409. Giving it the title that it has doesn't count, and gets 200 even if someone else's statement or deadline names it. The 403 for such an event comes before the 409.
- An event's range comes from every statement about it, under any title.
- A supervisor's acceptance doesn't make an event shared. If only its author's statements and deadlines name it, they can still rename it.
- A title has at most 200 characters, and a source or a reason 1,000. A request with one that shows nothing gets 400, even a rename to the title that the event already has.
- Of two statements that disagree, the one that arrived first is accepted.
- A statement that was set aside waits for a supervisor, even once it fits. The list of conflicts says that it now fits.
- A statement that's impossible by itself, or that times an event from itself, gets 400 and isn't kept.
- Accepting a statement withdraws every one that the supervisor lists, even one that wasn't in its way.
- A withdrawal gets 403 `ruled_on` only if nothing else refuses it, so `not_yours` and `wrong_status` come first. It goes by the caller's present role, even if they made the ruling.
- Withdrawing and dismissing are final. To bring a statement or a deadline back, add it again.
- A statement may contradict several chains, and one is shown at a time. Its `contradicted` keeps the ids of the chain that it was first set aside for.
- "On or before" isn't an order. Dates are whole days, and two events that may share a day could have happened in either order on it.
- The chronology lists events by earliest date and then by latest, with no earliest first and no latest last. An event is never listed above one that has to precede it, but its place doesn't claim an order.
- Today's date limits nothing, so an event may be in the future, and a deadline isn't missed just because its due date has passed.
- A deadline shows its holidays as they were sent, with their order and repeats, and as `[]` if they were left out. One on a weekend changes nothing, and isn't moved to a weekday.
- A deadline shows its events by their ids, so it goes on naming them under any title.
- A deadline's `because` is enough to give its verdict, but may have statements to spare.
- If gaps add up to a date outside the years 0 to 9999, it's written with a sign and at least six digits, as in +012026-03-14.
- An event can't be deleted once any statement or deadline names it, even a withdrawn one. Deleting one deletes its renamings too. Cases and accounts are never deleted.
- A page has 50 items unless `limit` asks for 1 to 100. A page of conflicts or deadlines has at most 20. A page ends early if its items are large, so only a null `next` means that a list has ended.
- Admins are trusted with everyone's account, and there's no mail. An admin can use a reset's code themselves, even another admin's by demoting them first. An account that they invited and joined themselves still works once they've left, so check `GET /staff` then.
- An admin is also a supervisor, and can't change their own role, disable themselves or reset or readmit anyone who's an admin at the time.
- The code from an invitation, a reset or a readmission works once, within a week. The admin who holds it could use it themselves, so it gets 403 while they're disabled or no longer an admin. So does a code from a build that didn't record its holder. Another admin's reset gives a new one.
- Readmitting a former admin ends for good the codes that they were given for other people, since a thief may have them. Those people need a reset. After plain enabling or promoting, with no readmission, an admin's codes work again.
- Shutting someone out ends their sessions and any code for their account. While they're shut out, a reset gets 409, which points to readmitting.
- A password has at least 8 characters, and can't be a common one. A session lasts 30 days.
