# Reviews

## 2027-01-07, at e3a4b78

One bug, in readmitting. No wrong range, order, step, chain or verdict was found.

### Bug: a readmitted member's stolen password can work again
**Input.** Bob's password is `stolen horse battery`, and a thief knows it.
1. An admin shuts him out with `PATCH /staff/:id` and `{"disabled": true}`, and then gets a code from `POST /staff/:id/readmit`.
2. Bob sends `POST /join` with that code and his usual password, `stolen horse battery`.
3. The thief sends `POST /login` with that password, and then `GET /cases/:case`.

**The right answer.** Step 2 is refused, so that Bob chooses another password, and the thief gets 401. Rule 9 in NOTES.md, which is one of the owner's own, says that a readmitted member's old password never works again.

**What it did.** Step 2 got 204, with no warning. The thief signed in, and read the case with 200. The same happens if Bob joins with a new password and changes back to the stolen one with `POST /password`, which gets 200. The old password did get 401 until he chose it again, and his old token stayed dead.

### For the owner to decide
Each was seen, and follows from what README.md or NOTES.md says.
- **Steps aren't the ticket's numbers, and one statement can merge them all.** This is the open question in NOTES.md. Four events on exact dates a month apart are 1, 2, 3, 4. Add an undated "Form" and "Receipt", and say that the receipt was after the form: all six are step 1, and the reply doesn't say which events are the cause. The ticket's rule gives 1, 2, 2, 3, 4, 5, which claims that the form came first of all, though nobody knows that. The two rules differed in about a third of the random chronologies below.
- **An answer that hasn't come gets a step.** Record it as README.md advises, as no earlier than today, after a letter in 2026-03. The letter is step 1 and the answer step 2, so a letter that copies the steps says that the agency answered.
- **A mistyped year can make a deadline `met`.** With the letter in 2026-03 and its answer in 2025-06, 20 business days is `met`, since an end before the start is on time.
- **A thief with an admin's password can keep a way in.** They invite a name, join as it and make it an admin. That account still reads every case after the real admin is demoted, shut out and readmitted. `GET /staff` lists it, but not who invited it.
- **A caseworker can undo a supervisor's ruling.** A supervisor accepted Bob's statement and withdrew its rival. Bob then withdrew his own, which left the event with no date and the case with no conflict to look at.
- **One caseworker can fill the server.** With 200 MB, some 28,000 long statements took about a minute, and new statements and cases then got 507. Reading, signing in, withdrawing, shutting him out and restarting still worked. Nothing deletes what he added.
- **A source can look empty.** A statement whose source is only U+2800 gets 201.

### What was tried
All of it was over HTTP, on the built server.
- **Answers:** 919 random cases, with about 23,000 changes, against a model written for this review. It compared ranges, the list's order, steps, orders, conflicts and their chains, settlements, deadlines and paging.
- **Input:** malformed periods, the years 0 and 9999, dates millions of years out, misspelled and repeated fields, odd text and names, and cursors from another list.
- **Callers:** a stranger and each role on the staff routes, repeats with one idempotency key, eight contradicting statements at once, and two admins demoting each other at once.
- **Data:** eight kills during writes lost none of 3,914 acknowledged statements. The server refused to start on a journal that was cut short, or that another server was using. A restart with `ADMIN_NAME` didn't bring back a shut-out admin.
- **Size:** 500 events and nearly 10,000 statements, in four shapes. No request took over 0.6 s by itself. With 16 people asking for such a chronology at once, the slowest took 4 s, and a small request waited up to 3 s. Replies of 4 MB and an acceptance that withdrew 1,600 statements also worked.

Not tried: that codes and sessions expire, and data from an earlier build. The project's tests have both.
