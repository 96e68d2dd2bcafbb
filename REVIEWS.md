# Reviews

## 2027-01-07, at e3a4b78

One bug, in readmitting. No wrong range, order, step, chain or verdict was found.

### Bug: a readmitted member's stolen password can work again
**Input.** Bob's password is `stolen horse battery`, and a thief knows it.
1. An admin shuts him out with `PATCH /staff/:id` and `{"disabled": true}`, and then gets a code from `POST /staff/:id/readmit`.
2. Bob sends `POST /join` with that code and his usual password, `stolen horse battery`.
3. The thief sends `POST /login` with that password, and then `GET /cases/:case`.

**The right answer.** Step 2 is refused, so that Bob chooses another password, and the thief gets 401. Rule 9 in NOTES.md, which is one of the owner's own, says that a readmitted member's old password never works again.

**What it did.** Step 2 got 204, with no warning. The thief signed in, and read the case with 200. The same happens if Bob joins with a new password and changes back to the stolen one with `POST /password`, which gets 200. The old password did get 401 until he chose it again, and his old token stayed dead.

### For the owner to decide
Each was seen, and follows from what README.md or NOTES.md says.
- **Steps aren't the ticket's numbers, and one statement can merge them all.** This is the open question in NOTES.md. Four events on exact dates a month apart are 1, 2, 3, 4. Add an undated "Form" and "Receipt", and say that the receipt was after the form: all six are step 1, and the reply doesn't say which events are the cause. The ticket's rule gives 1, 2, 2, 3, 4, 5, which claims that the form came first of all, though nobody knows that. The two rules differed in about a third of the random chronologies below.
- **An answer that hasn't come gets a step.** Record it as README.md advises, as no earlier than today, after a letter in 2026-03. The letter is step 1 and the answer step 2, so a letter that copies the steps says that the agency answered.
- **A mistyped year can make a deadline `met`.** With the letter in 2026-03 and its answer in 2025-06, 20 business days is `met`, since an end before the start is on time.
- **A thief with an admin's password can keep a way in.** They invite a name, join as it and make it an admin. That account still reads every case after the real admin is demoted, shut out and readmitted. `GET /staff` lists it, but not who invited it.
- **A caseworker can undo a supervisor's ruling.** A supervisor accepted Bob's statement and withdrew its rival. Bob then withdrew his own, which left the event with no date and the case with no conflict to look at.
- **One caseworker can fill the server.** With 200 MB, some 28,000 long statements took about a minute, and new statements and cases then got 507. Reading, signing in, withdrawing, shutting him out and restarting still worked. Nothing deletes what he added.
- **A source can look empty.** A statement whose source is only U+2800 gets 201.

### What was tried
All of it was over HTTP, on the built server.
- **Answers:** 919 random cases, with about 23,000 changes, against a model written for this review. It compared ranges, the list's order, steps, orders, conflicts and their chains, settlements, deadlines and paging.
- **Input:** malformed periods, the years 0 and 9999, dates millions of years out, misspelled and repeated fields, odd text and names, and cursors from another list.
- **Callers:** a stranger and each role on the staff routes, repeats with one idempotency key, eight contradicting statements at once, and two admins demoting each other at once.
- **Data:** eight kills during writes lost none of 3,914 acknowledged statements. The server refused to start on a journal that was cut short, or that another server was using. A restart with `ADMIN_NAME` didn't bring back a shut-out admin.
- **Size:** 500 events and nearly 10,000 statements, in four shapes. No request took over 0.6 s by itself. With 16 people asking for such a chronology at once, the slowest took 4 s, and a small request waited up to 3 s. Replies of 4 MB and an acceptance that withdrew 1,600 statements also worked.

Not tried: that codes and sessions expire, and data from an earlier build. The project's tests have both.

## 2027-01-07, second review, at 1973da6

One new bug, in inviting. This review looked where the one above didn't. The code hasn't changed since, so that one's bug is still open.

### Bug: inviting a new hire can give them a namesake's account and role
**Input.** `bob` is a supervisor, and has added a statement.
1. He forgets his password, and an admin gets him a code from `POST /staff/:id/reset`. He hasn't used it yet.
2. Another Bob is hired, and an admin sends `POST /staff` with `{"name": "Bob"}`.
3. The new Bob sends `POST /join` with that reply's code, signs in, and accepts a set-aside statement, withdrawing the first Bob's.

**The right answer.** Step 2 gets 409 `taken`, as the same request does before step 1. README.md says that this route invites a caseworker, and that a reset is another route. A new hire whom nobody promoted shouldn't settle conflicts (rule 6 in NOTES.md), or act under a colleague's name.

**What it did.** Step 2 got 201, like any invitation. The only sign was that the reply had the first Bob's `id`, `name` and `role`. Step 3 got 200, and its decisions are recorded as `by` the first Bob's account, for good. The first Bob's code got 403 `bad_code`, and `GET /staff` lists just one Bob.

The same happens after a readmission, and 100 days after a reset whose code was never used. If the first member is a caseworker, the reply's `role` gives nothing away, and the new hire can withdraw that member's statements as their author.

### For the owner to decide
Each was seen.
- **A statement can be worded with a title that its author never saw.** Ada reads a case that has Amy's event "Phone call". Amy renames it "Denial letter", which she may, since nobody else has named it yet. Ada then dates the call. It's accepted, and reads “Denial letter” was on 2026-03-05, by Ada. README.md says that `text` keeps the titles that its author saw, but it keeps those that the events had when it arrived.
- **A title can put a false sentence in a colleague's statement.** Date an event titled `Denial” was on 2026-01-05. “Call`, and the `text` is `“Denial” was on 2026-01-05. “Call” was in 2026-03.` Its `when` is right.
- **Two members' names can look the same.** `аda` with a Cyrillic first letter is invited beside `ada`, and a statement or a decision shows only the name. It takes an admin to do it.
- **Two limits aren't in README.md or NOTES.md.** A retry with the same `idempotency-key` is done again after a day: it got the first case after 23 hours, and opened a second after 25. And a member's 21st session ends their least recently used one, before its 30 days are up.

### What was tried
Expiry was tried in tests that aren't committed, on a simulated clock. The rest was over HTTP, on the built server.
- **Earlier builds:** data written by c61f30b, 6298a7f and 2756396, with 150 random statements and up to 70 renamings of one event. All 228 reads of each were the same after the upgrade, but for the new fields. Tokens, a retry, renaming, withdrawing and adding a deadline then worked as NOTES.md says. Each old build refused to start on the newer data, and left it whole.
- **Expiry:** codes from resets and readmissions lasted a week, and a session 30 days, across kills.
- **Accounts:** inviting names that are taken, shut out or spelled another way, a code after shutting out and enabling, eight people using one code at once, other spellings of one's own id, and an `ADMIN_NAME` that a caseworker has.
- **Retries:** invitations, resets and readmissions, replies of up to 467 KB across a kill, one key from two callers, and a retry after being demoted or shut out.
- **Requests:** a deadline's misspelled or mistyped fields, ids from another case, and dismissing conflicts while paging through them.
- **Storage:** with the size of a file limited, a write got 507, and all 651 acknowledged statements survived a kill. With the data folder replaced while in use, writes got 503. A link to the folder worked. The files are private, and the log had none of the titles, sources, passwords or tokens that I looked for.
- **Size:** three more shapes of 500 events and about 9,500 statements, meant to make each round of a search change as much as it can. No request was refused. The slowest took 0.3 s by itself, and 0.8 s among 16 reads and writes at once.

Not tried: backups and restores. Ranges and verdicts weren't compared with a model again.
