# Casework Chronology Builder

This is an HTTP service where a legislator's staff piece together what happened in a constituent's case, and when. They add events and sourced statements, such as "sometime in March" or "at least ten days after the first letter". The service combines them into an earliest and a latest date for each event, and numbers the events as steps. A statement that can't fit is set aside with the chain of statements that it contradicts, for a supervisor to settle. A deadline between two events is shown as met, missed or unknown.

A server belongs to one office, and all of its current staff see every case. Each member of staff is a caseworker, a supervisor or an admin, and each of those roles may do all that the one before it may.

Start with [the example](#an-example), and then read the part [for caseworkers](#for-caseworkers), [for supervisors](#for-supervisors) or [for admins](#for-admins). The last two parts say [what's proved](#whats-proved) and [what's only tested](#whats-only-tested). NOTES.md has the finer rules, and AGENTS.md is for programmers.

## An example

Build the server, and start it with a first account:

    stet build
    ADMIN_NAME=ada ADMIN_PASSWORD='a long password' tmp/main

In another shell, sign in, open a case and add two events:

    api() { route=$1; shift; curl -s "127.0.0.1:8080$route" -H "Authorization: Bearer $token" "$@"; }
    field() { python3 -c "import json, sys; print(json.load(sys.stdin)['$1'])"; }
    token=$(curl -s 127.0.0.1:8080/login --json '{"name": "ada", "password": "a long password"}' | field token)

    case=/cases/$(api /cases --json '{"title": "Delayed passport"}' | field id)
    letter=$(api $case/events --json '{"title": "First letter"}' | field id)
    call=$(api $case/events --json '{"title": "Call to the agency"}' | field id)

Now say what's known about them, and read the chronology:

    say() { api $case/statements --json '{"event": "'$1'", "when": '"$2"', "source": "'"$3"'"}' | field status; }

    say $letter '{"type": "during", "period": "2026-03"}' 'The constituent, by phone'
    say $call '{"type": "after", "event": "'$letter'", "min_days": 10}' 'Her second letter'
    say $call '{"type": "between", "latest": "2026-03-25"}' 'The agency, by email'
    api $case              # step 1 is the letter, March 1 to 15, and step 2 the call, March 11 to 25

A statement that contradicts the others is set aside, and narrows nothing:

    say $call '{"type": "during", "period": "2026-03-05"}' 'The call log'    # set_aside
    api $case/conflicts    # that statement, and the two that it contradicts

Today's date limits nothing, so a deadline isn't missed just because its due date has passed. To record an answer that hasn't come, say that it's no earlier than today:

    answer=$(api $case/events --json '{"title": "The answer"}' | field id)
    deadline=$case/deadlines/$(api $case/deadlines --json '{"title": "Answer the letter",
      "source": "The agency handbook", "start": "'$letter'", "end": "'$answer'",
      "days": 20, "count": "business", "holidays": ["2026-04-03"]}' | field id)
    api $deadline | field verdict    # unknown

    say $answer '{"type": "between", "earliest": "'$(date +%F)'"}' 'Nothing yet, says the constituent'
    api $deadline | field verdict    # missed

**That gives the answer a step, though it hasn't come.** A step gives only an order. If you copy the steps into a letter, leave out any event that's still awaited, or the letter will say that the agency answered.

## For caseworkers

### Your account

An admin gives you a code, and you join with it to choose your password. Every route but `/login`, `/join` and `/healthz` then needs your token, in the header `Authorization: Bearer …`.

| Route | Body | What it does |
|-|-|-|
| `POST /join` | `code`, `password` | Sets your password. The code works once, within a week. |
| `POST /login` | `name`, `password` | Starts a session, and returns its `token`. |
| `POST /logout` | | Ends the session. |
| `POST /password` | `old_password`, `password` | Changes your password. It ends all your sessions, and returns a new `token`. |
| `GET /staff` | | Lists the staff. |

A password has at least 8 characters, and can't be a common one. A session lasts 30 days. You can have 20 at once, and your 21st ends the one that you used least recently. If you forget your password or it's stolen, ask an admin for a new code.

### Requests

Bodies are JSON. In these tables, a field with a `?` may be left out.

A list of cases, statements, conflicts or deadlines comes in pages. It takes `?limit=`, and returns `next`, which you pass as `?from=` to get the next page.

A write may have an `idempotency-key` header, so that a retry isn't done twice. A key lasts a day, so a later retry is done again. Each member's keys are their own, and using one for a different request gets 409 `key_reused`.

A title has at most 200 characters, and a source or a reason has at most 1,000. A new one needs at least one character that isn't white space, a control character or one that Unicode calls default ignorable, such as U+200B. Otherwise it gets 400. That's the limit of the check: other text that looks empty, such as the Braille blank U+2800, is accepted. Text that passes is kept exactly as it was sent, and text that was saved before this check reads as it always did.

### Cases and events

| Route | Body | What it does |
|-|-|-|
| `POST /cases` | `title` | Opens a case. |
| `GET /cases` | | Lists the cases, newest first. |
| `GET /cases/:case` | | Shows the chronology, and the number of conflicts. Each event has its `step`, and its `earliest` and `latest` dates, which are null if there's no limit. |
| `POST /cases/:case/events` | `title` | Adds an event. |
| `GET /cases/:case/events/:id` | | Shows its range, the statements behind each end, and its `renamings`. |
| `PATCH /cases/:case/events/:id` | `title` | Renames it. |
| `DELETE /cases/:case/events/:id` | | Deletes it, unless a statement or a deadline names it. |
| `GET /cases/:case/order?first=&second=` | | Says whether the first event is `before`, `after`, on the `same_day` or `unordered`. It also shows the days from the first to the second, and the statements behind those. |

Only its author or a supervisor renames or deletes an event. Once someone else's statement or deadline names it, only a supervisor renames it, and its author gets 403 `shared_event`. An event can be renamed 50 times, and only a supervisor makes the last 10 of those.

A case holds at most 500 events, 10,000 statements and 200 deadlines.

### Statements

| Route | Body | What it does |
|-|-|-|
| `POST /cases/:case/statements` | `event`, `when`, `source` | Adds a statement. It gets 201, with a `status` of `accepted` or `set_aside`. |
| `GET /cases/:case/statements`, `…/:id` | | Shows every statement, or one, with its author and the decisions about it. |
| `POST …/statements/:id/withdraw` | `reason` | Withdraws it for good. |
| `GET /cases/:case/conflicts` | | Lists the statements that are set aside. Each has the `chain` that it contradicts now, or else it `fits_now`. |

A statement's `when` has a `type`. A period is `"2026"`, `"2026-03"` or `"2026-03-14"`, and every limit includes its ends.

| `type` | Other fields | The event was |
|-|-|-|
| `during` | `period` | In that year or month, or on that day |
| `between` | `earliest`, `latest` or both | From the start of one period to the end of the other |
| `after`, `before` | `event`, `min_days` (1 if it's left out), `max_days`? | That many days after or before another event. For the same day, both are 0 |
| `within` | `event`, `days` | At most that many days to either side of another event |

Only its author or a supervisor withdraws a statement. Once a supervisor has accepted it, only a supervisor does, and its author gets 403 `ruled_on`.

A statement's `text` has the titles that its events had when it arrived, and renaming them never changes it. Those may not be the titles that you read, since a request can't show what you saw, and someone may have just renamed an event. **So read the `text` in the reply,** and withdraw a statement that came out wrong.

### Steps

A `step` gives only an order: the event is on a later day than every event with a lower number. It doesn't say that the event has happened, since no statement says that. The order holds even if their ranges overlap, or neither has a date. "On or before" isn't enough, since two events on one day could have happened in either order. Steps start at 1, and a new one starts wherever every numbered event above is `before` every one from there down. An event that no accepted statement names has a null `step`, and is passed over.

Sharing a step says nothing about two events' order, or that they were close in time, so give a step's events in no particular order. Some of them may have a known order, which `/order` shows. A letter sometime in March, a call on March 5 and a visit on March 10 are all one step, since the letter could have come before, between or after the others. To split a step, narrow its vague events.

### Deadlines

| Route | Body | What it does |
|-|-|-|
| `POST /cases/:case/deadlines` | `title`, `source`, `start`, `end`, `days`, `count`, `holidays`? | Adds a deadline from one event to another. |
| `GET /cases/:case/deadlines`, `…/:id` | | Shows every deadline, oldest first, or one. Each has its author, its `status` (`standing` or `withdrawn`), its `decisions` and its findings. |
| `POST …/deadlines/:id/withdraw` | `reason` | Withdraws it for good, if you're its author or a supervisor. It stays listed, with null findings and an empty `because`. |

A deadline allows 1 to 3,650 `days`, and the start's own day never counts. A business day is Monday to Friday, unless it's one of that deadline's `holidays`, which are up to 100 exact dates. An end on or before the due date is on time, even before the start.

| `count` | It's due |
|-|-|
| `calendar` | That many days after the start. It can't have holidays |
| `rolled` | The same, moved on to the next business day if it isn't one |
| `business` | That many business days after the start |

Its findings come from the statements that are accepted now. A date or a number with no limit is null.

| Finding | What it is |
|-|-|
| `verdict` | `met` if the end is on time on every pair of days that they allow for the two events, `missed` if it's late on every pair, and otherwise `unknown` |
| `due_earliest`, `due_latest` | The first and last possible due dates |
| `min_days_late`, `max_days_late` | The fewest and most calendar days from the due date to the end. Early is negative |
| `because` | For `met` or `missed`, accepted statements that give that verdict by themselves |

## For supervisors

A statement that's set aside waits for you to settle it, even once it fits.

| Route | Body | What it does |
|-|-|-|
| `POST …/statements/:id/accept` | `reason`, `withdraw`? | Accepts it, and withdraws every statement whose id you list, even one that wasn't in its way. If it still can't fit, nothing changes, and the 409 has the next `chain`. |
| `POST …/statements/:id/dismiss` | `reason` | Rejects it for good. |

## For admins

### Running the server

The server listens on 127.0.0.1:8080, and saves its data in data/. The settings `HOST`, `PORT` and `DATA` change those.

`ADMIN_NAME` and `ADMIN_PASSWORD` add the first admin, and aren't needed after that. They never change the password of an account that exists. So if the only admin's password is lost, start the server with a new name to add another admin.

On a case of the largest size, in a shape that's slow to search (slow/largest.sh), a page of deadlines took about 1.1 s, a page of conflicts about 0.5 s, the chronology about 0.4 s and every other request up to about 0.3 s. Writes take turns, and searches share the cores: with 16 people asking for such a page of conflicts at once, the slowest took 12 s. With 200 barred passwords, joining or changing a password took 2 to 4 s.

### Managing the staff

Nobody can sign up without an invitation. The server sends no mail, so you hand each `code` over yourself.

| Route | Body | What it does |
|-|-|-|
| `POST /staff` | `name` | Invites a new caseworker, and returns a `code`. It's 409 `taken` if any member has that name, in upper or lower case, even one who hasn't joined. |
| `PATCH /staff/:id` | `role`?, `disabled`? | Makes someone a `caseworker`, a `supervisor` or an `admin`, or shuts them out. Enabling them this way keeps their password, as for someone who's back from leave. |
| `POST /staff/:id/reset` | | Ends their password and their code, and returns a new `code`. Use it when either is forgotten or lost. |
| `POST /staff/:id/readmit` | | Enables someone who's shut out and resets them, as one change, and returns a `code`. They keep their role. It's 409 `not_shut_out` if they aren't shut out. |

Resetting or readmitting an admin gets 403 `outranked`, whether or not they're shut out, so demote them first.

### A stolen password

Shut the member out, and then readmit them. A readmission bars every password that the member has had, including any that a thief chose. From then on, `/join` and `/password` refuse those with 400 `bad_password`, and the code or the session still works. A plain reset bars nothing. For this, each password is kept as an Argon2 hash with a salt of its own, as the present one is.

There are two limits:
- A password that was chosen on a version before this check isn't on record, so it isn't barred unless `/password` has since replaced it. **After upgrading, have everyone change their password once,** even to the same one. Until a member has, tell them not to reuse theirs if you readmit them.
- Once a member has had 200 passwords, counting repeats, `/password` gets 409 `too_many_passwords`, and each new one takes a reset. Otherwise a thief could add so many that checking them all would take too long.

## What's proved

The proofs cover calls that return, and take the server library's word for how it stores rows and signs people in.

### The chronology

These are proved against a case's stored statements, for any number of events and statements (src/chronology.stet). They cover the working out, and not the request or the reply. What each `when` means is in `Timing.is_true_of`, and src/story.stet has the other terms that the claims use.
- A range has every day that the accepted statements allow, and no other. So do the days between two events. Every event of the case is listed.
- No other statement counts. Once one is withdrawn, every range and order is just what the other accepted statements give.
- One event is before another exactly when the accepted statements force it onto an earlier day. The same goes for after, and for the same day.
- An event is before every event that has a higher step. It has a step exactly when an accepted statement names it.
- Steps start at 1, and never fall or skip a number. An event starts a new step exactly when every numbered event above it is before it, and before every numbered event below it.
- The statements that are shown for an earliest or a latest date are all accepted, and are enough to set that date.
- A statement fits exactly when it and all the accepted ones can be true together. Otherwise its chain has only accepted statements, and really does contradict it.
- Any year, month or day can be given as a period, and any day in the years 0 to 9999 is written as the right date.

### A deadline's findings

These are proved in the same terms, for any days, count and holidays (`judge` in src/lateness.stet). They too cover just the working out. What each `count` means is in `Term.due`.
- A deadline is `met` exactly when the accepted statements force the end to be on time, and `missed` exactly when they force it to be late.
- The first and last due dates, and the fewest and most days late, are exact: each is possible, and nothing beyond them is. One is null only if the statements set no limit on it within five million years.
- `because` has only accepted statements, and they give that verdict by themselves. For `unknown` it's empty.
- Deadlines aren't evidence: the same statements give the same ranges and orders, and the same new ones fit, whatever deadlines there are.

### Every change to the data

These are proved of every route that saves, and checked on every change as well (`State.rules` in src/state.stet). They're about each change, so rows from before a rule was added weren't checked against it. Where one says "only its author" or "only a supervisor", what's proved is that no route gets around the check in src/access.stet.
- A statement is accepted only if the accepted ones can then all be true. A new one is set aside only for a chain of accepted statements that contradicts it, and can't start in any other status.
- Only a supervisor accepts or dismisses a statement that was set aside, and only its author or a supervisor withdraws one. Only a supervisor withdraws one that a supervisor accepted, however long ago. Withdrawing and dismissing are final.
- No statement is removed, or has its event, `when`, source or author changed. Its events are in its case, and stay there.
- Only its author or a supervisor renames or deletes an event. Only a supervisor renames one that someone else's statement or deadline names, in any status and at either end.
- An event is renamed at most 50 times, and keeps its earlier titles. A statement keeps the titles that its events had when it was added.
- No deadline is removed, or has its title, source, events, days, count, holidays or author changed. It names two different events of its case, which stay there. Only its author or a supervisor withdraws it, and that record is never altered.
- Each new title, source and reason passes the check that it has a character that shows.
- Each change of a statement's status adds one decision. Its earlier decisions, and the chain that it was first set aside for, are never altered.
- Each new case, event, statement, deadline, decision and renaming has the name of the member who made it, and the time. No case is removed.
- No password is dropped from a member's history, and none that's barred is unbarred.

The limits of 500 events, 10,000 statements and 200 deadlines are **checked on every change**, and not proved.

### Signing in

- Every route but `/login`, `/join` and `/healthz` needs a sign-in.
- A code works only while the admin on record as having asked for it is still an admin, and isn't shut out.

## What's only tested

Everything else is only tested, much of it by comparing the whole server with a plain model.

**Requests and replies**
- A valid request is carried out, and a search always gives an answer.
- Each route asks the right question, and puts the answer in the right field.
- What's saved is what was sent: a statement's events and `when`, a deadline's events, days, count and holidays, and each title, source and reason.
- The check on text counts the right characters as showing. That's tested for every character.

**Cases**
- The chronology lists its events in the right order, and writes dates outside the years 0 to 9999 correctly.
- A chain has no statement to spare.
- Withdrawing or settling a statement changes no others but those that the supervisor lists. So it's only tested that a statement stays aside when the one in its way is withdrawn.
- A statement's `text` uses the titles that it keeps.
- An event's last 10 renamings are kept for supervisors.
- A deadline's routes leave the statements alone.
- A deadline's `because` has each statement once, and only those from the chains behind its events' ranges and the days between them.

**Accounts**
- The checks for "its author" and "a supervisor" let in just those people.
- Passwords, sessions, shutting someone out and readmitting them work as this page says.
- Each password is recorded, barred at a readmission and refused afterward.
- An invitation leaves every existing account alone.
- A code works once and expires, and the right admin is recorded and looked up as its holder.

**The server**
- Requests that arrive together keep the same rules, a retry with an idempotency key isn't done twice, and an acknowledged write survives a crash.
- Data from an earlier build opens and reads as before (test/unseen_text.py and test/old_rulings.py).

`stet test` notes that the access test couldn't try one case of `when`. It's `between`, which that test only sends with neither end, so a plain test covers it.
