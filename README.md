# Casework Chronology Builder

An HTTP service where a legislator's staff piece together what happened, and when. They add events and sourced statements, such as "sometime in March" or "at least ten days after the first letter". The service combines them into an earliest and a latest date for each event. A statement that can't fit is set aside with the chain of statements that it contradicts, for a supervisor to settle.

## Running it

    stet build
    ADMIN_NAME=ada ADMIN_PASSWORD='a long password' tmp/main

It listens on 127.0.0.1:8080 and saves its data in data/. `HOST`, `PORT` and `DATA` change those. The `ADMIN_` settings add the first account, and aren't needed after that. Then, in another shell:

    api() { route=$1; shift; curl -s "127.0.0.1:8080$route" -H "Authorization: Bearer $token" "$@"; }
    field() { python3 -c "import json, sys; print(json.load(sys.stdin)['$1'])"; }
    token=$(curl -s 127.0.0.1:8080/login --json '{"name": "ada", "password": "a long password"}' | field token)

    case=/cases/$(api /cases --json '{"title": "Delayed passport"}' | field id)
    letter=$(api $case/events --json '{"title": "First letter"}' | field id)
    call=$(api $case/events --json '{"title": "Call to the agency"}' | field id)
    say() { api $case/statements --json '{"event": "'$1'", "when": '"$2"', "source": "'"$3"'"}' | field status; }

    say $letter '{"type": "during", "period": "2026-03"}' 'The constituent, by phone'
    say $call '{"type": "after", "event": "'$letter'", "min_days": 10}' 'Her second letter'
    say $call '{"type": "between", "latest": "2026-03-25"}' 'The agency, by email'
    api $case              # the letter is March 1 to 15, and the call March 11 to 25

    say $call '{"type": "during", "period": "2026-03-05"}' 'The call log'    # set_aside
    api $case/conflicts    # that statement, and the two that it contradicts

## The API

Bodies are JSON, and every route but `/login`, `/join` and `/healthz` needs a token. A list of cases, statements or conflicts returns `next`, to pass as `?from=`, and takes `?limit=`. A write may have an `idempotency-key` header, so that a retry isn't done twice.

| Route | Body | What it does |
|-|-|-|
| `POST /cases`, `GET /cases` | `title` | Opens a case, or lists them, newest first |
| `GET /cases/:case` | | The chronology: each event's `earliest` and `latest` (null if there's no limit), and the number of conflicts |
| `POST /cases/:case/events` | `title` | Adds an event |
| `GET /cases/:case/events/:id` | | Its range, the statements behind each end, and its `renamings` |
| `PATCH`, `DELETE /cases/:case/events/:id` | `title` | Renames or deletes it (its author or a supervisor). A statement's `text` keeps the titles that its author saw |
| `GET /cases/:case/order?first=&second=` | | Whether the first event is `before`, `after`, on the `same_day` or `unordered`, the days from it to the second, and the statements behind those |
| `POST /cases/:case/statements` | `event`, `when`, `source` | Adds a statement. It gets 201, with a `status` of `accepted` or `set_aside` |
| `GET /cases/:case/statements`, `…/:id` | | Every statement, or one, with its author and the decisions about it |
| `POST …/statements/:id/withdraw` | `reason` | Withdraws it (its author or a supervisor) |
| `GET /cases/:case/conflicts` | | The statements that are set aside, each with the `chain` that it contradicts now, or `fits_now` |
| `POST …/statements/:id/accept` | `reason`, `withdraw`? | A supervisor accepts it, withdrawing the statements whose ids are listed. If it still can't fit, nothing changes, and the 409 has the next `chain` |
| `POST …/statements/:id/dismiss` | `reason` | A supervisor rejects it |
| `POST /login`, `POST /logout` | `name`, `password` | Starts a session and returns its `token`, or ends it |
| `POST /password` | `old_password`, `password` | Changes your password |
| `GET /staff` | | Lists the staff |
| `POST /staff`, `POST /staff/:id/reset` | `name` | An admin invites a caseworker, or clears a forgotten password, and gets a `code` to hand over |
| `POST /join` | `code`, `password` | Sets a password with that code |
| `PATCH /staff/:id` | `role`?, `disabled`? | An admin makes someone a `caseworker`, a `supervisor` or an `admin`, or shuts them out |

A statement's `when` has a `type`. A period is `"2026"`, `"2026-03"` or `"2026-03-14"`, and every limit includes its ends.

| `type` | Other fields | The event was |
|-|-|-|
| `during` | `period` | In that year or month, or on that day |
| `between` | `earliest`, `latest` or both | From the start of one period to the end of the other |
| `after`, `before` | `event`, `min_days` (1 if it's left out), `max_days`? | That many days after or before another event. For the same day, both are 0 |
| `within` | `event`, `days` | At most that many days to either side of another event |

## What's proved, and what isn't

src/network.stet does the arithmetic, on numbered events and limits in days. For any number of those, whenever it gives an answer, it's **proved** that:
- A range has every day that the statements allow, and no other.
- A statement is let in only if there's a way for it and all the accepted ones to be true. Otherwise it really is impossible together with the chain that's returned.
- One event is reported as before another exactly when the statements force it onto an earlier day. The same goes for after, and for the same day.

These are **checked on every change**, whichever route makes it (`State.rules` in src/state.stet):
- The accepted statements don't contradict each other.
- Only a supervisor accepts or dismisses a statement that was set aside, and only its author or a supervisor withdraws one.
- No statement is removed or reworded.

The rest is **only tested**, much of it by comparing the whole server with a plain model:
- Turning dates and stored statements into those limits, and the answers back into dates and ids. That includes leaving out withdrawn statements. No range is ever stored, so there's nothing else to undo.
- That the search always gives an answer, and that a chain has no statement to spare.
- Signing in and roles, requests that arrive together, and surviving a crash.

On a case of the largest size, in a shape that's slow to search (slow/largest.sh), a page of conflicts took about half a second and every other request under 0.2 s.
