#!/usr/bin/env python3
"""Fills a case on the built server, in a shape that's slow to search, and tries each route on it,
before and after a kill. The argument is the number of statements: slow/largest.sh passes the limit."""
import datetime, sys
from harness import ADMIN, log_in, print_slowest, running, slowest

EVENTS = 500
RENAMINGS = 50
STATEMENTS = int(sys.argv[1]) if len(sys.argv) > 1 else 1_500
SOURCE = "é" * 1000


def say(event, when, status="accepted"):
    statement = ada.call("POST", f"{case}/statements", {"event": event, "when": when, "source": SOURCE}, 201)
    assert statement["status"] == status, statement["text"]
    return statement


def deadline(start, end, days, count="calendar", holidays=(), status=201):
    body = {"title": "😀" * 200, "source": SOURCE, "start": start, "end": end, "days": days, "count": count}
    return ada.call("POST", f"{case}/deadlines", {**body, "holidays": holidays}, status)


def findings(shown):
    return shown["verdict"], shown["min_days_late"], shown["max_days_late"], len(shown["because"])


def day(number):
    return str(datetime.date(2026, 1, 1) + datetime.timedelta(number))


def ranges():
    return [(event["earliest"], event["latest"]) for event in ada.call("GET", case)["events"]]


def steps():
    return [event["step"] for event in ada.call("GET", case)["events"]]


with running(ADMIN):
    ada = log_in(**ADMIN)
    case = "/cases/" + ada.call("POST", "/cases", {"title": "The largest"}, 201)["id"]
    events = [ada.call("POST", f"{case}/events", {"title": f"{i:0200}"}, 201)["id"] for i in range(EVENTS)]
    ada.call("POST", f"{case}/events", {"title": "One too many"}, 409)

    # The longest history of titles, for every event of the largest case.
    for event in events if STATEMENTS == 10_000 else events[:20]:
        for version in range(RENAMINGS):
            ada.call("PATCH", f"{case}/events/{event}", {"title": f"{version:😀>200}"})
        ada.call("PATCH", f"{case}/events/{event}", {"title": "One too many"}, 409)

    # Loose statements, which every round of a search has to go through.
    conflicts = 21
    for i in range(STATEMENTS - EVENTS - conflicts):
        other = (i + 1 + i // EVENTS) % EVENTS
        say(events[i % EVENTS], {"type": "within", "event": events[other], "days": 5000})

    # One chain through every event, backward, so that a round gets just one link further.
    for i in reversed(range(1, EVENTS)):
        say(events[i], {"type": "after", "event": events[i - 1], "min_days": 1, "max_days": 2})
    anchor = say(events[0], {"type": "during", "period": day(0)})
    expected = [(day(i), day(2 * i)) for i in range(EVENTS)]
    one_each = list(range(1, EVENTS + 1))
    assert ranges() == expected and steps() == one_each

    # A whole page of conflicts that each take a long search, and then one with the longest chain.
    for _ in range(conflicts - 1):
        say(events[1], {"type": "within", "event": events[0], "days": 0}, "set_aside")
    early = say(events[-1], {"type": "during", "period": day(EVENTS - 2)}, "set_aside")
    assert len(early["contradicted"]) == EVENTS
    if STATEMENTS == 10_000:
        extra = {"event": events[0], "when": {"type": "during", "period": "2026"}, "source": SOURCE}
        ada.call("POST", f"{case}/statements", extra, 409)

    # A whole page of deadlines that each take long searches, and then one with the longest chain.
    # Then the longest terms, with holidays so far apart that each has to be looked at by itself.
    for i in range(21):
        assert findings(deadline(events[i], events[i + 1], 1)) == ("unknown", 0, 1, 0)
    missed = deadline(events[0], events[-1], EVENTS - 2)
    assert findings(missed) == ("missed", 1, EVENTS, EVENTS)
    holidays = [str(datetime.date(50 + 100 * i, 1, 1 + i % 7)) for i in range(100)]
    for i in range(178 if STATEMENTS == 10_000 else 20):
        assert deadline(events[i], events[i + 1], 3650, "business", holidays)["verdict"] == "met"
    if STATEMENTS == 10_000:
        deadline(events[0], events[1], 1, status=409)

# That server has been killed.
with running(ADMIN) as server:
    assert ranges() == expected and steps() == one_each
    page = ada.call("GET", f"{case}/conflicts")
    assert len(page["conflicts"]) == 20
    assert len(ada.call("GET", f"{case}/conflicts?from={page['next']}")["conflicts"][0]["chain"]) == EVENTS
    assert len(ada.call("GET", f"{case}/statements?limit=100")["statements"]) == 100
    assert len(ada.call("GET", f"{case}/events/{events[-1]}")["latest_because"]) == EVENTS
    assert ada.call("GET", f"{case}/order?first={events[0]}&second={events[-1]}")["order"] == "before"

    assert len(ada.call("GET", f"{case}/deadlines")["deadlines"]) == 20
    assert ada.call("GET", f"{case}/deadlines/{missed['id']}") == missed

    accept = f"{case}/statements/{early['id']}/accept"
    assert len(ada.call("POST", accept, {"reason": SOURCE}, 409)["chain"]) == EVENTS
    ada.call("POST", accept, {"reason": SOURCE, "withdraw": [anchor["id"]]})
    assert ranges()[0] == (day(-EVENTS), day(-1))
    ada.call("POST", f"{case}/statements/{early['id']}/withdraw", {"reason": SOURCE})
    assert ranges() == [(None, None)] * EVENTS and steps() == one_each

    # Now no start has any dates. 3,650 business days are 5,108 to 5,113 days, with a holiday or none.
    assert ada.call("POST", f"{case}/deadlines/{missed['id']}/withdraw", {"reason": SOURCE})["verdict"] is None
    listed, cursor = [], ""
    while cursor is not None:
        page = ada.call("GET", f"{case}/deadlines?from={cursor}")
        listed, cursor = listed + page["deadlines"], page["next"]
    assert len(listed) == (200 if STATEMENTS == 10_000 else 42)
    assert all(findings(shown) == ("met", 1 - 5113, 2 - 5108, 1) for shown in listed[22:])

    server.terminate()
    assert server.wait(10) == 0, "the server didn't stop cleanly"

print_slowest(slowest)
