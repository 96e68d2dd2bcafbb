#!/usr/bin/env python3
"""Opens data from a build that took text which shows nothing. On that build, Bob opened a case and
added an event and two statements, and Ada dismissed the second. Every title, source and reason is
U+200B. old_data/ has the store that it wrote, and its reply to each read."""
from harness import expect_replies, log_in, running, unpack_old_data

UNSEEN = "\u200b"

old_replies = unpack_old_data("unseen_text")
for reply in old_replies.values():
    if "events" in reply:  # That build had no steps.
        reply["events"][0]["step"] = 1

with running():
    bob = log_in("bob", "bob password")
    expect_replies(bob, old_replies)

    # The old text stops no work on the case.
    case = "/cases/" + bob.call("GET", "/cases")["cases"][0]["id"]
    first = bob.call("GET", f"{case}/statements")["statements"][0]
    event = f"{case}/events/{first['event']}"
    another = {"event": first["event"], "when": {"type": "during", "period": "2026"}, "source": "A letter"}
    assert bob.call("POST", f"{case}/statements", another, 201)["status"] == "accepted"
    withdrawn = bob.call("POST", f"{case}/statements/{first['id']}/withdraw", {"reason": "It has no source"})
    assert (withdrawn["status"], withdrawn["source"]) == ("withdrawn", UNSEEN)
    bob.call("PATCH", event, {"title": UNSEEN}, 400)
    bob.call("PATCH", event, {"title": "Letter"})

    shown = bob.call("GET", event)
    assert (shown["title"], shown["earliest"], shown["latest"]) == ("Letter", "2026-01-01", "2026-12-31")
    assert [renaming["was"] for renaming in shown["renamings"]] == [UNSEEN]
