#!/usr/bin/env python3
"""Opens data from a build that let an author withdraw what a supervisor had accepted, and that kept
no history of passwords. On that build, Sue accepted two of Amy's statements over Cyd's, and Amy
withdrew the first. old_data/ has the store that it wrote, and its reply to each read."""
from harness import expect_replies, log_in, running, unpack_old_data

old_replies = unpack_old_data("rulings")
with running():
    staff = {name: log_in(name, f"{name} password") for name in ["ada", "sue", "amy", "cyd", "rob"]}
    amy = staff["amy"]
    statements = "/cases/" + amy.call("GET", "/cases")["cases"][0]["id"] + "/statements"
    undone, standing = [f"{statements}/{it['id']}/withdraw" for it in amy.call("GET", statements)["statements"][1::2]]

    reason = {"reason": "I misread it"}
    assert amy.call("POST", undone, reason, 409)["error"] == "wrong_status"
    assert amy.call("POST", standing, reason, 403)["error"] == "ruled_on"
    expect_replies(amy, old_replies)

    assert staff["sue"].call("POST", standing, reason)["status"] == "withdrawn"
