#!/usr/bin/env python3
"""Opens data from a build that took text which shows nothing. On that build, Bob opened a case and
added an event and two statements, and Ada dismissed the second. Every title, source and reason is
U+200B. old_data/ has the store that it wrote, and its reply to each read."""
import json, os, pathlib, subprocess, urllib.error, urllib.request, zipfile

OLD = pathlib.Path(__file__).parent / "old_data"
UNSEEN = "\u200b"
headers = {"content-type": "application/json"}


def call(method, path, body=None, status=200):
    request = urllib.request.Request(os.environ["URL"] + path, body and json.dumps(body).encode(), headers, method=method)
    try:
        response = urllib.request.urlopen(request, timeout=60)
    except urllib.error.HTTPError as refusal:
        response = refusal
    text = response.read()
    assert response.status == status, (method, path, response.status, text)
    return json.loads(text)


zipfile.ZipFile(OLD / "unseen_text.zip").extractall("data")
server = subprocess.Popen([os.environ["PROGRAM"]], stdout=subprocess.PIPE)
try:
    assert server.stdout.readline(), "the server didn't start"
    headers["authorization"] = "Bearer " + call("POST", "/login", {"name": "bob", "password": "bob password"})["token"]
    for path, reply in json.loads((OLD / "unseen_text.json").read_text()).items():
        if "events" in reply:  # That build had no steps.
            reply["events"][0]["step"] = 1
        assert call("GET", path) == reply, path

    # The old text stops no work on the case.
    case = "/cases/" + call("GET", "/cases")["cases"][0]["id"]
    first = call("GET", f"{case}/statements")["statements"][0]
    event = f"{case}/events/{first['event']}"
    another = {"event": first["event"], "when": {"type": "during", "period": "2026"}, "source": "A letter"}
    assert call("POST", f"{case}/statements", another, 201)["status"] == "accepted"
    withdrawn = call("POST", f"{case}/statements/{first['id']}/withdraw", {"reason": "It has no source"})
    assert (withdrawn["status"], withdrawn["source"]) == ("withdrawn", UNSEEN)
    call("PATCH", event, {"title": UNSEEN}, 400)
    call("PATCH", event, {"title": "Letter"})

    shown = call("GET", event)
    assert (shown["title"], shown["earliest"], shown["latest"]) == ("Letter", "2026-01-01", "2026-12-31")
    assert [renaming["was"] for renaming in shown["renamings"]] == [UNSEEN]
finally:
    server.kill()
    server.wait()
