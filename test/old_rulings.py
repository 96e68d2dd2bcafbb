#!/usr/bin/env python3
"""Opens data from a build that let an author withdraw what a supervisor had accepted, and that kept
no history of passwords. On that build, Sue accepted two of Amy's statements over Cyd's, and Amy
withdrew the first. old_data/ has the store that it wrote, and its reply to each read."""
import json, os, pathlib, subprocess, urllib.error, urllib.request, zipfile

OLD = pathlib.Path(__file__).parent / "old_data"


def call(token, method, path, body=None, status=200):
    headers = {"content-type": "application/json"} | ({"authorization": f"Bearer {token}"} if token else {})
    request = urllib.request.Request(os.environ["URL"] + path, body and json.dumps(body).encode(), headers, method=method)
    try:
        response = urllib.request.urlopen(request, timeout=60)
    except urllib.error.HTTPError as refusal:
        response = refusal
    text = response.read()
    assert response.status == status, (method, path, response.status, text)
    return json.loads(text)


def log_in(name):
    return call(None, "POST", "/login", {"name": name, "password": f"{name} password"})["token"]


zipfile.ZipFile(OLD / "rulings.zip").extractall("data")
server = subprocess.Popen([os.environ["PROGRAM"]], stdout=subprocess.PIPE)
try:
    assert server.stdout.readline(), "the server didn't start"
    tokens = {name: log_in(name) for name in ["ada", "sue", "amy", "cyd", "rob"]}
    amy = tokens["amy"]
    statements = "/cases/" + call(amy, "GET", "/cases")["cases"][0]["id"] + "/statements"
    undone, standing = [f"{statements}/{it['id']}/withdraw" for it in call(amy, "GET", statements)["statements"][1::2]]

    reason = {"reason": "I misread it"}
    assert call(amy, "POST", undone, reason, 409)["error"] == "wrong_status"
    assert call(amy, "POST", standing, reason, 403)["error"] == "ruled_on"
    for path, reply in json.loads((OLD / "rulings.json").read_text()).items():
        assert call(amy, "GET", path) == reply, path

    assert call(tokens["sue"], "POST", standing, reason)["status"] == "withdrawn"
finally:
    server.kill()
    server.wait()
