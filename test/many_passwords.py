#!/usr/bin/env python3
"""A thief keeps changing Rob's password on the built server, which makes real hashes. That must
neither unbar the stolen password nor keep Rob from rejoining, and no password may be written out.
The argument is the number of passwords: slow/largest.sh passes the limit."""
import http.client, json, os, pathlib, re, subprocess, sys, time

PASSWORDS = int(sys.argv[1]) if len(sys.argv) > 1 else 5
STOLEN = "the caf\u00e9 on the corner"
ADMIN = {"name": "ada", "password": "a long password"}
slowest = {}


def call(path, body=None, token=None, status=200, method="POST"):
    began = time.monotonic()
    connection = http.client.HTTPConnection("127.0.0.1", int(os.environ["PORT"]), timeout=60)
    headers = {"content-type": "application/json"} | ({"authorization": f"Bearer {token}"} if token else {})
    connection.request(method, path, body and json.dumps(body), headers)
    response = connection.getresponse()
    text = response.read()
    slowest[path] = max(slowest.get(path, 0), time.monotonic() - began)
    assert response.status == status, (path, response.status, text)
    return json.loads(text or "null")


def log_in(password):
    return call("/login", {"name": "rob", "password": password})["token"]


def change(token, old, new, status=200):
    return call("/password", {"old_password": old, "password": new}, token, status)


def join(code, password, status=204):
    return call("/join", {"code": code, "password": password}, status=status)


settings = dict(os.environ, ADMIN_NAME=ADMIN["name"], ADMIN_PASSWORD=ADMIN["password"])
with open("server.log", "w") as log:
    server = subprocess.Popen([os.environ["PROGRAM"]], env=settings, stdout=subprocess.PIPE, stderr=log)
try:
    assert server.stdout.readline(), "the server didn't start"
    ada = call("/login", ADMIN)["token"]
    invitation = call("/staff", {"name": "rob"}, ada, 201)
    rob = "/staff/" + invitation["id"]
    join(invitation["code"], STOLEN)

    thief, latest = log_in(STOLEN), STOLEN
    for i in range(1, PASSWORDS):
        thief, latest = change(thief, latest, f"the thief's number {i}")["token"], f"the thief's number {i}"
    if PASSWORDS == 200:
        change(thief, latest, "one too many", 409)

    call(rob, {"disabled": True}, ada, method="PATCH")
    code = call(f"{rob}/readmit", None, ada, 201)["code"]
    for barred in [STOLEN, STOLEN.replace("\u00e9", "e\u0301"), latest]:
        assert join(code, barred, 400)["error"] == "bad_password"
    join(code, "his second one")
    assert change(log_in("his second one"), "his second one", STOLEN, 400)["error"] == "bad_password"
finally:
    server.kill()
    server.wait()

written = b"".join(path.read_bytes() for path in [*pathlib.Path("data").rglob("*"), pathlib.Path("server.log")] if path.is_file())
costs = set(re.findall(rb"\$argon2id\$v=\d+\$[^$]+", written))
assert len(costs) == 1, costs  # The history's hashes are as costly as those that sign people in.
for secret in [ADMIN["password"], "on the corner", "the thief's number", "his second one", code]:
    assert secret.encode() not in written, secret

for path in ["/join", "/password"]:
    print(f"{slowest[path] * 1000:6.0f} ms  POST {path}")
