#!/usr/bin/env python3
"""A thief keeps changing Rob's password on the built server, which makes real hashes. That must
neither unbar the stolen password nor keep Rob from rejoining, and no password may be written out.
The argument is the number of passwords: slow/largest.sh passes the limit."""
import pathlib, re, sys
from harness import ADMIN, Client, log_in, print_slowest, running

PASSWORDS = int(sys.argv[1]) if len(sys.argv) > 1 else 5
STOLEN = "the caf\u00e9 on the corner"


def change(client, old, new, status=200):
    return client.call("POST", "/password", {"old_password": old, "password": new}, status)


def join(code, password, status=204):
    return Client().call("POST", "/join", {"code": code, "password": password}, status)


with running(ADMIN):
    ada = log_in(**ADMIN)
    invitation = ada.call("POST", "/staff", {"name": "rob"}, 201)
    rob = "/staff/" + invitation["id"]
    join(invitation["code"], STOLEN)

    thief, latest = log_in("rob", STOLEN), STOLEN
    for i in range(1, PASSWORDS):
        thief, latest = Client(change(thief, latest, f"the thief's number {i}")["token"]), f"the thief's number {i}"
    if PASSWORDS == 200:
        change(thief, latest, "one too many", 409)

    ada.call("PATCH", rob, {"disabled": True})
    code = ada.call("POST", f"{rob}/readmit", None, 201)["code"]
    for barred in [STOLEN, STOLEN.replace("\u00e9", "e\u0301"), latest]:
        assert join(code, barred, 400)["error"] == "bad_password"
    join(code, "his second one")
    assert change(log_in("rob", "his second one"), "his second one", STOLEN, 400)["error"] == "bad_password"

written = b"".join(path.read_bytes() for path in [*pathlib.Path("data").rglob("*"), pathlib.Path("server.log")] if path.is_file())
costs = set(re.findall(rb"\$argon2id\$v=\d+\$[^$]+", written))
assert len(costs) == 1, costs  # The history's hashes are as costly as those that sign people in.
for secret in [ADMIN["password"], "on the corner", "the thief's number", "his second one", code]:
    assert secret.encode() not in written, secret

print_slowest(["POST /join", "POST /password"])
