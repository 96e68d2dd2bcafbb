#!/bin/sh
# Runs test/full_case.py with as many statements as a case may have, and test/many_passwords.py with
# as many passwords as a member may choose, which takes a few minutes.
# PROGRAM is the absolute path of the built server, and PORT is a free port.
set -e
scripts="$(cd "$(dirname "$0")/.." && pwd)/test"
folder="$(mktemp -d)"
trap 'rm -r "$folder"' EXIT
mkdir "$folder/case" "$folder/passwords"
cd "$folder/case"
"$scripts/full_case.py" 10000
cd "$folder/passwords"
"$scripts/many_passwords.py" 200
