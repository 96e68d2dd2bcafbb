#!/bin/sh
# Runs test/full_case.py with as many statements as a case may have, which takes a few minutes.
# PROGRAM is the absolute path of the built server, and PORT is a free port.
set -e
script="$(cd "$(dirname "$0")/.." && pwd)/test/full_case.py"
folder="$(mktemp -d)"
trap 'rm -r "$folder"' EXIT
cd "$folder"
"$script" 10000
