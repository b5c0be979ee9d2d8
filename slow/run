#!/bin/sh
# slow/run SCRIPT: builds the program, and runs one of this folder's scripts on it. Run it from the
# project's top. The script gets a new development database, even if DATABASE_URL is set.
set -eu
stet build
DATA=$(mktemp -d)
trap 'rm -rf "$DATA"' EXIT
PORT=${PORT:-8099}
unset DATABASE_URL
export DATA PORT PROGRAM="$PWD/tmp/main" URL="http://127.0.0.1:$PORT"
kit/bin/with-database python3 "$1"
