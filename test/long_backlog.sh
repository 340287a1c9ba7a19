#!/bin/sh
# Gives the built program half a million urgent lines, with a backlog so long that none is skipped.
set -eu
. "$(dirname "$0")/common.sh"

seq 500000 | sed 's|.*|error: GET /api/v1/page.html took & ms|' > server.log
follow --from-start -u error --urgent-backlog 10000h --socket sock server.log
hear 'urgent, error'

deadline=$(($(date +%s) + 45))
until "$PROGRAM" ask --socket sock status | grep -q '^500,000 lines: .* 0 counted'; do
  [ "$(date +%s)" -lt $deadline ] || { echo 'the log is still being read'; exit 1; }
  sleep 0.2
done
