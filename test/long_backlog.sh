#!/bin/sh
# Gives the built program half a million urgent lines, with a backlog so long that none is skipped.
set -eu
. "$(dirname "$0")/common.sh"

seq 500000 | sed 's|.*|error: GET /api/v1/page.html took & ms|' > server.log
follow --from-start -u error --urgent-backlog 10000h --socket sock server.log
hear 'urgent, error'
wait_for_status '^500,000 lines: .* 0 counted'
