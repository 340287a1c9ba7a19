#!/bin/sh
# Mutes a log of the built program while it gets a million lines, and again with many waiting.
set -eu
. "$(dirname "$0")/common.sh"

: > build.log
: > server.log
follow --rate 100000 --backlog 10000h -u fatal --socket sock build.log server.log
wait_until_following

expect_equal "$(ask mute server)" 'server muted'
seq 1000000 | sed 's|.*|GET /& 200|' >> server.log
echo 'FATAL: out of memory' >> server.log
echo 'linking' >> build.log
hear 'server: urgent, FATAL: out of memory'
hear 'linking'
expect_equal "$(grep -c -e 'GET' -e 'skipped' spoken)" 0
wait_for_status '^1,000,002 lines: 2 spoken, .* 1000000 waiting. Muted: server$'

: > server.log
hear 'server: file truncated'
expect_equal "$(ask line server 654321)" 'server line 654321: GET /654321 200'
expect_equal "$(ask unmute)" 'server unmuted'
hear 'server: 1000000 skipped'

# The backlog is so long that all of these wait. Their count is still said on the way out.
seq 200000 | sed 's|.*|GET /& 200|' >> server.log
wait_for_status '^1,200,002 lines'
ask mute server > /dev/null
missed=$(ask status | sed 's/.* \([0-9]*\) waiting.*/\1/')
test "$missed" -gt 199000
ask quit
wait $earshot
expect_equal "$(tail -n 1 spoken)" "server: $missed skipped"
