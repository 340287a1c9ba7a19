#!/bin/sh
# Gives the built program a million lines and a 10 MB line, and checks that all are accounted for.
set -eu
. "$(dirname "$0")/common.sh"

: > build.log
: > server.log
follow --from-start --rate 2000 --backlog 1s -u fatal -x '7 ms$' --socket sock build.log server.log
seq 1000000 | sed 's|.*|07:04:01 GET /api/v1/page.html took & ms|' >> server.log
{ head -c 10000000 /dev/zero | tr '\0' x; echo; } >> build.log
echo 'FATAL: out of memory' >> server.log
echo 'finished' >> build.log
hear 'urgent, FATAL: out of memory'
hear 'finished'
hear 1000000

ask status | grep -x '1,000,003 lines: .* 100000 excluded, 0 waiting'

# The counts that were really said add up to the rest.
counted=$(grep -o '[0-9]* skipped' spoken | awk '{ total += $1 } END { print total }')
expect_equal "$(ask status)" \
  "1,000,003 lines: $((900003 - counted)) spoken, $counted counted, 100000 excluded, 0 waiting"
test "$counted" -gt 899000

expect_equal "$(ask line server 654321)" \
  'server line 654321: 07:04:01 GET /api/v1/page.html took 654321 ms'
expect_equal "$(ask line build 1 | wc -c)" 10000015
