#!/bin/sh
# Rewrites, touches and appends to real files, whose times are set by the real kernel.
set -eu
. "$(dirname "$0")/common.sh"

seq -f 'case %04g PASS' 600 > passing
sed '3s/PASS/FAIL/' passing > failing
cp passing report.log
: > build.log
follow --rate 100000 --backlog 1h -u 'error|fail' -x pass --socket sock build.log report.log
wait_until_following

echo 'error: no database' >> build.log
hear 'urgent, error: no database'
touch build.log report.log
hear '1 urgent repeated'
chmod 600 build.log
sleep 1
echo 'ready' >> build.log
hear 'ready'
expect_equal "$(grep -c -e 'no database' -e 'ready' spoken)" 2
expect_equal "$(grep -c 'truncated' spoken)" 0

cp failing report.log
hear 'urgent, case 0003 FAIL'
hear 'file truncated'
