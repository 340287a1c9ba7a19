#!/bin/sh
# Touches and copies real logs that are too large for their lines to be counted.
set -eu
. "$(dirname "$0")/common.sh"

seq -f 'request %011g' 1000000 > build.log
follow --rate 100000 --backlog 1h -u fatal --socket sock build.log
wait_until_following

touch build.log
hear 'repeated'
expect_equal "$(grep -v ' lines: ' spoken)" 'build: file repeated'
echo 'FATAL two' >> build.log
hear 'urgent, FATAL two'
expect_equal "$(ask line build 1)" 'build line 1: FATAL two'

{ cat build.log; echo 'finished'; } > copy
mv copy build.log
hear 'finished'
expect_equal "$(grep -c 'repeated' spoken) $(grep -c 'file repeated' spoken)" '2 2'
expect_equal "$(ask line build 2)" 'build line 2: finished'
