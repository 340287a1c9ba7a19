#!/bin/sh
# Appends 20,000 lines to a 100 GB log, one write each. None of those may pass for a rewrite, and
# they mustn't wait for the rest of the log to be read.
set -eu
. "$(dirname "$0")/common.sh"

truncate -s 100G build.log  # It's sparse, and takes no room.
follow --rate 100000 --backlog 1s --socket sock build.log
wait_until_following

for number in $(seq 20000); do
  echo "line $number" >> build.log
  if [ $((number % 10)) = 0 ]; then sleep 0.001; fi
done

sleep 1  # A rewrite would have been counted by now.
echo 'finished' >> build.log
hear 'finished'
ask status | grep '^20,001 lines: .* 0 excluded'
expect_equal "$(grep -c -e 'repeated' -e 'truncated' spoken)" 0
