#!/bin/sh
# Gives the built program messages in real time, and then a million lines that all continue one.
set -eu
. "$(dirname "$0")/common.sh"

: > build.log
follow -m --rate 100000 --backlog 1s -u error --socket sock build.log
wait_until_following

# This message never ends by itself, and has to be heard while it's still being written.
echo 'error: flood' >> build.log
frames=0
until grep -q 'urgent, error: flood' spoken; do
  [ $frames -lt 200 ] || { echo 'the message is still being held'; exit 1; }
  sleep 0.05
  echo '  frame' >> build.log
  frames=$((frames + 1))
done

{ echo 'trace'; seq 999999 | sed 's|.*|\tat /src/app/page.c line &|'; echo 'finished'; } > lines
cat lines >> build.log
hear 'finished'

# What was really said adds up to all the lines.
said=$(grep -o -e 'error: flood' -e 'frame' -e 'trace' -e 'at page.c' -e 'finished' spoken | wc -l)
counted=$(grep -oE '[0-9]+ (skipped|more line)' spoken | awk '{ total += $1 } END { print total }')
expect_equal $((said + counted)) $((frames + 1000002))
ask status | grep ": $said spoken, $counted counted, 0 excluded, 0 waiting"

# A message of the most lines comes back as it was written, from a log that's been emptied.
: > build.log
hear 'file truncated'
ask line $((frames + 2)) > /dev/null
ask message here > answer
{ echo "build lines $((frames + 2)) to $((frames + 1001)):"; head -n 1000 lines; } | cmp - answer
