#!/bin/sh
# Runs the built program with a real speech process, a real socket and a real signal.
set -eu
. "$(dirname "$0")/common.sh"

# This voice never finishes a slow phrase the first time, so only an interruption can end it. If
# it's asked to stop, it exits as though it had finished.
cat > voice <<'END'
trap 'exit 0' TERM
phrase=$(cat)
case $phrase in
  *slow*) if [ ! -e sleeper ]; then
    sleep 100 &
    echo $! > sleeper
    echo "begun: $phrase" >> spoken
    wait
  fi ;;
esac
echo "said: $phrase" >> spoken
END

: > build.log
follow --say 'exec sh voice' --rate 600 --urgent error --socket sock build.log
hear 'following build'

echo 'slow /src/a.c $(touch injected)' >> build.log
hear 'begun: build: slow a.c'
echo 'error: no' >> build.log
hear 'urgent, error: no'
hear 'said: earlier, slow a.c'
expect_equal "$(ask line build 1)" \
  'build line 1: slow /src/a.c $(touch injected)'
hear 'build line 1: slow /src/a.c'
test ! -e injected

# The interruption ended the whole of the speech command.
if grep -qs '^State:.*sleeping' "/proc/$(cat sleeper)/status"; then
  echo 'the interrupted speech is still running'
  exit 1
fi

kill -STOP $earshot
printf 'error: a\nerror: b\n' >> build.log
kill -TERM $earshot
kill -CONT $earshot
status=0
wait $earshot || status=$?
expect_equal $status 143
hear '2 urgent skipped'
