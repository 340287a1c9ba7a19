# Helpers for the scripts here. Each script has its phrases written to the file `spoken`.

# Waits up to 60 seconds for a phrase to be spoken.
hear() {
  for _ in $(seq 600); do
    if grep -qsF -- "$1" spoken; then return; fi
    sleep 0.1
  done
  echo "never heard '$1', but only: $(cat spoken)"
  exit 1
}

# Starts a follower in the background, with its process id in $earshot.
follow() {
  "$PROGRAM" follow "$@" >> spoken &
  earshot=$!
  trap 'kill $earshot 2> /dev/null || true' EXIT
}

# Makes a request of the follower that's listening on the socket `sock`.
ask() { "$PROGRAM" ask --socket sock "$@"; }

# Waits up to 60 seconds for the follower to answer.
wait_until_following() {
  for _ in $(seq 600); do
    if ask status > /dev/null 2>&1; then return; fi
    sleep 0.1
  done
  echo 'the follower never answered'
  exit 1
}

# Waits up to 45 seconds for the status to match a pattern.
wait_for_status() {
  deadline=$(($(date +%s) + 45))
  until ask status | grep -q "$1"; do
    [ "$(date +%s)" -lt $deadline ] || { echo "the status is still: $(ask status)"; exit 1; }
    sleep 0.2
  done
}

expect_equal() {
  [ "$1" = "$2" ] || { echo "expected '$2', but got '$1'"; exit 1; }
}
