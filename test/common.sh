# Helpers for the scripts here. Each script has its phrases written to the file `spoken`.

# Waits up to 60 seconds for a phrase to be spoken.
hear() {
  for _ in $(seq 600); do
    if grep -qsF -- "$1" spoken; then return; fi
    sleep 0.1
  done
  echo "never heard '$1', but only: $(cat spoken)"
  exit 1
}

# Starts a follower in the background, with its process id in $earshot.
follow() {
  "$PROGRAM" follow "$@" >> spoken &
  earshot=$!
  trap 'kill $earshot 2> /dev/null || true' EXIT
}

# Waits up to 60 seconds for the follower to answer on the socket `sock`.
wait_until_following() {
  for _ in $(seq 600); do
    if "$PROGRAM" ask --socket sock status > /dev/null 2>&1; then return; fi
    sleep 0.1
  done
  echo 'the follower never answered'
  exit 1
}

expect_equal() {
  [ "$1" = "$2" ] || { echo "expected '$2', but got '$1'"; exit 1; }
}
