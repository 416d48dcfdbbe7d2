#!/bin/sh
# Ctrl-C reaches all of `nightjobs launch ... | tee log`, so the pipe loses its reader too.
set -eu
. "$(dirname "$0")/helpers.sh"
trap 'touch scheduler.done' EXIT

cat > scheduler <<'END'
echo 1; echo 2 >&2
sh hold scheduler
echo 3; echo 4 >&2; echo 5; echo 6
touch finished
END

# interrupt REDIRECTION: launches the scheduler as a terminal's job would, and interrupts that job.
interrupt() {
  rm -rf journal log finished scheduler.done
  env --default-signal setsid sh -c \
    "trap : INT; \"\$PROGRAM\" launch --journal journal --every 20ms sh scheduler $1" &
  job=$!
  wait_for recorded 'sh hold scheduler'
  kill -INT -$job
  wait $job || true
  touch scheduler.done
  wait_for test -e finished
}

interrupt '2>&1 | tee log > /dev/null'
seq 6 | cmp - journal/scheduler.log

interrupt '> log 2>&1'
test "$(grep -v '^nightjobs: ' log)" = "$(seq 6)" || fail "$(cat log)"
test ! -e journal/scheduler.log
