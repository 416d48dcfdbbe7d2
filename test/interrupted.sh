#!/bin/sh
# Ctrl-C reaches all of `nightjobs launch ... | tee log`, so the pipe loses its reader too.
set -eu
. "$(dirname "$0")/helpers.sh"
trap 'touch scheduler.done' EXIT

cat > scheduler <<'END'
echo 1; echo 2 >&2
sh hold scheduler
echo 3; echo 4 >&2; echo 5; echo 6
touch finished
END

# interrupt REDIRECTION: launches the scheduler as a terminal's job would, and interrupts that job.
interrupt() {
  rm -rf journal log finished scheduler.done
  env --default-signal setsid sh -c \
    "trap : INT; \"\$PROGRAM\" launch --journal journal --every 20ms sh scheduler $1" &
  job=$!
  wait_for recorded 'sh hold scheduler'
  kill -INT -$job
  wait $job || true
  touch scheduler.done
  wait_for test -e finished
}

interrupt '2>&1 | tee log > /dev/null'
seq 6 | cmp - journal/scheduler.log

interrupt '> log 2>&1'
test "$(grep -v '^nightjobs: ' log)" = "$(seq 6)" || fail "$(cat log)"
test ! -e journal/scheduler.log

# launch_piped ARGUMENT...: runs `launch` into a pipe, and prints its exit code.
launch_piped() {
  { "$PROGRAM" launch --journal journal "$@" 2>&1 && echo 0 || echo $?; } | tail -n 1
}

# An earlier log is added to, and is made private.
echo earlier > journal/scheduler.log
chmod 644 journal/scheduler.log
test "$(launch_piped sh -c 'test ! -p /dev/stdout && test ! -p /dev/stderr')" = 0
test "$(launch_piped sh -c 'echo later; exit 3')" = 3
test "$(paste -s -d , journal/scheduler.log)" = earlier,later
test "$(stat -c %a journal/scheduler.log)" = 600

# The scheduler isn't started if the log can't be opened, or is itself a pipe.
for make in mkdir mkfifo; do
  rm -r journal/scheduler.log
  $make journal/scheduler.log
  test "$(launch_piped touch started)" = 1
  test ! -e started
done
