#!/bin/sh
# Launches real schedulers, and checks that their orphans are followed and that they come to no harm.
set -eu
. "$(dirname "$0")/helpers.sh"
trap 'touch daemon.done brief.done scheduler.done' EXIT

has_zombie() { grep -qs "^[0-9]* (.*) Z $1 " /proc/[0-9]*/stat; }
has_no_zombie() { ! has_zombie "$1"; }

# The scheduler exits at once, and leaves daemons in sessions of their own.
echo '(setsid sh hold daemon &); (setsid sh hold brief &); echo hello; exit 7' > scheduler
"$PROGRAM" launch --journal journal --every 20ms sh -e scheduler > output &
observer=$!
wait_for recorded 'sh hold daemon'
wait_for recorded 'sh hold brief'
touch brief.done
sleep 0.5
wait_for has_no_zombie $observer
kill -0 $observer
touch daemon.done
status=0
wait $observer || status=$?
test $status = 7 || fail "expected the scheduler's exit code, but got $status"
test "$(cat output)" = hello

# However the observer ends, the scheduler carries on, and can still print.
echo 'echo $$ > pid; sh hold scheduler; echo survived' > scheduler
for signal in TERM INT HUP KILL; do
  rm -rf journal scheduler.done
  "$PROGRAM" launch --journal journal --every 20ms sh scheduler > output 2> errors &
  observer=$!
  wait_for recorded 'sh hold scheduler'
  kill -$signal $observer
  wait $observer || test $signal = KILL
  test $signal = KILL || grep -q "runs on, as process $(cat pid)" errors
  touch scheduler.done
  wait_for grep -q survived output
done

# The signals that the observer catches still reach a scheduler that they're sent to.
status=0
"$PROGRAM" launch --journal journal sh -c 'kill -TERM $$; sleep 5' || status=$?
test $status = 143 || fail "expected 143, but got $status"

if "$PROGRAM" launch --journal journal ./missing 2> errors; then fail "a missing program started"; fi
grep -q "can't start" errors
