#!/bin/sh
# Attaches to a real scheduler, whose job leaves a child behind while other processes come and go.
set -eu
. "$(dirname "$0")/helpers.sh"

# As under cron, the job has a session of its own. Its launcher exits as soon as it has forked.
echo 'sh hold launcher; sh hold worker &' > job
echo 'setsid sh job; exit' > scheduler
sh scheduler &
"$PROGRAM" attach --journal journal --every 10ms $! 2> errors &
observer=$!
trap 'touch launcher.done worker.done' EXIT

wait_for recorded 'sh hold launcher'
if "$PROGRAM" attach --journal journal $$ 2> refusal; then fail "a second observer started"; fi
grep -q 'another observer' refusal
test "$(stat -c %a journal)" = 700

touch launcher.done
wait_for recorded 'sh hold worker'
wait_for recorded '"is_scheduler_alive":false'

# Processes that end while they're being read mustn't trouble it, and aren't the scheduler's.
for _ in $(seq 3000); do env true stranger; done
kill -0 $observer
touch worker.done
wait $observer

test ! -s errors || fail "$(cat errors)"
if recorded stranger; then fail "a stranger was recorded"; fi
test "$(grep -o '"pid":[0-9]*' journal/looks.jsonl | sort -u | wc -l)" = 1 || fail "it wasn't one run"
if tail -n 1 journal/looks.jsonl | grep -q '"pid"'; then fail "the run's end wasn't recorded"; fi
