#!/bin/sh
# Ends the observer in every way that we can, and checks that no signal reaches a scheduler or a job.
set -eu
. "$(dirname "$0")/helpers.sh"

# `sh witness NAME` runs until a file `done` appears, or for a minute, and notes any signal.
cat > witness <<'END'
for signal in HUP INT QUIT PIPE ALRM TERM USR1 USR2 TSTP TTIN TTOU CONT; do
  trap "echo $1 got $signal >> signals" $signal
done
touch "$1.ready"
for _ in $(seq 1200); do
  if [ -e done ]; then exec touch "$1.finished"; fi
  sleep 0.05
done
END

# One job is the scheduler's child, and the other is an orphan, which `launch` adopts.
echo 'sh witness job & (setsid sh witness daemon &); exec sh witness scheduler' > scheduler
trap 'touch done' EXIT

all_are() { test -e "scheduler.$1" && test -e "job.$1" && test -e "daemon.$1"; }

# The observer gets a process group of its own, as it would from a terminal's shell. A shell's
# background jobs ignore SIGINT and SIGQUIT, which would hide those from the witnesses.
observe() { exec env --default-signal setsid "$PROGRAM" "$@" 2> errors; }

for action in launch attach; do
  for ending in INT HUP TERM KILL failure; do
    rm -rf journal done ./*.ready ./*.finished
    if [ $action = launch ]; then
      observe launch --journal journal --every 20ms sh scheduler &
    else
      env --default-signal sh scheduler &
      observe attach --journal journal --every 20ms $! &
    fi
    observer=$!
    wait_for all_are ready
    wait_for recorded 'sh witness job'

    if [ $ending = failure ]; then
      # A folder in the journal's place makes every write fail.
      wait_for sh -c 'rm -f journal/looks.jsonl && mkdir journal/looks.jsonl'
      wait_for grep -q 'not recording' errors
      kill -TERM $observer
      expected=1
    else
      kill -$ending -$observer  # The whole group, as for Ctrl-C or a closed terminal.
      if [ $ending = KILL ]; then expected=137; else expected=0; fi
    fi

    status=0
    wait $observer || status=$?
    test $status = $expected || fail "$action, $ending: expected $expected, but got $status"
    touch done
    wait_for all_are finished
    test ! -e signals || fail "$action, $ending: $(cat signals)"
  done
done
