#!/bin/sh
# Restarts the observer during an update, whose helper is in a session of its own and has lost its
# parent. Only the first observer can have seen where the helper came from.
set -eu
. "$(dirname "$0")/helpers.sh"
trap 'touch starter.done launcher.done helper.done gap.done extract.done' EXIT
export TZ=UTC

due=$(date '+%-M %-H * * *')
cat > timetable.json <<END
{"grace": "5m", "jobs": [
  {"name": "update", "schedule": "$due", "commands": ["update"]},
  {"name": "extract", "schedule": "$due", "commands": ["extract"], "apart_from": ["update"]}
]}
END

echo '(setsid sh hold helper & sh hold starter); touch detached; sh hold launcher' > update
echo 'echo $$ > pid; sh update; touch ended; sh hold gap; sh hold extract; exit' > scheduler

end_launcher() { touch launcher.done; wait_for test -e ended; }

# restart SIGNAL WHEN: the update's launcher ends `before` the restart or `after` it.
restart() {
  rm -rf journal detached ended ./*.done
  "$PROGRAM" launch --journal journal --every 20ms sh scheduler > /dev/null 2>&1 &
  observer=$!
  wait_for recorded 'sh hold helper'
  touch starter.done
  wait_for recorded 'sh hold launcher'
  if [ "$2" = before ]; then end_launcher; fi
  kill -"$1" $observer
  wait $observer || test "$1" = KILL

  lines=$(wc -l < journal/looks.jsonl)
  "$PROGRAM" attach --journal journal --every 20ms "$(cat pid)" &
  observer=$!
  wait_for sh -c "test \$(wc -l < journal/looks.jsonl) -gt $lines"
  end_launcher
  touch gap.done
  wait_for recorded 'sh hold extract'
  touch extract.done
  wait_for recorded '"is_scheduler_alive":false'
  touch helper.done
  wait $observer

  "$PROGRAM" report --journal journal --timetable timetable.json > report
  grep -q 'update and extract  certain' report || fail "$*: $(cat report)"
  grep -Eq '^  update +1 ' report || fail "$*: it wasn't one whole run: $(cat report)"
  if grep -q 'extra run' report; then fail "$*: $(cat report)"; fi
}

for signal in TERM KILL; do
  restart $signal after
  restart $signal before
done

# `launch` takes a run over too, and waits for it after its own scheduler has ended.
rm -r journal ./*.done
"$PROGRAM" launch --journal journal --every 20ms sh -c 'setsid sh hold helper &' > /dev/null 2>&1 &
observer=$!
wait_for recorded 'sh hold helper'
kill $observer
wait $observer
"$PROGRAM" launch --journal journal --every 20ms touch launched &
observer=$!
wait_for test -e launched
sleep 0.5
kill -0 $observer || fail "launch didn't wait for the helper"
touch helper.done
wait $observer

# A journal with no handover still opens, and the pids that it lists aren't waited for.
rm journal/handover
echo '{"at": "2027-01-05T01:00:00Z", "boot": "another", "uptime": 1000,' \
  '"runs": [{"pid": 1, "started": 0, "commands": ["update"]}]}' > journal/looks.jsonl
timeout 20 "$PROGRAM" launch --journal journal true

# Nor does it wait for a named pipe in the handover's place.
rm journal/handover
mkfifo journal/handover
timeout -s KILL 20 "$PROGRAM" launch --journal journal true
