#!/bin/sh
# Watches a short night of real processes, and then asks for its report and its proposal.
set -eu
. "$(dirname "$0")/helpers.sh"
trap 'touch update.done update-worker.done extract.done' EXIT
export TZ=UTC

due=$(date '+%-M %-H * * *')
cat > timetable.json <<END
{"grace": "5m", "jobs": [
  {"name": "update", "schedule": "$due", "commands": ["hold update", "hold update-worker"]},
  {"name": "extract", "schedule": "$due", "commands": ["hold extract"], "apart_from": ["update"]}
]}
END

# The update seems to be over before the extract starts, but it has left a daemon running.
echo 'sh hold update; (setsid sh hold update-worker &)' > launcher
echo 'sh launcher; sleep 0.5; sh hold extract; exit' > scheduler
"$PROGRAM" launch --journal journal --every 20ms sh scheduler &
observer=$!
wait_for recorded 'sh hold update'
touch update.done
wait_for recorded 'sh hold extract'
wait_for recorded 'sh hold update-worker'
sleep 1
touch update-worker.done extract.done
wait $observer

"$PROGRAM" report --journal journal --timetable timetable.json > report
grep -q 'update and extract  certain, for at least' report || fail "$(cat report)"
if grep -q 'extra run' report; then fail "$(cat report)"; fi

"$PROGRAM" propose --journal journal --timetable timetable.json > proposal
grep -q 'extract  1m later' proposal || fail "$(cat proposal)"
