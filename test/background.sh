#!/bin/sh
# Checks what README.md says of a crontab line that ends in &, under both ways of watching.
set -eu
. "$(dirname "$0")/helpers.sh"
observer=
trap 'touch go.done printer.done marker.done; kill -CONT $observer 2> /dev/null || true' EXIT
export TZ=UTC

# As cron does, the scheduler forks, starts a session and gives the line to a shell.
cat > scheduler <<'END'
sh hold go
setsid sh -c "$(cat line)" &
if ! grep -q wait line; then wait; fi
touch started
sh hold marker
exit
END

echo 'touch printing; sh hold printer; rm printing' > printer

is_stopped() { grep -q '^State:.T' "/proc/$1/status"; }

# is_seen ACTION LINE: whether the line's job is recorded, if its shell starts between two looks.
is_seen() {
  rm -rf journal started ./*.done
  echo "$2" > line
  if [ "$1" = launch ]; then
    "$PROGRAM" launch --journal journal --every 20ms sh scheduler &
  else
    sh scheduler &
    "$PROGRAM" attach --journal journal --every 20ms $! &
  fi
  observer=$!

  wait_for recorded 'sh hold go'
  kill -STOP $observer
  wait_for is_stopped $observer
  touch go.done
  wait_for test -e started -a -e printing
  kill -CONT $observer
  wait_for recorded 'sh hold marker'
  touch printer.done marker.done
  wait $observer || fail "the observer failed"
  wait_for test ! -e printing
  recorded '"sh printer"'
}

is_seen launch 'sh printer &' || fail "launch lost the job"
is_seen attach 'sh printer & wait' || fail "attach lost a job whose shell waited for it"

# Nothing in /proc leads from this job to the scheduler, so it can't be told from a stranger.
if is_seen attach 'sh printer &'; then fail "README.md says that attach can't see this job"; fi
