#!/bin/sh
# A shell's `> >(tee log)` leaves the observer with children of its own, which wait for it to end.
# They aren't the scheduler's, even if they start in the same tick as it does, or leave orphans.
set -eu
. "$(dirname "$0")/helpers.sh"
trap 'touch own.done' EXIT

echo 'sh hold own & setsid sh hold own & (sleep 0.1; sh hold own &) & exec "$@"' > with-children

check() {
  rm -rf journal
  timeout --foreground 20 sh with-children "$PROGRAM" "$@" || fail "$1 didn't end with the scheduler"
  if recorded 'hold own'; then fail "$1 recorded the observer's own child"; fi
}

check launch --journal journal --every 20ms sleep 1
sleep 2 &
check attach --journal journal --every 20ms $!
