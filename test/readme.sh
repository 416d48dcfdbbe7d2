#!/bin/sh
# Runs each command that README.md shows after a `$`, and expects just what's shown below it.
set -eu
. "$(dirname "$0")/helpers.sh"
top="$(dirname "$0")/.."

# They have to print the same for a reader who's far from UTC.
export TZ=NZST-12
cp -R "$top/sample" sample

awk '
  /^    \$ / { example = "example" ++count; blanks = ""; print substr($0, 7) > (example ".sh"); next }
  example == "" { next }
  /^$/ { blanks = blanks "\n"; next }
  /^    / { print blanks substr($0, 5) > (example ".shown"); blanks = ""; next }
  { example = "" }
' "$top/README.md"

test -e example2.sh || fail "README.md has to show a report and a proposal"
for example in example*.sh; do
  sed 's|tmp/main|"$PROGRAM"|' "$example" | sh > printed
  diff "${example%.sh}.shown" printed || fail "README.md is wrong about: $(cat "$example")"
done
