# Shared by the scripts here, which each run in an empty folder with the built program in $PROGRAM.

fail() { echo "$*"; exit 1; }

# wait_for TEST...: waits up to 30 seconds for the test to pass.
wait_for() {
  for _ in $(seq 600); do
    if "$@"; then return; fi
    sleep 0.05
  done
  fail "still not true: $*"
}

# recorded TEXT: whether the journal has the text.
recorded() { grep -qsF -- "$1" journal/looks.jsonl; }

# `sh hold NAME` stands in for a job. It runs until a file NAME.done appears, or for a minute.
cat > hold <<'END'
for _ in $(seq 1200); do
  if [ -e "$1.done" ]; then exit; fi
  sleep 0.05
done
END
