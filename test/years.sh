#!/bin/sh
# Reads three years of a journal, with 40 jobs that all have to be kept apart and often aren't.
set -eu
. "$(dirname "$0")/helpers.sh"
export TZ=UTC

# A job is due each quarter of an hour from 01:00, and takes from 2 to 21 minutes.
mkdir journal
awk 'BEGIN {
  printf "{\"jobs\": [" > "timetable.json"
  for (job = 0; job < 40; job++) {
    due = 60 + job * 15
    printf "%s{\"name\": \"job%d\", \"schedule\": \"%d %d * * *\", \"commands\": [\"job%d\"], \"apart_from\": [%s]}",
      job ? "," : "", job, due % 60, due / 60, job, earlier > "timetable.json"
    earlier = earlier (job ? "," : "") "\"job" job "\""
  }
  print "]}" > "timetable.json"

  split("31 28 31 30 31 30 31 31 30 31 30 31", days)
  for (year = 2021; year <= 2023; year++) for (month = 1; month <= 12; month++) for (day = 1; day <= days[month]; day++) {
    for (minute = 0; minute < 1440; minute++) {
      runs = ""
      latest = int((minute - 60) / 15)
      for (job = latest - 1; job <= latest; job++) {
        age = minute - 60 - job * 15
        if (job < 0 || job >= 40 || age < 0 || age >= 2 + (night * 7 + job * 3) % 20) continue
        runs = runs (runs == "" ? "" : ",") sprintf("{\"pid\":%d,\"started\":%.0f%s}",
          100 + job, uptime - age * 60000, age ? "" : ",\"commands\":[\"/opt/job" job " --all\"]")
      }
      printf "{\"at\":\"%d-%02d-%02dT%02d:%02d:00.000Z\",\"boot\":\"b\",\"uptime\":%.0f,\"follows\":%.0f,\"runs\":[%s]}\n",
        year, month, day, minute / 60, minute % 60, uptime, uptime - 60000, runs
      uptime += 60000
    }
    night++
  }
}' > journal/looks.jsonl

"$PROGRAM" report --journal journal --timetable timetable.json > report
test "$(grep -c '^Night of' report)" = 1095 || fail "the nights are wrong"
grep -Eq '^  job39 +1095 +1m +[0-9]+m +21m$' report || fail "$(tail -n 3 report)"
if grep -Eq 'missed|extra run' report; then fail "a run lost its slot"; fi

"$PROGRAM" propose --journal journal --timetable timetable.json > proposal
grep -Eq '^  job39 +3h54m later +10:45 -> 14:39$' proposal || fail "$(cat proposal)"
test "$(tail -n 1 proposal)" = '  none' || fail "$(cat proposal)"

# Sets aside every night but the first, on which job0 takes 2 minutes, and then that one too.
aside=$(sed -n 's/^Night of //p' report | tail -n +2 | paste -sd ,)
"$PROGRAM" report --journal journal --timetable timetable.json --except "$aside" > kept
test "$(grep '^Night of' kept)" = 'Night of 2020-12-31' || fail "a night wasn't set aside"
grep -Eq '^  job0 +1 +1m +1m +2m$' kept || fail "$(tail -n 40 kept)"

"$PROGRAM" propose --journal journal --timetable timetable.json --except "$aside,2020-12-31" > kept
test "$(grep -A 1 '^Later' kept)" = 'Later start times, from the runs of 0 nights
  none' || fail "$(tail -n 50 kept)"

"$PROGRAM" report --journal journal --timetable timetable.json --since 2023-12-30 > kept
test "$(grep '^Night of' kept)" = 'Night of 2023-12-30' || fail "an earlier night was kept"

# With an hour at most, the later jobs can't all get clear, so each move is weighed against none.
sed 's/"schedule"/"max_move": "1h", &/g' timetable.json > tight.json
"$PROGRAM" propose --journal journal --timetable tight.json > tight
grep -Eq '^  job1 +6m later' tight || fail "$(cat tight)"
grep -q 'no times were found' tight || fail "$(cat tight)"

# Now each job needs the one before it, and the last has to be done by the time that's given.
chain() {
  sed -E 's/"apart_from": \[[^]]*("job[0-9]+")\]/&, "needs": [\1]/g' timetable.json |
    sed "s/\"name\": \"job39\"/&, \"finish_by\": \"$1\"/" > chain.json
}

chain 15:00
"$PROGRAM" propose --journal journal --timetable chain.json > chained
printf "\nNeeds and deadlines that wouldn't be met\n  none\n" | cat proposal - | cmp - chained

# That's too early for the longest runs, so job39 can't move, and nor can the chain that it ends.
chain 11:00
"$PROGRAM" report --journal journal --timetable chain.json > report
test "$(grep -c 'had ended$' report)" = "$(grep -c ' certain, ' report)" || fail "too soon"
test "$(grep -c '11:00:00  job39  at least [1-5]m over$' report)" = 274 || fail "not in time"

"$PROGRAM" propose --journal journal --timetable chain.json > chained
test "$(sed -n 2p chained)" = '  none' || fail "$(cat chained)"
test "$(grep -c 'would start before' chained)" = 39 || fail "$(cat chained)"
grep -q '^  job39 would run past 11:00, on 329 nights$' chained || fail "$(cat chained)"
rm -r journal
