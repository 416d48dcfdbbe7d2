const office = `
  {"jobs": [
    {"name": "update", "schedule": "30 2 * * *", "commands": ["update"], "apart_from": ["extract"]},
    {"name": "extract", "schedule": "0 3 * * mon-fri", "commands": ["extract", "send-extract"]},
    {"name": "census", "schedule": "0 4 1 * *", "commands": ["extract --census"], "max_move": "0s"}
  ]}
  `

fn parse_in_helsinki(source: Str) -> Timetable {
  parse(source, zone.parse_posix("EET-2EEST,M3.5.0/3,M10.5.0/4") else panic("it's a valid rule"))
}

fn job_of(commands: [Text]) -> Text {
  timetable = parse_in_helsinki(office)
  timetable.jobs[timetable.identify(commands) else return "none"].name
}

test "a run is known by whole words of its command" {
  expect job_of(["/usr/sbin/CRON -f", "/bin/sh -c cd /srv&&bin/update>log"]) == "update"
  expect job_of(["python3 /opt/send-extract"]) == "extract"
  expect job_of(["apt-update", "tee update.log", "ls /update/old", ""]) == "none"
}

test "the longest phrase and the first clear command decide" {
  expect job_of(["/opt/extract --census 2027"]) == "census"
  expect job_of(["update", "extract --census"]) == "update"
  expect job_of(["flock /run/update extract", "extract"]) == "extract"
  expect job_of(["flock /run/update extract"]) == "none"
}

fn with_commands(a: Str, b: Str) -> Text {
  office.replace(`["update"]`, "[\"{a}\"]").replace("extract --census", b)
}

test "of two scripts with one name, the one whose folder is given is told from the other" {
  timetable = parse_in_helsinki(with_commands("update", "census/update"))
  expect timetable.identify(["/opt/census/update"]) == 2
  expect timetable.identify(["/opt/update"]) == 0
}

test "each job of a timetable that's accepted is known by its own command" {
  words = ["run", "a/run", "/a/run", "b/a/run"]
  phrases = words.flat_map(word => ["{word}", "{word} -x", "sh {word}", "/bin/sh {word}"])
  (a, b) = (each(0..phrases.size), each(0..phrases.size))
  if a != b {
    timetable = parse_in_helsinki(with_commands(phrases[a], phrases[b]))
    expect timetable.identify([phrases[a]]) == 0 and timetable.identify([phrases[b]]) == 2
  }
}

test "keeping apart goes both ways, and a job is kept apart from itself" {
  timetable = parse_in_helsinki(office)
  expect timetable.keeps_apart(0, 1) and timetable.keeps_apart(1, 0) and timetable.keeps_apart(2, 2)
  expect not timetable.keeps_apart(0, 2)
}

fn slots_between(job: JobId, from: Str, to: Str) -> List<Text> {
  (some(start), some(end)) = (time.parse(from), time.parse(to)) else panic("they're valid times")
  parse_in_helsinki(office).slots(job, start, end).map(due => zone.format("%a %R", due))
}

test "slots follow the weekdays, and the local clock when it changes" {
  expect slots_between(1, "2027-01-08T01:00:00Z", "2027-01-11T01:00:00Z")
    == ["Fri 01:00", "Mon 01:00"]
  expect slots_between(0, "2027-03-28T00:00:00Z", "2027-03-29T00:00:00Z")
    == ["Sun 00:30", "Sun 23:30"]
}

fn mistake(from: Str, to: Str) -> Text {
  _ = parse_in_helsinki(office.replace(from, to)) catch e { return e.reason }
  "none"
}

test mistake {
  `"census"`, `"update"`              => "two jobs are named update"
  `["extract"]`, `["extrct"]`         => "update: no job is named extrct"
  `"extract --census"`, `"update"`    => "update and census have the same command"
  `["update"]`, `[]`                  => "update: it needs a command, and each needs a word"
  `["update"]`, `["&"]`               => "update: it needs a command, and each needs a word"
  `"0s"`, `"-1m"`                     => "census: max_move has to be a time from 0s to 24h, such as 90m"
  `{"jobs"`, `{"grace": "7h", "jobs"` => "max_late is less than grace"
}

test "a misspelled field, a bad schedule or a blank name says where it is" {
  expect mistake("apart_from", "apart").contains("Did you mean apart_from?")
  expect mistake("30 2", "30 25").contains("jobs[0].schedule")
  expect mistake(`"census"`, `" "`).contains("jobs[2].name")
}
