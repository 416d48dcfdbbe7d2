const office = `
  {"jobs": [
    {"name": "update", "schedule": "30 2 * * *", "commands": ["update"], "apart_from": ["extract"]},
    {"name": "extract", "schedule": "0 3 * * mon-fri", "commands": ["extract", "send-extract"]},
    {"name": "census", "schedule": "0 4 1 * *", "commands": ["extract --census"], "max_move": "0s"}
  ]}
  `

fn parse_in_helsinki(source: Str) -> Timetable {
  parse(source, zone.parse_posix("EET-2EEST,M3.5.0/3,M10.5.0/4") else panic("it's a valid rule"))
}

fn job_of(commands: [Text]) -> Text {
  timetable = parse_in_helsinki(office)
  timetable.jobs[timetable.identify(commands) else return "none"].name
}

test "a run is known by whole words of its command" {
  expect job_of(["/usr/sbin/CRON -f", "/bin/sh -c cd /srv&&bin/update>log"]) == "update"
  expect job_of(["python3 /opt/send-extract"]) == "extract"
  expect job_of(["apt-update", "tee update.log", "ls /update/old", ""]) == "none"
}

test "the longest phrase and the first clear command decide" {
  expect job_of(["/opt/extract --census 2027"]) == "census"
  expect job_of(["update", "extract --census"]) == "update"
  expect job_of(["flock /run/update extract", "extract"]) == "extract"
  expect job_of(["flock /run/update extract"]) == "none"
}

fn with_commands(a: Str, b: Str) -> Text {
  office.replace(`["update"]`, "[\"{a}\"]").replace("extract --census", b)
}

test "of two scripts with one name, the one whose folder is given is told from the other" {
  timetable = parse_in_helsinki(with_commands("update", "census/update"))
  expect timetable.identify(["/opt/census/update"]) == 2
  expect timetable.identify(["/opt/update"]) == 0
}

test "each job of a timetable that's accepted is known by its own command" {
  words = ["run", "a/run", "/a/run", "b/a/run"]
  phrases = words.flat_map(word => ["{word}", "{word} -x", "sh {word}", "/bin/sh {word}"])
  (a, b) = (each(0..phrases.size), each(0..phrases.size))
  if a != b {
    timetable = parse_in_helsinki(with_commands(phrases[a], phrases[b]))
    expect timetable.identify([phrases[a]]) == 0 and timetable.identify([phrases[b]]) == 2
  }
}

test "keeping apart goes both ways, and a job is kept apart from itself" {
  timetable = parse_in_helsinki(office)
  expect timetable.keeps_apart(0, 1) and timetable.keeps_apart(1, 0) and timetable.keeps_apart(2, 2)
  expect not timetable.keeps_apart(0, 2)
}

fn slots_between(job: JobId, from: Str, to: Str) -> List<Text> {
  (some(start), some(end)) = (time.parse(from), time.parse(to)) else panic("they're valid times")
  parse_in_helsinki(office).slots(job, start, end).map(due => zone.format("%a %R", due))
}

test "slots follow the weekdays, and the local clock when it changes" {
  expect slots_between(1, "2027-01-08T01:00:00Z", "2027-01-11T01:00:00Z")
    == ["Fri 01:00", "Mon 01:00"]
  expect slots_between(0, "2027-03-28T00:00:00Z", "2027-03-29T00:00:00Z")
    == ["Sun 00:30", "Sun 23:30"]
}

fn mistake(from: Str, to: Str) -> Text {
  _ = parse_in_helsinki(office.replace(from, to)) catch e { return e.reason }
  "none"
}

test mistake {
  `"census"`, `"update"`              => "two jobs are named update"
  `["extract"]`, `["extrct"]`         => "update: no job is named extrct"
  `"extract --census"`, `"update"`    => "update and census have the same command"
  `["update"]`, `[]`                  => "update: it needs a command, and each needs a word"
  `["update"]`, `["&"]`               => "update: it needs a command, and each needs a word"
  `"0s"`, `"-1m"`                     => "census: max_move has to be a time from 0s to 24h, such as 90m"
  `{"jobs"`, `{"grace": "7h", "jobs"` => "max_late is less than grace"
}

test "a misspelled field, a bad schedule or a blank name says where it is" {
  expect mistake("apart_from", "apart").contains("Did you mean apart_from?")
  expect mistake("30 2", "30 25").contains("jobs[0].schedule")
  expect mistake(`"census"`, `" "`).contains("jobs[2].name")
}

// Returns the office's timetable, with more fields for the update and the census.
fn with_fields(update: Str, census: Str = `"needs": []`) -> Text {
  office.replace(`"apart_from": ["extract"]`, update).replace(`"max_move": "0s"`, census)
}

fn refusal(update: Str, census: Str = `"needs": []`) -> Text {
  _ = parse_in_helsinki(with_fields(update, census)) catch e { return e.reason }
  "none"
}

test "a job is kept apart from those that it needs, which are listed once each and in order" {
  timetable = parse_in_helsinki(with_fields(`"needs": ["census", "extract", "census"]`))
  expect timetable.jobs[0].needs == [1, 2]
  expect timetable.keeps_apart(0, 2) and timetable.keeps_apart(1, 0)
  expect not timetable.keeps_apart(1, 2)
}

test "an unknown need or a circle is refused, and names only the jobs at fault" {
  expect refusal(`"needs": ["extrct"]`) == "update: no job is named extrct"
  expect refusal(`"needs": ["update"]`) == "a circle of needs: update needs update"
  expect refusal(`"needs": ["census"]`, `"needs": ["census"]`)
    == "a circle of needs: census needs census"
  expect refusal(`"needs": ["extract", "census"]`, `"needs": ["update"]`)
    == "a circle of needs: update needs census needs update"
  expect refusal(`"needs": ["extract", "census"]`, `"needs": ["extract"]`) == "none"
}

test "finish_by has to be HH:MM" {
  wrong = each(`"24:00"`, `"6:30"`, `"06:30:00"`, `"06:60"`, `"+6:30"`, `"06.30"`, `""`, "630")
  expect refusal("\"finish_by\": {wrong}")
    == "update: finish_by has to be a time of day as HH:MM, such as 06:30"
  expect refusal(`"finish_by": "00:00"`, `"finish_by": "23:59"`) == "none"
  expect refusal(`"finish_by": null`) == "none"
}

fn moment(text: Str) -> Moment {
  time.parse("2027-{text}:00Z") else panic("it's a valid time")
}

// These times are in UTC, and the extract is due at 01:00 on weekdays.
fn source_in_extract(due: Str) -> Text {
  zone.format("%m-%dT%R", parse_in_helsinki(office).source(1, moment(due)) else return "none")
}

test source_in_extract {
  "01-08T01:00" => "01-08T01:00"
  "01-08T00:59" => "01-07T01:00"
  "01-11T00:30" => "01-08T01:00"
}

// The slot and its deadline are in UTC. Helsinki's clocks skip from 03:00 to 04:00 on 28 March, and
// go back from 04:00 to 03:00 on 31 October, both at 01:00 UTC.
fn deadline_for(finish_by: Str, due: Str) -> Text {
  timetable = parse_in_helsinki(with_fields("\"finish_by\": \"{finish_by}\""))
  zone.format("%m-%dT%R", timetable.deadline(0, moment(due)) else return "none")
}

test deadline_for {
  "06:30", "01-08T00:30" => "01-08T04:30"
  "06:30", "01-08T04:30" => "01-09T04:30"
  "06:30", "01-08T21:00" => "01-09T04:30"
  "06:30", "03-28T00:30" => "03-28T03:30"
  "03:30", "03-28T00:30" => "03-28T01:00"
  "03:30", "10-30T23:30" => "10-31T00:30"
  "03:30", "10-31T01:10" => "10-31T01:30"
}
