import ./plans { Plan, helsinki, job, plan_of, zone_of }

fn census_plan() -> Plan {
  var plan = plan_of([
    job("update", "30 2 * * *", apart_from: ["extract"]),
    job("extract", "0 3 * * mon-fri"),
    job("census", "0 4 1 * *", max_move: 0s),
  ])
  plan.jobs[1].commands.push("send-extract")
  plan.changing("census", command: "extract --census").in_zone(helsinki)
}

fn job_of(commands: [Text]) -> Text {
  timetable = census_plan().timetable()
  timetable.jobs[timetable.identify(commands) else return "none"].name
}

test "a run is known by whole words of its command" {
  expect job_of(["/usr/sbin/CRON -f", "/bin/sh -c cd /srv&&bin/update>log"]) == "update"
  expect job_of(["python3 /opt/send-extract"]) == "extract"
  expect job_of(["apt-update", "tee update.log", "ls /update/old", ""]) == "none"
}

test "the longest phrase and the first clear command decide" {
  expect job_of(["/opt/extract --census 2027"]) == "census"
  expect job_of(["update", "extract --census"]) == "update"
  expect job_of(["flock /run/update extract", "extract"]) == "extract"
  expect job_of(["flock /run/update extract"]) == "none"
}

fn with_commands(update: Str, census: Str) -> Timetable {
  census_plan().changing("update", command: update).changing("census", command: census).timetable()
}

test "of two scripts with one name, the one whose folder is given is told from the other" {
  timetable = with_commands("update", "census/update")
  expect timetable.identify(["/opt/census/update"]) == 2
  expect timetable.identify(["/opt/update"]) == 0
}

test "each job of a timetable that's accepted is known by its own command" {
  words = ["run", "a/run", "/a/run", "b/a/run"]
  phrases = words.flat_map(word => ["{word}", "{word} -x", "sh {word}", "/bin/sh {word}"])
  (a, b) = (each(0..phrases.size), each(0..phrases.size))
  if a != b {
    timetable = with_commands(phrases[a], phrases[b])
    expect timetable.identify([phrases[a]]) == 0 and timetable.identify([phrases[b]]) == 2
  }
}

test "keeping apart goes both ways, and a job is kept apart from itself" {
  timetable = census_plan().timetable()
  expect timetable.keeps_apart(0, 1) and timetable.keeps_apart(1, 0) and timetable.keeps_apart(2, 2)
  expect not timetable.keeps_apart(0, 2)
}

fn slots_between(job: JobId, from: Str, to: Str) -> List<Text> {
  (some(start), some(end)) = (time.parse(from), time.parse(to)) else panic("they're valid times")
  census_plan().timetable().slots(job, start, end).map(due => zone.format("%a %R", due))
}

test "slots follow the weekdays, and the local clock when it changes" {
  expect slots_between(1, "2027-01-08T01:00:00Z", "2027-01-11T01:00:00Z")
    == ["Fri 01:00", "Mon 01:00"]
  expect slots_between(0, "2027-03-28T00:00:00Z", "2027-03-29T00:00:00Z")
    == ["Sun 00:30", "Sun 23:30"]
}

fn refusal(source: Str) -> Text {
  _ = parse(source, zone_of(helsinki)) catch e { return e.reason }
  "none"
}

// A plan can't hold every mistake that a file can, so this makes one in the text.
fn mistake(from: Str, to: Str) -> Text {
  source = census_plan().json()
  if source.count(from) != 1 { panic("{from} has to be in the timetable just once") }
  refusal(source.replace(from, to))
}

test mistake {
  `"census"`, `"update"`              => "two jobs are named update"
  `["extract"]`, `["extrct"]`         => "update: no job is named extrct"
  `"extract --census"`, `"update"`    => "update and census have the same command"
  `["update"]`, `[]`                  => "update: it needs a command, and each needs a word"
  `["update"]`, `["&"]`               => "update: it needs a command, and each needs a word"
  `"0s"`, `"-1m"`                     => "census: max_move has to be a time from 0s to 24h, such as 90m"
  `{"jobs"`, `{"grace": "7h", "jobs"` => "max_late is less than grace"
}

test "a misspelled field, a bad schedule or a blank name says where it is" {
  expect mistake("apart_from", "apart").contains("Did you mean apart_from?")
  expect mistake("30 2", "30 25").contains("jobs[0].schedule")
  expect mistake(`"census"`, `" "`).contains("jobs[2].name")
}

// No job is kept apart from another, except by these needs.
fn with_needs(update: [Text], census: [Text] = []) -> Plan {
  var plan = census_plan().changing("update", needs: update).changing("census", needs: census)
  plan.jobs[0].apart_from.clear()
  plan
}

test "a job is kept apart from those that it needs, which are listed once each and in order" {
  timetable = with_needs(["census", "extract", "census"]).timetable()
  expect timetable.jobs[0].needs == [1, 2]
  expect timetable.keeps_apart(0, 2) and timetable.keeps_apart(1, 0)
  expect not timetable.keeps_apart(1, 2)
}

test "an unknown need or a circle is refused, and names only the jobs at fault" {
  expect refusal(with_needs(["extrct"]).json()) == "update: no job is named extrct"
  expect refusal(with_needs(["update"]).json()) == "a circle of needs: update needs update"
  expect refusal(with_needs(["census"], ["census"]).json())
    == "a circle of needs: census needs census"
  expect refusal(with_needs(["extract", "census"], ["update"]).json())
    == "a circle of needs: update needs census needs update"
  expect refusal(with_needs(["extract", "census"], ["extract"]).json()) == "none"
}

// `value` is in JSON.
fn refusal_of_finish_by(value: Str) -> Text {
  mistake(`"apart_from"`, "\"finish_by\": {value}, \"apart_from\"")
}

test "finish_by has to be HH:MM" {
  wrong = each(`"24:00"`, `"6:30"`, `"06:30:00"`, `"06:60"`, `"+6:30"`, `"06.30"`, `""`, "630")
  expect refusal_of_finish_by(wrong)
    == "update: finish_by has to be a time of day as HH:MM, such as 06:30"
  expect refusal_of_finish_by(`"00:00"`) == "none" and refusal_of_finish_by(`"23:59"`) == "none"
  expect refusal_of_finish_by("null") == "none"
}

fn moment(text: Str) -> Moment {
  time.parse("2027-{text}:00Z") else panic("it's a valid time")
}

// These times are in UTC, and the extract is due at 01:00 on weekdays.
fn source_in_extract(due: Str) -> Text {
  zone.format("%m-%dT%R", census_plan().timetable().source(1, moment(due)) else return "none")
}

test source_in_extract {
  "01-08T01:00" => "01-08T01:00"
  "01-08T00:59" => "01-07T01:00"
  "01-11T00:30" => "01-08T01:00"
}

// The slot and its deadline are in UTC. Helsinki's clocks skip from 03:00 to 04:00 on 28 March, and
// go back from 04:00 to 03:00 on 31 October, both at 01:00 UTC.
fn deadline_for(finish_by: Str, due: Str) -> Text {
  timetable = census_plan().changing("update", finish_by: finish_by).timetable()
  zone.format("%m-%dT%R", timetable.deadline(0, moment(due)) else return "none")
}

test deadline_for {
  "06:30", "01-08T00:30" => "01-08T04:30"
  "06:30", "01-08T04:30" => "01-09T04:30"
  "06:30", "01-08T21:00" => "01-09T04:30"
  "06:30", "03-28T00:30" => "03-28T03:30"
  "03:30", "03-28T00:30" => "03-28T01:00"
  "03:30", "10-30T23:30" => "10-31T00:30"
  "03:30", "10-31T01:10" => "10-31T01:30"
}
