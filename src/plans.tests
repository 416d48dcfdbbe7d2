// The timetables that the tests use. Each goes through the real parser.
import json { Json }
import zone
import ./timetable { Timetable }

// What's none is left out of the JSON, and so gets the program's default.
pub data Plan {
  jobs: List<PlannedJob>,
  grace: Duration? = none,
  max_late: Duration? = none,
  zone_rule: Text = "UTC0",
}

pub data PlannedJob {
  name: Text,
  schedule: Text,
  commands: List<Text>,
  apart_from: List<Text> = [],
  needs: List<Text> = [],
  finish_by: Text? = none,
  max_move: Text? = none,
}

data PlanFile { jobs: List<PlannedJob>, grace: Text? = none, max_late: Text? = none }

PlannedJob is Json { omits_defaults = true }
PlanFile is Json { omits_defaults = true }

// Both change their clocks at 01:00 UTC: forward on day 82, 28 March 2027, and back on day 299,
// 31 October. Berlin's skip from 02:00 to 03:00, and Helsinki's from 03:00 to 04:00.
pub const berlin = "CET-1CEST,M3.5.0,M10.5.0/3"
pub const helsinki = "EET-2EEST,M3.5.0/3,M10.5.0/4"

pub fn zone_of(rule: Str) -> zone.Zone { zone.parse_posix(rule) else panic("it's a valid rule") }

pub fn office_plan() -> Plan {
  plan_of([
    job("update", "0 1 * * *"),
    job("extract", "0 2 * * *", apart_from: ["update"]),
    job("notices", "0 3 * * *", apart_from: ["extract"]),
    job("backup", "0 4 * * sun"),
  ])
}

// Here each job needs the one before it.
pub fn chain_plan() -> Plan {
  plan_of([
    job("update", "0 1 * * *"),
    job("extract", "0 2 * * *", needs: ["update"]),
    job("print", "0 5 * * *", needs: ["extract"], finish_by: "06:30"),
  ])
}

pub fn plan_of(jobs: [PlannedJob]) -> Plan { Plan { jobs } }

// The job's command is its name.
pub fn job(
  name: Str,
  schedule: Str,
  apart_from: [Text] = [],
  needs: [Text] = [],
  finish_by: Text? = none,
  max_move: Duration? = none,
) -> PlannedJob {
  PlannedJob {
    name,
    schedule,
    commands: [name],
    apart_from,
    needs,
    finish_by,
    max_move: written(max_move),
  }
}

// The schedule of a job that's due this long after each midnight.
pub fn daily(due: Duration) -> Text { "{due / 1m % 60} {due / 1h % 24} * * *" }

// Replaces the fields that are given, in the job of that name.
pub fn Plan.changing(
  self,
  name: Str,
  schedule: Text? = none,
  command: Text? = none,
  needs: List<Text>? = none,
  finish_by: Text? = none,
  max_move: Duration? = none,
) -> Plan {
  var plan = copy self
  edit entry = plan.jobs.first_where(each => each.name == name) else panic("no job is named {name}")
  if schedule is some(given) { entry.schedule = given }
  if command is some(given) { entry.commands = [given] }
  if needs is some(given) { entry.needs = given }
  if finish_by is not none { entry.finish_by = finish_by }
  if max_move is not none { entry.max_move = written(max_move) }
  plan
}

// These jobs can't be moved.
pub fn Plan.fixing(self, names: [Str]) -> Plan {
  var plan = copy self
  for name in names { plan = plan.changing(name, max_move: 0s) }
  plan
}

pub fn Plan.in_zone(self, zone_rule: Str) -> Plan { Plan { ..self, zone_rule } }

pub fn Plan.json(self) -> Text {
  json.encode(PlanFile { jobs: @jobs, grace: written(@grace), max_late: written(@max_late) })
}

pub fn Plan.timetable(self) -> Timetable {
  timetable.parse(@json(), zone_of(@zone_rule)) catch e { panic("{e.reason}") }
}

fn written(limit: Duration?) -> Text? { "{(try limit).seconds()}s" }
