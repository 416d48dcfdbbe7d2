// The proofs stop at the roster and the overlaps. These tests cover the words that the user reads.
import ./journal { Look }
import ./office { Actual, all_but, history_of, observe, ran, squeezed }
import ./plans { Plan, berlin, chain_plan, office_plan, plan_of }

// `aside` has the days whose nights are set aside.
fn report_of(lines: [Look], plan: Plan, aside: [Int] = []) -> Text {
  (history, timetable) = (history_of(lines), plan.timetable())
  write(all_but(aside).roster(history, timetable), history.watched, timetable)
}

fn lines_for(runs: [Actual], periods: [(Duration, Duration)] = [(0h, 12h)]) -> List<Text> {
  squeezed(report_of(observe(runs, periods), office_plan()))
}

test "only a slot whose whole window was watched is called missed" {
  lines = lines_for([], [(0h, 7h)])
  expect lines.has("update 01:00 - - missed")
  expect lines.has("extract 02:00 - - no start seen (only partly watched)")
}

test "an overlap is only called certain if the jobs were seen together" {
  handover = lines_for([ran("update", 1h, 60m + 50s), ran("extract", 2h + 30s, 5m)])
  expect handover.has("2027-01-05 02:00:30 update and extract possible, for at most 30s")
  expect not handover.any(line => line.contains("certain"))

  piled_up = lines_for([ran("update", 1h, 1h), ran("update", 90m, 10m)])
  expect piled_up.has("2027-01-05 01:30:00 two runs of update certain, for at least 9m")
  expect piled_up.has("update - 01:30:00 9m extra run")
}

test "a run's length and its overlaps include the daemon that it left" {
  daemon = Actual { ..ran("update", 64m + 30s, 66m), is_orphan: true }
  lines = lines_for([ran("update", 1h, 4m + 40s), daemon, ran("extract", 2h, 30m)])
  expect lines.has("update 01:00 01:00:00 1h10m")
  expect lines.has("update 1 1h10m 1h10m 1h11m")
  expect lines.has("2027-01-05 02:00:00 update and extract certain, for at least 10m")
}

test "a run whose end wasn't seen says so, and stays out of the range" {
  lines = lines_for([ran("update", 1h, 3h)], [(0h, 2h)])
  expect lines.has("update 01:00 01:00:00 1h00m+ end not seen")
  expect lines.has("update 0 - - - an unfinished run took at least 1h00m")
}

test "a missed start is put down to the late run that was in its way" {
  lines = lines_for([ran("update", 90m, 1h)])
  expect lines.has("2027-01-05 01:30:00 update started 30m late and ran for 59m")
  expect lines.has("extract wasn't seen to start at 02:00, while update was running")
}

type Start = Int where 58 <= it <= 7 * 60 - 1

test "a job that ran isn't called missed, whichever lines are lost" (
  start: Start,
  lost: List<u16>,
) {
  var lines = observe([ran("update", start * 1m, 1m)], [(50m, 7h + 5m)])

  // The run's own line is the one that matters most.
  seen = lines.find_where(line => not line.runs.is_empty()) else panic("the run was seen")
  if each(false, true) { _ = lines.remove(seen) }
  for pick in lost.first_items(3) { _ = lines.remove(Int(pick) % lines.size) }

  report = report_of(lines, office_plan())
  expect not report.lines().any(line => line.contains("update") and line.ends_with("missed"))
}

// Returns the rows under a heading.
fn rows_of(heading: Str, report: Str) -> List<Text> {
  (_, some(rest)) = report.cut_text("\n{heading}\n") else return []
  squeezed(rest.cut_text("\n\n").0)
}

fn too_soon_rows(
  runs: [Actual],
  periods: [(Duration, Duration)] = [(0h, 12h)],
  plan: Plan = chain_plan(),
) -> List<Text> {
  rows_of("Started too soon", report_of(observe(runs, periods), plan))
}

test "a run started too soon if its source was seen at its first look, or later" {
  extract = ran("extract", 2h, 30m)
  early = "2027-01-05 02:00:00 extract before update had ended"
  expect too_soon_rows([ran("update", 1h, 61m), extract]) == [early]
  expect too_soon_rows([extract, ran("update", 160m, 20m)]) == [early]

  // These may have overlapped, but that wasn't seen.
  expect too_soon_rows([ran("update", 1h, 60m + 50s), ran("extract", 2h + 30s, 5m)]) == ["none"]
}

test "a source with no run counts only if it was watched until the start, or the window's end" {
  runs = [ran("extract", 2h, 30m)]
  early = "2027-01-05 02:00:00 extract with no run of update"
  expect too_soon_rows(runs, [(58m, 2h)]) == [early]
  expect too_soon_rows(runs, [(59m, 12h)]) == ["none"]
  expect too_soon_rows(runs, [(0h, 119m), (2h, 12h)]) == ["none"]

  strict = Plan { ..chain_plan(), max_late: 30m }
  expect too_soon_rows(runs, [(0h, 90m), (2h, 3h)], strict) == [early]
  expect too_soon_rows(runs, [(0h, 89m), (2h, 3h)], strict) == ["none"]
}

test "an extra run has no source, and is nobody's" {
  (update, extract) = (ran("update", 1h, 10m), ran("extract", 2h, 10m))
  expect too_soon_rows([update, ran("update", 110m, 1h), extract]) == ["none"]
  expect too_soon_rows([ran("extract", 30m, 5m), update, extract]) == ["none"]
  expect too_soon_rows([ran("update", 20m, 10m), extract])
    == ["2027-01-05 02:00:00 extract with no run of update"]
}

test "a source may be due at the same time, or days before" {
  together = chain_plan().changing("extract", schedule: "0 1 * * *")
  expect too_soon_rows([ran("update", 1h, 5m), ran("extract", 1h, 5m)], plan: together)
    == ["2027-01-05 01:00:00 extract before update had ended"]

  weekly = chain_plan().changing("update", schedule: "0 1 * * tue")
  expect too_soon_rows([ran("extract", 50h, 5m)], [(0h, 51h)], weekly)
    == ["2027-01-07 02:00:00 extract with no run of update"]
}

test "starts that were too soon go by the time that's shown, and then the timetable's order" {
  plan = chain_plan().changing("print", schedule: "0 2 * * *", needs: ["extract", "update"])
  runs = [ran("print", 2h + 100ms, 5m), ran("extract", 2h + 200ms, 5m), ran("print", 26h, 5m)]
  expect too_soon_rows(runs + [ran("update", 25h, 5m)], [(0h, 27h)], plan) == [
    "2027-01-05 02:00:00 extract with no run of update",
    "2027-01-05 02:00:00 print with no run of update",
    "2027-01-05 02:00:00 print before extract had ended",
    "2027-01-06 02:00:00 print with no run of extract",
  ]
}

test "the section on starts that were too soon is left out if no job needs another" {
  expect too_soon_rows([], plan: each(office_plan(), plan_of([]))) == []
}

fn overdue_rows(lines: [Look], plan: Plan = chain_plan()) -> List<Text> {
  rows_of("Not done in time", report_of(lines, plan))
}

test "a run is over its deadline by the time to its last sighting, with its daemon" {
  over: List<Text> = ["2027-01-05 06:30:00 print at least 12m over"]
  expect overdue_rows(observe([ran("print", 5h, 102m + 30s)])) == over
  expect overdue_rows(observe([ran("print", 5h, 9h)], [(0h, 6h + 42m)])) == over

  daemon = Actual { ..ran("print", 5h + 270s, 98m), is_orphan: true }
  expect overdue_rows(observe([ran("print", 5h, 280s), daemon])) == over
}

test "a run that wasn't seen after its deadline isn't accused, and nor is an extra run" {
  expect overdue_rows(observe([ran("print", 5h, 90m + 59s)])) == ["none"]
  expect overdue_rows(observe([ran("print", 5h, 4h)], [(0h, 6h), (10h, 12h)])) == ["none"]
  expect overdue_rows(observe([ran("print", 5h, 10m), ran("print", 6h, 1h)])) == ["none"]
}

test "a slot with no run counts only if it was watched until its deadline, or its window's end" {
  no_run: List<Text> = ["2027-01-05 06:30:00 print no run"]
  expect overdue_rows(observe([], [(298m, 390m)])) == no_run
  expect overdue_rows(observe([], [each((299m, 12h), (0h, 389m))])) == ["none"]
  expect overdue_rows(observe([], [(0h, 6h), (361m, 12h)])) == ["none"]

  strict = Plan { ..chain_plan(), max_late: 30m }
  expect overdue_rows(observe([], [(0h, 330m)]), strict) == no_run
}

test "jobs that weren't done in time go by the deadline, and then the timetable's order" {
  plan = chain_plan().changing("update", finish_by: "07:00").changing("extract", finish_by: "06:30")
  expect overdue_rows(observe([ran("print", 5h, 92m)]), plan) == [
    "2027-01-05 06:30:00 extract no run",
    "2027-01-05 06:30:00 print at least 1m over",
    "2027-01-05 07:00:00 update no run",
  ]
  expect overdue_rows([], office_plan()) == []
}

// Berlin's clocks go from 02:00 to 03:00 on day 82, 28 March 2027.
test "a deadline is on the schedule's clock, on the night when that goes forward" {
  plan = chain_plan().changing("print", schedule: "0 1 * * *").in_zone(berlin)
  one = 82 * 24h
  expect overdue_rows(observe([ran("print", one, 5h + 1s)], [(one, one + 6h)]), plan)
    == ["2027-03-28 06:30:00 print at least 30m over"]
}

// The print starts at 05:00, and the clock is set at 06:00.
fn rows_with_clock_set(length: Duration, step: Duration) -> List<Text> {
  runs = [ran("print", 5h, length + 1s)]
  later = observe(runs, [(6h, 9h)]).map(line => Look { ..line, at: line.at + step })
  overdue_rows(observe(runs, [(0h, 359m)]) + later)
}

test "if the clock is set during a run, what it showed at the last sighting counts" {
  expect rows_with_clock_set(105m, -30m) == ["none"]
  expect rows_with_clock_set(75m, 30m) == ["2027-01-05 06:30:00 print at least 15m over"]
}

fn report_without(days: [Int], runs: [Actual], plan: Plan = office_plan()) -> Text {
  report_of(observe(runs, [(0h, 36h)]), plan, aside: days)
}

test "a run is set aside with its slot's night, even if it started on the other side of noon" {
  (schedule, start) = each(("0 11 * * *", 13h), ("0 12 * * *", 12h - 1m))
  plan = office_plan().changing("update", schedule)
  (own, other) = if start > 12h { (0, 1) } else { (1, 0) }
  runs = [ran("update", start, 11m)]
  expect report_without([own], runs, plan).contains("update   0  ")
  expect report_without([other], runs, plan).contains("update   1           10m")
}

test "an extra run, or one that's no job's, is set aside with the night that it started in" {
  runs = [ran("update", 11h, 2h), ran("ls", 11h, 2h)]
  first = report_without([0], runs)
  expect not first.contains("extra run") and not first.contains("no job's")

  second = report_without([1], runs)
  expect second.contains("1h59m    extra run") and second.contains("1 run  ls")
}

test "a run that's set aside is in no overlap or delay of the next night, whose table stays" {
  runs = [ran("update", 1h, 25h + 30m), ran("update", 25h, 10m), ran("extract", 26h + 30m, 10m)]
  (whole, kept) = (report_without([], runs), report_without([0], runs))
  expect whole.contains("two runs of update") and whole.contains("just after update ended")
  expect rows_of("Overlaps", kept) == ["none"]
  expect rows_of("Delays, by the run that they seem to have spread from", kept) == ["none"]
  expect rows_of("Night of 2027-01-05", kept) == rows_of("Night of 2027-01-05", whole)
  expect kept.contains("30m late")
}

test "a source that's set aside makes no run too soon, whether it was running or missed" {
  weekly = chain_plan().changing("update", schedule: "0 1 * * tue")
  var runs: List<Actual> = [ran("extract", 26h, 5m)]
  if each(false, true) { runs.push(ran("update", 1h, 26h)) }
  expect rows_of("Started too soon", report_without([], runs, weekly))[0].contains("extract")
  expect rows_of("Started too soon", report_without([0], runs, weekly)) == ["none"]
}

test "a deadline is set aside with its slot's night, even if it falls in the next" {
  plan = chain_plan().changing("print", finish_by: "12:30")
  runs = [ran("print", 5h, 8h + 1s), ran("print", 29h, 10m)]
  expect rows_of("Not done in time", report_without([0], runs, plan)) == ["none"]
  expect rows_of("Not done in time", report_without([1], runs, plan))
    == ["2027-01-05 12:30:00 print at least 30m over"]
}

test "the nights that are set aside are on the timetable's clock" {
  plan = office_plan().in_zone("JST-9")

  // In Tokyo, these start on either side of noon.
  kept = report_without([0], [ran("ls", 2h, 5m), ran("du", 4h, 5m)], plan)
  expect rows_of("Runs that are no job's", kept) == ["1 run du"]
}

// A run that starts at any time in two days, and may go on for more than one.
data Anytime { command: Command, start: HalfHours, length: HalfHours }
type Command = update | extract | print | ls
type HalfHours = Int where 1 <= it <= 60
type Days = List<Anytime> where it.size <= 8

test "setting a night aside takes away its table, and changes no other, nor what was watched" (
  drawn: Days,
) {
  runs = drawn.map(each => ran(each.command.name, each.start * 30m, each.length * 30m))
  (day, date) = each((0, "2027-01-04"), (1, "2027-01-05"))
  plan = chain_plan()
  whole = report_without([], runs, plan).cut_text("Overlaps").0.split_text("\n\n")
  kept = report_without([day], runs, plan).cut_text("Overlaps").0
  expect kept == whole.filter(part => not part.starts_with("Night of {date}")).join("\n\n")
}
