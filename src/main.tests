// These tests run the real main on a simulated machine.
import server/scenarios { CommandResult, run_command, write_file }
import ./journal { Look }
import ./office { Actual, observe, ran, seen_for }
import ./plans { Plan, PlannedJob, chain_plan, job, office_plan, plan_of }

fn with_tool(scene: fn()) { scenarios.run(main, autostart: false, scene) }

const reading = "--journal j --timetable t.json"

// Writes the files that `reading` names.
fn with_files(plan: Plan, lines: [Look], scene: fn()) {
  with_tool(() => {
    write_file("t.json", plan.json())
    write_file("j/looks.jsonl", journal.encode(lines))
    scene()
  })
}

fn with_watch(from: Duration, to: Duration, plan: Plan, runs: [Actual], scene: fn()) {
  with_files(plan, office.observe_closely(runs, from, to), scene)
}

test "a wrong command line exits with 2" with scenarios {
  with_tool(() => {
    expect run_command(
      each("", "attach 7", "attach --journal j 0", "attach --journal j --every 0s 7")
    ).exit_code == 2
  })
}

test "there's no attaching to a process that isn't running" with scenarios {
  with_tool(() => {
    expect run_command("attach --journal j 7") == CommandResult {
      exit_code: 1,
      stderr: "nightjobs: process 7 isn't running, or is hidden from this user\n",
    }
  })
}

// Two nights. On the first the update overruns, and on the second it makes the other jobs wait.
fn two_nights() -> List<Actual> {
  [
    ran("update", 1h, 80m),
    ran("extract", 2h, 30m),
    ran("ls \u{1b}[2J", 5h, 2m),
    ran("update", 25h, 100m),
    ran("extract", 26h + 41m, 35m),
    ran("notices", 27h + 17m, 10m),
    ran("backup", 35h, 2h),
  ]
}

fn with_office(scene: fn()) {
  with_files(office_plan(), observe(two_nights(), [(0h, 36h - 1m)]), scene)
}

test "the report of two nights" with scenarios {
  with_office(() => {
    expect run_command("report {reading}") == CommandResult { stdout: two_nights_report }
  })
}

const two_nights_report: Str = embed "../test/expected/report.txt"

test "a handover between two looks is a possible overlap, and the longer phrase names the job"
    with scenarios {
  plan = plan_of([job("update", "0 1 * * *"), job("census", "0 2 * * *", apart_from: ["update"])])
    .changing("census", command: "census/update")
  runs = [
    Actual { command: "/bin/sh -c /opt/bin/update >/dev/null", from: 1h, to: 2h + 500ms },
    Actual { command: "/bin/sh -c /opt/bin/census/update >/dev/null", from: 2h + 100ms, to: 150m },
  ]
  looks = [-12h, 1h, 2h, 2h + 500ms, 150m - 500ms, 150m, 12h]
  expected = """
    Watched
      2027-01-04 12:00:00 to 2027-01-05 12:00:00

    Night of 2027-01-04
      job     due    started   ran for
      update  01:00  01:00:00  1h00m
      census  02:00  02:00:00  29m59s

    Overlaps
      2027-01-05 02:00:00  update and census  possible, for at most 1s

    Delays, by the run that they seem to have spread from
      none

    Durations
      job     whole runs  shortest  median  longest
      update  1           1h00m     1h00m   1h00m01s
      census  1           29m59s    29m59s  30m

    """
  with_files(plan, office.observe_at(looks, runs), () => {
    expect run_command("report {reading}") == CommandResult { stdout: expected }
  })
}

test "an orphan lengthens the run that left it, and overlaps the next job" with scenarios {
  plan = plan_of([job("update", "0 1 * * *"), job("extract", "0 2 * * *", apart_from: ["update"])])
  orphan = Actual { ..ran("update", 64m, 66m), is_orphan: true }
  runs = [ran("update", 1h, 5m), orphan, ran("extract", 2h, 30m)]
  expected = """
    Watched
      2027-01-04 12:00:00 to 2027-01-05 12:00:00

    Night of 2027-01-04
      job      due    started   ran for
      update   01:00  01:00:00  1h09m59s
      extract  02:00  02:00:00  29m59s

    Overlaps
      2027-01-05 02:00:00  update and extract  certain, for at least 9m59s

    Delays, by the run that they seem to have spread from
      none

    Durations
      job      whole runs  shortest  median    longest
      update   1           1h09m59s  1h09m59s  1h10m
      extract  1           29m59s    29m59s    30m

    """
  with_watch(-12h, 12h, plan, runs, () => {
    expect run_command("report {reading}") == CommandResult { stdout: expected }
  })
}

test "a damaged line splits the watch, so a slot's window is only partly watched" with scenarios {
  plan = plan_of([job("update", "0 1 * * *"), job("extract", "0 2 * * *", apart_from: ["update"])])
  looks = [-12h, 1h, 100m - 500ms, 100m, 3h, 181m, 182m, 12h]
  lines = office.observe_at(looks, [ran("update", 1h, 40m)])
  cut_short = journal.encode([lines[5]]).first_bytes(50)
  expected = """
    Watched
      2027-01-04 12:00:00 to 2027-01-05 03:00:00
      2027-01-05 03:02:00 to 2027-01-05 12:00:00

    Night of 2027-01-04
      job      due    started   ran for
      update   01:00  01:00:00  39m59s
      extract  02:00  -         -        no start seen (only partly watched)

    Overlaps
      none

    Delays, by the run that they seem to have spread from
      none

    Durations
      job      whole runs  shortest  median  longest
      update   1           39m59s    39m59s  40m
      extract  0           -         -       -

    """
  with_files(plan, lines, () => {
    write_file(
      "j/looks.jsonl",
      "{journal.encode(lines[..5])}{cut_short}\n{journal.encode(lines[6..])}",
    )
    expect run_command("report {reading}") == CommandResult {
      stdout: expected,
      stderr: "nightjobs: damaged lines in the journal, which were left out: 1\n",
    }
  })
}

test "a start is on time up to grace, and is its slot's up to max_late" with scenarios {
  plan = Plan { jobs: [job("update", "0 1 * * *")], grace: 10m, max_late: 30m }
  runs = [ran("update", 70m, 20m), ran("update", 25h + 30m, 25m), ran("update", 49h + 31m, 50m)]
  expected = """
    Watched
      2027-01-04 12:00:00 to 2027-01-07 12:00:00

    Night of 2027-01-04
      job     due    started   ran for
      update  01:00  01:10:00  19m59s

    Night of 2027-01-05
      job     due    started   ran for
      update  01:00  01:30:00  24m59s   30m late

    Night of 2027-01-06
      job     due    started   ran for
      update  01:00  -         -        missed
      update  -      01:31:00  49m59s   extra run

    Overlaps
      none

    Delays, by the run that they seem to have spread from
      none

    Durations
      job     whole runs  shortest  median  longest
      update  2           19m59s    24m59s  25m

    """
  with_watch(-12h, 60h, plan, runs, () => {
    expect run_command("report {reading}") == CommandResult { stdout: expected }
  })
}

test "earlier nights can be left out" with scenarios {
  with_office(() => {
    output = run_command("report {reading} --since 2027-01-05").stdout
    expect output.contains("Night of 2027-01-05") and not output.contains("Night of 2027-01-04")
  })
}

test "a run that's still going when the kept nights begin keeps its job" with scenarios {
  runs = [ran("update", 1h, 26h), ran("extract", 26h, 20m)]
  with_files(office_plan(), observe(runs, [(0h, 28h)]), () => {
    output = run_command("report {reading} --since 2027-01-05").stdout
    expect output.contains("update and extract  certain") and not output.contains("no job's")
  })
}

// A run that starts up to an hour either side of noon, and ends after it.
data AtNoon { job: Job, start: Offset, length: u8 }
type Job = update | extract | notices
type Offset = Int where -60 <= it <= 60
type RunsAtNoon = List<AtNoon> where it.size <= 5

test "--since changes nothing that's said of the runs that it keeps" (drawn: RunsAtNoon)
    with scenarios {
  runs = drawn.sorted_by(each => each.start).map(each => {
    from = 12h + each.start * 1m
    Actual { command: each.job.name, from, to: max(from, 12h) + 1m + each.length * 30s }
  })

  with_files(office_plan(), observe(runs, [(11h, 14h)]), () => {
    whole = run_command("report {reading}").stdout
    kept = run_command("report {reading} --since 2027-01-05").stdout
    (_, some(findings)) = whole.cut_text("Overlaps") else panic("every report has them")
    expect kept.ends_with(findings)
  })
}

// A run that starts from 08:00 to 16:00, in steps of ten minutes. It may be over by noon.
data NearNoon { job: Job, start: Step, length: Step, is_orphan: Bool }
type Step = Int where 0 <= it <= 48
type RunsNearNoon = List<NearNoon> where it.size <= 8

// Gives the night, the job, the slot and the start of each row in a report's tables.
fn slots_in(report: Str) -> List<Text> {
  var rows = List<Text>()
  for section in report.split_text("\n\n").filter(section => section.starts_with("Night of")) {
    lines = section.lines()
    for line in lines[2..] { rows.push("{lines[0]} {line.words().list()[..3].join(" ")}") }
  }

  rows
}

test "--since never changes a run's slot, or leaves a filled one without its run" (
  drawn: RunsNearNoon,
) with scenarios {
  plan = office_plan()
    .changing("update", schedule: "0 9 * * *")
    .changing("extract", schedule: "0 10,12,14 * * *")
    .changing("notices", schedule: "0 * * * *")
  runs = drawn.map(each => Actual {
    ..ran(each.job.name, 8h + each.start * 10m, 1m + each.length * 5m),
    is_orphan: each.is_orphan,
  })

  with_files(plan, observe(runs, [(7h, 21h)]), () => {
    whole = slots_in(run_command("report {reading}").stdout)
    kept = slots_in(run_command("report {reading} --since 2027-01-05").stdout)
    for row in kept { expect whole.has(row) }
    for row in whole {
      expect kept.has(row) or row.starts_with("Night of 2027-01-04")
    }
  })
}

test "a run that's listed on both sides of a restart is one whole run" with scenarios {
  runs = [seen_for("update", 1h, 70m), seen_for("extract", 2h, 20m)]
  with_files(office_plan(), observe(runs, [(1h, 70m), (75m, 141m)]), () => {
    output = run_command("report {reading}").stdout
    expect output.contains("01:00:00 to 2027-01-05 01:10:00\n  2027-01-05 01:15:00 to")
    expect output.contains("  update   01:00  01:00:00  1h10m\n")
    expect output.contains("update and extract  certain, for at least 10m\n")
    expect output.contains("  update   1           1h10m     1h10m   1h11m\n")
  })
}

test "a damaged line is reported, and makes no start count as missed" with scenarios {
  with_office(() => {
    lines = journal.encode(observe([ran("update", 1h, 1m)]))
    write_file("j/looks.jsonl", lines.replace(`"update"]}]}`, `"upd`))
    result = run_command("report {reading}")
    expect result.exit_code == 0
    expect result.stderr == "nightjobs: damaged lines in the journal, which were left out: 1\n"
    (nights, _) = result.stdout.cut_text("Durations")
    expect not nights.contains("update") and nights.count("missed") == 2
  })
}

test "a timetable or a journal that can't be used exits with 1" with scenarios {
  with_office(() => {
    expect run_command("report --journal k --timetable t.json").exit_code == 1
    write_file("t.json", `{"jobs": [], "grace": "soon"}`)
    expect run_command("report {reading}") == CommandResult {
      exit_code: 1,
      stderr: "nightjobs: \"t.json\": grace has to be a time from 0s to 24h, such as 90m\n",
    }
  })
}

test "the proposal for two nights" with scenarios {
  expected = """
    Later start times, from the runs of 2 nights
      extract  45m later  02:00 -> 02:45
      notices  25m later  03:00 -> 03:25

    Collisions that would remain
      none

    """
  with_office(() => {
    expect run_command("propose {reading} --margin 5m") == CommandResult { stdout: expected }
  })
}

test "the report's sections on needs and deadlines follow the overlaps" with scenarios {
  runs = [
    seen_for("update", 1h, 80m),
    seen_for("extract", 2h, 30m),
    seen_for("print", 5h, 102m),
    seen_for("extract", 26h, 30m),
  ]
  expected = """
    Overlaps
      2027-01-05 02:00:00  update and extract  certain, for at least 20m

    Started too soon
      2027-01-05 02:00:00  extract  before update had ended
      2027-01-06 02:00:00  extract  with no run of update

    Not done in time
      2027-01-05 06:30:00  print  at least 12m over
      2027-01-06 06:30:00  print  no run

    Delays, by
    """
  with_files(chain_plan(), observe(runs, [(0h, 36h)]), () => {
    expect run_command("report {reading}").stdout.contains(expected)
  })
}

test "a circle of needs exits with 1" with scenarios {
  with_office(() => {
    write_file("t.json", chain_plan().changing("update", needs: ["print"]).json())
    expect run_command("{each("report", "propose")} {reading}") == CommandResult {
      exit_code: 1,
      stderr: "nightjobs: \"t.json\": a circle of needs: update needs print needs extract needs update\n",
    }
  })
}

// The update hangs on the second of three nights.
fn with_hang(scene: fn()) {
  plan = plan_of([
    job("update", "0 1 * * *"),
    job("extract", "0 2 * * *", needs: ["update"], finish_by: "06:30"),
    job("backup", "0 3 * * *", apart_from: ["update"]),
  ])
  runs = [
    seen_for("update", 1h, 70m),
    seen_for("extract", 2h, 30m),
    seen_for("backup", 3h, 20m),
    seen_for("update", 25h, 7h),
    seen_for("extract", 26h, 5h),
    seen_for("backup", 27h, 25m),
    seen_for("update", 49h, 50m),
    seen_for("extract", 50h, 35m),
    seen_for("backup", 51h, 22m),
  ]
  with_watch(-12h, 60h, plan, runs, scene)
}

test "the report with a bad night set aside" with scenarios {
  expected = """
    Nights set aside
      2027-01-05

    Watched
      2027-01-04 12:00:00 to 2027-01-07 12:00:00

    Night of 2027-01-04
      job      due    started   ran for
      update   01:00  01:00:00  1h10m
      extract  02:00  02:00:00  30m
      backup   03:00  03:00:00  20m

    Night of 2027-01-06
      job      due    started   ran for
      update   01:00  01:00:00  50m
      extract  02:00  02:00:00  35m
      backup   03:00  03:00:00  22m

    Overlaps
      2027-01-05 02:00:00  update and extract  certain, for at least 10m

    Started too soon
      2027-01-05 02:00:00  extract  before update had ended

    Not done in time
      none

    Delays, by the run that they seem to have spread from
      none

    Durations
      job      whole runs  shortest  median  longest
      update   2           50m       1h10m   1h10m01s
      extract  2           30m       35m     35m01s
      backup   2           20m       22m     22m01s

    """
  with_hang(() => {
    expect run_command("report {reading} --except 2027-01-05") == CommandResult { stdout: expected }
  })
}

test "the proposal with a bad night set aside" with scenarios {
  expected = """
    Nights set aside
      2027-01-05

    Later start times, from the runs of 2 nights
      extract  16m later  02:00 -> 02:16

    Collisions that would remain
      none

    Needs and deadlines that wouldn't be met
      none

    """
  with_hang(() => {
    expect run_command("propose {reading} --margin 5m --except 2027-01-05")
      == CommandResult { stdout: expected }
  })
}

test "each date is listed once, earliest first, even if --except is given twice" with scenarios {
  with_hang(() => {
    dates = each("2027-01-06,2027-01-04,2027-01-06", "2027-01-06 --except 2027-01-04,2027-01-06")
    output = run_command("{each("report", "propose")} {reading} --except {dates}").stdout
    expect output.starts_with("Nights set aside\n  2027-01-04\n  2027-01-06\n\n")
  })
}

test "a date that the journal doesn't reach is listed, and changes nothing else" with scenarios {
  with_hang(() => {
    (command, date) = (each("report", "propose"), each("2027-01-03", "2027-01-07", "9999-12-31"))
    whole = run_command("{command} {reading}").stdout
    expect run_command("{command} {reading} --except {date}")
      == CommandResult { stdout: "Nights set aside\n  {date}\n\n{whole}" }
  })
}

test "an item that's empty or isn't a real date exits with 2" with scenarios {
  with_hang(() => {
    dates = each(
      "",
      ",",
      "2027-02-30",
      "2027-01-05,",
      ",2027-01-05",
      "2027-01-04,,2027-01-05",
      "2027-1-5",
    )
    result = run_command("{each("report", "propose")} {reading} --except={dates}")
    expect result.exit_code == 2 and result.stdout == "" and result.stderr.contains("--except")
  })
}

test "--except works together with --since" with scenarios {
  expected = """
    Nights set aside
      2026-12-25
      2027-01-06

    Watched
      2027-01-06 01:00:00 to 2027-01-07 12:00:00

    Night of 2027-01-05
      job      due    started   ran for
      update   01:00  01:00:00  7h00m
      extract  02:00  02:00:00  5h00m
      backup   03:00  03:00:00  25m

    Overlaps
      2027-01-06 02:00:00  update and extract  certain, for at least 5h00m
      2027-01-06 03:00:00  update and backup   certain, for at least 25m

    Started too soon
      2027-01-06 02:00:00  extract  before update had ended

    Not done in time
      2027-01-06 06:30:00  extract  at least 30m over

    Delays, by the run that they seem to have spread from
      none

    Durations
      job      whole runs  shortest  median  longest
      update   1           7h00m     7h00m   7h00m01s
      extract  1           5h00m     5h00m   5h00m01s
      backup   1           25m       25m     25m01s

    """
  with_hang(() => {
    expect run_command("report {reading} --since 2027-01-05 --except 2027-01-06,2026-12-25")
      == CommandResult { stdout: expected }
  })
}

test "a run that --since keeps from an earlier night is set aside with that night" with scenarios {
  runs = [seen_for("update", 1h, 13h), seen_for("update", 25h, 10m)]
  with_watch(-12h, 36h, office_plan(), runs, () => {
    since = "report {reading} --since 2027-01-05"
    expect run_command(since).stdout.contains("  update   2           10m")

    output = run_command("{since} --except 2027-01-04").stdout
    expect output.contains("  update   1           10m")
      and not output.contains("Night of 2027-01-04")
  })
}

test "a night's delays, misses, extra and unidentified runs are set aside with it" with scenarios {
  plan = plan_of([job("update", "0 1 * * *"), job("extract", "0 2 * * *", apart_from: ["update"])])
  runs = [
    seen_for("vacuum", -2h, 5m),
    seen_for("update", 1h, 90m),
    seen_for("extract", 150m + 2s, 30m),
    seen_for("vacuum", 22h, 5m),
    seen_for("update", 25h, 40m),
    seen_for("update", 42h, 10m),
    seen_for("vacuum", 46h, 5m),
    seen_for("update", 49h, 100m),
  ]
  expected = """
    Nights set aside
      2027-01-04
      2027-01-06

    Watched
      2027-01-04 12:00:00 to 2027-01-07 12:00:00

    Night of 2027-01-05
      job      due    started   ran for
      update   01:00  01:00:00  40m
      extract  02:00  -         -        missed

    Overlaps
      none

    Delays, by the run that they seem to have spread from
      none

    Durations
      job      whole runs  shortest  median  longest
      update   1           40m       40m     40m01s
      extract  0           -         -       -

    Runs that are no job's
      1 run  vacuum

    """
  with_watch(-12h, 60h, plan, runs, () => {
    expect run_command("report {reading} --except 2027-01-06,2027-01-04,2027-01-06")
      == CommandResult { stdout: expected }
  })
}

// The extract waits for the update on both nights, and on the second that takes seven hours.
fn with_waits(scene: fn()) {
  plan = plan_of([
    job("update", "0 1 * * *"),
    job("extract", "0 2 * * *", needs: ["update"], finish_by: "06:30"),
  ])
  runs = [
    seen_for("update", 1h, 80m),
    seen_for("extract", 140m + 2s, 30m),
    seen_for("update", 25h, 7h),
    seen_for("extract", 32h + 2s, 30m),
  ]
  with_watch(-12h, 36h, plan, runs, scene)
}

test "only the waits of the nights that are kept are replayed" with scenarios {
  expected = """
    Nights set aside
      2027-01-05

    Later start times, from the runs of 1 night
      extract  21m later  02:00 -> 02:21

    Collisions that would remain
      none

    Needs and deadlines that wouldn't be met
      none

    """
  with_waits(() => {
    expect run_command("propose {reading} --except 2027-01-05")
      == CommandResult { stdout: expected }
  })
}

test "if every night is set aside, there are no moves" with scenarios {
  expected = """
    Nights set aside
      2027-01-04
      2027-01-05

    Later start times, from the runs of 0 nights
      none

    Collisions that would remain
      none

    Needs and deadlines that wouldn't be met
      none

    """
  with_waits(() => {
    expect run_command("propose {reading} --except 2027-01-04,2027-01-05")
      == CommandResult { stdout: expected }
  })
}

test "--since doesn't give an extra run a slot that was filled before that noon" with scenarios {
  plan = plan_of([job("update", "0 9 * * *"), job("extract", "0 13 * * *", apart_from: ["update"])])
  var runs: List<Actual> = [ran("update", 12h + 30m, 3h)]
  for day in 0..3 {
    runs.append([ran("update", day * 24h + 9h, 1h), ran("extract", day * 24h + 13h, 20m)])
  }

  expected = """
    Later start times, from the runs of 3 nights
      none

    Collisions that would remain
      none

    Before you change the timetable
      1 overlap with an extra run went uncounted, as no timetable can move those

    """
  with_watch(8h, 68h, plan, runs, () => {
    expect run_command("propose {reading} --since 2027-01-05") == CommandResult { stdout: expected }
  })
}

// The scheduler runs one job at a time. `max_move` is that of the update and the notices.
fn with_queue(max_move: Duration, scene: fn()) {
  plan = plan_of([
    job("update", "0 1 * * *", max_move: max_move),
    job("extract", "20 1 * * *", finish_by: "03:15"),
    job("notices", "30 1 * * *", max_move: max_move),
  ])
  runs = [ran("update", 1h, 90m), ran("extract", 150m, 30m), ran("notices", 3h, 50m)]
  with_watch(-12h, 12h, plan, runs, scene)
}

test "a job that would get ahead in a queue is moved too" with scenarios {
  expected = """
    Later start times, from the runs of 1 night
      extract  1h10m later  01:20 -> 02:30
      notices  1h30m later  01:30 -> 03:00

    Collisions that would remain
      none

    Needs and deadlines that wouldn't be met
      none

    """
  with_queue(6h, () => {
    expect run_command("propose {reading}") == CommandResult { stdout: expected }
  })
}

test "a job isn't moved if it would lose its place in a queue, and so its deadline" with scenarios {
  expected = """
    Later start times, from the runs of 1 night
      none

    Collisions that would remain
      update and extract   no times were found within max_move and finish_by
      update and notices   no times were found within max_move and finish_by
      extract and notices  no times were found within max_move and finish_by

    Needs and deadlines that wouldn't be met
      none

    """
  with_queue(0s, () => {
    expect run_command("propose {reading}") == CommandResult { stdout: expected }
  })
}

test "a job that waits for a launcher is moved past the worker that it leaves" with scenarios {
  plan = plan_of([job("update", "0 1 * * *"), job("extract", "0 2 * * *", apart_from: ["update"])])
  runs =
    [0h, 24h, 48h].flat_map(day => [ran("update", day + 1h, 110m), ran("extract", day + 150m, 30m)])
  expected = """
    Later start times, from the runs of 3 nights
      extract  50m later  02:00 -> 02:50

    Collisions that would remain
      none

    """
  with_watch(-12h, 60h, plan, runs, () => {
    expect run_command("propose {reading}") == CommandResult { stdout: expected }
  })
}

test "a job that waited for a run that's no job's isn't taken to be as late again" with scenarios {
  plan = plan_of([
    job("extract", "0 2 * * *", apart_from: ["backup"]),
    job("backup", "30 2 * * *", max_move: 0s),
  ])
  runs = [ran("logrotate", 110m, 50m), ran("backup", 150m, 40m), ran("extract", 160m, 20m)]
  expected = """
    Later start times, from the runs of 1 night
      extract  1h10m later  02:00 -> 03:10

    Collisions that would remain
      none

    Before you change the timetable
      extract would start after backup, and no longer before it

    """
  with_watch(-12h, 12h, plan, runs, () => {
    expect run_command("propose {reading}") == CommandResult { stdout: expected }
  })
}

test "an hourly job isn't cleared by moving into hours that weren't watched" with scenarios {
  plan = plan_of([job("update", "0 1 * * *"), job("sync", "0 * * * *", apart_from: ["update"])])
  last_hour = each(6, 7)
  var runs: List<Actual> = [ran("update", 1h, 90m)]
  for hour in -2..=last_hour { runs.push(ran("sync", hour * 1h, 5m)) }

  expected = """
    Later start times, from the runs of 1 night
      none

    Collisions that would remain
      update and sync  no times were found within max_move

    """
  with_watch(-130m, last_hour * 1h + 30m, plan, runs, () => {
    expect run_command("propose {reading}") == CommandResult { stdout: expected }
  })
}

// The update overruns on one night of three. The extract could only get clear inside the print.
fn with_one_bad_night(more_jobs: [PlannedJob], more_runs: [Actual], scene: fn()) {
  plan = plan_of([
    job("update", "0 1 * * *", max_move: 0s),
    job("extract", "0 2 * * *", apart_from: ["update"], finish_by: "04:00"),
    job("print", "0 3 * * *", apart_from: ["extract"], finish_by: "04:00"),
  ])
  var runs = List<Actual>()
  for day, length in [40m, 130m, 40m] {
    for run in more_runs
        + [ran("update", 1h, length), ran("extract", 2h, 30m), ran("print", 3h, 45m)] {
      runs.push(Actual { ..run, from: run.from + day * 24h, to: run.to + day * 24h })
    }
  }

  with_watch(-12h, 60h, plan_of(plan.jobs + more_jobs), runs, scene)
}

const one_bad_night = """
  Collisions that would remain
    update and extract  no times were found within max_move and finish_by

  Needs and deadlines that wouldn't be met
    none

  """

test "one bad night isn't traded for a collision on every night" with scenarios {
  expected = "Later start times, from the runs of 3 nights\n  none\n\n{one_bad_night}"
  with_one_bad_night([], [], () => {
    expect run_command("propose {reading}") == CommandResult { stdout: expected }
  })
}

test "a move that helps unrelated jobs stays, when another is dropped" with scenarios {
  jobs = [job("intake", "0 22 * * *"), job("check", "30 22 * * *", apart_from: ["intake"])]
  move = "check  10m later  22:30 -> 22:40"
  expected = "Later start times, from the runs of 3 nights\n  {move}\n\n{one_bad_night}"
  with_one_bad_night(jobs, [ran("intake", -2h, 40m), ran("check", -90m, 20m)], () => {
    expect run_command("propose {reading}") == CommandResult { stdout: expected }
  })
}

test "a move past midnight clears an unfinished run, and both are pointed out" with scenarios {
  plan =
    plan_of([job("update", "0 22 * * *"), job("extract", "0 23 * * *", apart_from: ["update"])])
  runs = [ran("update", -2h, 5h), ran("extract", -1h, 10m)]
  looks = [-12h, -2h, -1h, -50m - 500ms, -50m, 30m]
  expected = """
    Later start times, from the runs of 1 night
      extract  1h31m later  23:00 -> 00:31 the next day

    Collisions that would remain
      none

    Before you change the timetable
      update may need more room, as an unfinished run took at least 2h30m

    """
  with_files(plan, office.observe_at(looks, runs), () => {
    expect run_command("propose {reading}") == CommandResult { stdout: expected }
  })
}

test "a job that runs into its own next run is listed, and another is moved past both"
    with scenarios {
  plan =
    plan_of([job("update", "0,30 1 * * *"), job("extract", "0 2 * * *", apart_from: ["update"])])
  runs = [ran("update", 1h, 40m), ran("update", 90m, 40m), ran("extract", 2h, 20m)]
  expected = """
    Later start times, from the runs of 1 night
      extract  10m later  02:00 -> 02:10

    Collisions that would remain
      update and its own next run  a later start can't help

    """
  with_watch(-12h, 12h, plan, runs, () => {
    expect run_command("propose {reading}") == CommandResult { stdout: expected }
  })
}

test "a job is moved because another's move would run into its unwatched slot" with scenarios {
  plan = plan_of([
    job("update", "0 1 * * *", max_move: 0s),
    job("extract", "0 2 * * 3", apart_from: ["update"]),
    job("notices", "0 3 * * *", apart_from: ["extract"]),
  ])
  runs = [
    ran("update", 1h, 40m),
    ran("notices", 3h, 15m),
    ran("update", 25h, 110m),
    ran("extract", 26h, 20m),
  ]
  expected = """
    Later start times, from the runs of 2 nights
      extract  50m later  02:00 -> 02:50
      notices  10m later  03:00 -> 03:10

    Collisions that would remain
      none

    """
  with_watch(-12h, 26h + 55m, plan, runs, () => {
    expect run_command("propose {reading}") == CommandResult { stdout: expected }
  })
}

test "no move is left if one is dropped and the other only made way for it" with scenarios {
  plan = plan_of([
    job("update", "0 1 * * *", max_move: 0s),
    job("extract", "0 2 * * *", apart_from: ["update"], max_move: 1h),
    job("notices", "0 3 * * *", apart_from: ["extract"], max_move: 30m),
    job("print", "10 3 * * *", apart_from: ["extract"], max_move: 1m),
  ])
  runs = [(0h, 40m), (24h, 2h), (48h, 40m)].flat_map(((day, update)) => [
    ran("update", day + 1h, update),
    ran("extract", day + 2h, 30m),
    ran("notices", day + 3h, 10m),
    ran("print", day + 190m, 1h),
  ])
  expected = """
    Later start times, from the runs of 3 nights
      none

    Collisions that would remain
      update and extract  no times were found within max_move

    """
  with_watch(-12h, 60h, plan, runs, () => {
    expect run_command("propose {reading}") == CommandResult { stdout: expected }
  })
}
