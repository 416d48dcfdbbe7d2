import ./journal { Look }
import ./office { Actual, at, history_of, observe, ran, roster_of, roster_with_clock_set }
import ./plans { Plan, helsinki, job, office_plan, plan_of }

test "each run gets its own job's slot, and the rest are extra or no job's" {
  roster = roster_of([
    ran("update", 1h, 10m),
    ran("extract", 3h, 10m),
    ran("update", 4h, 10m),
    ran("ls", 5h, 2m),
  ])
  expect roster.runs.map(each => (each.job, each.due)) == [(0, at(1h)), (1, at(2h)), (0, none)]
  expect roster.runs.map(each => each.lateness(office_plan().timetable())) == [none, 1h, none]
  expect roster.misses == [Miss { job: 2, due: at(3h), is_certain: true }]
  expect roster.unidentified.map(run => run.commands) == [["ls"]]
}

fn misses_during(periods: [(Duration, Duration)]) -> List<(Int, Bool)> {
  roster_of([], periods).misses.map(miss => (Int(miss.job), miss.is_certain))
}

test "a miss is certain only if all of its window was watched" {
  expect misses_during([(58m, 7h)]) == [(0, true), (1, false), (2, false)]
  expect misses_during([(59m, 9h)]) == [(0, false), (1, true), (2, true)]
  expect misses_during([(0h, 5h), (5h + 1m, 12h)]) == [(0, false), (1, false), (2, false)]
}

test "a slot that wasn't watched, or isn't late yet, is no miss" {
  expect misses_during([(90m, 2h + 1m)]) == []
  expect misses_during([]) == []
}

test "a run that began long before the watch still gets its slot" {
  expect roster_of([ran("update", 1h, 20h)], [(15h, 16h)]).runs.map(each => each.due) == [at(1h)]
}

fn orphan(command: Str, from: Duration, length: Duration) -> Actual {
  Actual { ..ran(command, from, length), is_orphan: true }
}

// Lists when each run started, and the look by which it had gone.
fn lives(runs: [Actual]) -> List<(Duration, Duration)> {
  roster_of(runs, [(0h, 48h)]).runs
    .map(each => (each.run.started - at(0h), each.run.gone_by() - at(0h)))
}

test "an untraced daemon belongs to the run of its job that it began in" {
  expect lives([ran("update", 1h, 290s), orphan("update", 1h + 289s, 55m)]) == [(1h, 2h)]
  expect lives([ran("update", 1h, 1h), orphan("update", 70m, 5m)]) == [(1h, 2h)]
}

test "a daemon joins the run that it began in, though a later run of the job has come and gone" {
  expect lives([ran("update", 1h, 50m), ran("update", 70m, 5m), orphan("update", 100m, 1h)])
    == [(1h, 160m), (70m, 75m)]
}

test "an orphan is a run of its own if it's another job's, began later, or has a slot of its own" {
  expect lives([ran("update", 1h, 2h), orphan("extract", 2h, 2h)]) == [(1h, 3h), (2h, 4h)]
  expect lives([ran("update", 1h, 1h), orphan("update", 3h, 1h)]) == [(1h, 2h), (3h, 4h)]
  expect lives([orphan("update", 1h, 30h), orphan("update", 25h, 1h)]) == [(1h, 31h), (25h, 26h)]
}

type Launched = List<(u8, u8)> where it.size <= 6

// The update isn't due again during any of these.
test "a daemon that begins during any run of its job lengthens a run, and makes no new one" (
  launched: Launched,
  start: u8,
) {
  runs = launched.map(((from, length)) => ran("update", 1h + from * 1m, 1m + length * 1m))
  daemon = orphan("update", 1h + start * 1m + 30s, 10h)
  if runs.any(run => run.from <= daemon.from < run.to) {
    found = roster_of(runs + [daemon], [(0h, 16h)]).runs
    expect found.size == runs.size
    expect found.count(each => each.run.gone_by() >= at(daemon.to)) == 1
  }
}

type Tenth = Int where 0 <= it <= 72

test "no slot is both filled and missed, or used twice, however the watch is broken" (
  starts: List<Tenth>,
  pause: Tenth,
) {
  hourly = plan_of([job("update", "0 * * * *")])
  runs = starts.map(start => ran("update", start * 10m, 5m))
  roster = roster_of(runs, [(0h, pause * 10m), (pause * 10m + 1m, 13h)], hourly)
  slots = roster.runs.filter_map(each => each.due) + roster.misses.map(miss => miss.due)
  expect roster.runs.size == starts.size and Set.of(slots).size == slots.size
  for hour in 0..13 {
    if hour * 6 != pause { expect slots.has(at(hour * 1h)) }
  }
}

test "a run lasts until its daemon ends, even if the clock was set between their starts" {
  runs = [ran("update", 1h, 50m), orphan("update", 1h + 45m, 15m)]
  roster = roster_with_clock_set(runs, 1h + 40m, each(-2h, -30m, 30m))
  expect roster.runs.map(each => each.run.longest()) == [1h]
}

test "an orphan doesn't join a run from before a reboot" {
  before = observe([ran("update", 1h, 1h)], [(0h, 90m)])
  after = observe([orphan("update", 80m, 1h)], [(91m, 12h)]).map(line => Look { ..line, boot: "c" })
  roster = Roster.of(history_of(before + after), office_plan().timetable())
  expect roster.runs.map(each => each.run.seen_for()) == [30m, 59m]
}

// Helsinki's clocks go from 03:00 to 04:00 on 28 March 2027, and from 04:00 to 03:00 on 31 October.
test "no slot is lost or listed twice when the clocks change, wherever the watch is broken" {
  day = each(82, 299) * 24h
  pause = each(0..16) * 15m
  (schedule, spring, autumn) =
    each(("30 3 * * *", 1, 1), ("0,30 3,4 * * *", 2, 4), ("30 * * * *", 8, 8))
  jobs = Plan { jobs: [job("a", schedule)], max_late: 2m, zone_rule: helsinki }.timetable()

  change = at(day + 1h)
  spans = [
    Span { from: change - 4h, to: change - 2h + pause },
    Span { from: change - 2h + pause + 1m, to: change + 4h },
  ]
  expect slots_near(spans, 0, jobs).size == if day < 100 * 24h { spring } else { autumn }
}
