import ./office { Actual, proposed, ran }
import ./plans { Plan, job, office_plan, plan_of }
import ./proposal { Proposal }

// A job that's due every few hours. Times are in steps of five minutes.
data Periodic { hours: Hours, minute: Few, length: Step, max_move: Step }
type Hours = Int where it is 1 | 2 | 3 | 4 | 6 | 8
type Few = Int where 0 <= it <= 11
type Step = Int where 0 <= it <= 72

const names: List<Text> = ["sync", "update", "extract"]

// Each job is kept apart from the one before it.
fn periodic_plan(jobs: [Periodic]) -> Plan {
  plan_of(List.filled_by(jobs.size, at => {
    schedule = "{jobs[at].minute * 5} */{jobs[at].hours} * * *"
    job(
      names[at],
      schedule,
      apart_from: names[..at].last_items(1),
      max_move: jobs[at].max_move * 5m,
    )
  }))
}

// All of a job's runs in three days, watched or not. Each is seen in its last second.
fn Periodic.runs(self, name: Str) -> List<Actual> {
  length = (1 + @length % (@hours * 4)) * 5m + 1s
  List.filled_by(72 / @hours, n => ran(name, n * @hours * 1h + @minute * 5m, length))
}

// Whether a run that gains this much on the others would be seen beside one of them.
fn hits(run: Actual, gain: Duration, others: [Actual]) -> Bool {
  others.any(other => run.from + gain < other.to - 1s and other.from < run.to + gain - 1s)
}

test "whatever part of the day is watched, jobs that are called clear are so at all their slots" (
  jobs: [Periodic; 3],
  start: Step,
  length: Step,
) {
  from = 24h + start * 5m
  to = from + 3h + length * 5m
  all = List.filled_by(3, job => jobs[job].runs(names[job]))
  seen = all.map(runs => {
    runs
      .filter(run => run.from <= to and from < run.to)
      .map(run => Actual { ..run, to: min(run.to, to + 1s) })
  })

  proposal = proposed(all.flat_map(runs => runs), periodic_plan(jobs), [(from, to)])
  for (a, b) in [(0, 1), (1, 0), (1, 2), (2, 1)] {
    if proposal.unsolved.has((min(a, b), max(a, b))) { continue }

    gain = (proposal.moves[a] - proposal.moves[b]) * 1m
    for run in seen[a] { expect not hits(run, gain, seen[b]) }

    is_length_known = seen[a].any(run => run.to < to)
    for run in all[a].filter(run => is_length_known and (run.to <= from or to < run.from)) {
      expect hits(run, 0s, seen[b]) or not hits(run, gain, seen[b])
    }
  }

  // Unwatched slots alone cause no move. A run may have lasted until the look after its last.
  others = seen[0] + seen[2]
  if not seen[1].any(
    run => others.any(other => run.from < other.to + 1m and other.from < run.to + 1m)
  ) {
    expect proposal == Proposal { moves: [0, 0, 0], unsolved: [] }
  }
}

// The watch begins at 01:30, so the sync's slot at 01:00 is unwatched, and is inside the update.
fn after_late_watch(update: Duration, backup: Duration) -> Proposal {
  plan = plan_of([
    job("update", "50 0 * * *", max_move: 0s),
    job("backup", "55 2 * * *", max_move: 0s),
    job("sync", "0 * * * *", apart_from: ["update", "backup"]),
  ])
  runs = [
    ran("update", 50m, update),
    ran("sync", 2h, 5m),
    ran("backup", 175m, backup),
    ran("sync", 3h, 5m),
  ]
  proposed(runs, plan, [(90m, 210m)])
}

test "an unwatched slot that's against a run anyway neither causes a move nor lengthens one" {
  expect after_late_watch(50m, 2m) == Proposal { moves: [0, 0, 0], unsolved: [] }
  expect after_late_watch(50m, 15m) == Proposal { moves: [0, 0, 10], unsolved: [] }
}

test "jobs that collided aren't called clear while one's unwatched slot is against the other" {
  expect after_late_watch(100m, 2m) == Proposal { moves: [0, 0, 0], unsolved: [(0, 2)] }
}

test "an unwatched slot has its job's median length and the margin, if a length is known" {
  plan = office_plan().changing("extract", schedule: "0 2 * * tue").fixing(["notices"])
  var runs: List<Actual> = [ran("update", 1h, 110m), ran("extract", 2h, 20m)]
  var periods: List<(Duration, Duration)> = [(0h, 175m)]
  expect proposed(runs, plan, periods, margin: 5m).moves[1] == 55

  for day, length in [11m, 21m, 12m] {
    runs.push(ran("notices", day * 24h + 27h, length + 1s))
    periods.push((day * 24h + 27h, day * 24h + 28h))
  }

  expect proposed(runs, plan, periods, margin: 5m).moves[1] == 77
}
