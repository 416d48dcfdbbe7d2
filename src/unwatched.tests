import ./office { Actual, ran, roster_of, timetable_of }
import ./proposal { Proposal }

// A job that's due every few hours. Times are in steps of five minutes.
data Periodic { hours: Hours, minute: Few, length: Step, max_move: Step }
type Hours = Int where it is 1 | 2 | 3 | 4 | 6 | 8
type Few = Int where 0 <= it <= 11
type Step = Int where 0 <= it <= 72

const names: List<Text> = ["sync", "update", "extract"]

// Each job is kept apart from the one before it.
fn periodic_json(jobs: [Periodic]) -> Text {
  entries = List.filled_by(jobs.size, at => {
    apart = if at == 0 { "" } else { "\"{names[at - 1]}\"" }
    [
      "\{\"name\": \"{names[at]}\", \"commands\": [\"{names[at]}\"], \"apart_from\": [{apart}]",
      "\"schedule\": \"{jobs[at].minute * 5} */{jobs[at].hours} * * *\"",
      "\"max_move\": \"{jobs[at].max_move * 5}m\"}",
    ].join(", ")
  })

  "\{\"jobs\": [{entries.join(", ")}]}"
}

// All of a job's runs in three days, watched or not. Each is seen in its last second.
fn Periodic.runs(self, name: Str) -> List<Actual> {
  length = (1 + @length % (@hours * 4)) * 5m + 1s
  List.filled_by(72 / @hours, n => ran(name, n * @hours * 1h + @minute * 5m, length))
}

// Whether a run that gains this much on the others would be seen beside one of them.
fn hits(run: Actual, gain: Duration, others: [Actual]) -> Bool {
  others.any(other => run.from + gain < other.to - 1s and other.from < run.to + gain - 1s)
}

test "whatever part of the day is watched, jobs that are called clear are so at all their slots" (
  jobs: [Periodic; 3],
  start: Step,
  length: Step,
) {
  from = 24h + start * 5m
  to = from + 3h + length * 5m
  all = List.filled_by(3, job => jobs[job].runs(names[job]))
  seen = all.map(runs => {
    runs
      .filter(run => run.from <= to and from < run.to)
      .map(run => Actual { ..run, to: min(run.to, to + 1s) })
  })

  source = periodic_json(jobs)
  roster = roster_of(all.flat_map(runs => runs), [(from, to)], source)
  proposal = Proposal.of(roster, timetable_of(source), 0s)
  for (a, b) in [(0, 1), (1, 0), (1, 2), (2, 1)] {
    if proposal.unsolved.has((min(a, b), max(a, b))) { continue }

    gain = (proposal.moves[a] - proposal.moves[b]) * 1m
    for run in seen[a] { expect not hits(run, gain, seen[b]) }

    is_length_known = seen[a].any(run => run.to < to)
    for run in all[a].filter(run => is_length_known and (run.to <= from or to < run.from)) {
      expect hits(run, 0s, seen[b]) or not hits(run, gain, seen[b])
    }
  }

  // Unwatched slots alone cause no move. A run may have lasted until the look after its last.
  if not seen[1].any(run => [-1m, 1m].any(gain => hits(run, gain, seen[0] + seen[2]))) {
    expect proposal == Proposal { moves: [0, 0, 0], unsolved: [] }
  }
}
