// Drops the moves that do more harm than good. A job is placed with no thought for those that are
// placed after it, so its move can trade one bad night for many.
import graph
import ./placing { Minutes }
import ./timetable { JobId }

// `apart` has the jobs that each job has to avoid, and `pushed` those of them that were moved to
// make way for its move. `total` counts the trouble that some moves would leave,
// and is none if they aren't allowed.
pub fn without_bad_moves(
  found: [Minutes],
  apart: [List<JobId>],
  pushed: [List<JobId>],
  total: fn([Minutes]) -> Size?,
) -> List<Minutes> {
  var moves = copy found
  loop {
    now = total(moves) else panic("only moves that are allowed are kept")
    movers = List.filled_by(moves.size, job => JobId(job)).filter(job => moves[job] > 0)

    // A move that only made way for a dropped one goes too.
    made_way = movers.filter(job => is_pushed_by_dropped(job, moves, found, pushed))

    // Some moves only do better if they go together, so we try larger groups in turn.
    moves = best_without(movers.map(job => [job]), moves, now, total)
      else best_without(made_way.map(job => [job]), moves, now + 1, total)
      else best_without(groups_by(pushed, movers), moves, now, total)
      else best_without(groups_by(apart, movers), moves, now, total)
      else return moves
  }
}

fn is_pushed_by_dropped(
  job: JobId,
  moves: [Minutes],
  found: [Minutes],
  pushed: [List<JobId>],
) -> Bool {
  for other, jobs in pushed {
    if moves[other] < found[other] and jobs.has(job) { return true }
  }

  false
}

// Gives each job with all that it leads to, and no group twice.
fn groups_by(next: [List<JobId>], jobs: [JobId]) -> List<List<JobId>> {
  Set.of(jobs.map(job => graph.reachable([job], each => next[each]).keys().sorted())).keys()
}

// Drops the group whose dropping leaves the lowest total, if that's below `limit`.
fn best_without(
  groups: [List<JobId>],
  moves: [Minutes],
  limit: Int,
  total: fn([Minutes]) -> Size?,
) -> List<Minutes>? {
  var best: List<Minutes>? = none, lowest = limit
  for group in groups {
    var fewer = copy moves
    for job in group { fewer[job] = 0 }
    if lowest > 0 and total(fewer) is some(count) and count < lowest {
      (best, lowest) = (fewer, count)
    }
  }

  best
}
