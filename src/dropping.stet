// Drops the moves that do more harm than good. A job is placed with no thought for those that are
// placed after it, so its move can trade one bad night for many.
import graph
import ./clashes { count_clashes }
import ./minutes { Minutes }
import ./placing
import ./replay { Replay }
import ./rooms { smallest_rooms }
import ./timetable { JobId }

pub fn without_bad_moves(replay: Replay, found: [Minutes]) -> List<Minutes> {
  claim are_among(result, found)
  claim if replay.after(result) returns outcome {
    replay.demands.is_harmless(replay.turns, outcome.shifts)
  }

  claim count_clashes(replay, result) is some(total) and {
    (if count_clashes(replay, List.filled(found.size, 0)) returns some(unmoved) {
      total <= unmoved
    })
      and every job, move in result {
        if move > 0 and count_clashes(replay, without(result, [job])) returns some(other) {
          total <= other
        }
      }
  }

  pushed = pushed_by(replay, found)
  var moves = copy found
  loop {
    // A move is only ever dropped whole, so each stays within its limit.
    invariant are_among(moves, found)

    total = count_clashes(replay, moves) else panic("only moves that are allowed are kept")
    movers = List.filled_by(moves.size, job => JobId(job)).filter(job => moves[job] > 0)
    prove without(moves, movers) == List<Minutes>.filled(found.size, 0)
    made_way = movers.filter(job => is_pushed_by_dropped(job, moves, pushed))

    // A move that made way for a dropped one goes even if that's no better. Some only do better if
    // they go together, so we then try larger groups in turn, and last of all no moves.
    moves = best_without(replay, movers.map(job => [job]), moves, total)
      else best_without(replay, made_way.map(job => [job]), moves, total + 1)
      else best_without(replay, groups_by(pushed, movers), moves, total)
      else best_without(replay, groups_by(replay.apart, movers), moves, total)
      else best_without(replay, [movers], moves, total)
      else return moves
  }
}

// Each move is as it was found, or has been dropped.
spec fn are_among(moves: [Minutes], found: [Minutes]) -> Bool {
  moves.size == found.size and every job, move in moves { move == 0 or move == found[job] }
}

// Lists the moved jobs that made way for each job's move, or that follow it as their source.
fn pushed_by(replay: Replay, moves: [Minutes]) -> List<List<JobId>> {
  lanes = replay.lanes(smallest_rooms(replay.turns))
  lanes.map(lane => lane.apart_from.filter(other => {
    if moves[lane.job] == 0 or moves[other] == 0 { return false }
    replay.timetable.jobs[other].needs.has(lane.job)
      or placing.lanes_collide(lane, moves[lane.job], lanes[other], 0)
  }))
}

fn is_pushed_by_dropped(job: JobId, moves: [Minutes], pushed: [List<JobId>]) -> Bool {
  for other, jobs in pushed {
    if moves[other] == 0 and jobs.has(job) { return true }
  }

  false
}

// Gives each job with all that it leads to, and no group twice.
fn groups_by(next: [List<JobId>], jobs: [JobId]) -> List<List<JobId>> {
  Set.of(jobs.map(job => graph.reachable([job], each => next[each]).keys().sorted())).keys()
}

// Drops the group whose dropping leaves the lowest total, if that's below `limit`.
fn best_without(
  replay: Replay,
  groups: [List<JobId>],
  moves: [Minutes],
  limit: Int,
) -> List<Minutes>? {
  claim match result {
    some(fewer) => are_among(fewer, moves)
    none => every group in groups {
      if count_clashes(replay, without(moves, group)) returns some(total) { limit <= total }
    }
  }

  var best: List<Minutes>? = none, lowest = limit
  for group in groups {
    invariant if best is some(fewer) { are_among(fewer, moves) } else { lowest == limit }

    fewer = without(moves, group)
    if lowest > 0 and count_clashes(replay, fewer) is some(total) and total < lowest {
      (best, lowest) = (fewer, total)
    }
  }

  best
}

pub fn without(moves: [Minutes], jobs: [JobId]) -> List<Minutes> {
  List.filled_by(moves.size, job => if jobs.has(job) { 0 } else { moves[job] })
}
