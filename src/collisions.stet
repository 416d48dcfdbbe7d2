// Finds the collisions that would remain, from the final moves alone. So nothing that chose those
// moves has to be trusted to avoid one.
import ./minutes { Minutes }
import ./placing { Lane, lanes_meet }
import ./replay { Replay }
import ./rooms { room_at }
import ./timelines { Busy, Timeline, are_apart, meet }
import ./timetable { JobId }

// Returns the pairs of jobs, in the timetable's order. A job may collide with itself.
pub fn remaining(replay: Replay, moves: [Minutes], rooms: [Busy]) -> List<(JobId, JobId)> {
  require moves.size == replay.timetable.jobs.size, rooms.size == replay.turns.size
  require every turn in replay.turns { turn.job < moves.size }
  claim every i, a in replay.turns {
    every j, b in replay.turns {
      if i != j
          and a.due is not none
          and b.due is not none
          and replay.apart[a.job].has(b.job)
          and replay.apart[b.job].has(a.job)
          and not result.has((a.job, b.job))
          and not result.has((b.job, a.job)) {
        not meet(
          room_at(a, rooms[i], moves[a.job]),
          moves[a.job],
          room_at(b, rooms[j], moves[b.job]),
          moves[b.job],
        )
      }
    }
  }

  colliding_pairs(replay.lanes(rooms), moves)
}

fn colliding_pairs(lanes: [Lane], moves: [Minutes]) -> List<(JobId, JobId)> {
  require moves.size == lanes.size
  claim every a: JobId, b: JobId { result.has((a, b)) == still_collide(lanes, moves, a, b) }

  var pairs = List<(JobId, JobId)>()
  for job, lane in lanes {
    for other in 0..job {
      invariant every a: JobId, b: JobId {
        pairs.has((a, b))
          == ((b < job or (b == job and a < other)) and still_collide(lanes, moves, a, b))
      }

      if lane.apart_from.has(other)
          and placing.lanes_collide(lane, moves[job], lanes[other], moves[other]) {
        pairs.push((other, job))
      }
    }

    if runs_into_itself(lane.runs.at(moves[job])) { pairs.push((job, job)) }
  }

  pairs
}

spec fn still_collide(lanes: [Lane], moves: [Minutes], a: JobId, b: JobId) -> Bool {
  if not (a <= b < lanes.size and lanes.size == moves.size) { return false }
  if a == b { return runs_into_itself(lanes[a].runs.at(moves[a])) }
  lanes[b].apart_from.has(a) and lanes_meet(lanes[b], moves[b], lanes[a], moves[a])
}

fn runs_into_itself(runs: Timeline) -> Bool {
  claim result or are_apart(runs)

  for at in 1..runs.size {
    if runs[at].from < runs[at - 1].to { return true }
  }

  false
}
