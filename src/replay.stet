// Replays the recorded nights with later start times.
import ./demands { Demands, has_demands_of }
import ./minutes { Minutes }
import ./ordering { are_by_job }
import ./placing { ByMove, Lane, Unwatched }
import ./queues { Queues }
import ./rooms { rooms_if_moved }
import ./roster { Roster }
import ./timelines { Busy }
import ./timetable { JobId, Timetable }
import ./turns { Shifts, Turn, are_turns_of, is_timeline_of, timelines_of, turns_of }
import ./unwatched

// What's known of the recorded nights, whatever the moves.
pub data Replay {
  roster: read Roster,
  timetable: read Timetable,
  turns: List<Turn>,
  queues: Queues,
  demands: Demands,
  apart: List<List<JobId>>,    // The jobs that each job has to avoid.
  unwatched: List<Unwatched>,  // Each job's slots that weren't watched.
}

pub fn Replay.of(roster: Roster, timetable: Timetable, margin: Duration) -> Replay {
  claim identical(result.roster, roster) and identical(result.timetable, timetable)
  claim are_turns_of(result.turns, roster.runs, timetable, margin)
  claim every at in 0..result.turns.size {
    has_demands_of(at, result.demands.all, result.turns, timetable)
  }

  claim result.apart.size == timetable.jobs.size
  claim every a in result.turns {
    every j, b in result.turns {
      if timetable.keeps_apart(a.job, b.job) or a.awaited.has(j) {
        result.apart[a.job].has(b.job) and result.apart[b.job].has(a.job)
      }
    }
  }

  turns = turns_of(roster, timetable, margin)
  apart = jobs_to_avoid(turns, timetable)
  Replay {
    roster,
    timetable,
    queues: Queues.of(turns),
    demands: Demands.of(turns, timetable),
    unwatched: unwatched.find(roster, turns, apart, timetable, margin),
    turns,
    apart,
  }
}

// How much later each turn would be after some moves, and the turns that each would wait for.
pub data Outcome { shifts: Shifts, waits: List<List<Size>> }

pub fn Replay.after(self, moves: [Minutes]) -> Outcome {
  claim result.shifts.earliest.size == @turns.size
  claim result.shifts.latest.size == @turns.size

  earliest = @queues.starts_after(@turns, moves, is_eager: true)
  latest = @queues.starts_after(@turns, moves, is_eager: false)
  Outcome {
    shifts: Shifts { earliest: earliest.shifts, latest: latest.shifts },
    waits: latest.waits,
  }
}

// Gathers each job's rooms, for placing it.
pub fn Replay.lanes(self, rooms: [Busy]) -> List<Lane> {
  claim are_by_job(result, @timetable)
  claim every job, lane in result {
    lane.apart_from == @apart[job]
      and is_timeline_of(job, lane.runs.unmoved, @turns, rooms)
      and is_timeline_of(job, lane.runs.moved, @turns, rooms_if_moved(@turns, rooms))
  }

  unmoved = timelines_of(@turns, rooms, @timetable)
  moved = timelines_of(@turns, rooms_if_moved(@turns, rooms), @timetable)
  List.filled_by(@timetable.jobs.size, job => Lane {
    job,
    runs: ByMove { unmoved: unmoved[job], moved: moved[job] },
    apart_from: @apart[job],
    max_move: @timetable.jobs[job].max_move / 1m,
    unwatched: @unwatched[job],
  })
}

fn jobs_to_avoid(turns: [Turn], timetable: Timetable) -> List<List<JobId>> {
  require every turn in turns { turn.job < timetable.jobs.size }
  claim result.size == timetable.jobs.size
  claim every a in turns {
    every j, b in turns {
      if timetable.keeps_apart(a.job, b.job) or a.awaited.has(j) {
        result[a.job].has(b.job) and result[b.job].has(a.job)
      }
    }
  }

  waits = pairs_that_waited(turns)
  List.filled_by(timetable.jobs.size, job => avoided_by(job, waits, timetable))
}

fn avoided_by(job: JobId, waits: Set<(JobId, JobId)>, timetable: Timetable) -> List<JobId> {
  require job < timetable.jobs.size
  claim every other in 0..timetable.jobs.size {
    if timetable.keeps_apart(job, other) or waits.has((job, other)) or waits.has((other, job)) {
      result.has(other)
    }
  }

  var jobs = List<JobId>()
  for other in 0..timetable.jobs.size {
    if timetable.keeps_apart(job, other) or waits.has((job, other)) or waits.has((other, job)) {
      jobs.push(other)
    }
  }

  jobs
}

// The scheduler doesn't run these jobs together, whether or not the timetable says so.
fn pairs_that_waited(turns: [Turn]) -> Set<(JobId, JobId)> {
  claim every turn in turns {
    every ahead in turn.awaited {
      ahead < turns.size and result.has((turn.job, turns[ahead].job))
    }
  }

  var pairs = Set<(JobId, JobId)>()
  for turn in turns {
    for ahead in turn.awaited { pairs.add((turn.job, turns[ahead].job)) }
  }

  pairs
}
