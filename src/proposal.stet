// Replays the recorded nights with later start times, to find some that avoid the collisions.
import graph
import time { Date }
import ./collisions
import ./demands {
  Demands, Harm, Unmet, each_is_met_or_listed, has_demands_of, is_listed, is_source,
}
import ./minutes { Minutes, ceil_minutes, day_in_minutes }
import ./ordering { are_by_job }
import ./placing { ByMove, Lane, Unwatched, lanes_meet }
import ./queues { Queues }
import ./replay { Outcome, Replay }
import ./rooms { room_at, rooms_if_moved, smallest_rooms, widened_rooms }
import ./roster { JobRun, Roster }
import ./timelines { Busy, Timeline, are_apart, each_meeting, meet }
import ./timetable { JobId, Timetable }
import ./turns {
  Shifts, Turn, are_turns_of, end_of, is_punctual, is_timeline_of, moved_times, timelines_of,
  turns_of,
}
import ./unwatched

part dropping

pub data Proposal {
  moves: List<Minutes>,            // How much later to start each of the timetable's jobs.
  unsolved: List<(JobId, JobId)>,  // Pairs that would still collide. A job may do so with itself.
  unmet: List<Unmet> = [],         // The needs and deadlines that still wouldn't be met.
}

// `margin` is added to the end of every run.
pub fn Proposal.of(roster: Roster, timetable: Timetable, margin: Duration) -> Proposal {
  require every each in roster.runs { each.job < timetable.jobs.size }

  // No job starts earlier, or later than it's allowed to.
  claim result.moves.size == timetable.jobs.size
  claim every job, move in result.moves { 0s <= move * 1m <= timetable.jobs[job].max_move }

  // After the moves, no two replayed runs collide, unless their jobs are listed as unsolved.
  claim if Replay.of(roster, timetable, margin) returns replay {
    every i, a in roster.runs {
      every j, b in roster.runs {
        if i != j
            and (timetable.keeps_apart(a.job, b.job) or replay.turns[i].awaited.has(j))
            and not result.lists(a.job, b.job)
            and a.due is not none
            and b.due is not none {
          not meet(
            replay.turns[i].unhindered,
            result.moves[a.job],
            replay.turns[j].unhindered,
            result.moves[b.job],
          )
        }
      }
    }
  }

  // Nor do they at the times when they'd really start, with any waits that the moves don't end.
  claim if Replay.of(roster, timetable, margin) returns replay
      and replay.after(result.moves) returns Outcome { shifts, .. } {
    every i, a in roster.runs {
      every j, b in roster.runs {
        if i != j and result.calls_clear(a, b, timetable) {
          is_over_before(a, shifts.latest[i], b, shifts.earliest[j], margin)
            or is_over_before(b, shifts.latest[j], a, shifts.earliest[i], margin)
        }
      }
    }
  }

  // That can be said of punctual runs without the replay: one would have gone before the other
  // began.
  claim every i, a in roster.runs {
    every j, b in roster.runs {
      if i != j
          and timetable.keeps_apart(a.job, b.job)
          and not result.lists(a.job, b.job)
          and is_punctual(a, timetable)
          and is_punctual(b, timetable) {
        result.puts_before(a, b, margin) or result.puts_before(b, a, margin)
      }
    }
  }

  // After the moves, a run starts once its source is over. Or else its job's need is listed, and it
  // has lost no time on its source. That holds however a wait that's in doubt turns out.
  claim if Replay.of(roster, timetable, margin) returns replay
      and replay.after(result.moves) returns Outcome { shifts, .. } {
    every i, each in roster.runs {
      every j, source in roster.runs {
        if is_source(source.job, source.due, each.job, each.due, timetable) {
          is_over_before(source, shifts.latest[j], each, shifts.earliest[i], margin)
            or (shifts.latest[j] <= shifts.earliest[i]
              and is_listed(result.unmet, each.job, source.job))
        }
      }
    }
  }

  // It's over by its deadline. Or else that's listed, and it ends no later than it did.
  claim if Replay.of(roster, timetable, margin) returns replay
      and replay.after(result.moves) returns Outcome { shifts, .. } {
    every i, each in roster.runs {
      if each.due is some(due) and timetable.deadline(each.job, due) is some(deadline) {
        end_of(each.run, each.run.started, margin).micros() + shifts.latest[i] * 1000
            <= deadline.micros()
          or (shifts.latest[i] <= 0 and is_listed(result.unmet, each.job, none))
      }
    }
  }

  // It leaves no more bad nights than no moves would, or than dropping any one of its own.
  claim if Replay.of(roster, timetable, margin) returns replay
      and count_clashes(replay, result.moves) returns total {
    total is some(nights)
      and (if count_clashes(replay, List.filled(timetable.jobs.size, 0)) returns some(unmoved) {
        nights <= unmoved
      })
      and every job, move in result.moves {
        if move > 0 and count_clashes(replay, without(result.moves, [job])) returns some(other) {
          nights <= other
        }
      }
  }

  replay = Replay.of(roster, timetable, margin)
  moves = without_bad_moves(replay, search(replay))
  shifts = replay.after(moves).shifts
  rooms = widened_rooms(replay.turns, smallest_rooms(replay.turns), moves, shifts)
  unmet = replay.demands.unmet(replay.turns, moves, shifts)
  proof each_is_met_or_listed(replay.demands, replay.turns, shifts, unmet, timetable)
  Proposal { unsolved: collisions.remaining(replay, moves, rooms), unmet, moves }
}

// Which waits go away depends on the moves, so we search again if a run needs more room than it was
// given. If a wait then passes harm on, we start afresh with less for the move behind that. Rooms
// only grow and limits only shrink, so this comes to an end.
fn search(replay: Replay) -> List<Minutes> {
  claim result.size == replay.timetable.jobs.size
  claim every job, move in result { move * 1m <= replay.timetable.jobs[job].max_move }

  var rooms = smallest_rooms(replay.turns)
  var limits = List<Minutes>.filled(replay.timetable.jobs.size, day_in_minutes)
  loop {
    lanes = replay.lanes(rooms)
    limited = replay.demands.limit(replay.turns, lanes, limits, rooms, replay.timetable)
    moves = ordering.place_jobs(limited, replay.roster, replay.timetable)
    outcome = replay.after(moves)
    wider = widened_rooms(replay.turns, rooms, moves, outcome.shifts)
    if wider != rooms {
      // A job that has lost its place in a queue may yet get clear, once the others have room.
      behind = jobs_put_behind(replay, outcome)
      others = List.filled_by(rooms.size, at => {
        if behind.has(replay.turns[at].job) { rooms[at] } else { wider[at] }
      })

      rooms = if others != rooms { others } else { wider }
      continue
    }

    harms = replay.demands.harms(replay.turns, moves, outcome.shifts)
    if harms.is_empty() { return moves }

    for harm in harms {
      job = mover_of(replay, harm, moves, outcome)
      if moves[job] == 0 { panic("only a move changes a run's time") }
      limits[job] = (moves[job] - ceil_minutes(harm.size)).clamp(0, limits[job])
    }

    rooms = smallest_rooms(replay.turns)
  }
}

// Finds the jobs with a run that would wait for one that it came before.
fn jobs_put_behind(replay: Replay, outcome: Outcome) -> Set<JobId> {
  var jobs = Set<JobId>()
  for at, rivals in outcome.waits {
    if rivals.any(rival => rival > at) { jobs.add(replay.turns[at].job) }
  }

  jobs
}

// Finds the job whose move has changed a turn's time. If it's later, that's the first in its queue
// to be as much later. If it's earlier, it was spared a wait, most likely by the largest move in
// its chain of delays.
fn mover_of(replay: Replay, harm: Harm, moves: [Minutes], outcome: Outcome) -> JobId {
  turns = replay.turns
  shifts = outcome.shifts
  var at = harm.turn
  if harm.is_delay {
    while outcome.waits.get(at) is some(rivals)
        and rivals.first_where(rival => rival < at and shifts.latest[rival] >= shifts.latest[at])
          is some(ahead) {
      at = ahead
    }

    return turns[at].job
  }

  while turns[at].awaited.first() is some(cause) and shifts.earliest[cause] == shifts.earliest[at] {
    at = cause
  }

  var job = turns[at].job
  while turns[at].awaited.first() is some(cause) {
    if moves[turns[cause].job] > moves[job] { job = turns[cause].job }
    at = cause
  }

  job
}

spec fn Proposal.calls_clear(self, a: JobRun, b: JobRun, timetable: Timetable) -> Bool {
  a.due is not none
    and b.due is not none
    and timetable.keeps_apart(a.job, b.job)
    and not @lists(a.job, b.job)
}

spec fn is_over_before(a: JobRun, a_shift: Int, b: JobRun, b_shift: Int, margin: Duration) -> Bool {
  end_of(a.run, a.run.started, margin).micros() + a_shift * 1000
    <= b.run.started.micros() + b_shift * 1000
}

spec fn Proposal.lists(self, a: JobId, b: JobId) -> Bool {
  @unsolved.has((a, b)) or @unsolved.has((b, a))
}

spec fn Proposal.puts_before(self, a: JobRun, b: JobRun, margin: Duration) -> Bool {
  end_of(a.run, a.run.started, margin).micros() + (@moves.get(a.job) else 0) * 60_000_000
    <= b.run.started.micros() + (@moves.get(b.job) else 0) * 60_000_000
}
