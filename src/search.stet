// Searches for moves that clear what they can, and leave no need or deadline worse off.
import ./demands { Harm }
import ./minutes { Minutes, ceil_minutes, day_in_minutes }
import ./ordering
import ./replay { Outcome, Replay }
import ./rooms { smallest_rooms, widened_rooms }
import ./timelines { Busy }
import ./timetable { JobId, Timetable }
import ./turns { Turn }

// If a wait passes harm on, we start afresh with less for the move behind that. Limits only shrink,
// so this comes to an end.
pub fn find_moves(replay: Replay) -> List<Minutes> {
  claim are_within_max_move(result, replay.timetable)

  var limits = List<Minutes>.filled(replay.timetable.jobs.size, day_in_minutes)
  loop {
    (moves, outcome) = place_with_enough_room(replay, limits)
    harms = replay.demands.harms(replay.turns, moves, outcome.shifts)
    if harms.is_empty() { return moves }

    for harm in harms { cut_limit(edit limits, harm, replay.turns, moves, outcome) }
  }
}

spec fn are_within_max_move(moves: [Minutes], timetable: Timetable) -> Bool {
  moves.size == timetable.jobs.size
    and every job, move in moves { move * 1m <= timetable.jobs[job].max_move }
}

// Which waits go away depends on the moves, so we place the jobs again if a turn needs more room
// than it was given. Rooms only grow, so this comes to an end.
fn place_with_enough_room(replay: Replay, limits: [Minutes]) -> (List<Minutes>, Outcome) {
  claim are_within_max_move(result.0, replay.timetable)

  turns = replay.turns
  var rooms = smallest_rooms(turns)
  loop {
    lanes = replay.demands.limit(turns, replay.lanes(rooms), limits, rooms, replay.timetable)
    moves = ordering.place_jobs(lanes, replay.roster, replay.timetable)
    outcome = replay.after(moves)
    wider = widened_rooms(turns, rooms, moves, outcome.shifts)
    if wider == rooms { return (moves, outcome) }

    rooms = next_rooms(turns, rooms, wider, outcome)
  }
}

// A job that has lost its place in a queue may yet get clear, once the others have room. So its
// rooms are held back for as long as any other grows.
fn next_rooms(
  turns: [Turn],
  rooms: [Busy],
  take wider: List<Busy>,
  outcome: Outcome,
) -> List<Busy> {
  behind = jobs_put_behind(turns, outcome)
  held_back = List.filled_by(rooms.size, at => {
    if behind.has(turns[at].job) { rooms[at] } else { wider[at] }
  })

  if held_back != rooms { held_back } else { wider }
}

// Finds the jobs with a run that would wait for one that it came before.
fn jobs_put_behind(turns: [Turn], outcome: Outcome) -> Set<JobId> {
  var jobs = Set<JobId>()
  for at, rivals in outcome.waits {
    if rivals.any(rival => rival > at) { jobs.add(turns[at].job) }
  }

  jobs
}

// Takes the harm's size off the move that caused it.
fn cut_limit(
  edit limits: List<Minutes>,
  harm: Harm,
  turns: [Turn],
  moves: [Minutes],
  outcome: Outcome,
) {
  job = if harm.is_delay {
    job_that_delayed(harm.turn, turns, outcome)
  } else {
    job_that_freed(harm.turn, turns, moves, outcome)
  }

  if moves[job] == 0 { panic("only a move changes a run's time") }
  limits[job] = (moves[job] - ceil_minutes(harm.size)).clamp(0, limits[job])
}

// A turn that's later was delayed by the first in its queue to be as much later.
fn job_that_delayed(turn: Size, turns: [Turn], outcome: Outcome) -> JobId {
  shifts = outcome.shifts.latest
  var at = turn
  while outcome.waits[at].first_where(rival => rival < at and shifts[rival] >= shifts[at])
      is some(ahead) {
    at = ahead
  }

  turns[at].job
}

// A turn that's earlier was spared a wait, most likely by the largest move in its chain of delays.
fn job_that_freed(turn: Size, turns: [Turn], moves: [Minutes], outcome: Outcome) -> JobId {
  shifts = outcome.shifts.earliest
  var at = turn
  while turns[at].cause() is some(cause) and shifts[cause] == shifts[at] { at = cause }

  var job = turns[at].job
  while turns[at].cause() is some(cause) {
    if moves[turns[cause].job] > moves[job] { job = turns[cause].job }
    at = cause
  }

  job
}
