// Works out when each run would have started after the moves, in the queues that were seen. Times
// are in milliseconds, and runs are named by their positions in the roster.
import ./demands { Turn }
import ./minutes { Minutes, in_ms }
import ./roster { JobRun }
import ./timetable { JobId }

pub type Queues {
  places: List<Place>,
  members: List<Size>,  // The runs that have rivals.
}

pub spec fn Queues.run_count(self) -> Int { @places.size }

// A run as it was recorded.
data Place {
  job: JobId?,  // No move applies to an extra run, so that has none.
  due: Int,
  start: Int,
  end: Int,
  joined: Int,         // Its slot, or a later one of a run that the scheduler let go first.
  cause: Size?,        // The run that it directly followed.
  rivals: List<Size>,  // The runs that it waited for, and those that waited for it.
  is_unexplained: Bool,
}

// `awaited` is from `delays.awaited`.
pub fn Queues.of(runs: [JobRun], turns: [Turn], awaited: [List<Size>]) -> Queues {
  claim result.run_count() == runs.size

  var places = List<Place>()
  for at, each in runs {
    (due, cause) = (each.listed_at().ms(), awaited[at].first())
    for ahead in awaited[at] { places[ahead].rivals.push(at) }
    places.push(Place {
      job: if each.due is none { none } else { each.job },
      due,
      start: each.run.started.ms(),
      end: (each.run.started + each.run.replayed_length()).micros().ceil_div(1000),
      joined: if cause is some(ahead) { max(due, places[ahead].joined) } else { due },
      cause,
      rivals: awaited[at],
      is_unexplained: turns[at].is_unexplained,
    })
  }

  members = List.filled_by(runs.size, at => Size(at)).filter(at => not places[at].rivals.is_empty())
  Queues { places, members }
}

pub data Starts {
  shifts: List<Int>,        // How much later each run starts. It's negative if a wait is spared.
  waits: List<List<Size>>,  // The runs that each would still wait for.
}

// Rivals start in the order that they come due, so a move can put a run behind one that it led.
// An unexplained late start comes as soon as it may if `is_eager`, and otherwise as late.
pub fn Queues.starts_after(self, moves: [Minutes], is_eager: Bool) -> Starts {
  claim result.shifts.size == @run_count()

  var shifts = @places.map(place => place.shift_if_free(moves, is_eager))
  var waits = List<List<Size>>.filled(@places.size, [])
  var has_started = List.filled(@places.size, false)
  for at in @members.sorted_by(at => max(@places[at].slot(moves), @places[at].joined)) {
    place = @places[at]
    has_started[at] = true
    if is_eager and place.may_be_prompt(moves) { continue }

    for rival in place.rivals {
      if has_started[rival] and @places[rival].end + shifts[rival] > place.slot(moves) {
        shifts[at] = max(shifts[at], @start_behind(rival, at) + shifts[rival] - place.start)
        waits[at].push(rival)
      }
    }
  }

  Starts { shifts, waits }
}

fn Place.move(self, moves: [Minutes]) -> Int { in_ms(moves[@job else return 0]) }

fn Place.slot(self, moves: [Minutes]) -> Int { @due + @move(moves) }

fn Place.may_be_prompt(self, moves: [Minutes]) -> Bool { @is_unexplained and @move(moves) > 0 }

// How much later the run would start, if no rival were in its way.
fn Place.shift_if_free(self, moves: [Minutes], is_eager: Bool) -> Int {
  is_from_slot = if is_eager {
    @cause is not none or @may_be_prompt(moves)
  } else {
    @cause is not none and not @is_unexplained
  }

  if is_from_slot { @slot(moves) - @start } else { @move(moves) }
}

// When a run would start if it directly followed its rival. The scheduler takes as long to start
// it as it did.
fn Queues.start_behind(self, rival: Size, at: Size) -> Int {
  place = @places[at]
  if place.cause == rival { return place.start }

  pause = if place.cause is some(cause) { max(place.start - @places[cause].end, 0) } else { 0 }
  start = @places[rival].end + pause

  // A rival that went first had let it start by then, though its end may have been seen later.
  if rival < at { min(start, place.start) } else { start }
}
