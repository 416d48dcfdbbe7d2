// Counts what would still be wrong after some moves. It's by this count that a proposal is never
// worse than no moves, which is rule 12 in NOTES.md.
import time { Date }
import ./minutes { Minutes }
import ./replay { Replay }
import ./timelines { Busy, Timeline, each_meeting }
import ./timetable { JobId }
import ./turns { moved_times, timelines_of }

// A pair of jobs, and a night on which they'd collide, one would wait for the other, or one would
// start too soon.
data Clash { jobs: (JobId, JobId), night: Date }

fn Clash.of(a: JobId, a_time: Busy, b: JobId, b_time: Busy) -> Clash {
  Clash { jobs: (min(a, b), max(a, b)), night: max(a_time.night, b_time.night) }
}

// Returns none if the moves aren't allowed.
pub fn count_clashes(replay: Replay, moves: [Minutes]) -> Size? {
  claim if result is not none and replay.after(moves) returns outcome {
    replay.demands.is_harmless(replay.turns, outcome.shifts)
  }

  turns = replay.turns
  outcome = replay.after(moves)
  if not replay.demands.harms(turns, moves, outcome.shifts).is_empty() { return none }

  times = moved_times(turns, outcome.shifts)
  var clashes = Set<Clash>()
  for at, rivals in outcome.waits {
    for rival in rivals {
      clashes.add(Clash.of(turns[at].job, times[at], turns[rival].job, times[rival]))
    }
  }

  for (at, source) in replay.demands.too_soon(times) {
    clashes.add(Clash.of(turns[at].job, times[at], turns[source].job, times[source]))
  }

  add_collisions(edit clashes, replay, times)
  add_unwatched_collisions(edit clashes, replay, times, moves)
  clashes.size
}

// One timeline of all the jobs finds these in a single pass, a job's own next run among them.
fn add_collisions(edit clashes: Set<Clash>, replay: Replay, times: [Busy]) {
  turns = replay.turns
  order = List
    .filled_by(turns.size, at => Size(at))
    .filter(at => turns[at].due is not none)
    .sorted_by(at => times[at].from)

  // allow(slow-guard): one pass to check the order costs less than the sort did.
  all: Timeline = order.map(at => times[at])
  each_meeting(all, 0, all, (i, j) => {
    (a, b) = (turns[order[i]].job, turns[order[j]].job)
    if i < j and replay.apart[a].has(b) { clashes.add(Clash.of(a, all[i], b, all[j])) }
  })
}

fn add_unwatched_collisions(
  edit clashes: Set<Clash>,
  replay: Replay,
  times: [Busy],
  moves: [Minutes],
) {
  runs = timelines_of(replay.turns, times, replay.timetable)
  for a, others in replay.apart {
    for b in others.filter(other => other != a) {
      slots = replay.unwatched[a].against(b)
      each_meeting(slots, moves[a], runs[b], (i, j) => {
        clashes.add(Clash.of(a, slots[i], b, runs[b][j]))
      })
    }
  }
}
