// What a proposal promises. Each step of making one has its own module: `replay` sets up the
// recorded nights, `search` finds moves, `dropping` takes back those that do more harm than good by
// the count in `clashes`, and `collisions` checks what remains.
import ./clashes { count_clashes }
import ./collisions
import ./demands { Unmet, each_is_met_or_listed, is_listed, is_source }
import ./dropping { without, without_bad_moves }
import ./minutes { Minutes }
import ./replay { Outcome, Replay }
import ./rooms { smallest_rooms, widened_rooms }
import ./roster { JobRun, Roster }
import ./search
import ./timelines { meet }
import ./timetable { JobId, Timetable }
import ./turns { end_of, is_punctual }

pub data Proposal {
  moves: List<Minutes>,            // How much later to start each of the timetable's jobs.
  unsolved: List<(JobId, JobId)>,  // Pairs that would still collide. A job may do so with itself.
  unmet: List<Unmet> = [],         // The needs and deadlines that still wouldn't be met.
}

// `margin` is added to the end of every run.
pub fn Proposal.of(roster: Roster, timetable: Timetable, margin: Duration) -> Proposal {
  require every each in roster.runs { each.job < timetable.jobs.size }

  // No job starts earlier, or later than it's allowed to.
  claim result.moves.size == timetable.jobs.size
  claim every job, move in result.moves { 0s <= move * 1m <= timetable.jobs[job].max_move }

  // After the moves, no two replayed runs collide, unless their jobs are listed as unsolved.
  claim if Replay.of(roster, timetable, margin) returns replay {
    every i, a in roster.runs {
      every j, b in roster.runs {
        if i != j
            and (timetable.keeps_apart(a.job, b.job) or replay.turns[i].awaited.has(j))
            and not result.lists(a.job, b.job)
            and a.due is not none
            and b.due is not none {
          not meet(
            replay.turns[i].unhindered,
            result.moves[a.job],
            replay.turns[j].unhindered,
            result.moves[b.job],
          )
        }
      }
    }
  }

  // Nor do they at the times when they'd really start, with any waits that the moves don't end.
  claim if Replay.of(roster, timetable, margin) returns replay
      and replay.after(result.moves) returns Outcome { shifts, .. } {
    every i, a in roster.runs {
      every j, b in roster.runs {
        if i != j and result.calls_clear(a, b, timetable) {
          is_over_before(a, shifts.latest[i], b, shifts.earliest[j], margin)
            or is_over_before(b, shifts.latest[j], a, shifts.earliest[i], margin)
        }
      }
    }
  }

  // That can be said of punctual runs without the replay: one would have gone before the other
  // began.
  claim every i, a in roster.runs {
    every j, b in roster.runs {
      if i != j
          and timetable.keeps_apart(a.job, b.job)
          and not result.lists(a.job, b.job)
          and is_punctual(a, timetable)
          and is_punctual(b, timetable) {
        result.puts_before(a, b, margin) or result.puts_before(b, a, margin)
      }
    }
  }

  // After the moves, a run starts once its source is over. Or else its job's need is listed, and it
  // has lost no time on its source. That holds however a wait that's in doubt turns out.
  claim if Replay.of(roster, timetable, margin) returns replay
      and replay.after(result.moves) returns Outcome { shifts, .. } {
    every i, each in roster.runs {
      every j, source in roster.runs {
        if is_source(source.job, source.due, each.job, each.due, timetable) {
          is_over_before(source, shifts.latest[j], each, shifts.earliest[i], margin)
            or (shifts.latest[j] <= shifts.earliest[i]
              and is_listed(result.unmet, each.job, source.job))
        }
      }
    }
  }

  // It's over by its deadline. Or else that's listed, and it ends no later than it did.
  claim if Replay.of(roster, timetable, margin) returns replay
      and replay.after(result.moves) returns Outcome { shifts, .. } {
    every i, each in roster.runs {
      if each.due is some(due) and timetable.deadline(each.job, due) is some(deadline) {
        end_of(each.run, each.run.started, margin).micros() + shifts.latest[i] * 1000
            <= deadline.micros()
          or (shifts.latest[i] <= 0 and is_listed(result.unmet, each.job, none))
      }
    }
  }

  // It leaves no more clashes than no moves would, or than dropping any one of its own.
  claim if Replay.of(roster, timetable, margin) returns replay
      and count_clashes(replay, result.moves) returns total {
    total is some(nights)
      and (if count_clashes(replay, List.filled(timetable.jobs.size, 0)) returns some(unmoved) {
        nights <= unmoved
      })
      and every job, move in result.moves {
        if move > 0 and count_clashes(replay, without(result.moves, [job])) returns some(other) {
          nights <= other
        }
      }
  }

  replay = Replay.of(roster, timetable, margin)
  moves = without_bad_moves(replay, search.find_moves(replay))
  shifts = replay.after(moves).shifts
  rooms = widened_rooms(replay.turns, smallest_rooms(replay.turns), moves, shifts)
  unmet = replay.demands.unmet(replay.turns, moves, shifts)
  proof each_is_met_or_listed(replay.demands, replay.turns, shifts, unmet, timetable)
  Proposal { unsolved: collisions.remaining(replay, moves, rooms), unmet, moves }
}

spec fn Proposal.calls_clear(self, a: JobRun, b: JobRun, timetable: Timetable) -> Bool {
  a.due is not none
    and b.due is not none
    and timetable.keeps_apart(a.job, b.job)
    and not @lists(a.job, b.job)
}

spec fn is_over_before(a: JobRun, a_shift: Int, b: JobRun, b_shift: Int, margin: Duration) -> Bool {
  end_of(a.run, a.run.started, margin).micros() + a_shift * 1000
    <= b.run.started.micros() + b_shift * 1000
}

spec fn Proposal.lists(self, a: JobId, b: JobId) -> Bool {
  @unsolved.has((a, b)) or @unsolved.has((b, a))
}

spec fn Proposal.puts_before(self, a: JobRun, b: JobRun, margin: Duration) -> Bool {
  end_of(a.run, a.run.started, margin).micros() + (@moves.get(a.job) else 0) * 60_000_000
    <= b.run.started.micros() + (@moves.get(b.job) else 0) * 60_000_000
}
