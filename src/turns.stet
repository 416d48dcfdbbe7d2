// What a proposal replays. Times are in milliseconds, and a turn is named by its position.
import ./delays
import ./durations
import ./history { Run }
import ./minutes { Minutes, in_ms }
import ./nights { night_of }
import ./roster { JobRun, Roster }
import ./timelines { Busy, Timeline, are_apart, meet }
import ./timetable { JobId, Timetable }

// A run, or a missed start that's given room.
pub data Turn {
  job: JobId,
  due: Moment?,  // An extra run has no slot, so no timetable can move it.
  recorded: Busy,  // As it went with no moves, and then the margin.
  unhindered: Busy,  // As it would have gone, if no job that can move had been in its way.
  ended: Int,  // When it let others start, which is before the margin.
  awaited: List<Size> = [],  // The turns that it waited for, nearest first.
  is_unexplained: Bool = false,  // It started late, and no replayed run explains that.
}

// Each run's turn has the run's position in the roster. The missed starts follow those.
pub fn turns_of(roster: Roster, timetable: Timetable, margin: Duration) -> List<Turn> {
  claim are_turns_of(result, roster.runs, timetable, margin)

  var turns = List<Turn>()
  for at, awaited in delays.awaited(roster.runs, timetable) {
    invariant turns.size == at and are_turns_of(turns, roster.runs[..at], timetable, margin)

    turn = Turn.of_run(roster.runs[at], awaited, turns, timetable, margin)
    turns.push(turn)
  }

  turns + missed_turns(roster, timetable, margin)
}

fn Turn.of_run(
  each: JobRun,
  awaited: [Size],
  earlier: [Turn],
  timetable: Timetable,
  margin: Duration,
) -> Turn {
  (started, length) = (each.run.started, each.run.replayed_length())
  night = night_of(each.listed_at(), timetable.zone)
  recorded = Busy.of(started, length + margin, night)
  from_slot = Busy.of(each.listed_at(), length + margin, night)

  // The wait only goes away if the replay has what caused it. Otherwise nothing would be moved, and
  // the run would be as late again, and collide as it did.
  is_explained = awaited.any(
    ahead => earlier[ahead].due is not none and earlier[ahead].unhindered.from < from_slot.to
  )
  unhindered = if is_explained { from_slot } else { recorded }
  Turn {
    job: each.job,
    due: each.due,
    recorded,
    unhindered,
    ended: Busy.of(started, length, night).to,
    awaited,
    is_unexplained: unhindered.from == recorded.from and each.lateness(timetable) is not none,
  }
}

// A run that never started because another was in its way would have taken the usual time.
fn missed_turns(roster: Roster, timetable: Timetable, margin: Duration) -> List<Turn> {
  usual = List.filled_by(timetable.jobs.size, job => durations.median(roster.runs, job) else 0s)

  var missed = List<Turn>()
  for at, obstacle in delays.obstacles(roster, timetable) {
    if obstacle is none { continue }

    miss = roster.misses[at]
    (length, night) = (max(usual[miss.job], 1s), night_of(miss.due, timetable.zone))
    time = Busy.of(miss.due, length + margin, night)
    ended = Busy.of(miss.due, length, night).to
    missed.push(Turn { job: miss.job, due: miss.due, recorded: time, unhindered: time, ended })
  }

  missed
}

pub spec fn are_turns_of(
  turns: [Turn],
  runs: [JobRun],
  timetable: Timetable,
  margin: Duration,
) -> Bool {
  turns.size >= runs.size and every at, each in runs {
    turns[at].job == each.job
      and turns[at].due == each.due
      and is_replay_of(turns[at], each, runs, timetable, margin)
  }
}

// A run is replayed whole, from its real start unless it was late behind one that's replayed too.
spec fn is_replay_of(
  turn: Turn,
  each: JobRun,
  runs: [JobRun],
  timetable: Timetable,
  margin: Duration,
) -> Bool {
  if not takes_in(turn.recorded, each.run, each.run.started, margin) { return false }
  if takes_in(turn.unhindered, each.run, each.run.started, margin) { return true }

  due = each.due else return false
  not is_punctual(each, timetable)
    and (any ahead in turn.awaited { runs.get(ahead)?.due is not none })
    and takes_in(turn.unhindered, each.run, due, margin)
}

pub spec fn is_punctual(each: JobRun, timetable: Timetable) -> Bool {
  each.due is some(due) and each.run.started - due <= timetable.grace
}

spec fn takes_in(time: Busy, run: Run, start: Moment, margin: Duration) -> Bool {
  time.from * 1000 <= start.micros() and end_of(run, start, margin).micros() <= time.to * 1000
}

// When a run would have been over, from this start. One whose end wasn't seen was still alive at
// its last look.
pub spec fn end_of(run: Run, start: Moment, margin: Duration) -> Moment {
  length = if run.is_end_seen {
    run.ended_by - run.id.started
  } else {
    run.seen_until - run.id.started + 1ms
  }

  start + (length + margin)
}

// The turn that this one directly followed, if it was held up.
pub fn Turn.cause(self) -> Size? { @awaited.first() }

// How long the turn was held up by runs that can move.
fn Turn.wait(self) -> Int { @recorded.from - @unhindered.from }

// How much later each turn would really be after the moves, which its waits may leave in doubt.
pub data Shifts { earliest: List<Int>, latest: List<Int> }

// When the turns were running, with no moves.
pub fn recorded_times(turns: [Turn]) -> List<Busy> { turns.map(turn => turn.recorded) }

// When the turns were waiting or running, with no moves.
pub fn recorded_with_waits(turns: [Turn]) -> List<Busy> {
  turns.map(turn => Busy { ..turn.recorded, from: turn.unhindered.from })
}

// When the turns could be running, after the moves.
pub fn moved_times(turns: [Turn], shifts: Shifts) -> List<Busy> {
  List.filled_by(turns.size, at => {
    time = turns[at].recorded
    Busy { ..time, from: time.from + shifts.earliest[at], to: time.to + shifts.latest[at] }
  })
}

// When the turns could be waiting or running, after the moves.
pub fn moved_with_waits(turns: [Turn], moves: [Minutes], shifts: Shifts) -> List<Busy> {
  List.filled_by(turns.size, at => {
    turn = turns[at]
    from = turn.recorded.from + min(shifts.earliest[at], in_ms(moves[turn.job]) - turn.wait())
    Busy { ..turn.recorded, from, to: turn.recorded.to + shifts.latest[at] }
  })
}

// Sorts a time for each turn into a timeline for each job. Extra runs are left out.
pub fn timelines_of(turns: [Turn], times: [Busy], timetable: Timetable) -> List<Timeline> {
  require times.size == turns.size
  claim result.size == timetable.jobs.size
  claim every job, timeline in result { is_timeline_of(job, timeline, turns, times) }

  var by_job = List<List<Busy>>.filled(timetable.jobs.size, [])
  for at, turn in turns {
    invariant every job, own in by_job { is_timeline_of(job, own, turns[..at], times[..at]) }

    if turn.due is not none { by_job[turn.job].push(times[at]) }
  }

  by_job.map(own => in_order(own))
}

fn in_order(times: [Busy]) -> Timeline {
  claim every time in times { result.has(time) }
  claim if are_apart(result) { are_apart(times) }

  times.sorted_by(time => time.from)
}

// It has each of the job's turns that has a slot, and so has an overlap if any two of those do.
pub spec fn is_timeline_of(job: Int, timeline: [Busy], turns: [Turn], times: [Busy]) -> Bool {
  times.size == turns.size and every i, turn in turns {
    if turn.job == job and turn.due is not none {
      timeline.has(times[i]) and every j in 0..i {
        if turns[j].job == job and turns[j].due is not none and meet(times[i], 0, times[j], 0) {
          not are_apart(timeline)
        }
      }
    }
  }
}
