// Replays the recorded nights with later start times, to find some that avoid the collisions.
import graph
import time { Date }
import zone
import ./delays
import ./demands { Demands, Harm, Shifts, Turn, Unmet, has_demands_of, is_listed, is_source }
import ./durations
import ./history { Run }
import ./minutes { Minutes, ceil_minutes, day_in_minutes, in_ms }
import ./nights { night_of }
import ./ordering { are_by_job }
import ./placing { ByMove, Lane, Unwatched, lanes_meet }
import ./queues { Queues }
import ./roster { JobRun, Roster }
import ./timelines { Busy, Timeline, each_meeting, meet }
import ./timetable { JobId, Timetable }
import ./unwatched

part dropping

pub data Proposal {
  moves: List<Minutes>,            // How much later to start each of the timetable's jobs.
  unsolved: List<(JobId, JobId)>,  // Pairs that would still collide. A job may do so with itself.
  unmet: List<Unmet> = [],         // The needs and deadlines that still wouldn't be met.
}

// `margin` is added to the end of every run.
pub fn Proposal.of(roster: Roster, timetable: Timetable, margin: Duration) -> Proposal {
  require every each in roster.runs { each.job < timetable.jobs.size }

  // No job starts earlier, or later than it's allowed to.
  claim result.moves.size == timetable.jobs.size
  claim every job, move in result.moves { 0s <= move * 1m <= timetable.jobs[job].max_move }

  // After the moves, no two replayed runs collide, unless their jobs are listed as unsolved.
  claim if Replay.of(roster, timetable, margin) returns replay {
    every i, a in roster.runs {
      every j, b in roster.runs {
        if i != j
            and (timetable.keeps_apart(a.job, b.job) or replay.awaited[i].has(j))
            and not result.lists(a.job, b.job)
            and replay.hoped[i] is some(a_time)
            and replay.hoped[j] is some(b_time) {
          not meet(a_time, result.moves[a.job], b_time, result.moves[b.job])
        }
      }
    }
  }

  // Nor do they at the times when they'd really start, with any waits that the moves don't end.
  claim if Replay.of(roster, timetable, margin) returns replay
      and replay.after(result.moves) returns Outcome { shifts, .. } {
    every i, a in roster.runs {
      every j, b in roster.runs {
        if i != j and result.calls_clear(a, b, timetable) {
          is_over_before(a, shifts.latest[i], b, shifts.earliest[j], margin)
            or is_over_before(b, shifts.latest[j], a, shifts.earliest[i], margin)
        }
      }
    }
  }

  // That can be said of punctual runs without the replay: one would have gone before the other
  // began.
  claim every i, a in roster.runs {
    every j, b in roster.runs {
      if i != j
          and timetable.keeps_apart(a.job, b.job)
          and not result.lists(a.job, b.job)
          and is_punctual(a, timetable)
          and is_punctual(b, timetable) {
        result.puts_before(a, b, margin) or result.puts_before(b, a, margin)
      }
    }
  }

  // After the moves, a run starts once its source is over. Or else its job's need is listed, and it
  // has lost no time on its source. That holds however a wait that's in doubt turns out.
  claim if Replay.of(roster, timetable, margin) returns replay
      and replay.after(result.moves) returns Outcome { shifts, .. } {
    every i, each in roster.runs {
      every j, source in roster.runs {
        if is_source(source.job, source.due, each.job, each.due, timetable) {
          is_over_before(source, shifts.latest[j], each, shifts.earliest[i], margin)
            or (shifts.latest[j] <= shifts.earliest[i]
              and is_listed(result.unmet, each.job, source.job))
        }
      }
    }
  }

  // It's over by its deadline. Or else that's listed, and it ends no later than it did.
  claim if Replay.of(roster, timetable, margin) returns replay
      and replay.after(result.moves) returns Outcome { shifts, .. } {
    every i, each in roster.runs {
      if each.due is some(due) and timetable.deadline(each.job, due) is some(deadline) {
        end_of(each.run, each.run.started, margin).micros() + shifts.latest[i] * 1000
            <= deadline.micros()
          or (shifts.latest[i] <= 0 and is_listed(result.unmet, each.job, none))
      }
    }
  }

  // It leaves no more bad nights than no moves would, or than dropping any one of its own.
  claim if Replay.of(roster, timetable, margin) returns replay
      and replay.total(result.moves) returns total {
    total is some(nights)
      and (if replay.total(List.filled(timetable.jobs.size, 0)) returns some(unmoved) {
        nights <= unmoved
      })
      and every job, move in result.moves {
        if move > 0 and replay.total(without(result.moves, [job])) returns some(other) {
          nights <= other
        }
      }
  }

  replay = Replay.of(roster, timetable, margin)
  moves = replay.without_bad_moves(replay.search())
  shifts = replay.after(moves).shifts
  rooms = with_room_for(moves, shifts, replay.hoped, replay.asked.turns)
  unmet = replay.asked.unmet(moves, shifts)
  proof demands.each_is_met_or_listed(replay.asked, shifts, unmet, timetable)
  Proposal { unsolved: replay.unsolved(moves, rooms), unmet, moves }
}

// What's known of the recorded nights, whatever the moves.
data Replay {
  roster: read Roster,
  timetable: read Timetable,
  awaited: List<List<Size>>,
  queues: Queues,
  apart: List<List<JobId>>,  // The jobs that each job has to avoid.
  hoped: List<Busy?>,        // Each run's time, if the moves end its wait.
  missed: List<Turn>,
  asked: Demands,  // Its turns are the runs, and then the missed starts.
  unwatched: List<Unwatched>,
}

fn Replay.of(roster: Roster, timetable: Timetable, margin: Duration) -> Replay {
  require every each in roster.runs { each.job < timetable.jobs.size }
  claim identical(result.roster, roster) and identical(result.timetable, timetable)
  claim result.queues.run_count() == roster.runs.size
  claim result.awaited.size == roster.runs.size and result.hoped.size == roster.runs.size
  claim result.asked.turns.size >= roster.runs.size and result.apart.size == timetable.jobs.size
  claim every at, each in roster.runs {
    result.asked.turns[at].job == each.job
      and result.asked.turns[at].due == each.due
      and takes_in(result.asked.turns[at].time, each.run, each.run.started, margin)
      and has_demands_of(at, result.asked.all, result.asked.turns, timetable)
      and (result.hoped[at] is none) == (each.due is none)
  }

  claim every at, each in roster.runs {
    if is_punctual(each, timetable) {
      result.hoped[at] is some(time) and takes_in(time, each.run, each.run.started, margin)
    }
  }

  claim every i, a in roster.runs {
    every j, b in roster.runs {
      if timetable.keeps_apart(a.job, b.job) or result.awaited[i].has(j) {
        result.apart[a.job].has(b.job) and result.apart[b.job].has(a.job)
      }
    }
  }

  awaited = delays.awaited(roster.runs, timetable)
  apart = jobs_to_avoid(roster.runs, awaited, timetable)
  hoped = replay_runs(roster.runs, awaited, timetable.zone, margin)
  missed = missed_runs(roster, timetable, margin)
  asked = Demands.of(turns_of(roster.runs, hoped, timetable, margin) + missed, timetable)
  queues = Queues.of(roster.runs, asked.turns, awaited)
  Replay {
    roster,
    timetable,
    awaited,
    queues,
    apart,
    hoped,
    missed,
    unwatched: unwatched.find(roster, asked, apart, timetable, margin),
    asked,
  }
}

// How much later each turn would be after some moves, and the runs that each run would wait for.
data Outcome { shifts: Shifts, waits: List<List<Size>> }

fn Replay.after(self, moves: [Minutes]) -> Outcome {
  claim result.shifts.earliest.size >= @queues.run_count()
  claim result.shifts.latest.size >= @queues.run_count()

  earliest = @queues.starts_after(moves, is_eager: true)
  latest = @queues.starts_after(moves, is_eager: false)
  of_missed = @missed.map(miss => in_ms(moves[miss.job]))
  shifts = Shifts { earliest: earliest.shifts + of_missed, latest: latest.shifts + of_missed }
  Outcome { shifts, waits: latest.waits }
}

// Which waits go away depends on the moves, so we search again if a run needs more room than it was
// given. If a wait then passes harm on, we start afresh with less for the move behind that. Rooms
// only grow and limits only shrink, so this comes to an end.
fn Replay.search(self) -> List<Minutes> {
  claim result.size == @timetable.jobs.size
  claim every job, move in result { move * 1m <= @timetable.jobs[job].max_move }

  var times = copy @hoped, limits = List<Minutes>.filled(@timetable.jobs.size, day_in_minutes)
  loop {
    lanes = @lanes(times)
    limited = @asked.limit(lanes, limits, rooms_of(@asked.turns, times), @timetable)
    moves = ordering.place_jobs(limited, @roster, @timetable)
    outcome = @after(moves)
    wider = with_room_for(moves, outcome.shifts, times, @asked.turns)
    if wider != times {
      // A job that has lost its place in a queue may yet get clear, once the others have room.
      behind = @jobs_put_behind(outcome)
      others = List.filled_by(times.size, at => {
        if behind.has(@roster.runs[at].job) { times[at] } else { wider[at] }
      })

      times = if others != times { others } else { wider }
      continue
    }

    harms = @asked.harms(moves, outcome.shifts)
    if harms.is_empty() { return moves }

    for harm in harms {
      job = @mover_of(harm, moves, outcome)
      if moves[job] == 0 { panic("only a move changes a run's time") }
      limits[job] = (moves[job] - ceil_minutes(harm.size)).clamp(0, limits[job])
    }

    times = copy @hoped
  }
}

// Finds the jobs with a run that would wait for one that it came before.
fn Replay.jobs_put_behind(self, outcome: Outcome) -> Set<JobId> {
  var jobs = Set<JobId>()
  for at, rivals in outcome.waits {
    if rivals.any(rival => rival > at) { jobs.add(@roster.runs[at].job) }
  }

  jobs
}

// Finds the job whose move has changed a turn's time. If it's later, that's the first in its queue
// to be as much later. If it's earlier, it was spared a wait, most likely by the largest move in
// its chain of delays.
fn Replay.mover_of(self, harm: Harm, moves: [Minutes], outcome: Outcome) -> JobId {
  turns = @asked.turns
  shifts = outcome.shifts
  var at = harm.turn
  if harm.is_delay {
    while outcome.waits.get(at) is some(rivals)
        and rivals.first_where(rival => rival < at and shifts.latest[rival] >= shifts.latest[at])
          is some(ahead) {
      at = ahead
    }

    return turns[at].job
  }

  while @awaited[at].first() is some(cause) and shifts.earliest[cause] == shifts.earliest[at] {
    at = cause
  }

  var job = turns[at].job
  while @awaited[at].first() is some(cause) {
    if moves[turns[cause].job] > moves[job] { job = turns[cause].job }
    at = cause
  }

  job
}

spec fn Proposal.calls_clear(self, a: JobRun, b: JobRun, timetable: Timetable) -> Bool {
  a.due is not none
    and b.due is not none
    and timetable.keeps_apart(a.job, b.job)
    and not @lists(a.job, b.job)
}

spec fn is_over_before(a: JobRun, a_shift: Int, b: JobRun, b_shift: Int, margin: Duration) -> Bool {
  end_of(a.run, a.run.started, margin).micros() + a_shift * 1000
    <= b.run.started.micros() + b_shift * 1000
}

spec fn Proposal.lists(self, a: JobId, b: JobId) -> Bool {
  @unsolved.has((a, b)) or @unsolved.has((b, a))
}

spec fn is_punctual(each: JobRun, timetable: Timetable) -> Bool {
  each.due is some(due) and each.run.started - due <= timetable.grace
}

spec fn Proposal.puts_before(self, a: JobRun, b: JobRun, margin: Duration) -> Bool {
  end_of(a.run, a.run.started, margin).micros() + (@moves.get(a.job) else 0) * 60_000_000
    <= b.run.started.micros() + (@moves.get(b.job) else 0) * 60_000_000
}

// When a run would have been over, from this start. One whose end wasn't seen was still alive at
// its last look.
spec fn end_of(run: Run, start: Moment, margin: Duration) -> Moment {
  length = if run.is_end_seen {
    run.ended_by - run.id.started
  } else {
    run.seen_until - run.id.started + 1ms
  }

  start + (length + margin)
}

fn Replay.unsolved(self, moves: [Minutes], rooms: [Busy?]) -> List<(JobId, JobId)> {
  require moves.size == @timetable.jobs.size, rooms.size == @roster.runs.size
  require every each in @roster.runs { each.job < moves.size }
  claim every i, a in @roster.runs {
    every j, b in @roster.runs {
      if i != j
          and @apart[a.job].has(b.job)
          and @apart[b.job].has(a.job)
          and not result.has((a.job, b.job))
          and not result.has((b.job, a.job))
          and rooms[i] is some(a_room)
          and rooms[j] is some(b_room) {
        not meet(
          @asked.turns[i].room_at(a_room, moves[a.job]),
          moves[a.job],
          @asked.turns[j].room_at(b_room, moves[b.job]),
          moves[b.job],
        )
      }
    }
  }

  collisions(@lanes(rooms), moves)
}

fn collisions(lanes: [Lane], moves: [Minutes]) -> List<(JobId, JobId)> {
  require moves.size == lanes.size
  claim every a: JobId, b: JobId { result.has((a, b)) == still_collide(lanes, moves, a, b) }

  var pairs = List<(JobId, JobId)>()
  for job, lane in lanes {
    for other in 0..job {
      invariant every a: JobId, b: JobId {
        pairs.has((a, b))
          == ((b < job or (b == job and a < other)) and still_collide(lanes, moves, a, b))
      }

      if lane.apart_from.has(other)
          and placing.lanes_collide(lane, moves[job], lanes[other], moves[other]) {
        pairs.push((other, job))
      }
    }

    if runs_into_itself(lane.runs.at(moves[job])) { pairs.push((job, job)) }
  }

  pairs
}

spec fn still_collide(lanes: [Lane], moves: [Minutes], a: JobId, b: JobId) -> Bool {
  if not (a <= b < lanes.size and lanes.size == moves.size) { return false }
  if a == b { return runs_into_itself(lanes[a].runs.at(moves[a])) }
  lanes[b].apart_from.has(a) and lanes_meet(lanes[b], moves[b], lanes[a], moves[a])
}

fn runs_into_itself(runs: Timeline) -> Bool {
  claim result or are_apart(runs)

  for at in 1..runs.size {
    if runs[at].from < runs[at - 1].to { return true }
  }

  false
}

spec fn are_apart(runs: [Busy]) -> Bool {
  every i in 0..runs.size {
    every j in i + 1..runs.size { not meet(runs[i], 0, runs[j], 0) }
  }
}

// Works out when each run would have been going, if no job that can move had been in its way. No
// timetable can move an extra run, so that has no time.
fn replay_runs(
  runs: [JobRun],
  awaited: [List<Size>],
  local: zone.Zone,
  margin: Duration,
) -> List<Busy?> {
  require awaited.size == runs.size
  claim result.size == runs.size

  claim every at, time in result { is_replay_of(at, time, runs, awaited, margin) }

  var times = List<Busy?>()
  for at, each in runs {
    due = each.due else {
      times.push(none)
      continue
    }

    length = each.run.replayed_length() + margin
    night = night_of(due, local)
    as_it_ran = Busy.of(each.run.started, length, night)
    from_slot = Busy.of(due, length, night)

    // The wait only goes away if the replay has what caused it. Otherwise nothing would be moved,
    // and the run would be as late again, and collide as it did.
    is_explained =
      awaited[at].any(ahead => times[ahead] is some(other) and other.from < from_slot.to)
    times.push(if is_explained { from_slot } else { as_it_ran })
  }

  times
}

// A run is replayed whole, from its real start unless it waited for a run that's replayed too.
spec fn is_replay_of(
  at: Int,
  replayed: Busy?,
  runs: [JobRun],
  awaited: [List<Size>],
  margin: Duration,
) -> Bool {
  each = runs.get(at) else return false
  due = each.due else return replayed is none
  time = replayed else return false
  if takes_in(time, each.run, each.run.started, margin) { return true }

  awaited.get(at) is some(chain)
    and (any ahead in chain { runs.get(ahead)?.due is not none })
    and takes_in(time, each.run, due, margin)
}

spec fn takes_in(time: Busy, run: Run, start: Moment, margin: Duration) -> Bool {
  time.from * 1000 <= start.micros() and end_of(run, start, margin).micros() <= time.to * 1000
}

// A run that would fall outside its time after the moves gets all from its slot to its end.
fn with_room_for(moves: [Minutes], shifts: Shifts, times: [Busy?], turns: [Turn]) -> List<Busy?> {
  claim are_within(times, result)
  claim every at, time in times {
    if time is not none and turns[at].due is not none {
      result[at] is some(room)
        and turns[at].fits(room, moves[turns[at].job], shifts.earliest[at], shifts.latest[at])
    }
  }

  List.filled_by(times.size, at => {
    turn = turns[at]
    (some(due), some(room)) = (turn.due, times[at]) else return times[at]
    (move, earliest, latest) = (moves[turn.job], shifts.earliest[at], shifts.latest[at])
    if turn.fits(room, move, earliest, latest) { return room }

    (from, to) = (turn.time.from + earliest - in_ms(move), turn.time.to + latest - in_ms(move))
    Busy { ..room, from: min(min(room.from, from), due.ms()), to: max(room.to, to) }
  })
}

spec fn are_within(times: [Busy?], wider: [Busy?]) -> Bool {
  wider.size == times.size and every at, time in times {
    if time is some(inner) {
      wider[at] is some(outer) and outer.from <= inner.from and inner.to <= outer.to
    }
  }
}

// Gathers the times at which each job would have been running.
fn Replay.lanes(self, times: [Busy?]) -> List<Lane> {
  claim are_by_job(result, @timetable)
  claim every job, lane in result {
    lane.apart_from == @apart[job]
      and is_timeline_of(job, lane.runs.unmoved, @roster.runs, times)
      and is_timeline_of(job, lane.runs.moved, @roster.runs, @if_moved(times))
  }

  if_moved = @if_moved(times)
  List.filled_by(@timetable.jobs.size, job => Lane {
    job,
    runs: ByMove {
      unmoved: timeline_of(job, @roster.runs, times, @missed),
      moved: timeline_of(job, @roster.runs, if_moved, @missed),
    },
    apart_from: @apart[job],
    max_move: @timetable.jobs[job].max_move / 1m,
    unwatched: @unwatched[job],
  })
}

fn Replay.if_moved(self, times: [Busy?]) -> List<Busy?> {
  claim result.size == times.size and every at, time in times {
    if time is some(room) { result[at] == @asked.turns[at].room_if_moved(room) }
  }

  List.filled_by(times.size, at => times[at].map(room => @asked.turns[at].room_if_moved(room)))
}

fn jobs_to_avoid(runs: [JobRun], awaited: [List<Size>], timetable: Timetable) -> List<List<JobId>> {
  require awaited.size == runs.size
  require every each in runs { each.job < timetable.jobs.size }
  claim result.size == timetable.jobs.size
  claim every i, a in runs {
    every j, b in runs {
      if timetable.keeps_apart(a.job, b.job) or awaited[i].has(j) {
        result[a.job].has(b.job) and result[b.job].has(a.job)
      }
    }
  }

  waits = pairs_that_waited(runs, awaited)
  List.filled_by(timetable.jobs.size, job => avoided_by(job, waits, timetable))
}

fn avoided_by(job: JobId, waits: Set<(JobId, JobId)>, timetable: Timetable) -> List<JobId> {
  require job < timetable.jobs.size
  claim every other in 0..timetable.jobs.size {
    if timetable.keeps_apart(job, other) or waits.has((job, other)) or waits.has((other, job)) {
      result.has(other)
    }
  }

  var jobs = List<JobId>()
  for other in 0..timetable.jobs.size {
    if timetable.keeps_apart(job, other) or waits.has((job, other)) or waits.has((other, job)) {
      jobs.push(other)
    }
  }

  jobs
}

// The scheduler doesn't run these jobs together, whether or not the timetable says so.
fn pairs_that_waited(runs: [JobRun], awaited: [List<Size>]) -> Set<(JobId, JobId)> {
  require awaited.size == runs.size
  claim every at, chain in awaited {
    every ahead in chain {
      ahead < runs.size and result.has((runs[at].job, runs[ahead].job))
    }
  }

  var pairs = Set<(JobId, JobId)>()
  for at, chain in awaited {
    for ahead in chain { pairs.add((runs[at].job, runs[ahead].job)) }
  }

  pairs
}

// A run that never started because another was in its way would have taken the usual time.
fn missed_runs(roster: Roster, timetable: Timetable, margin: Duration) -> List<Turn> {
  usual = List.filled_by(timetable.jobs.size, job => durations.median(roster.runs, job) else 0s)

  var missed = List<Turn>()
  for at, obstacle in delays.obstacles(roster, timetable) {
    miss = roster.misses[at]
    if obstacle is not none {
      night = night_of(miss.due, timetable.zone)
      time = Busy.of(miss.due, max(usual[miss.job], 1s) + margin, night)
      missed.push(Turn { job: miss.job, due: miss.due, time })
    }
  }

  missed
}

// Returns a turn for each run, as it was recorded.
fn turns_of(runs: [JobRun], hoped: [Busy?], timetable: Timetable, margin: Duration) -> List<Turn> {
  claim result.size == runs.size
  claim every at, each in runs {
    result[at].job == each.job
      and result[at].due == each.due
      and takes_in(result[at].time, each.run, each.run.started, margin)
  }

  List.filled_by(runs.size, at => {
    each = runs[at]
    night = night_of(each.due else each.run.started, timetable.zone)
    time = Busy.of(each.run.started, each.run.replayed_length() + margin, night)
    wait = time.from - (hoped[at] else time).from
    is_unexplained = wait == 0 and each.lateness(timetable) is not none
    Turn { job: each.job, due: each.due, time, wait, is_unexplained }
  })
}

// A missed start, which comes after the runs, always has the same room.
fn rooms_of(turns: [Turn], times: [Busy?]) -> List<Busy> {
  List.filled_by(turns.size, at => if times.get(at) is some(some(room)) {
    room
  } else {
    turns[at].time
  })
}

fn timeline_of(job: JobId, runs: [JobRun], times: [Busy?], missed: [Turn]) -> Timeline {
  require times.size == runs.size
  claim is_timeline_of(job, result, runs, times)

  var all = missed.filter_map(miss => if miss.job == job { miss.time } else { none })
  for at, each in runs {
    invariant is_timeline_of(job, all, runs[..at], times[..at])

    if each.job == job and times[at] is some(time) { all.push(time) }
  }

  spec unsorted = all
  all.sort_by(time => time.from)
  proof permutation_all_pairs(all, unsorted, (a, b) => not meet(a, 0, b, 0))
  all
}

// It has each of the job's runs, and so has an overlap if any two of those do.
spec fn is_timeline_of(job: Int, timeline: [Busy], runs: [JobRun], times: [Busy?]) -> Bool {
  times.size == runs.size and every i, a in runs {
    if a.job == job and times[i] is some(time) {
      timeline.has(time) and every j in 0..i {
        if runs[j].job == job and times[j] is some(other) and meet(time, 0, other, 0) {
          not are_apart(timeline)
        }
      }
    }
  }
}
