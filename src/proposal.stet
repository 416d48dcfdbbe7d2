// Replays the recorded nights with later start times, to find some that avoid the collisions.
import ./delays
import ./durations
import ./history { Run }
import ./placing { Busy, Lane, Minutes, Placement }
import ./roster { JobRun, Roster }
import ./timetable { JobId, Timetable }
import ./wording

pub data Proposal {
  moves: List<Minutes>,            // How much later to start each of the timetable's jobs.
  unsolved: List<(JobId, JobId)>,  // Pairs that would still collide. A job may do so with itself.
}

// `margin` is added to the end of every run.
pub fn Proposal.of(roster: Roster, timetable: Timetable, margin: Duration) -> Proposal {
  var lanes = replay(roster, timetable, margin)

  // A job that's placed first keeps its time, so the night's early jobs go first.
  places = List.filled_by(lanes.size, job => place_in_night(job, roster, timetable) else 24h)
  lanes.sort_by(lane => (lane.max_move > 0, places[lane.job]))
  var placed = placing.place(lanes)

  // If a job can't get out of the others' way, they may be able to get out of its way.
  for job in stuck_jobs(lanes, placed) {
    reordered = lanes.sorted_by(lane => lane.job != job)
    attempt = placing.place(reordered)
    if stuck_jobs(reordered, attempt).size < stuck_jobs(lanes, placed).size {
      (lanes, placed) = (reordered, attempt)
    }
  }

  var moves = List<Minutes>.filled(timetable.jobs.size, 0)
  for at, lane in lanes { moves[lane.job] = placed[at].move }

  Proposal { moves, unsolved: collisions(lanes, moves) }
}

fn stuck_jobs(lanes: [Lane], placed: [Placement]) -> List<JobId> {
  var stuck = List<JobId>()
  for at, lane in lanes {
    if not placed[at].is_clear { stuck.push(lane.job) }
  }

  stuck
}

fn collisions(lanes: [Lane], moves: [Minutes]) -> List<(JobId, JobId)> {
  var pairs = List<(JobId, JobId)>()
  for at, lane in lanes {
    for other in lanes[..at] {
      if lane.apart_from.has(other.job)
          and placing.collide(lane.runs, moves[lane.job], other.runs, moves[other.job]) {
        pairs.push((other.job, lane.job))
      }
    }

    if runs_into_itself(lane) { pairs.push((lane.job, lane.job)) }
  }

  pairs
}

fn runs_into_itself(lane: Lane) -> Bool {
  for at in 1..lane.runs.size {
    if lane.runs[at].from < lane.runs[at - 1].to { return true }
  }

  false
}

// Returns how long after noon the job is first due, or none if it has no slots on record.
pub fn place_in_night(job: JobId, roster: Roster, timetable: Timetable) -> Duration? {
  roster.slots_of(job).map(due => wording.since_noon(due, timetable.zone)).min()
}

// Works out when each run would have been going, if no job that can move had been in its way. No
// timetable can move an extra run, so that has no time.
fn replay_runs(runs: [JobRun], holdups: [Size?], margin: Duration) -> List<Busy?> {
  var times = List<Busy?>()
  for at, each in runs {
    due = each.due else {
      times.push(none)
      continue
    }

    length = length_of(each.run) + margin
    as_it_ran = busy(each.run.started, length)
    from_slot = busy(due, length)
    times.push(match holdups[at] {
      // A run that waited for its own job would wait as long again, since the two move together.
      some(cause) if runs[cause].job == each.job => Busy { from: from_slot.from, to: as_it_ran.to }

      // The wait only goes away if the replay has what caused it. Otherwise nothing would be moved,
      // and the run would be as late again, and collide as it did.
      some(cause) if times[cause] is some(other) and other.from < from_slot.to => from_slot
      else => as_it_ran
    })
  }

  times
}

// Gathers the times at which each job would have been running.
fn replay(roster: Roster, timetable: Timetable, margin: Duration) -> List<Lane> {
  jobs = timetable.jobs.size
  var runs = List.filled(jobs, List<Busy>())
  var apart = List.filled_by(jobs, job => Set.of(timetable.jobs[job].apart_from))

  holdups = delays.holdups(roster.runs, timetable)
  for at, time in replay_runs(roster.runs, holdups, margin) {
    job = roster.runs[at].job
    runs[job].push(time else continue)

    // The scheduler doesn't run these two together, whether or not the timetable says so.
    if holdups[at] is some(cause) { apart[job].add(roster.runs[cause].job) }
  }

  // A run that never started because another was in its way would have taken the usual time.
  usual = List.filled_by(
    jobs,
    job => durations.range_of(durations.scheduled_runs(roster.runs, job))?.median else 0s,
  )
  for at, obstacle in delays.obstacles(roster, timetable) {
    miss = roster.misses[at]
    if obstacle is not none {
      runs[miss.job].push(busy(miss.due, max(usual[miss.job], 1s) + margin))
    }
  }

  List.filled_by(jobs, job => Lane {
    job,
    runs: runs[job].sorted_by(run => run.from),
    apart_from: List
      .filled_by(jobs, other => Size(other))
      .filter(other => apart[job].has(other) or apart[other].has(job)),
    max_move: timetable.jobs[job].max_move / 1m,
  })
}

// After a break in the watch, a run's latest possible end may be days off, which would rule out
// every proposal.
fn length_of(run: Run) -> Duration {
  if run.is_end_seen { run.longest() } else { run.seen_for() + 1ms }
}

fn busy(from: Moment, length: Duration) -> Busy {
  Busy { from: from.ms(), to: (from + length).round_up(1ms).ms() }
}
