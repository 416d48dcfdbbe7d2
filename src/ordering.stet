// Chooses the order in which the jobs are placed. A job that's placed first keeps its time.
import graph
import ./minutes { Minutes }
import ./nights { since_noon }
import ./placing { Lane, Placement }
import ./roster { Roster }
import ./timetable { JobId, Timetable }

// Returns each job's move, from the best order that was tried.
pub fn place_jobs(by_job: [Lane], roster: Roster, timetable: Timetable) -> List<Minutes> {
  proved require are_by_job(by_job, timetable)
  claim result.size == by_job.size
  claim every job, move in result { move <= by_job[job].max_move }

  var best = Attempt.of(in_order_of_night(by_job, roster, timetable))

  // If a job can't get out of the others' way, they may be able to get out of its way.
  for job in best.stuck_jobs() {
    invariant best.keeps_limits_of(by_job)

    if (best.retry_with_job_first(job) else best.retry_with_chain_first(job, timetable))
        is some(better) {
      best = better
    }
  }

  var moves = List<Minutes>.filled(timetable.jobs.size, 0)
  for at, lane in best.lanes { moves[lane.job] = best.placed[at].move }
  moves
}

pub spec fn are_by_job(lanes: [Lane], timetable: Timetable) -> Bool {
  lanes.size == timetable.jobs.size and every job, lane in lanes {
    lane.job == job and lane.max_move * 1m <= timetable.jobs[job].max_move
  }
}

// The lanes in one order, and the place that each got.
data Attempt { lanes: List<Lane>, placed: List<Placement> }

fn Attempt.of(take order: List<Lane>) -> Attempt {
  lanes = placing.in_order_of_needs(order)
  Attempt { placed: placing.place(lanes), lanes }
}

spec fn Attempt.keeps_limits_of(self, by_job: [Lane]) -> Bool {
  @placed.size == @lanes.size and every at, lane in @lanes {
    lane.job < by_job.size
      and lane.max_move == by_job[lane.job].max_move
      and @placed[at].move <= lane.max_move
  }
}

// Places the job as early as its needs allow.
fn Attempt.retry_with_job_first(self, job: JobId) -> Attempt? {
  @retry(@lanes.sorted_by(lane => lane.job != job))
}

// Brings forward all that the job needs too.
fn Attempt.retry_with_chain_first(self, job: JobId, timetable: Timetable) -> Attempt? {
  chain = graph.reachable([job], each => timetable.jobs[each].needs)
  if chain.size == 1 { return none }

  @retry(@lanes.sorted_by(lane => (timetable.can_move(lane.job), not chain.has(lane.job))))
}

// Returns none unless this order leaves fewer jobs stuck.
fn Attempt.retry(self, take order: List<Lane>) -> Attempt? {
  other = Attempt.of(order)
  if other.stuck_jobs().size < @stuck_jobs().size { other } else { none }
}

fn Attempt.stuck_jobs(self) -> List<JobId> {
  var stuck = List<JobId>()
  for at, lane in @lanes {
    if not @placed[at].is_clear { stuck.push(lane.job) }
  }

  stuck
}

fn in_order_of_night(by_job: [Lane], roster: Roster, timetable: Timetable) -> List<Lane> {
  places = List.filled_by(by_job.size, job => place_in_night(job, roster, timetable) else 24h)
  by_job
    .map(lane => with_fixed_jobs_unbound(lane, timetable))
    .sorted_by(lane => (timetable.can_move(lane.job), places[lane.job]))
}

// Returns how long after noon the job is first due, or none if it has no slots on record.
fn place_in_night(job: JobId, roster: Roster, timetable: Timetable) -> Duration? {
  roster.slots_of(job).map(due => since_noon(due, timetable.zone)).min()
}

// A job that can't move goes first, so that the others keep out of its way. No order can help it
// with the jobs that it needs, whose moves are already limited for its sake, so those are left out.
fn with_fixed_jobs_unbound(take lane: Lane, timetable: Timetable) -> Lane {
  job = lane.job
  lane.apart_from.retain(
    other => not is_fixed_after(job, other, timetable) and not is_fixed_after(other, job, timetable)
  )
  if not timetable.can_move(job) { lane.needs.clear() }
  lane
}

fn is_fixed_after(job: JobId, need: JobId, timetable: Timetable) -> Bool {
  not timetable.can_move(job) and timetable.jobs[job].needs.has(need)
}
