// Slow models of a proposal's rules. They share no code with what they check.
import graph
import ./links { Link, all_jobs, all_pairs, are_kept_apart, deadline_of, due_of, has_pair }
import ./minutes { Minutes }
import ./office { Actual }
import ./schedulers { both_nights, play, play_in_turn }
import ./timetable { JobId }

pub fn overlap(a: Actual, b: Actual) -> Bool { a.from < b.to and b.from < a.to }

// A slow model of how far each need and deadline is from being met on one night, in the order that
// they're listed. A need that's due later in the night has its source in the night before.
pub fn overruns(
  links: [Link],
  nights: [List<Actual>],
  night: Size,
  margin: Duration,
) -> List<(JobId, JobId?, Duration)> {
  var found = List<(JobId, JobId?, Duration)>()
  for job, run in nights[night] {
    for need in 0..job {
      if not links[job].needs[need] { continue }
      sources =
        nights.get(if due_of(links, need) <= due_of(links, job) { night } else { night - 1 })
      over = sources.map(runs => runs[need].to + margin - run.from) else 0s
      found.push((job, need, max(over, 0s)))
    }

    if deadline_of(links, job) is some(deadline) {
      found.push((job, none, max(run.to + margin - (night * 24h + deadline), 0s)))
    }
  }

  found
}

// Whether any of this job's needs, or its deadline, is worse on either night than with no moves.
fn is_harmed(links: [Link], job: JobId, moves: [Minutes]) -> Bool {
  (before, after) = (both_nights(links, [0, 0, 0, 0]), both_nights(links, moves))
  for night in 0..2 {
    was = overruns(links, before, night, 0s)
    for at, (each, _, over) in overruns(links, after, night, 0s) {
      if each == job and over > was[at].2 { return true }
    }
  }

  false
}

// Whether this job's move harms nothing, once those after it have moved as little as they can.
pub fn is_allowed(links: [Link], job: JobId, take moves: List<Minutes>) -> Bool {
  if is_harmed(links, job, moves) { return false }

  for later in job + 1..4 {
    while is_harmed(links, later, moves) {
      if moves[later] == links[later].max_move * 5 { return false }
      moves[later] += 5
    }
  }

  true
}

// Counts the nights on which this job is too soon, or collides with one that's listed before it.
pub fn blocked_nights(links: [Link], job: JobId, moves: [Minutes]) -> Int {
  nights = both_nights(links, moves)
  [0, 1].count(night => {
    run = nights[night][job]
    overruns(links, nights, night, 0s)
        .any(((each, need, over)) => each == job and need is not none and over > 0s)
      or List.filled_by(job, other => other).any(other => {
        (links[job].needs[other] or links[job].apart_from[other])
          and nights[night][other].from < run.to
          and run.from < nights[night][other].to
      })
  })
}

// For each pair of jobs, counts the nights on which they clash or one starts too soon.
fn total_of(links: [Link], nights: [List<Actual>], clash: fn(Size, JobId, JobId) -> Bool) -> Int {
  var total = 0
  for night in 0..nights.size {
    unmet = overruns(links, nights, night, 0s).filter(((_, _, over)) => over > 0s)
    total += all_pairs.count(((a, b)) => {
      clash(night, a, b) or unmet.any(((job, need, _)) => job == b and need == a)
    })
  }

  total
}

pub fn punctual_total(links: [Link], moves: [Minutes]) -> Int {
  nights = both_nights(links, moves)
  total_of(links, nights, (night, a, b) => {
    are_kept_apart(links, a, b) and overlap(nights[night][a], nights[night][b])
  })
}

// A night as it was recorded, and the pairs in which one job was seen to wait for the other.
pub data Queued { runs: List<Actual>, seen: List<(JobId, JobId)> }

// Returns none if nobody could tell which of two runs was waited for, or whose slot a run is.
pub fn Queued.of(links: [Link], runs: [Actual]) -> Queued? {
  if Set.of(runs.map(run => run.to)).size < 4 { return none }
  if all_jobs.any(job => runs[job].from - due_of(links, job) > 6h) { return none }

  var seen = List<(JobId, JobId)>()
  for job in all_jobs {
    var behind = job
    while runs.find_where(run => run.to == runs[behind].from) is some(ahead)
        and runs[ahead].to > due_of(links, job) {
      seen.push((ahead, job))
      behind = ahead
    }
  }

  Queued { runs, seen }
}

// Whether two jobs collide on the first night, or one waits for the other.
pub fn Queued.clash(self, links: [Link], moves: [Minutes], a: JobId, b: JobId) -> Bool {
  runs = play_in_turn(links, @seen, moves)
  if has_pair(@seen, a, b) {
    slots = play(links, 0, moves)
    return slots[a].from < runs[b].to and slots[b].from < runs[a].to
  }

  are_kept_apart(links, a, b) and overlap(runs[a], runs[b])
}

pub fn Queued.total(self, links: [Link], moves: [Minutes]) -> Int {
  total_of(links, [play_in_turn(links, @seen, moves)], (_, a, b) => @clash(links, moves, a, b))
}

// A slow model of which moves are dropped in a chain, where all of the jobs are linked.
pub fn after_dropping(links: [Link], found: [Minutes]) -> List<Minutes> {
  pushed = all_jobs.map(job => all_jobs.filter(other => made_way_for(links, found, other, job)))
  with_pushed = all_jobs.map(job => graph.reachable([job], each => pushed[each]).keys())
  var moves = copy found
  loop {
    alone: List<List<JobId>> = all_jobs.filter(job => moves[job] > 0).map(job => [job])
    idle =
      alone.filter(jobs => all_jobs.any(other => moves[other] == 0 and pushed[other].has(jobs[0])))
    total = punctual_total(links, moves)
    moves = best_drop(links, moves, alone, total - 1)
      else best_drop(links, moves, idle, total)
      else best_drop(
        links,
        moves,
        all_jobs.filter(job => moves[job] > 0).map(job => with_pushed[job]),
        total - 1,
      )
      else best_drop(links, moves, [all_jobs], total - 1)
      else return moves
  }
}

fn made_way_for(links: [Link], moves: [Minutes], job: JobId, other: JobId) -> Bool {
  if job == other or moves[job] == 0 or moves[other] == 0 { return false }
  if other < job and links[job].needs[other] { return true }

  are_kept_apart(links, min(job, other), max(job, other))
    and both_nights(links, dropped(moves, [job])).any(runs => overlap(runs[job], runs[other]))
}

// Of the groups that may be dropped, drops the one that leaves the lowest total, up to `most`.
pub fn best_drop(
  links: [Link],
  moves: [Minutes],
  groups: [List<JobId>],
  most: Int,
) -> List<Minutes>? {
  choices = groups
    .map(jobs => dropped(moves, jobs))
    .filter(
      fewer => punctual_total(links, fewer) <= most
        and not all_jobs.any(job => is_harmed(links, job, fewer))
    )
  choices.min_by(fewer => punctual_total(links, fewer))
}

fn dropped(moves: [Minutes], jobs: [JobId]) -> List<Minutes> {
  var fewer = copy moves
  for job in jobs { fewer[job] = 0 }
  fewer
}
