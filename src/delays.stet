// Traces late and missed starts back to the runs that seem to have caused them. We can't see why a
// scheduler waits, so this goes by the timing alone.
import ./processes
import ./roster { JobRun, Roster }
import ./timetable { Timetable }

// For each of the roster's runs, returns the position of the run that held it up, if one did. That
// run ended after this one was due, and just before it started.
pub fn holdups(runs: [JobRun], timetable: Timetable) -> List<Size?> {
  // Following the causes always leads back to a run that has none.
  claim result.size == runs.size
  claim every at, cause in result {
    if cause is some(earlier) { earlier < at }
  }

  // Only a late run is held up.
  claim every at, cause in result { cause is none or runs[at].lateness(timetable) is not none }

  // A late run was due more than the grace before it started, so before any of these causes ended.
  var late = List<(Moment, Size)>()
  for at, each in runs {
    invariant every (_, position) in late {
      position < at and runs[position].lateness(timetable) is not none
    }

    if each.lateness(timetable) is not none { late.push((each.run.started, at)) }
  }

  late.sort()
  var causes = List<Size?>.filled(runs.size, none)

  // For each run, the earliest time at which it, or any run that it waited behind, was due or
  // going.
  var ahead_since = runs.map(each => min(each.due else each.run.started, each.run.started))
  for cause, ended in runs {
    if not ended.run.is_end_seen { continue }
    if causes[cause] is some(earlier) {
      ahead_since[cause] = min(ahead_since[cause], ahead_since[earlier])
    }

    for (_, at) in between(
      late,
      ended.run.last_seen() - processes.tick,
      ended.run.gone_by() + timetable.grace,
    ) {
      waiting = runs[at]
      if at <= cause or waiting.run.first_look <= ended.run.last_look { continue }

      blame = Blame.of(ended, ahead_since[cause], waiting, timetable)
      if not blame.is_kept_apart and not blame.explains_wait { continue }
      if causes[at] is some(other)
          and Blame.of(runs[other], ahead_since[other], waiting, timetable) > blame {
        continue
      }

      causes[at] = cause
    }
  }

  causes
}

// For each run, lists those that it waited for, nearest first. They're all that are ahead of it in
// its chain of delays, and that ended after its slot.
pub fn awaited(runs: [JobRun], timetable: Timetable) -> List<List<Size>> {
  claim result.size == runs.size
  claim every at, chain in result {
    every ahead in chain { ahead < at and runs[at].lateness(timetable) is not none }
  }

  causes = holdups(runs, timetable)
  List.filled_by(runs.size, at => {
    var chain = List<Size>(), next = causes[at]
    while next is some(ahead) and runs[ahead].run.gone_by() > runs[at].listed_at() {
      chain.push(ahead)
      next = causes[ahead]
    }

    chain
  })
}

// Of several runs that ended in time, the likeliest is one that it has to keep apart from, then one
// that explains all of its wait, and then the one that ended last. One that's neither isn't blamed.
data Blame { is_kept_apart: Bool, explains_wait: Bool, ended: Moment }

Blame is Ordered

fn Blame.of(ended: JobRun, ahead_since: Moment, waiting: JobRun, timetable: Timetable) -> Blame {
  Blame {
    is_kept_apart: timetable.keeps_apart(ended.job, waiting.job),
    explains_wait: waiting.due is some(due) and ahead_since <= due,
    ended: ended.run.gone_by(),
  }
}

// For each of the roster's misses, returns a run that was in its way at the time that it was due.
pub fn obstacles(roster: Roster, timetable: Timetable) -> List<Size?> {
  var missed = List<(Moment, Size)>()
  for at, miss in roster.misses { missed.push((miss.due, at)) }

  missed.sort()
  var causes = List<Size?>.filled(roster.misses.size, none)
  for cause, running in roster.runs {
    for (_, at) in between(missed, running.run.started, running.run.last_seen()) {
      if timetable.keeps_apart(running.job, roster.misses[at].job) { causes[at] = cause }
    }
  }

  causes
}

fn between(sorted: [(Moment, Size)], from: Moment, to: Moment) -> [(Moment, Size)] {
  rest = sorted[sorted.partition_point(((at, _)) => at < from)..]
  rest[..rest.partition_point(((at, _)) => at <= to)]
}

// A late run or a miss, by its position in the roster, and the run that directly caused it.
pub type Effect = late(at: Size, cause: Size) | missed(at: Size, cause: Size)

// Returns all that spread from each run, directly or not, if that run wasn't held up itself.
pub fn by_origin(roster: Roster, timetable: Timetable) -> Map<Size, List<Effect>> {
  var origins = List<Size>(), effects = Map<Size, List<Effect>>()
  for at, holdup in holdups(roster.runs, timetable) {
    origins.push(if holdup is some(cause) { origins[cause] } else { at })
    if holdup is some(cause) {
      effects.get_or_insert(origins[at], []).push(:late(at, cause))
    }
  }

  for at, obstacle in obstacles(roster, timetable) {
    if obstacle is some(cause) {
      effects.get_or_insert(origins[cause], []).push(:missed(at, cause))
    }
  }

  effects
}
