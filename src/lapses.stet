// Finds the runs that started before what they need was done, and the deadlines that weren't met.
import ./history { Span }
import ./roster { JobRun, Miss, Roster, covers }
import ./timetable { JobId, Timetable }

// `run` and `source` are positions in the roster's runs. There's no source if its slot had no run.
pub data TooSoon { run: Size, need: JobId, source: Size? }

pub fn too_soon(roster: Roster, watched: [Span], timetable: Timetable) -> List<TooSoon> {
  // A run is only accused on what was seen.
  claim every lapse in result { was_seen_too_soon(lapse, roster, watched, timetable) }

  // None that was seen is left out.
  claim every lapse: TooSoon {
    if roster.uses_no_slot_twice() and was_seen_too_soon(lapse, roster, watched, timetable) {
      result.has(lapse)
    }
  }

  runs = by_slot(roster.runs)
  misses = Set.of(roster.misses.map(miss => (miss.job, miss.due)))
  var found = List<TooSoon>()
  for at, each in roster.runs {
    invariant every lapse: TooSoon {
      if roster.uses_no_slot_twice()
          and was_seen_too_soon(lapse, roster, watched, timetable)
          and lapse.run < at {
        found.has(lapse)
      }
    }

    due = each.due else continue
    needs = timetable.jobs[each.job].needs
    for done, need in needs {
      invariant every lapse: TooSoon {
        if roster.uses_no_slot_twice()
            and was_seen_too_soon(lapse, roster, watched, timetable)
            and (lapse.run < at or (lapse.run == at and needs[..done].has(lapse.need))) {
          found.has(lapse)
        }
      }

      slot = timetable.source(need, due) else continue
      source = runs.get((need, slot))
      is_too_soon = match source {
        some(other) => roster.runs[other].run.last_look >= each.run.first_look
        none => misses.has((need, slot))
          and would_have_seen_start(slot, each.run.started, watched, timetable)
      }

      if is_too_soon { found.push(TooSoon { run: at, need, source }) }
    }
  }

  found
}

spec fn was_seen_too_soon(
  lapse: TooSoon,
  roster: Roster,
  watched: [Span],
  timetable: Timetable,
) -> Bool {
  each = roster.runs.get(lapse.run) else return false
  due = each.due else return false
  job = timetable.jobs.get(each.job) else return false
  if not job.needs.has(lapse.need) { return false }

  slot = timetable.source(lapse.need, due) else return false
  at = lapse.source else return any miss in roster.misses {
    miss.job == lapse.need
      and miss.due == slot
      and was_seen_empty(miss, each.run.started, watched, timetable)
  }

  source = roster.runs.get(at) else return false
  source.job == lapse.need and source.due == slot and source.run.last_look >= each.run.first_look
}

// `over` is how long after the deadline the run was last seen, and is none if the slot had no run.
pub data Overdue { job: JobId, deadline: Moment, over: Duration? }

pub fn overdue(roster: Roster, watched: [Span], timetable: Timetable) -> List<Overdue> {
  // A job is only accused on what was seen.
  claim every lapse in result {
    (any each in roster.runs { was_seen_over(lapse, each, timetable) })
      or any miss in roster.misses { was_seen_undone(lapse, miss, watched, timetable) }
  }

  // None that was seen is left out.
  claim every lapse: Overdue {
    if (any each in roster.runs { was_seen_over(lapse, each, timetable) })
        or any miss in roster.misses { was_seen_undone(lapse, miss, watched, timetable) } {
      result.has(lapse)
    }
  }

  var found = List<Overdue>()
  for each in roster.runs {
    due = each.due else continue
    deadline = timetable.deadline(each.job, due) else continue
    if each.run.last_look_at > deadline {
      found.push(Overdue { job: each.job, deadline, over: each.run.last_look_at - deadline })
    }
  }

  for miss in roster.misses {
    deadline = timetable.deadline(miss.job, miss.due) else continue
    if would_have_seen_start(miss.due, deadline, watched, timetable) {
      found.push(Overdue { job: miss.job, deadline, over: none })
    }
  }

  found
}

spec fn was_seen_over(lapse: Overdue, each: JobRun, timetable: Timetable) -> Bool {
  due = each.due else return false
  lapse.job == each.job
    and timetable.deadline(each.job, due) == lapse.deadline
    and each.run.last_look_at > lapse.deadline
    and lapse.over == each.run.last_look_at - lapse.deadline
}

spec fn was_seen_undone(lapse: Overdue, miss: Miss, watched: [Span], timetable: Timetable) -> Bool {
  lapse.job == miss.job
    and timetable.deadline(miss.job, miss.due) == lapse.deadline
    and lapse.over is none
    and was_seen_empty(miss, lapse.deadline, watched, timetable)
}

// One watch took in all of the slot's window, or all of it up to `until`.
spec fn was_seen_empty(miss: Miss, until: Moment, watched: [Span], timetable: Timetable) -> Bool {
  any span in watched {
    span.from <= miss.due - timetable.grace
      and (until <= span.to or miss.due + timetable.max_late <= span.to)
  }
}

// Whether we'd have seen the slot's run, if it had started by `until`.
fn would_have_seen_start(
  due: Moment,
  until: Moment,
  watched: [Span],
  timetable: Timetable,
) -> Bool {
  covers(watched, due - timetable.grace, min(until, due + timetable.max_late))
}

// Gives the position of each slot's run.
fn by_slot(runs: [JobRun]) -> Map<(JobId, Moment), Size> {
  claim every slot, at in result {
    at < runs.size and runs[at].job == slot.0 and runs[at].due == slot.1
  }

  claim every each in runs {
    if each.due is some(due) { result.has((each.job, due)) }
  }

  var positions = Map<(JobId, Moment), Size>()
  for at, each in runs {
    if each.due is some(due) { positions[(each.job, due)] = at }
  }

  positions
}
