// Sets the runs that were seen beside the timetable's slots.
import ./history { History, Run, Span, lists }
import ./journal { Look }
import ./matching { Pair, Window }
import ./timetable { JobId, Timetable }

// A run of one of the timetable's jobs. `due` is its slot, and an extra run has none.
pub data JobRun { job: JobId, run: Run, due: Moment? = none }

// A slot with no run. Unless it's certain, its run may have come while we weren't watching.
pub data Miss { job: JobId, due: Moment, is_certain: Bool }

pub data Roster {
  runs: List<JobRun>,  // In the order that they were first seen.
  misses: List<Miss>,
  unidentified: List<Run>,  // The scheduler's runs that are no job's.
}

pub fn Roster.of(history: History, timetable: Timetable) -> Roster {
  // Each slot has at most one run, and isn't missed as well. A run has room for only one slot.
  claim result.uses_no_slot_twice()
  claim every each in result.runs { is_near_its_slot(each, timetable) }
  claim every miss in result.misses {
    is_watched_if_certain(miss, history.watched, timetable.grace, timetable.max_late)
  }

  claim every miss in result.misses { has_no_spare_run(miss, result.runs, timetable) }

  // A run lasts from its launcher's start until the end of the last orphan that it has taken in.
  claim every each in result.runs { is_made_of(each, history.runs, timetable) }
  claim every part in history.runs { is_counted(part, result.runs, timetable) }

  // Its length is measured to the last line that lists it or one of those orphans.
  claim every each in result.runs {
    history.lines.get(each.run.last_look)?.uptime == each.run.seen_until
      and history.lines.get(each.run.last_look)?.at == each.run.last_look_at
  }

  // Each of its looks is a line that lists its job, even across a break or a handover to an orphan.
  claim every each in result.runs {
    every look in each.run.first_look..=each.run.last_look {
      history.lines.get(look) is some(line) and is_job_listed(each.job, line, history, timetable)
    }
  }

  claim are_in_order(result.runs, timetable)

  var roster = gather(history, timetable)
  for job in 0..timetable.jobs.size {
    invariant every each in roster.runs { is_made_of(each, history.runs, timetable) }
    invariant every part in history.runs { is_counted(part, roster.runs, timetable) }
    invariant are_in_order(roster.runs, timetable) and roster.uses_no_slot_twice()
    invariant every each in roster.runs {
      is_near_its_slot(each, timetable) and (each.job < job or each.due is none)
    }

    invariant every miss in roster.misses {
      is_watched_if_certain(miss, history.watched, timetable.grace, timetable.max_late)
        and has_no_spare_run(miss, roster.runs, timetable)
        and miss.job < job
    }

    roster.fill_slots(job, history.watched, timetable)
  }

  roster
}

// Gives each run its job, and joins orphans to the runs that left them. No run has a slot yet.
fn gather(history: History, timetable: Timetable) -> Roster {
  claim result.misses.is_empty() and every each in result.runs { each.due is none }
  claim every each in result.runs { is_made_of(each, history.runs, timetable) }
  claim every part in history.runs { is_counted(part, result.runs, timetable) }

  claim are_in_order(result.runs, timetable)

  var roster = Roster { runs: [], misses: [], unidentified: [] }
  var recent = List<Size>()  // The positions of the runs that could still leave an orphan.
  for done, run in history.runs {
    invariant roster.misses.is_empty() and every each in roster.runs { each.due is none }
    invariant are_in_order(roster.runs, timetable)
    invariant every at in recent { at < roster.runs.size }
    invariant every each in roster.runs { is_made_of(each, history.runs, timetable) }
    invariant every each in roster.runs {
      every n in done..history.runs.size { each.run.first_look <= history.runs[n].first_look }
    }

    invariant every part in history.runs[..done] { is_counted(part, roster.runs, timetable) }

    job = timetable.identify(run.commands) else {
      roster.unidentified.push(run)
      continue
    }

    recent.retain(at => run.first_look - 1 <= roster.runs[at].run.last_look)
    if recent.last_where(at => was_left_by(run, job, roster.runs[at], timetable)) is some(at) {
      roster.runs[at].run.take_in(run)
    } else {
      recent.push(roster.runs.size)
      roster.runs.push(JobRun { job, run })
    }
  }

  roster
}

// The run starts and ends as some of its job's recorded runs do, and one of those was seen in each
// of its looks.
pub spec fn is_made_of(each: JobRun, parts: [Run], timetable: Timetable) -> Bool {
  (any part in parts { is_for(part, each, timetable) and each.run.starts_like(part) })
    and (any part in parts { is_for(part, each, timetable) and each.run.ends_like(part) })
    and every look in each.run.first_look..=each.run.last_look {
      any part in parts { is_for(part, each, timetable) and part.is_seen_in(look) }
    }
}

// A recorded run of a job lies within one of the roster's, which it begins unless it's an orphan.
pub spec fn is_counted(part: Run, runs: [JobRun], timetable: Timetable) -> Bool {
  timetable.identify(part.commands) is none or any each in runs {
    is_for(part, each, timetable)
      and each.run.first_look <= part.first_look
      and part.last_look <= each.run.last_look
      and (part.is_orphan or each.run.starts_like(part))
  }
}

pub spec fn are_in_order(runs: [JobRun], timetable: Timetable) -> Bool {
  (every each in runs {
    each.job < timetable.jobs.size and each.run.first_look <= each.run.last_look
  }) and every at in 1..runs.size { runs[at - 1].run.first_look <= runs[at].run.first_look }
}

pub spec fn is_for(part: Run, each: JobRun, timetable: Timetable) -> Bool {
  timetable.identify(part.commands) == each.job and part.id.boot == each.run.id.boot
}

// A daemon that moves to a new session between two looks can't be traced to its launcher. But if it
// runs a job's command, and began during a run of that job, it's taken to be that run's. That isn't
// so once the job is due again, since it may then be the next run, piling up on this one.
fn was_left_by(run: Run, job: JobId, host: JobRun, timetable: Timetable) -> Bool {
  run.is_orphan
    and host.job == job
    and run.id.boot == host.run.id.boot
    and host.run.id.started <= run.id.started <= host.run.ended_by
    and timetable.slots(
      host.job,
      host.run.started + timetable.grace + 1us,
      run.started + timetable.grace,
    ).is_empty()
}

fn Roster.fill_slots(edit self, job: JobId, watched: [Span], timetable: Timetable) {
  proved require @uses_no_slot_twice()
  proved require every each in @runs { each.job != job or each.due is none }
  proved require every miss in @misses { miss.job != job }
  claim are_same_runs(@runs, old @runs)
  claim @uses_no_slot_twice()
  claim every at, each in @runs {
    if each.job == job {
      is_near_its_slot(each, timetable)
    } else {
      each.due == (old @runs)[at].due
    }
  }

  claim every miss in @misses {
    if miss.job == job {
      is_watched_if_certain(miss, watched, timetable.grace, timetable.max_late)
        and has_no_spare_run(miss, @runs, timetable)
    } else {
      (old @misses).has(miss)
    }
  }

  positions = positions_of(job, @runs)
  starts = positions.map(at => @runs[at].run.started)
  slots = slots_near(starts.map(start => Span { from: start, to: start }) + watched, job, timetable)
  window = Window { grace: timetable.grace, max_late: timetable.max_late }

  pairs = matching.best_pairs(starts, slots, window)
  prove every i in 0..slots.size {
    every j in i + 1..slots.size { slots[i] < slots[j] }
  }

  for done, pair in pairs {
    invariant every each in pairs[..done] { @runs[positions[each.run]].due == slots[each.slot] }
    invariant every at, each in @runs {
      each.due == (old @runs)[at].due or any earlier in pairs[..done] {
        positions[earlier.run] == at and each.due == slots[earlier.slot]
      }
    }

    @runs[positions[pair.run]].due = slots[pair.slot]
  }

  misses = misses_among(slots, pairs, job, watched, window)
  prove every miss in misses { has_no_spare_run(miss, @runs, timetable) } by {
    prove every at, extra in @runs {
      if is_spare(extra, miss, timetable) {
        any other in @runs { would_cross(other, extra, miss) }
      }
    } by {
      spec run = positions.find(at) else 0
      spec slot = slots.find(miss.due) else 0
      prove positions[run] == at and slots[slot] == miss.due and starts[run] == extra.run.started
      prove every pair in pairs { pair.run != run and pair.slot != slot }
      prove any pair in pairs { matching.is_in_the_way(pair, run, slot) }
      prove every pair in pairs {
        if matching.is_in_the_way(pair, run, slot) {
          would_cross(@runs[positions[pair.run]], extra, miss)
        }
      }
    }
  }

  @misses.append(misses)
}

// Judges the slots that are in no pair.
fn misses_among(
  slots: Slots,
  pairs: [Pair],
  job: JobId,
  watched: [Span],
  window: Window,
) -> List<Miss> {
  claim every miss in result {
    miss.job == job
      and is_watched_if_certain(miss, watched, window.grace, window.max_late)
      and any slot, due in slots {
        miss.due == due and every pair in pairs { pair.slot != slot }
      }
  }

  claim every i in 0..result.size {
    every j in i + 1..result.size { result[i].due < result[j].due }
  }

  var is_filled = List.filled(slots.size, false)
  for done, pair in pairs {
    invariant is_filled.size == slots.size
      and every each in pairs[..done] { each.slot < slots.size and is_filled[each.slot] }

    is_filled[pair.slot] = true
  }

  var misses = List<Miss>()
  for at, due in slots {
    invariant every miss in misses {
      any earlier in 0..at { miss.due == slots[earlier] and not is_filled[earlier] }
    }

    if not is_filled[at] and miss_at(job, due, watched, window) is some(miss) { misses.push(miss) }
  }

  misses
}

// Finds the job's runs, in the order that they started.
fn positions_of(job: JobId, runs: [JobRun]) -> List<Size> {
  claim every at in result { at < runs.size and runs[at].job == job }
  claim every at, each in runs { each.job != job or result.has(at) }
  claim every i in 0..result.size {
    every j in i + 1..result.size { result[i] != result[j] }
  }

  var positions = List<Size>()
  for at, each in runs {
    if each.job == job { positions.push(at) }
  }

  positions.sort_by(at => runs[at].run.started)
  positions
}

pub spec fn Roster.uses_no_slot_twice(self) -> Bool {
  (every i, a in @runs {
    every j, b in @runs { i == j or a.job != b.job or a.due is none or a.due != b.due }
  })
    and (every i, a in @misses {
      every j, b in @misses { i == j or a.job != b.job or a.due != b.due }
    })
    and every each in @runs {
      every miss in @misses { each.job != miss.job or each.due != miss.due }
    }
}

pub spec fn is_near_its_slot(each: JobRun, timetable: Timetable) -> Bool {
  due = each.due else return true
  -timetable.grace <= each.run.started - due <= timetable.max_late
}

// A start is only called missed if one unbroken watch took in all the time in which it could have
// come.
pub spec fn is_watched_if_certain(
  miss: Miss,
  watched: [Span],
  grace: Duration,
  max_late: Duration,
) -> Bool {
  not miss.is_certain or any span in watched {
    span.from <= miss.due - grace and miss.due + max_late <= span.to
  }
}

// A start isn't called missed while an extra run of its job began within its window, unless giving
// it that run would take the job's slots out of order.
pub spec fn has_no_spare_run(miss: Miss, runs: [JobRun], timetable: Timetable) -> Bool {
  every extra in runs {
    if is_spare(extra, miss, timetable) {
      any other in runs { would_cross(other, extra, miss) }
    }
  }
}

spec fn is_spare(each: JobRun, miss: Miss, timetable: Timetable) -> Bool {
  each.job == miss.job
    and each.due is none
    and -timetable.grace <= each.run.started - miss.due <= timetable.max_late
}

spec fn would_cross(other: JobRun, extra: JobRun, miss: Miss) -> Bool {
  due = other.due else return false
  other.job == miss.job
    and ((other.run.started <= extra.run.started and due > miss.due)
      or (other.run.started >= extra.run.started and due < miss.due))
}

spec fn are_same_runs(runs: [JobRun], before: [JobRun]) -> Bool {
  runs.size == before.size and every at, each in before {
    runs[at].job == each.job and identical(runs[at].run, each.run)
  }
}

// The calendar's library has no claim that each time is after the last, so this is tested on each
// list.
type Slots = List<Moment> where every at in 1..it.size { it[at - 1] < it[at] }

// Lists the slots that a start within any of the spans could belong to, each once and in order.
pub fn slots_near(spans: [Span], job: JobId, timetable: Timetable) -> Slots {
  var slots = List<Moment>()
  for span in spans.sorted_by(span => span.from) {
    earliest = span.from - timetable.max_late
    from = if slots.last() is some(last) { max(earliest, last + 1us) } else { earliest }
    slots.append(timetable.slots(job, from, span.to + timetable.grace))
  }

  slots
}

// Judges a slot that has no run. Returns none if we didn't even see it become late.
fn miss_at(job: JobId, due: Moment, watched: [Span], window: Window) -> Miss? {
  // A start is only called missed if we were watching whenever it could have come.
  claim every start: Moment {
    if result?.is_certain == true and due - window.grace <= start <= due + window.max_late {
      any span in watched { span.from <= start <= span.to }
    }
  }

  claim if result is some(miss) {
    miss.job == job
      and miss.due == due
      and miss.is_certain == any span in watched {
        span.from <= due - window.grace and due + window.max_late <= span.to
      }
  }

  if not covers(watched, due, due + window.grace) { return none }
  Miss { job, due, is_certain: covers(watched, due - window.grace, due + window.max_late) }
}

pub fn covers(spans: [Span], from: Moment, to: Moment) -> Bool {
  spans.any(span => span.from <= from and to <= span.to)
}

// How long after its slot the run started, if it was late.
pub fn JobRun.lateness(self, timetable: Timetable) -> Duration? {
  offset = @run.started - try @due
  if offset > timetable.grace { offset } else { none }
}

// The time that the run is listed under, which decides its night.
pub fn JobRun.listed_at(self) -> Moment { @due else @run.started }

// Lists the job's slots that have a run or were missed.
pub fn Roster.slots_of(self, job: JobId) -> List<Moment> {
  @runs.filter_map(each => if each.job == job { each.due } else { none })
    + @misses.filter(miss => miss.job == job).map(miss => miss.due)
}

// Whether a line of the journal lists a run whose commands make it this job's.
pub spec fn is_job_listed(job: JobId, line: Look, history: History, timetable: Timetable) -> Bool {
  any part in history.runs {
    timetable.identify(part.commands) == job and lists(line, part.id)
  }
}
