// Sets the runs that were seen beside the timetable's slots.
import ./history { History, Run, Span }
import ./matching { Window }
import ./timetable { JobId, Timetable }

// A run of one of the timetable's jobs. `due` is its slot, and an extra run has none.
pub data JobRun { job: JobId, run: Run, due: Moment? = none }

// A slot with no run. Unless it's certain, its run may have come while we weren't watching.
pub data Miss { job: JobId, due: Moment, is_certain: Bool }

pub data Roster {
  runs: List<JobRun>,  // In the order that they were first seen.
  misses: List<Miss>,
  strangers: List<Run>,  // The runs that are no job's.
}

pub fn Roster.of(history: History, timetable: Timetable) -> Roster {
  var roster = Roster { runs: [], misses: [], strangers: [] }
  var latest = Map<JobId, Size>()  // The position of each job's latest run.
  for run in history.runs {
    job = timetable.identify(run.commands) else {
      roster.strangers.push(run)
      continue
    }

    if latest.get(job) is some(at) and was_left_by(run, roster.runs[at], timetable) {
      roster.runs[at].run.take_in(run)
    } else {
      latest[job] = roster.runs.size
      roster.runs.push(JobRun { job, run })
    }
  }

  for job in 0..timetable.jobs.size { roster.fill_slots(job, history.watched, timetable) }
  roster
}

// A daemon that moves to a new session between two looks can't be traced to its launcher. But if it
// runs a job's command, and began during a run of that job, it's taken to be that run's. That isn't
// so once the job is due again, since it may then be the next run, piling up on this one.
fn was_left_by(run: Run, host: JobRun, timetable: Timetable) -> Bool {
  run.is_orphan
    and run.id.boot == host.run.id.boot
    and host.run.id.started <= run.id.started <= host.run.ended_by
    and run.first_look - 1 <= host.run.last_look
    and timetable.slots(
      host.job,
      host.run.started + timetable.grace + 1us,
      run.started + timetable.grace,
    ).is_empty()
}

fn Roster.fill_slots(edit self, job: JobId, watched: [Span], timetable: Timetable) {
  var positions = List<Size>()
  for at, each in @runs {
    if each.job == job { positions.push(at) }
  }

  positions.sort_by(at => @runs[at].run.started)
  starts = positions.map(at => @runs[at].run.started)
  slots = slots_near(starts.map(start => Span { from: start, to: start }) + watched, job, timetable)
  window = Window { grace: timetable.grace, max_late: timetable.max_late }

  var is_filled = List.filled(slots.size, false)
  for pair in matching.best_pairs(starts, slots, window) {
    @runs[positions[pair.run]].due = slots[pair.slot]
    is_filled[pair.slot] = true
  }

  for at, due in slots {
    if not is_filled[at] and miss_at(job, due, watched, window) is some(miss) { @misses.push(miss) }
  }
}

// Lists the slots that a start within any of the spans could belong to, each once and in order.
fn slots_near(spans: [Span], job: JobId, timetable: Timetable) -> List<Moment> {
  var slots = List<Moment>()
  for span in spans.sorted_by(span => span.from) {
    earliest = span.from - timetable.max_late
    from = if slots.last() is some(last) { max(earliest, last + 1us) } else { earliest }
    slots.append(timetable.slots(job, from, span.to + timetable.grace))
  }

  slots
}

// Judges a slot that has no run. Returns none if we didn't even see it become late.
fn miss_at(job: JobId, due: Moment, watched: [Span], window: Window) -> Miss? {
  // A start is only called missed if we were watching whenever it could have come.
  claim every start: Moment {
    if result?.is_certain == true and due - window.grace <= start <= due + window.max_late {
      any span in watched { span.from <= start <= span.to }
    }
  }

  if not covers(watched, due, due + window.grace) { return none }
  Miss { job, due, is_certain: covers(watched, due - window.grace, due + window.max_late) }
}

fn covers(spans: [Span], from: Moment, to: Moment) -> Bool {
  spans.any(span => span.from <= from and to <= span.to)
}

// How long after its slot the run started, if it was late.
pub fn JobRun.lateness(self, timetable: Timetable) -> Duration? {
  offset = @run.started - try @due
  if offset > timetable.grace { offset } else { none }
}

// Lists the job's slots that have a run or were missed.
pub fn Roster.slots_of(self, job: JobId) -> List<Moment> {
  @runs.filter_map(each => if each.job == job { each.due } else { none })
    + @misses.filter(miss => miss.job == job).map(miss => miss.due)
}
