// Writes a proposal for the operator.
import time
import zone
import ./durations
import ./nights { night_of }
import ./overlaps
import ./proposal { Proposal }
import ./roster { Roster }
import ./timetable { JobId, Timetable }
import ./wording { length, section }

type Advice { timetable: read Timetable, roster: read Roster, proposal: Proposal }

pub fn write(roster: Roster, timetable: Timetable, margin: Duration) -> Text {
  proposal = Proposal.of(roster, timetable, margin)
  advice = Advice { timetable, roster, proposal }
  var sections: List<Text> = [advice.new_times(), advice.unsolved()]
  if timetable.has_needs() or timetable.has_deadlines() { sections.push(advice.unmet()) }

  warnings = advice.changes_of_order()
    + advice.unfinished_runs()
    + advice.extra_runs()
    + advice.changes_of_clock()
  if not warnings.is_empty() {
    sections.push(section("Before you change the timetable", warnings))
  }

  sections.join("\n")
}

fn Advice.name(self, job: JobId) -> Text { @timetable.jobs[job].name }

fn Advice.move(self, job: JobId) -> Duration { @proposal.moves[job] * 1m }

fn Advice.new_times(self) -> Text {
  var rows = List<List<Text>>()
  for job in 0..@timetable.jobs.size {
    if @move(job) > 0s {
      rows.push([@name(job), "{length(@move(job))} later", @changes_of_time(job)])
    }
  }

  nights =
    Set.of(@roster.runs.filter_map(each => each.due.map(due => night_of(due, @timetable.zone))))
  section("Later start times, from the runs of {nights.size.with_noun("night", "nights")}", rows)
}

fn Advice.changes_of_time(self, job: JobId) -> Text {
  changes = @timetable.jobs[job].times_of_day().map(before => {
    after = before.plus(@move(job))
    day = if after <= before { " the next day" } else { "" }
    "{wording.hour_and_minute(before)} -> {wording.hour_and_minute(after)}{day}"
  })

  changes.join(", ")
}

fn Advice.unsolved(self) -> Text {
  limits = if @timetable.has_deadlines() { "max_move and finish_by" } else { "max_move" }
  var rows = List<List<Text>>()
  for (a, b) in @proposal.unsolved {
    if a == b {
      rows.push(["{@name(a)} and its own next run", "a later start can't help"])
    } else {
      rows.push(["{@name(a)} and {@name(b)}", "no times were found within {limits}"])
    }
  }

  section("Collisions that would remain", rows)
}

fn Advice.unmet(self) -> Text {
  var rows = List<List<Text>>()
  for unmet in @proposal.unmet {
    fault = match unmet.need {
      some(need) => "start before {@name(need)} is done"
      none => {
        finish_by = @timetable.jobs[unmet.job].finish_by else panic("a deadline is a finish_by")
        "run past {wording.hour_and_minute(finish_by)}"
      }
    }

    rows.push(["{@name(unmet.job)} would {fault}, on {unmet.nights.with_noun("night", "nights")}"])
  }

  section("Needs and deadlines that wouldn't be met", rows)
}

// One job may need what another has made, even if the timetable doesn't say so.
fn Advice.changes_of_order(self) -> List<List<Text>> {
  times = @timetable.jobs.map(job => job.times_of_day())
  var rows = List<List<Text>>()
  for a, a_times in times {
    for b, b_times in times {
      if @timetable.keeps_apart(a, b) and overtakes(a_times, b_times, @move(a) - @move(b)) {
        rows.push(["{@name(a)} would start after {@name(b)}, and no longer before it"])
      }
    }
  }

  rows
}

// Whether moving these times by `gain` takes any of them past one of the others.
fn overtakes(times: [time.TimeOfDay], others: [time.TimeOfDay], gain: Duration) -> Bool {
  times.any(from => others.any(other => {
    0 < (other.ms_since_midnight() - from.ms_since_midnight()).floor_mod(24h.ms()) < gain.ms()
  }))
}

// Such a run is only replayed as far as it was seen, and no other night shows how long it may take.
fn Advice.unfinished_runs(self) -> List<List<Text>> {
  var rows = List<List<Text>>()
  for job in 0..@timetable.jobs.size {
    runs = durations.scheduled_runs(@roster.runs, job)
    so_far = durations.unfinished_beyond(runs, durations.range_of(runs)) else continue
    rows.push([
      "{@name(job)} may need more room, as an unfinished run took at least {length(so_far)}",
    ])
  }

  rows
}

fn Advice.extra_runs(self) -> List<List<Text>> {
  runs = @roster.runs
  count = overlaps.find(runs, @timetable)
    .count(overlap => runs[overlap.first].due is none or runs[overlap.second].due is none)
  if count == 0 { return [] }
  [
    [
      "{count.with_noun("overlap", "overlaps")} with an extra run went uncounted, as no timetable can move those",
    ],
  ]
}

// A move is replayed as elapsed time, but the scheduler goes by the clock.
fn Advice.changes_of_clock(self) -> List<List<Text>> {
  local = @timetable.zone
  var rows = List<List<Text>>()
  for job in 0..@timetable.jobs.size {
    if @move(job) == 0s { continue }

    slots = @roster.runs.filter_map(each => if each.job == job { each.due } else { none }).sorted()
    crossing = slots.first_where(due => clock_change(local, due, due + @move(job)) != 0s)
    first = crossing else slots.first_where(due => @was_skipped(job, due)) else continue
    cause = if crossing is none {
      "skip its old time"
    } else {
      "change between its old and new times"
    }

    rows.push([
      "{@name(job)} may collide on a night like {night_of(first, local)}, as the clocks {cause}",
    ])
  }

  rows
}

// How far the clocks go forward between two moments.
fn clock_change(local: zone.Zone, from: Moment, to: Moment) -> Duration {
  Duration.from_seconds(local.offset_at(to).seconds - local.offset_at(from).seconds)
}

// A time that the clocks skip is due at the jump. The replay adds the move to that, and so starts
// the run later than the new time would.
fn Advice.was_skipped(self, job: JobId, due: Moment) -> Bool {
  lost = clock_change(@timetable.zone, due - 1us, due)
  if lost <= 0s { return false }

  unchanged = zone.Zone.from_changes(@timetable.zone.offset_at(due - 1us), [])
  @timetable.jobs[job].schedule.next(unchanged, due - 1us) is some(next) and next < due + lost
}
