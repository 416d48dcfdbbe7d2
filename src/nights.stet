// Which night a time is in, and which nights a report or a proposal is about.
import time { Date }
import zone
import ./history { History, Run }
import ./journal { Look }
import ./roster { JobRun, Roster, are_in_order }
import ./timetable { Timetable }

// A night runs from noon to noon, and has the date of its evening.
pub fn night_of(moment: Moment, local: zone.Zone) -> Date {
  wall = local.to_local(moment)
  if wall.time.hour >= 12 { wall.date } else { wall.date.plus_days(-1) else wall.date }
}

// How far into its night a moment is, by the clock.
pub fn since_noon(moment: Moment, local: zone.Zone) -> Duration {
  Duration.from_ms(local.to_local(moment).time.plus(12h).ms_since_midnight())
}

// The nights from `since` on, less those that are set aside. By default, that's all of them.
pub data Selection { since: Date? = none, aside: Set<Date> = Set() }

// The lines before the first night are read, as their runs are needed to give out the slots. But
// their time doesn't count as watched, so no start in it is missed. A night that's set aside
// counts.
pub fn Selection.counts_as_watched(self, look: Look, local: zone.Zone) -> Bool {
  @has_begun_by(look.at, local)
}

// The runs get their slots from the whole journal first, so that choosing nights changes no slot.
pub fn Selection.roster(self, history: History, timetable: Timetable) -> Roster {
  claim @sets_aside_none_of(result, timetable.zone)

  @narrow(Roster.of(history, timetable), timetable.zone)
}

// Leaves out the runs that were over before the first night, and all that belongs to a night that's
// set aside. Doing that to the journal's lines instead would break the watch, and cut short a run
// that goes past noon.
pub fn Selection.narrow(self, take roster: Roster, local: zone.Zone) -> Roster {
  // The rest is as it was and in its order, each run with the same slot or none.
  claim identical(
    result.runs,
    (old roster).runs.filter(each => @is_recent(each.run, local) and is_kept(each, @aside, local)),
  )
  claim identical(
    result.misses,
    (old roster).misses.filter(miss => not @aside.has(night_of(miss.due, local))),
  )
  claim identical(
    result.unidentified,
    (old roster).unidentified.filter(
      run => @is_recent(run, local) and not @aside.has(night_of(run.started, local))
    ),
  )
  claim @sets_aside_none_of(result, local)
  claim if (old roster).uses_no_slot_twice() { result.uses_no_slot_twice() }
  claim every timetable: Timetable {
    if are_in_order((old roster).runs, timetable) { are_in_order(result.runs, timetable) }
  } by {
    if are_in_order((old roster).runs, timetable) {
      each_pair_is_in_order((old roster).runs, timetable)
    }
  }

  roster.runs.retain(each => @is_recent(each.run, local) and not @is_aside(each.listed_at(), local))
  roster.unidentified.retain(run => @is_recent(run, local) and not @is_aside(run.started, local))

  // No miss is earlier than the first night, since that time doesn't count as watched.
  roster.misses.retain(miss => not @is_aside(miss.due, local))
  roster
}

// Whether the run lasted into the first night. Its start is the later time if the clock was set
// back.
fn Selection.is_recent(self, run: Run, local: zone.Zone) -> Bool {
  @has_begun_by(max(run.started, run.last_look_at), local)
}

fn Selection.has_begun_by(self, moment: Moment, local: zone.Zone) -> Bool {
  first = @since else return true
  night_of(moment, local) >= first
}

// Usually no night is set aside, which saves looking up the zone's offset.
fn Selection.is_aside(self, moment: Moment, local: zone.Zone) -> Bool {
  not @aside.is_empty() and @aside.has(night_of(moment, local))
}

// A run belongs to its slot's night, or if it has no slot, to the one that it started in.
pub spec fn is_kept(each: JobRun, aside: Set<Date>, local: zone.Zone) -> Bool {
  not aside.has(night_of(each.due else each.run.started, local))
}

pub spec fn Selection.sets_aside_none_of(self, roster: Roster, local: zone.Zone) -> Bool {
  (every each in roster.runs { is_kept(each, @aside, local) })
    and every miss in roster.misses { not @aside.has(night_of(miss.due, local)) }
}

proof fn each_pair_is_in_order(runs: [JobRun], timetable: Timetable) {
  require are_in_order(runs, timetable)
  claim every i in 0..runs.size {
    every j in i..runs.size { runs[i].run.first_look <= runs[j].run.first_look }
  }

  if runs.size > 0 { each_pair_is_in_order(runs[..runs.size - 1], timetable) }
}
