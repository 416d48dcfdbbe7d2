// Finds the runs that overlapped when they shouldn't have.
import ./history { History, Run }
import ./nights { Selection }
import ./roster { JobRun, Roster, is_job_listed }
import ./timetable { Timetable }

// `first` and `second` are positions in the roster's runs.
pub data Overlap { first: Size, second: Size, is_certain: Bool }

pub fn find(runs: [JobRun], timetable: Timetable) -> List<Overlap> {
  require every each in runs {
    each.job < timetable.jobs.size and each.run.first_look <= each.run.last_look
  }

  require every at in 1..runs.size { runs[at - 1].run.first_look <= runs[at].run.first_look }

  // An overlap is called certain only when both runs were seen alive in one look.
  claim every overlap in result { is_sound(overlap, runs, timetable) }

  // None that was seen is left out.
  claim every first in 0..runs.size {
    every second in first + 1..runs.size {
      if is_seen_clash(runs[first], runs[second], timetable) {
        result.has(Overlap { first, second, is_certain: true })
      }
    }
  }

  var found = List<Overlap>()
  for first, earlier in runs {
    for second in first + 1..runs.size {
      later = runs[second]

      // By the look after its last, a run had gone, so it can't have met one that came after that.
      if later.run.first_look - 1 > earlier.run.last_look { break }
      if not timetable.keeps_apart(earlier.job, later.job) { continue }

      is_certain = later.run.first_look <= earlier.run.last_look
      prove is_certain
        == (earlier.run.is_seen_in(later.run.first_look)
          and later.run.is_seen_in(later.run.first_look))
      if is_certain or may_have_met(earlier.run, later.run) {
        found.push(Overlap { first, second, is_certain })
      }
    }
  }

  found
}

// An overlap is called certain only when one line of the journal lists both jobs.
pub proof fn certain_means_seen_together(
  history: History,
  timetable: Timetable,
  selection: Selection,
) {
  claim if selection.roster(history, timetable) returns roster
      and find(roster.runs, timetable) returns found {
    every overlap in found {
      if overlap.is_certain {
        are_on_one_line(roster.runs[overlap.first], roster.runs[overlap.second], history, timetable)
      }
    }
  } by {
    if Roster.of(history, timetable) returns whole
        and selection.narrow(whole, timetable.zone) returns roster {
      prove every each in roster.runs {
        any other in whole.runs { identical(each, other) }
      }

      prove every each in roster.runs {
        every look in each.run.first_look..=each.run.last_look {
          history.lines.get(look) is some(line)
            and is_job_listed(each.job, line, history, timetable)
        }
      }
    }
  }
}

spec fn are_on_one_line(a: JobRun, b: JobRun, history: History, timetable: Timetable) -> Bool {
  line = history.lines.get(max(a.run.first_look, b.run.first_look)) else return false
  is_job_listed(a.job, line, history, timetable) and is_job_listed(b.job, line, history, timetable)
}

fn may_have_met(earlier: Run, later: Run) -> Bool {
  later.id.boot == earlier.id.boot and later.id.started < earlier.ended_by
}

spec fn is_sound(overlap: Overlap, runs: [JobRun], timetable: Timetable) -> Bool {
  overlap.first < overlap.second < runs.size
    and timetable.keeps_apart(runs[overlap.first].job, runs[overlap.second].job)
    and overlap.is_certain == were_seen_together(runs[overlap.first].run, runs[overlap.second].run)
}

spec fn is_seen_clash(a: JobRun, b: JobRun, timetable: Timetable) -> Bool {
  timetable.keeps_apart(a.job, b.job) and were_seen_together(a.run, b.run)
}

spec fn were_seen_together(a: Run, b: Run) -> Bool {
  any look: Int { a.is_seen_in(look) and b.is_seen_in(look) }
}

// How long two runs of one boot were surely alive together.
pub fn at_least(a: Run, b: Run) -> Duration {
  max(min(a.seen_until, b.seen_until) - max(a.id.started, b.id.started), 0s)
}

// How long they could have been.
pub fn at_most(a: Run, b: Run) -> Duration {
  max(min(a.ended_by, b.ended_by) - max(a.id.started, b.id.started), 0s)
}
