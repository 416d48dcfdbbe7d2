// How long each job takes, across nights.
import ./history { Run }
import ./roster { JobRun }
import ./timetable { JobId }

// `shortest` and `longest` allow for the time between looks, so every run's real length is between
// them. The median is of the time for which the runs were seen.
pub data Range { count: Size, shortest: Duration, median: Duration, longest: Duration }

// Extra runs are left out, since one that's started by hand may be a different piece of work.
pub fn scheduled_runs(runs: [JobRun], job: JobId) -> List<Run> {
  runs.filter(each => each.job == job and each.due is not none).map(each => each.run)
}

// Returns the range of the runs that were seen to their end, if any were.
pub fn range_of(runs: [Run]) -> Range? {
  whole = runs.filter(run => run.is_end_seen)
  seen = whole.map(run => run.seen_for()).sorted()
  longest = try whole.map(run => run.longest()).max()
  Range { count: whole.size, shortest: seen[0], median: seen[seen.size / 2], longest }
}

pub fn median(runs: [JobRun], job: JobId) -> Duration? {
  range_of(scheduled_runs(runs, job))?.median
}

// Returns how long an unfinished run had lasted, if that's already beyond the range.
pub fn unfinished_beyond(runs: [Run], range: Range?) -> Duration? {
  longest = try runs.filter(run => not run.is_end_seen).map(run => run.seen_for()).max()
  if range is some(known) and longest <= known.longest { none } else { longest }
}
