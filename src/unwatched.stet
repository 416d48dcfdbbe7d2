// Finds the slots that weren't watched, which a move may bring against a recorded run.
import time
import ./durations
import ./history { Span }
import ./nights { night_of }
import ./placing { Unwatched }
import ./roster { Roster, slots_near }
import ./timelines { Busy, Timeline, each_meeting }
import ./timetable { JobId, Timetable }
import ./turns { Turn, recorded_with_waits, timelines_of }

// Returns each job's. `apart` has the jobs that each has to avoid.
pub fn find(
  roster: Roster,
  turns: [Turn],
  apart: [List<JobId>],
  timetable: Timetable,
  margin: Duration,
) -> List<Unwatched> {
  times = recorded_with_waits(turns)
  recorded = timelines_of(turns, times, timetable)

  // A move can send a run to the back of its queue, for which we allow a day.
  largest_move = timetable.jobs.map(job => job.max_move).max() else 0s
  reach = if roster.runs.any(each => each.lateness(timetable) is not none) {
    largest_move + 24h
  } else {
    largest_move
  }

  starts = spans_around(times.map(time => time.from), reach)
  ends = spans_around(times.map(time => time.to), reach)
  List.filled_by(timetable.jobs.size, job => {
    others = apart[job].filter(other => other != job)
    if others.is_empty() { return Unwatched {} }

    median = durations.median(roster.runs, job) else return Unwatched {}
    length = max(median, 1s) + margin
    known = Set.of(roster.slots_of(job))
    var spans = starts.map(span => Span { from: span.from - length, to: span.to - length })
    spans.extend(ends)
    all: Timeline = slots_near(spans, job, timetable)
      .filter(due => not known.has(due))
      .map(due => Busy.of(due, length, night_of(due, timetable.zone)))

    var fewer = Map<JobId, Timeline>()
    for other in others {
      left_out = already_against(all, recorded[job], recorded[other])
      if not left_out.is_empty() { fewer[other] = all.filter(slot => not left_out.has(slot)) }
    }

    Unwatched { all, fewer }
  })
}

// Takes in all that's within reach of these times, in as few spans as it can.
fn spans_around(times: [SafeInt], reach: Duration) -> List<Span> {
  var spans = List<Span>()
  for ms in times.sorted() {
    time = Moment.from_ms(ms)
    if edit spans.last() is some(span) and time - reach <= span.to {
      span.to = time + reach
    } else {
      spans.push(Span { from: time - reach, to: time + reach })
    }
  }

  spans
}

// Finds the slots that are against the other job's runs with no moves, and so would cause a move by
// themselves. On a night when the two collided anyway, a move has to clear those too.
fn already_against(slots: Timeline, own_runs: Timeline, other_runs: Timeline) -> Set<Busy> {
  var found = Set<Busy>()
  each_meeting(slots, 0, other_runs, (at, _) => { found.add(slots[at]) })
  if found.is_empty() { return found }

  var collided = Set<time.Date>()
  each_meeting(own_runs, 0, other_runs, (at, _) => { collided.add(own_runs[at].night) })
  found.retain(slot => not collided.has(slot.night))
  found
}
