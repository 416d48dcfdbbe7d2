// Rebuilds the runs, and the times when we were watching, from the journal's lines.
import ./journal { Look, Sighting, Uptime }

pub data Span { from: Moment, to: Moment }

// Names a run in the journal, by its first process.
pub data RunId { boot: Text, pid: Int, started: Uptime }

// The journal's looks are numbered in order, and a run was seen in each from `first_look` to
// `last_look`. It ended between `seen_until` and `ended_by`. Those two are on the clock that nobody
// sets, so lengths and overlaps are right even if the wall clock was changed.
pub data Run {
  id: RunId,
  commands: List<Text>,
  is_orphan: Bool,
  first_look: Int,
  last_look: Int,
  started: Moment,
  // What the wall clock showed then, even if it had been set since the start.
  last_look_at: Moment,
  seen_until: Uptime,
  ended_by: Uptime,
  is_end_seen: Bool,  // If not, it was still running when the watch stopped or was broken.
}

// The run's real length is from `seen_for` to `longest`.
pub fn Run.seen_for(self) -> Duration { @seen_until - @id.started }

pub fn Run.longest(self) -> Duration { @ended_by - @id.started }

// After a break in the watch, a run's latest possible end may be days off, which would rule out
// every proposal.
pub fn Run.replayed_length(self) -> Duration {
  if @is_end_seen { @longest() } else { @seen_for() + 1ms }
}

// These two are on the wall clock, as it was set when the run was first seen.
pub fn Run.last_seen(self) -> Moment { @started + @seen_for() }

pub fn Run.gone_by(self) -> Moment { @started + @longest() }

pub spec fn Run.starts_like(self, other: Run) -> Bool {
  @id == other.id and @first_look == other.first_look and @started == other.started
}

pub spec fn Run.ends_like(self, other: Run) -> Bool {
  @last_look == other.last_look
    and @last_look_at == other.last_look_at
    and @seen_until == other.seen_until
    and @ended_by == other.ended_by
    and @is_end_seen == other.is_end_seen
}

// Makes this run last until an orphan of its has ended too.
pub fn Run.take_in(edit self, orphan: Run) {
  claim @starts_like(old self)
    and @ends_like(if orphan.last_look > old @last_look { orphan } else { old self })

  if orphan.last_look > @last_look {
    (@last_look, @last_look_at) = (orphan.last_look, orphan.last_look_at)
    (@seen_until, @ended_by) = (orphan.seen_until, orphan.ended_by)
    @is_end_seen = orphan.is_end_seen
  }
}

pub type History {
  pub readonly runs: List<Run> = [],      // In the order that they were first seen.
  pub readonly watched: List<Span> = [],  // When a start would have been seen.
  pub readonly look_count: Int = 0,
  pub readonly lines: ProofOnly<List<Look>> = proof_only([]),  // All that have been added.
  latest: Look? = none,
  is_latest_counted: Bool = true,  // Whether the latest look's time may count as watched.
  open: Map<RunId, Size> = Map(),  // The positions of the latest look's runs.
}
  claim @look_count == @lines.size and identical(@latest, @lines.last())

  // Each run is just what the lines say.
  claim every run in @runs {
    is_listed_throughout(run, @lines)
      and starts_as_listed(run, @lines)
      and ends_as_listed(run, @lines)
  }

  // No line's run is left out.
  claim every n, line in @lines {
    every sighting in line.runs {
      any run in @runs { is_named(run.id, line, sighting) and run.is_seen_in(n) }
    }
  }

  // A time only counts as watched if the lines go through it without a break.
  claim every span in @watched {
    any first in 0..@lines.size {
      any last in first..@lines.size { is_watch(span, @lines, first, last) }
    }
  }

  // While the scheduler is alive, the watched time goes up to the latest line, if that counts.
  claim if @is_latest_counted and @latest?.is_scheduler_alive == true {
    @watched.last() is some(span)
      and any first in 0..@lines.size { is_watch(span, @lines, first, @lines.size - 1) }
  }

  // The open runs are those that the latest line lists.
  claim every id, at in @open {
    at < @runs.size and @runs[at].id == id and @runs[at].last_look == @look_count - 1
  }

  claim every at, run in @runs {
    if run.last_look == @look_count - 1 { @open.get(run.id) == at }
  }

  claim every i in 0..@runs.size {
    every j in i..@runs.size { @runs[i].first_look <= @runs[j].first_look }
  }

pub spec fn Run.is_seen_in(self, look: Int) -> Bool { @first_look <= look <= @last_look }

spec fn is_named(id: RunId, line: Look, sighting: Sighting) -> Bool {
  id.boot == line.boot and id.pid == sighting.pid and id.started == sighting.started
}

pub spec fn lists(line: Look, id: RunId) -> Bool {
  any sighting in line.runs { is_named(id, line, sighting) }
}

// Each line from the run's first to its last has it, whether or not the watch was broken.
spec fn is_listed_throughout(run: Run, lines: [Look]) -> Bool {
  0 <= run.first_look <= run.last_look < lines.size
    and every n in run.first_look..=run.last_look { lists(lines[n], run.id) }
}

// A run starts when the kernel said, by the clock of the first line that lists it.
spec fn starts_as_listed(run: Run, lines: [Look]) -> Bool {
  first = lines.get(run.first_look) else return false
  run.started == first.at - (first.uptime - run.id.started)
}

// A run lasts as long as the lines list it, and its end is seen if no break came before the next.
spec fn ends_as_listed(run: Run, lines: [Look]) -> Bool {
  last = lines.get(run.last_look) else return false
  if run.seen_until != last.uptime or run.last_look_at != last.at { return false }

  next =
    lines.get(run.last_look + 1) else return run.ended_by == run.seen_until and not run.is_end_seen
  not lists(next, run.id)
    and run.is_end_seen == is_unbroken_between(last, next)
    and run.ended_by >= run.seen_until
    and (next.boot != last.boot or run.ended_by == max(next.uptime, last.uptime))
}

spec fn is_watch(span: Span, lines: [Look], first: Int, last: Int) -> Bool {
  0 <= first <= last < lines.size
    and span.from == lines[first].at
    and span.to == lines[last].at
    and every n in first..last {
      lines[n].is_scheduler_alive and is_unbroken_between(lines[n], lines[n + 1])
    }
}

// The observer said that it had kept watch, and neither line's date is far out.
spec fn is_unbroken_between(line: Look, next: Look) -> Bool {
  next.boot == line.boot
    and next.follows == line.uptime
    and -1m <= (next.at - line.at) - (next.uptime - line.uptime) <= 1m
}

pub fn History.new() -> History {
  claim result.lines.is_empty()

  History {}
}

// Unless `counts_as_watched`, the look adds its runs, but no watched time begins or goes on from
// it.
pub fn History.add(edit self, take look: Look, counts_as_watched: Bool = true) {
  claim @lines == old @lines + [look]
  claim @is_latest_counted == counts_as_watched

  previous = @latest.take()
  is_unbroken = previous is some(before) and is_next(look, before)

  still_open = see_runs(edit @runs, @open, look, @look_count)
  end_runs(edit @runs, @open, still_open, look, is_unbroken)

  // Once the scheduler has gone, another may be starting the jobs where we can't see them.
  was_watching = @is_latest_counted and previous?.is_scheduler_alive == true
  if is_unbroken and was_watching and edit @watched.last() is some(span) {
    span.to = look.at
  } else if counts_as_watched and look.is_scheduler_alive {
    @watched.push(Span { from: look.at, to: look.at })
  }

  @open = still_open
  @lines = proof_only(@lines + [look])
  @latest = look
  @is_latest_counted = counts_as_watched
  @look_count += 1
}

// The two clocks agree unless a line was damaged. One wrong digit in a date could otherwise make
// years of slots count as watched, and so as missed.
fn is_next(look: Look, before: Look) -> Bool {
  look.boot == before.boot
    and look.follows == before.uptime
    and ((look.at - before.at) - (look.uptime - before.uptime)).abs() <= 1m
}

// Continues or begins each run that the look lists, and returns their positions.
fn see_runs(
  edit runs: List<Run>,
  open: Map<RunId, Size>,
  look: Look,
  number: Int,
) -> Map<RunId, Size> {
  proved require every id, at in open { at < runs.size and runs[at].id == id }
  claim every sighting in look.runs { result.has(RunId.of(sighting, look)) }
  claim are_seen(runs, old runs, result, look, number)
  claim are_placed(runs, (old runs).size, open, result, look)

  var seen = Map<RunId, Size>()
  for done, sighting in look.runs {
    invariant every each in look.runs[..done] { seen.has(RunId.of(each, look)) }
    invariant are_seen(runs, old runs, seen, look, number)
    invariant are_placed(runs, (old runs).size, open, seen, look)

    id = RunId.of(sighting, look)
    at = seen.get(id) else open.get(id) else runs.size
    if at == runs.size { runs.push(Run.begun(id, sighting.is_orphan, look, number)) }

    edit run = runs[at]
    run.commands.extend(sighting.commands)
    (run.last_look, run.last_look_at) = (number, look.at)
    (run.seen_until, run.ended_by) = (look.uptime, look.uptime)
    seen[id] = at
  }

  seen
}

// Each run is either as it was, or is in `seen` and has been continued or begun at the look.
spec fn are_seen(
  runs: [Run],
  before: [Run],
  seen: Map<RunId, Size>,
  look: Look,
  number: Int,
) -> Bool {
  runs.size >= before.size and every at, run in runs {
    if seen.get(run.id) == at {
      origin = before.get(at) else Run.begun(run.id, run.is_orphan, look, number)
      identical(run, Run {
        ..origin,
        commands: run.commands,
        last_look: number,
        last_look_at: look.at,
        seen_until: look.uptime,
        ended_by: look.uptime,
      })
    } else {
      identical(before.get(at), some(run))
    }
  }
}

// `seen` has the positions of runs that the look lists. An open run keeps its own, and a new one
// gets one from `first_new` on.
spec fn are_placed(
  runs: [Run],
  first_new: Int,
  open: Map<RunId, Size>,
  seen: Map<RunId, Size>,
  look: Look,
) -> Bool {
  every id, at in seen {
    runs.get(at)?.id == id
      and lists(look, id)
      and if open.has(id) { open.get(id) == at } else { at >= first_new }
  }
}

fn RunId.of(sighting: Sighting, look: Look) -> RunId {
  RunId { boot: look.boot, pid: sighting.pid, started: sighting.started }
}

fn Run.begun(take id: RunId, is_orphan: Bool, look: Look, number: Int) -> Run {
  Run {
    started: look.at - (look.uptime - id.started),
    id,
    commands: [],
    is_orphan,
    first_look: number,
    last_look: number,
    last_look_at: look.at,
    seen_until: look.uptime,
    ended_by: look.uptime,
    is_end_seen: false,
  }
}

// Ends the open runs that the look doesn't list.
fn end_runs(
  edit runs: List<Run>,
  open: Map<RunId, Size>,
  seen: Map<RunId, Size>,
  look: Look,
  is_unbroken: Bool,
) {
  proved require every id, at in open { at < runs.size and runs[at].id == id }
  claim runs.size == (old runs).size
  claim every at, before in old runs {
    if open.get(before.id) == at and not seen.has(before.id) {
      is_ended(runs[at], before, look, is_unbroken)
    } else {
      identical(runs[at], before)
    }
  }

  for id, at in open {
    invariant every n, before in old runs {
      if open.get(before.id) == n and not seen.has(before.id) and not _rest.has(before.id) {
        is_ended(runs[n], before, look, is_unbroken)
      } else {
        identical(runs[n], before)
      }
    }

    if seen.has(id) { continue }
    edit run = runs[at]

    // A run from an earlier boot had ended by the time that the machine started again.
    rebooted = id.started + (look.at - look.uptime - run.started)
    run.ended_by = max(if look.boot == id.boot { look.uptime } else { rebooted }, run.seen_until)
    run.is_end_seen = is_unbroken
  }
}

spec fn is_ended(run: Run, before: Run, look: Look, is_unbroken: Bool) -> Bool {
  identical(run, Run { ..before, ended_by: run.ended_by, is_end_seen: is_unbroken })
    and run.ended_by >= run.seen_until
    and (look.boot != run.id.boot or run.ended_by == max(look.uptime, run.seen_until))
}
