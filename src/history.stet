// Rebuilds the runs, and the times when we were watching, from the journal's lines.
import ./journal { Look, Sighting, Uptime }

pub data Span { from: Moment, to: Moment }

// Names a run in the journal, by its first process.
pub data RunId { boot: Text, pid: Int, started: Uptime }

// The journal's looks are numbered in order, and a run was seen in each from `first_look` to
// `last_look`. It ended between `seen_until` and `ended_by`. Those two are on the clock that nobody
// sets, so lengths and overlaps are right even if the wall clock was changed.
pub data Run {
  id: RunId,
  commands: List<Text>,
  is_orphan: Bool,
  first_look: Int,
  last_look: Int,
  started: Moment,
  seen_until: Uptime,
  ended_by: Uptime,
  is_end_seen: Bool,  // If not, it was still running when the watch stopped or was broken.
}

// The run's real length is from `seen_for` to `longest`.
pub fn Run.seen_for(self) -> Duration { @seen_until - @id.started }

pub fn Run.longest(self) -> Duration { @ended_by - @id.started }

// These two are on the wall clock, as it was set when the run was first seen.
pub fn Run.last_seen(self) -> Moment { @started + @seen_for() }

pub fn Run.gone_by(self) -> Moment { @started + @longest() }

// Makes this run last until an orphan of its has ended too.
pub fn Run.take_in(edit self, orphan: Run) {
  claim @first_look == old @first_look and @last_look == max(old @last_look, orphan.last_look)

  if orphan.last_look > @last_look {
    (@last_look, @seen_until) = (orphan.last_look, orphan.seen_until)
    (@ended_by, @is_end_seen) = (orphan.ended_by, orphan.is_end_seen)
  }
}

pub type History {
  pub readonly runs: List<Run> = [],      // In the order that they were first seen.
  pub readonly watched: List<Span> = [],  // When a start would have been seen.
  pub readonly look_count: Int = 0,
  latest: Look? = none,
  open: Map<(Int, Duration), Size> = Map(),  // The positions of the latest look's runs.
}

pub fn History.new() -> History { History {} }

pub fn History.add(edit self, take look: Look) {
  previous = @latest.take()
  is_same_boot = previous?.boot == look.boot
  is_unbroken = previous is some(before) and is_next(look, before)

  var still_open = Map<(Int, Duration), Size>()
  for sighting in look.runs {
    known = if is_same_boot { @open.swap_remove(sighting.key()) } else { none }
    at = known else @begin_run(sighting, look)
    edit run = @runs[at]
    run.commands.extend(sighting.commands)
    run.last_look = @look_count
    (run.seen_until, run.ended_by) = (look.uptime, look.uptime)
    still_open[sighting.key()] = at
  }

  for _, at in @open {
    edit run = @runs[at]

    // A run from an earlier boot had ended by the time that the machine started again.
    rebooted = run.id.started + (look.at - look.uptime - run.started)
    run.ended_by = max(if is_same_boot { look.uptime } else { rebooted }, run.seen_until)
    run.is_end_seen = is_unbroken
  }

  // Once the scheduler has gone, another may be starting the jobs where we can't see them.
  if is_unbroken and previous?.is_scheduler_alive == true and edit @watched.last() is some(span) {
    span.to = look.at
  } else if look.is_scheduler_alive {
    @watched.push(Span { from: look.at, to: look.at })
  }

  @open = still_open
  @latest = look
  @look_count += 1
}

// The two clocks agree unless a line was damaged. One wrong digit in a date could otherwise make
// years of slots count as watched, and so as missed.
fn is_next(look: Look, before: Look) -> Bool {
  look.boot == before.boot
    and look.follows == before.uptime
    and ((look.at - before.at) - (look.uptime - before.uptime)).abs() <= 1m
}

fn History.begin_run(edit self, sighting: Sighting, look: Look) -> Size {
  @runs.push(Run {
    id: RunId { boot: look.boot, pid: sighting.pid, started: sighting.started },
    commands: [],
    is_orphan: sighting.is_orphan,
    first_look: @look_count,
    last_look: @look_count,
    started: look.at - (look.uptime - sighting.started),
    seen_until: look.uptime,
    ended_by: look.uptime,
    is_end_seen: false,
  })

  @runs.size - 1
}
