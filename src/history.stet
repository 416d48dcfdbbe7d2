// Rebuilds the runs, and the times when we were watching, from the journal's lines.
import ./journal { Look, Sighting }

pub data Span { from: Moment, to: Moment }

// The journal's looks are numbered in order, and a run was seen in each from `first_look` to
// `last_look`. It ended between `last_seen` and `gone_by`. Those two are measured from its start
// on the clock that nobody sets, so its length is right even if the wall clock was changed.
pub data Run {
  commands: List<Text>,
  is_orphan: Bool,
  first_look: Int,
  last_look: Int,
  started: Moment,
  last_seen: Moment,
  gone_by: Moment,
  is_end_seen: Bool,  // If not, it was still running when the watch stopped or was broken.
}

// Makes this run last until an orphan of its has ended too.
pub fn Run.take_in(edit self, orphan: Run) {
  claim @first_look == old @first_look and @last_look == max(old @last_look, orphan.last_look)

  if orphan.last_look > @last_look {
    (@last_look, @last_seen) = (orphan.last_look, orphan.last_seen)
    (@gone_by, @is_end_seen) = (orphan.gone_by, orphan.is_end_seen)
  }
}

pub type History {
  pub readonly runs: List<Run> = [],      // In the order that they were first seen.
  pub readonly watched: List<Span> = [],  // When a start would have been seen.
  pub readonly look_count: Int = 0,
  latest: Look? = none,
  open: Map<(Int, Duration), Size> = Map(),  // The positions of the latest look's runs.
}

pub fn History.new() -> History { History {} }

pub fn History.add(edit self, take look: Look) {
  previous = @latest.take()
  is_same_boot = previous?.boot == look.boot
  is_unbroken = previous is some(before) and is_next(look, before)

  var still_open = Map<(Int, Duration), Size>()
  for sighting in look.runs {
    known = if is_same_boot { @open.swap_remove(sighting.key()) } else { none }
    at = known else @begin_run(sighting, look)
    edit run = @runs[at]
    run.commands.extend(sighting.commands)
    run.last_look = @look_count
    run.last_seen = run.started + (look.uptime - sighting.started)
    run.gone_by = run.last_seen
    still_open[sighting.key()] = at
  }

  for (_, started), at in @open {
    edit run = @runs[at]
    gone_by = if is_same_boot {
      run.started + (look.uptime - started)
    } else {
      look.at - look.uptime
    }

    run.gone_by = max(gone_by, run.last_seen)
    run.is_end_seen = is_unbroken
  }

  // Once the scheduler has gone, another may be starting the jobs where we can't see them.
  if is_unbroken and previous?.is_scheduler_alive == true and edit @watched.last() is some(span) {
    span.to = look.at
  } else if look.is_scheduler_alive {
    @watched.push(Span { from: look.at, to: look.at })
  }

  @open = still_open
  @latest = look
  @look_count += 1
}

// The two clocks agree unless a line was damaged. One wrong digit in a date could otherwise make
// years of slots count as watched, and so as missed.
fn is_next(look: Look, before: Look) -> Bool {
  look.boot == before.boot
    and look.follows == before.uptime
    and ((look.at - before.at) - (look.uptime - before.uptime)).abs() <= 1m
}

fn History.begin_run(edit self, sighting: Sighting, look: Look) -> Size {
  @runs.push(Run {
    commands: [],
    is_orphan: sighting.is_orphan,
    first_look: @look_count,
    last_look: @look_count,
    started: look.at - (look.uptime - sighting.started),
    last_seen: look.at,
    gone_by: look.at,
    is_end_seen: false,
  })

  @runs.size - 1
}
