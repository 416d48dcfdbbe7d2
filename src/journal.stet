// The journal has a line of JSON for each look at the scheduler that's worth keeping.
import json { Json }
import time

// A time since the machine's boot.
pub type Uptime = time.Milliseconds

// A run that was alive. Its first process's pid and start time name it.
pub data Sighting {
  pid: Int,
  started: Uptime,
  is_orphan: Bool = false,
  commands: List<Text> = [],  // In the journal, only those that earlier lines don't give.
}

// All of a look's runs were alive at the same instant.
pub data Look {
  at: Moment,
  boot: Text,
  uptime: Uptime,

  // The uptime of the line before this one, if we watched without a break since then. A reader can
  // tell from it that no line in between has been lost.
  follows: Uptime? = none,
  is_scheduler_alive: Bool = true,
  runs: List<Sighting> = [],
}

pub Look is Json {
  is_saved = true
  omits_defaults = true
}

pub Sighting is Json { omits_defaults = true }

pub fn file_in(folder: Path) -> Path { "{folder}/looks.jsonl" }

// When nothing changes, a look is still kept this often, which limits what a crash can lose.
const heartbeat = 1m

// A look that's later than this, or a wall clock that moves by more, makes a break in the watch.
const max_stall = 5s
const max_clock_step = 1s

// Chooses the looks to keep. Those are the ones on both sides of every change, so that a look
// that's left out had just the same runs as the lines before and after it.
pub type Recorder {
  interval: Duration,
  last_kept: Look? = none,
  last_skipped: Look? = none,  // The latest look, unless that was kept.
  known_commands: Map<(Int, Duration), Set<Text>> = Map(),
}
  claim if @last_skipped is some(skipped) {
    @last_kept is some(kept) and shows_the_same(kept, skipped)
  }

spec fn Recorder.latest(self) -> Look? { @last_skipped else @last_kept }

spec fn shows_the_same(a: Look, b: Look) -> Bool {
  a.is_scheduler_alive == b.is_scheduler_alive and has_runs_of(a, b) and has_runs_of(b, a)
}

spec fn has_runs_of(look: Look, other: Look) -> Bool {
  every run in other.runs {
    any each in look.runs { each.pid == run.pid and each.started == run.started }
  }
}

spec fn is_line_for(line: Look, look: Look) -> Bool {
  line.at == look.at
    and line.boot == look.boot
    and line.uptime == look.uptime
    and shows_the_same(line, look)
}

// The look was at most 5 s late, and the clock was changed by at most 1 s.
spec fn Recorder.kept_watch_until(self, look: Look) -> Bool {
  previous = @latest() else return false
  elapsed = look.uptime - previous.uptime
  elapsed <= @interval + 5s and -1s <= look.at - previous.at - elapsed <= 1s
}

// `interval` is the usual time between looks.
pub fn Recorder.new(interval: Duration) -> Recorder { Recorder { interval } }

// Returns the lines to add to the journal.
pub fn Recorder.record(edit self, take look: Look) -> List<Look> {
  claim @interval == old @interval and @latest() is some(latest) and is_line_for(latest, old look)

  // A look is only left out if nothing has changed, and its line says whether the watch was broken.
  claim match result.last() {
    some(line) => is_line_for(line, old look)
      and (line.follows is not none) == (old self).kept_watch_until(old look)
    none => (old self).kept_watch_until(old look)
      and (old self).latest() is some(previous)
      and shows_the_same(previous, old look)
  }

  // The only other line is for the look before, which is never lost at a change or a break.
  claim result.size <= 1
    or (result.size == 2 and old @last_skipped is some(skipped) and is_line_for(result[0], skipped))
  claim if old @last_skipped is some(skipped)
      and not (shows_the_same(skipped, old look) and (old self).kept_watch_until(old look)) {
    result.size == 2
  }

  @leave_out_known_commands(edit look)
  kept = @last_kept else return [@keep(look, is_unbroken: false)]
  is_unbroken = @is_unbroken(@last_skipped else kept, look)
  if not is_unbroken or has_news(kept, look) { return @flush() + [@keep(look, is_unbroken)] }
  if look.uptime - kept.uptime >= heartbeat { return [@keep(look, is_unbroken)] }

  @last_skipped = look
  []
}

// Returns the latest look, if it hasn't been kept yet.
pub fn Recorder.flush(edit self) -> List<Look> {
  look = @last_skipped.take() else return []
  [@keep(look, is_unbroken: true)]
}

fn Recorder.keep(edit self, take look: Look, is_unbroken: Bool) -> Look {
  look.follows = if is_unbroken { @last_kept?.uptime } else { none }
  @last_kept = look
  @last_skipped = none
  look
}

fn Recorder.is_unbroken(self, previous: Look, look: Look) -> Bool {
  elapsed = look.uptime - previous.uptime
  elapsed <= @interval + max_stall and (look.at - previous.at - elapsed).abs() <= max_clock_step
}

fn Recorder.leave_out_known_commands(edit self, edit look: Look) {
  var still_known = Map<(Int, Duration), Set<Text>>()
  for edit run in look.runs {
    var known = @known_commands.swap_remove(run.key()) else Set()
    run.commands.retain(command => known.add(command))
    still_known[run.key()] = known
  }

  @known_commands = still_known
}

fn Sighting.key(self) -> (Int, Duration) { (@pid, @started) }

fn has_news(previous: Look, look: Look) -> Bool {
  look.is_scheduler_alive != previous.is_scheduler_alive
    or look.runs.any(run => not run.commands.is_empty())
    or Set.of(look.runs.map(run => run.key())) != Set.of(previous.runs.map(run => run.key()))
}

pub fn encode(looks: [Look]) -> Text { looks.map(look => "{json.encode(look)}\n").join("") }

// Returns none for a damaged line.
pub fn decode(line: [u8]) -> Look? {
  look = try json.try_decode<Look>(try line.utf8())
  if look.runs.all(run => 0s <= run.started <= look.uptime) { look } else { none }
}
