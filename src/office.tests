// A made-up office, for the tests of everything that reads a journal.
import time
import ./history { History }
import ./journal { Look, Recorder, Sighting }
import ./nights { Selection }
import ./plans { Plan, office_plan }
import ./proposal { Proposal }
import ./roster { Roster }

// Times are given from the start of this day, a Tuesday, when the machine booted.
pub fn at(offset: Duration) -> Moment { Moment.from_seconds(1_799_107_200) + offset }

// Sets aside the nights that these days begin in. Day 0's is that of 2027-01-04.
pub fn all_but(days: [Int]) -> Selection {
  Selection { aside: Set.of(days.map(day => time.date(at((day - 1) * 24h)))) }
}

// What really happened.
pub data Actual { command: Text, from: Duration, to: Duration, is_orphan: Bool = false }

pub fn ran(command: Str, from: Duration, length: Duration) -> Actual {
  Actual { command, from, to: from + length }
}

// The run lasts a second longer, so that a look sees it alive when it has run for `length`.
pub fn seen_for(command: Str, from: Duration, length: Duration) -> Actual {
  ran(command, from, length + 1s)
}

// Returns the journal of an observer that looks once a minute during each of the periods.
pub fn observe(runs: [Actual], periods: [(Duration, Duration)] = [(0h, 12h)]) -> List<Look> {
  var lines = List<Look>()
  for (from, to) in periods {
    var recorder = Recorder.new(1m)
    for minute in from / 1m..=to / 1m { lines.append(recorder.record(look_at(minute * 1m, runs))) }
    lines.append(recorder.flush())
  }

  lines
}

// Returns the journal of an unbroken watch that sees each run at its start and in its last second,
// and sees that it has gone as soon as it has.
pub fn observe_closely(runs: [Actual], from: Duration, to: Duration) -> List<Look> {
  var times = (runs.flat_map(run => [run.from, run.to - 1s, run.to]) + [from, to]).sorted()
  times.dedup()
  observe_at(times, runs)
}

// Returns the journal of an unbroken watch that looks at just these times. They may begin on
// 4 January, so the machine has to have booted a day sooner than usual.
pub fn observe_at(times: [Duration], runs: [Actual]) -> List<Look> {
  var recorder = Recorder.new(times[times.size - 1] - times[0])
  var lines = List<Look>()
  for now in times {
    lines.append(recorder.record(look_at(now, runs, booted: -24h)))
  }

  lines + recorder.flush()
}

fn look_at(now: Duration, runs: [Actual], booted: Duration = 0s) -> Look {
  var alive = List<Sighting>()
  for index, run in runs {
    if run.from <= now < run.to {
      alive.push(Sighting {
        pid: 200 + index,
        started: run.from - booted,
        is_orphan: run.is_orphan,
        commands: [run.command],
      })
    }
  }

  Look { at: at(now), boot: "b", uptime: now - booted, runs: alive }
}

pub fn history_of(lines: [Look]) -> History {
  var history = History.new()
  for line in lines { history.add(line) }
  history
}

pub fn roster_of(
  runs: [Actual],
  periods: [(Duration, Duration)] = [(0h, 12h)],
  plan: Plan = office_plan(),
) -> Roster {
  Roster.of(history_of(observe(runs, periods)), plan.timetable())
}

pub fn proposed(
  runs: [Actual],
  plan: Plan = office_plan(),
  periods: [(Duration, Duration)] = [(0h, 12h)],
  margin: Duration = 0s,
) -> Proposal {
  Proposal.of(roster_of(runs, periods, plan), plan.timetable(), margin)
}

pub fn over_three_nights(
  runs: [Actual],
  plan: Plan = office_plan(),
  margin: Duration = 0s,
) -> Proposal {
  proposed(runs, plan, [(0h, 72h)], margin)
}

// The machine's clock is set by `step`, at the uptime `when`.
pub fn roster_with_clock_set(runs: [Actual], when: Duration, step: Duration) -> Roster {
  lines = observe(runs, [(0h, when - 1m)])
    + observe(runs, [(when, 12h)]).map(line => Look { ..line, at: line.at + step })
  Roster.of(history_of(lines), office_plan().timetable())
}

// Returns the lines with single spaces, so that a test needn't know how wide the columns are.
pub fn squeezed(output: Str) -> List<Text> {
  output.lines().map(line => line.words().list().join(" "))
}
