// nightjobs: records what a scheduler really runs, and compares that with its timetable.
import cli
import error
import exec
import io
import sockets
import system
import time
import unix
import zone
import ./advice
import ./child
import ./durations
import ./history { History }
import ./journal
import ./nights { Selection, is_kept }
import ./processes { Pid }
import ./proposal { Proposal }
import ./report
import ./timetable { Timetable }
import ./watch
import ./wording

// Watching never stops or signals the scheduler or a job. A child that a program owns is killed
// when it's dropped, so starting one in any other way would break that without a call to signal.
claim never uses programs except [
  exec.start_detached,
  Exec.adopt_orphans,
  Exec.pid,
  Exec.has_ended,
  Exec.wait,
  Exec.reap,
]

// Nothing ties the scheduler to the observer: no session, parent's signal, limit, pipe or socket.
claim before exec.start_detached(_, options) {
  options.group is :new_session
    and options.parent_death_signal is none
    and options.limits.is_empty()
    and options.input is :default
    and (options.output is :file(_, :append)
      or (options.output is :inherit and child.is_pipe_or_socket(:output) returned false))
    and (options.error is :file(_, :append)
      or (options.error is :inherit and child.is_pipe_or_socket(:error) returned false))
}

// Finds the night jobs that overlap, start late or don't start at all.
type Action =
  | launch(program: cli.Setting, arguments: cli.Rest, Watching)  // start a scheduler, and watch it
  | attach(pid: Pid, Watching)  // watch a running scheduler (may miss jobs that are run with &)
  | report(Reading)  // show each night's runs, and what went wrong
  | propose(Reading, Proposing)  // find later start times that would have avoided the collisions

data Watching {
  journal: cli.File,        // the folder to keep the observations in
  every: Interval = 500ms,  // the time between looks
}

data Reading {
  journal: cli.File,    // the folder that the observations are in
  timetable: cli.File,  // the jobs and their times, as JSON
  since: time.Date?,    // leave out the nights before this one
  aside: List<Dates>,   // leave out these nights, with commas between
}

data Proposing {
  margin: timetable.Limit = 0s,  // the time to leave free after each run
}

type Interval = Duration where 10ms <= it <= 1m, "has to be from 10ms to 1m"

type Dates { all: List<time.Date> }

Dates is Shown {
  fn text(self) -> Text { @all.map(date => "{date}").join(",") }
}

Dates is FromText {
  misfit = "must be dates with commas between, such as 2027-02-13,2027-03-01"

  fn read(text: Str) -> Dates? {
    var all = List<time.Date>()
    for item in text.split(',') { all.push(try time.Date.parse(item)) }
    Dates { all }
  }
}

Action is cli.Cli
Watching is cli.Cli { journal as "--journal FOLDER", every as "--every TIME" }

Reading is cli.Cli {
  journal as "--journal FOLDER",
  timetable as "--timetable FILE",
  since as "--since DATE",
  aside as "--except DATES"
}

Proposing is cli.Cli { margin as "--margin TIME" }

const stop_signals: List<unix.SignalKind> = [:int, :term, :hup]

fn read_timetable(file: Path) -> Timetable {
  timetable.parse(io.read(file), zone.local(system.time_zone())) catch timetable.Invalid(invalid) {
    fail error.other("{file.display()}: {system.unquoted_line(invalid.reason)}")
  }
}

// A crash can leave part of a line. That counts as a break in the watch, and the rest is still
// good.
fn read_history(folder: Path, selection: Selection, local: zone.Zone) -> History {
  var history = History.new(), damaged = 0
  io.reader(journal.file_in(folder)).each_line(line => {
    look = journal.decode(line) else {
      damaged += 1
      return
    }

    history.add(look, selection.counts_as_watched(look, local))
  })

  if damaged > 0 {
    Log.line("nightjobs: damaged lines in the journal, which were left out: {damaged}")
  }

  history
}

fn Reading.selection(self) -> Selection {
  Selection { since: @since, aside: Set.of(@aside.flat_map(dates => dates.all).sorted()) }
}

type Output = report | proposal(margin: Duration)

fn write(output: Output, history: History, jobs: Timetable, selection: Selection) -> Text {
  // No run of a night that's set aside is replayed, or counts in a duration.
  claim before Proposal.of(replayed, _, _) { selection.sets_aside_none_of(replayed, jobs.zone) }
  claim before durations.scheduled_runs(runs, _) {
    every each in runs { is_kept(each, selection.aside, jobs.zone) }
  }

  var sections = List<Text>()
  if not selection.aside.is_empty() {
    sections.push(wording.section("Nights set aside", selection.aside.map(night => ["{night}"])))
  }

  roster = selection.roster(history, jobs)
  sections.push(match output {
    :report => report.write(roster, history.watched, jobs)
    :proposal(margin) => advice.write(roster, jobs, margin)
  })

  sections.join("\n")
}

fn print(output: Output, options: Reading) -> u8 {
  jobs = read_timetable(options.timetable.path())
  selection = options.selection()
  history = read_history(options.journal.path(), selection, jobs.zone)
  text = write(output, history, jobs, selection)
  io.with_stdout(add => add(text))
  0
}

fn run(action: Action) -> u8 {
  match action {
    :launch(program, arguments, options) => sockets.receive_signals(stop_signals, signals => {
      watch.launch(
        options.journal.path(),
        options.every,
        program.setting(),
        arguments.texts(),
        signals,
      )
    })
    :attach(pid, options) => sockets.receive_signals(stop_signals, signals => {
      watch.attach(options.journal.path(), options.every, pid, signals)
      0
    })
    :report(options) => print(:report, options)
    :propose(options, proposing) => print(:proposal(proposing.margin), options)
  }
}

fn main() -> u8 {
  action = cli.read<Action>("nightjobs") catch e { return cli.report(e) }
  run(action) catch e { io.report(1, "nightjobs: {e}") }
}
