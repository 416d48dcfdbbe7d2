// nightjobs: records what a scheduler really runs, and compares that with its timetable.
import cli
import io
import sockets
import unix
import ./processes { Pid }
import ./watch

// Finds the night jobs that overlap, start late or don't start at all.
type Action =
  | launch(program: cli.Setting, arguments: cli.Rest, Watching)  // start a scheduler, and watch it
  | attach(pid: Pid, Watching)  // watch a scheduler that's already running

data Watching {
  journal: cli.File,        // the folder to keep the observations in
  every: Interval = 500ms,  // the time between looks
}

type Interval = Duration where 10ms <= it <= 1m, "has to be from 10ms to 1m"

Action is cli.Cli
Watching is cli.Cli { journal as "--journal FOLDER", every as "--every TIME" }

const stop_signals: List<unix.SignalKind> = [:int, :term, :hup]

fn run(action: Action) -> u8 {
  match action {
    :launch(program, arguments, options) => sockets.receive_signals(stop_signals, signals => {
      watch.launch(
        options.journal.path(),
        options.every,
        program.setting(),
        arguments.texts(),
        signals,
      )
    })
    :attach(pid, options) => sockets.receive_signals(stop_signals, signals => {
      watch.attach(options.journal.path(), options.every, pid, signals)
      0
    })
  }
}

fn main() -> u8 {
  action = cli.read<Action>("nightjobs") catch e { return cli.report(e) }
  run(action) catch e { io.report(1, "nightjobs: {e}") }
}
