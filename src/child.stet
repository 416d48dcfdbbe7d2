// A scheduler that this program has started.
import error
import exec
import file_details
import io
import tasks
import unix
import ./processes { Pid, ProcessEntry, ProcessId }

pub type Child { handle: exec.ChildId, pub readonly entry: ProcessEntry }

// Starts the scheduler so that the kernel gives us its orphans, wherever they've moved to. It's
// detached and has its own session, so neither our end nor the terminal's signals reach it.
// `folder` is the journal's.
pub fn Child.start(program: Setting, arguments: [Text], folder: Path) -> Child {
  options = start_options(folder)
  if Exec.adopt_orphans() is :failed(cause) { fail error.other("can't adopt orphans: {cause}") }

  // Any child that we were started with has to be older than the scheduler, by the kernel's count.
  _ = tasks.sleep(processes.tick)

  before = processes.uptime().round_down(processes.tick)
  handle = match exec.start_detached(exec.any_program(program, arguments), options) {
    :started(started) => started
    :not_runnable => fail error.other("can't start {program}: it isn't a program")
    :failed(cause) => fail error.other("can't start {program}: {cause}")
  }

  // It may have exited already, and left orphans that are still worth watching.
  pid = Pid.of(Exec.pid(handle)) else panic("a child keeps its pid until it's reaped")
  entry = processes.find(pid) else ProcessEntry {
    id: ProcessId { pid, started: before },
    parent: Process.pid(),
    group: pid,
    session: pid,
  }

  Child { handle, entry }
}

// The reader of a pipe or a socket may end with us, as `| tee log` does at Ctrl-C, and SIGPIPE
// would then kill the scheduler when it next printed. So it gets a log in place of those, and
// shares any other stream.
fn start_options(folder: Path) -> exec.Start {
  (is_output_logged, is_error_logged) = (is_pipe_or_socket(:output), is_pipe_or_socket(:error))
  log: Path = "{folder}/{log_name}"
  if is_output_logged or is_error_logged {
    // A log that's already there may have been left open to others.
    file = io.Folder.open_to_edit(folder).open_to_write(log_name, mode: 0o600)
    file_details.set_metadata(file, mode: 0o600)
    Log.line(
      "nightjobs: what the scheduler would print to a pipe or a socket goes to {log.display()}"
    )
  }

  exec.Start {
    output: if is_output_logged { :file(log, :append) } else { :inherit },
    error: if is_error_logged { :file(log, :append) } else { :inherit },
    group: :new_session,
  }
}

const log_name = "scheduler.log"

pub type Stream = output | error

// Whether one of this program's own streams is a pipe, named or not, or a socket.
pub fn is_pipe_or_socket(stream: Stream) -> Bool {
  found = match stream {
    :output => io.stat("/proc/self/fd/1")
    :error => io.stat("/proc/self/fd/2")
  }

  stat = found else fail error.other("can't find this program's {stream.name} in /proc")
  stat.kind is :pipe | :socket
}

// Collects the orphans that have ended, which would otherwise fill the table of processes.
pub fn reap_orphans() {
  while Exec.reap() is :exited(_, _) | :killed(_, _) {}
}

// Returns the code that a shell would give, or none if the scheduler is still running.
pub fn Child.exit_code(self) -> u8? {
  if not Exec.has_ended(@handle) { return none }

  match Exec.wait(@handle) {
    :exited(code) => u8(code)
    :killed(signal) => u8(128 + signal)
    else => fail error.other("the scheduler's exit status was lost")
  }
}
