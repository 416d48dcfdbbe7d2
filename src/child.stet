// A scheduler that this program has started.
import error
import exec
import tasks
import unix
import ./processes { Pid, ProcessEntry, ProcessId }

pub type Child { handle: exec.ChildId, pub readonly entry: ProcessEntry }

// Starts the scheduler so that the kernel gives us its orphans, wherever they've moved to. It's
// detached and has its own session, so neither our end nor the terminal's signals reach it.
pub fn Child.start(program: Setting, arguments: [Text]) -> Child {
  if Exec.adopt_orphans() is :failed(cause) { fail error.other("can't adopt orphans: {cause}") }

  // Any child that we were started with has to be older than the scheduler, by the kernel's count.
  _ = tasks.sleep(processes.tick)

  before = processes.uptime().round_down(processes.tick)
  options = exec.Start { output: :inherit, error: :inherit, group: :new_session }
  handle = match exec.start_detached(exec.any_program(program, arguments), options) {
    :started(started) => started
    :not_runnable => fail error.other("can't start {program}: it isn't a program")
    :failed(cause) => fail error.other("can't start {program}: {cause}")
  }

  // It may have exited already, and left orphans that are still worth watching.
  pid = Pid.of(Exec.pid(handle)) else panic("a child keeps its pid until it's reaped")
  entry = processes.find(pid) else ProcessEntry {
    id: ProcessId { pid, started: before },
    parent: Process.pid(),
    group: pid,
    session: pid,
  }

  Child { handle, entry }
}

// Collects the orphans that have ended, which would otherwise fill the table of processes.
pub fn reap_orphans() {
  while Exec.reap() is :exited(_, _) | :killed(_, _) {}
}

// Returns the code that a shell would give, or none if the scheduler is still running.
pub fn Child.exit_code(self) -> u8? {
  if not Exec.has_ended(@handle) { return none }

  match Exec.wait(@handle) {
    :exited(code) => u8(code)
    :killed(signal) => u8(128 + signal)
    else => fail error.other("the scheduler's exit status was lost")
  }
}
