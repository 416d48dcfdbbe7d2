// Reads Linux's table of processes from /proc.
import io
import unix

pub type Pid = Int where 0 < it <= 0x7fff_ffff

// The kernel uses a pid again once its process has gone, so it takes the start time as well to name
// one process. That's measured from the machine's boot.
pub data ProcessId { pid: Pid, started: Duration }

// A parent, group or session that's outside our pid namespace is 0.
pub data ProcessEntry { id: ProcessId, parent: Int, group: Int, session: Int }

// Processes that were all alive at one instant, which is given by both clocks.
pub data Snapshot { at: Moment, uptime: Duration, processes: List<ProcessEntry> }

// The kernel rounds start times down to this.
pub const tick = 10ms

pub data BadStat { pid: Pid }

BadStat is Shown {
  fn text(self) -> LogLine { "/proc/{@pid}/stat isn't in the form that Linux uses" }
}

// Parses /proc/PID/stat. Returns none for a zombie, which has ended and only awaits its parent.
fn parse_stat(pid: Pid, stat: [u8]) -> ProcessEntry? {
  // The name comes second, in parentheses, and may itself hold spaces and parentheses.
  (_, some(after_name)) = stat.cut_last(')') else fail BadStat { pid }
  fields = after_name.words().list()
  threads = stat_number(pid, fields, 20)

  // A process whose first thread has exited looks like a zombie while its other threads run.
  if (fields[0] == "Z" and threads <= 1) or fields[0] == "X" or threads == 0 { return none }

  ProcessEntry {
    id: ProcessId { pid, started: tick * stat_number(pid, fields, 22) },
    parent: stat_number(pid, fields, 4),
    group: stat_number(pid, fields, 5),
    session: stat_number(pid, fields, 6),
  }
}

// `number` is the field's number in proc(5), where the first one after the name is 3.
fn stat_number(pid: Pid, fields: [[u8]], number: Int) -> Int {
  field = fields.get(number - 3) else fail BadStat { pid }
  field.to_int() else fail BadStat { pid }
}

// Returns none if the process has gone, or if this user isn't allowed to see it.
fn read_if_visible(path: Path) -> List<u8>? {
  {
    // Linux reports ESRCH, which is :other here, if the process goes while its file is being read.
    // A second try tells that from a real error, since the file is then missing.
    io.read(path) catch io.Error { reason: :other, .. } { io.read(path) }
  } catch io.Error { reason: :missing | :denied, .. } {
    return none
  }
}

// Returns the living process that has this pid.
pub fn find(pid: Pid) -> ProcessEntry? { parse_stat(pid, try read_if_visible("/proc/{pid}/stat")) }

// The clock that processes' start times are on.
pub fn uptime() -> Duration {
  Duration.from_ms(Process.read_clock(:since_boot) / 1_000_000)
}

// Reading /proc takes time, during which one job may end and another begin. So this lists the pids
// first, then reads the clock, and only then checks on each process. One that had started by that
// reading, and is still alive after it, was alive at that very instant.
pub fn snapshot() -> Snapshot {
  names = io.list_names("/proc")
  at = Clock.now()
  now = uptime()

  var processes = List<ProcessEntry>()
  for name in names {
    pid = Pid.of(name.to_int() else continue) else continue
    if find(pid) is some(process) and process.id.started <= now { processes.push(process) }
  }

  Snapshot { at, uptime: now, processes }
}

// Returns a process's arguments with spaces between them, or none if it has gone.
pub fn command(pid: Pid) -> Text? {
  arguments = try read_if_visible("/proc/{pid}/cmdline")
  line = arguments.replace("\0", " ").trim().utf8_lossy()
  if line.is_empty() { none } else { line }
}

// Returns a name for the time since the machine last started.
pub fn boot() -> Text {
  io.read_text("/proc/sys/kernel/random/boot_id").first_bytes(8)
}
