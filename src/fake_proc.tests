// Puts made-up processes in a fake disk's /proc.
import system { FakeDisk }
import ./processes { ProcessEntry, ProcessId }

// By default, a process's group is its session's.
pub fn process(
  pid: processes.Pid,
  parent: Int,
  session: Int,
  started: Duration = 0s,
) -> ProcessEntry {
  ProcessEntry { id: ProcessId { pid, started }, parent, group: session, session }
}

pub fn stat_line(
  entry: ProcessEntry,
  name: Str = "sh",
  state: Str = "S",
  threads: Int = 1,
) -> Text {
  "{entry.id.pid} ({name}) {state} {entry.parent} {entry.group} {entry.session} 0 -1 4194304 "
    + "100 0 0 0 0 0 0 0 20 0 {threads} 0 {entry.id.started / 10ms} 3133440 359\n"
}

pub fn disk_with_proc() -> FakeDisk {
  var disk = FakeDisk.new()
  disk.files["/proc/sys/kernel/random/boot_id"] = "9e93219c-3d05-4cd7-9e88-5176b4358475\n".bytes
  disk
}
