// A model of the kernel behind a fake disk's /proc, which knows the run that each process is in.
import tasks
import ./fake_proc { process, stat_line }
import ./processes { Pid, ProcessEntry, ProcessId }

// Each number picks one of the living processes.
pub type Event = start_job | fork(u8) | exit(u8) | new_session(u8)

// A process is known once an observer has seen it with the scheduler or a known one as its parent.
pub data Modeled { entry: ProcessEntry, command: Text, run: ProcessId?, is_known: Bool = false }

pub data Model {
  living: List<Modeled> = [],  // The oldest first.
  scheduler: ProcessEntry = process(1, 0, 1),
  boots: Int = 0,
  taken: Set<Int> = Set(),              // The numbers that a fork can't be given.
  runs: Map<Text, ProcessId?> = Map(),  // The run of each command that there has been.
}

// The scheduler is in the session of a shell that has gone, along with a stranger. Any earlier one
// runs on, but what it starts from now on is a stranger too.
pub fn Model.start_scheduler(edit self) {
  shell = @free_pid()
  pid = @free_pid()
  @add(process(@free_pid(), 1, shell), none)
  @add(ProcessEntry { ..process(pid, 1, shell), group: pid }, none)
  @scheduler = (@living.last() else panic("it was just added")).entry
}

// The next boot happens to have processes with the very same pids and start times.
pub fn Model.reboot(edit self) {
  @boots += 1
  for edit each in @living {
    each = Modeled { entry: each.entry, command: "again {each.command}", run: none }
    @runs[each.command] = none
  }

  @start_scheduler()
}

pub fn Model.apply(edit self, event: Event) {
  match event {
    :start_job => @fork(@scheduler, none)
    :fork(pick) => {
      parent = @living[Int(pick) % @living.size]
      @fork(parent.entry, parent.run)
    }
    :exit(pick) => if @other_than_scheduler(pick) is some(at) {
      gone = @living.remove(at)
      for edit child in @living {
        if child.entry.parent == gone.entry.id.pid { child.entry.parent = 1 }
      }
    }
    :new_session(pick) => if @other_than_scheduler(pick) is some(at) {
      edit entry = @living[at].entry
      if entry.group != entry.id.pid { (entry.group, entry.session) = (entry.id.pid, entry.id.pid) }
    }
  }
}

fn Model.other_than_scheduler(self, pick: u8) -> Int? {
  at = Int(pick) % @living.size
  if @living[at].entry == @scheduler { none } else { at }
}

fn Model.fork(edit self, parent: ProcessEntry, run: ProcessId?) {
  id = ProcessId { pid: @free_pid(), started: 0s }
  @add(ProcessEntry { ..parent, id, parent: parent.id.pid }, run)
}

fn Model.add(edit self, take entry: ProcessEntry, parents_run: ProcessId?) {
  _ = tasks.sleep(processes.tick)
  entry.id.started = processes.uptime().round_down(processes.tick)
  run = if entry.parent == @scheduler.id.pid and entry.parent != 1 { entry.id } else { parents_run }
  command = "command {@runs.size}"
  @runs[command] = run
  @living.push(Modeled { entry, command, run })
}

// A fork gets the lowest number that's free, so that pids are soon used again.
fn Model.free_pid(edit self) -> Pid {
  var pid = 200
  while not @taken.add(pid) { pid += 1 }
  Pid(pid)
}

// Frees the numbers that no process, group or session has. A test calls this where pids have time
// to wrap around, which isn't between two looks.
pub fn Model.wrap_pids(edit self) {
  @taken = Set.of(@living.flat_map(each => {
    numbers: List<Int> = [each.entry.id.pid, each.entry.group, each.entry.session]
    numbers
  }))
}

pub fn Model.mark_seen(edit self) {
  for at in 0..@living.size {
    parent = @living[at].entry.parent
    if @living[at].run is not none
        and (parent == @scheduler.id.pid
          or @living.any(other => other.is_known and other.entry.id.pid == parent)) {
      @living[at].is_known = true
    }
  }
}

pub fn Model.proc_files(self) -> Map<Text, List<u8>> {
  var files = Map<Text, List<u8>>()
  for each in @living {
    files["/proc/{each.entry.id.pid}/stat"] = stat_line(each.entry).bytes
    files["/proc/{each.entry.id.pid}/cmdline"] = each.command.bytes
  }

  files
}
