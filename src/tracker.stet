// Sorts the scheduler's descendants into runs, one snapshot after another.
//
// Each child of the scheduler begins a run. A process stays in its run once it has been seen there,
// whoever its parent becomes. One whose parent ended before we could see the two together is
// recognized by the session or the process group that it inherited.
import ./processes { ProcessEntry, ProcessId, Snapshot }

// A run is named by its first process, even after that has ended. An orphan descends from the
// scheduler, but we don't know through which launcher.
pub data Root { id: ProcessId, is_orphan: Bool }

// The part of a Tracker that stays true however long nobody looks. A run's groups aren't in it, as
// their numbers may be a stranger's by then.
pub data Known { members: Map<ProcessId, Root> = Map(), shared_groups: Set<Int> = Set() }

pub type Tracker {
  scheduler: ProcessEntry,
  observer: Int,
  pub readonly is_scheduler_alive: Bool = true,

  // Every living process that's in a run. A run has ended once it has none.
  pub readonly members: Map<ProcessId, Root> = Map(),

  // The process groups and sessions that belonged to a run at the last look.
  groups: Map<Int, Root> = Map(),

  // The groups and sessions of this scheduler, and those of earlier ones that are still in use.
  // Several runs and strangers may be in one, so it's no run's.
  shared_groups: Set<Int>,
}

// `observer` is this program's own pid, and `known` is what the last observer knew.
pub fn Tracker.new(
  scheduler: ProcessEntry,
  observer: Int,
  take known: Known = Known {},
) -> Tracker {
  claim every id: ProcessId {
    result.members.get(id) == if id.pid == observer { none } else { (old known).members.get(id) }
  }

  // A job's shell may have become this observer, which would then wait for itself.
  known.members.retain((id, _) => id.pid != observer)
  Tracker { scheduler, observer, members: known.members, shared_groups: known.shared_groups }
}

pub fn Tracker.known(self) -> Known {
  claim result.members == @members

  Known { members: @members, shared_groups: @shared_groups }
}

// Returns the processes that we were following and that aren't in the snapshot.
pub fn Tracker.missing_from(self, snapshot: Snapshot) -> Set<ProcessId> {
  var followed = Set.of(@members.keys())
  if @is_scheduler_alive { followed.add(@scheduler.id) }
  followed.difference(Set.of(snapshot.processes.map(process => process.id)))
}

pub fn Tracker.look(edit self, snapshot: Snapshot) {
  // A process stays in its run for as long as it's alive, whatever becomes of its launcher.
  claim every process in snapshot.processes {
    if (old @members).has(process.id) { @members.get(process.id) == (old @members).get(process.id) }
  }

  // Only a living process keeps a run going.
  claim every id, _ in @members { snapshot.processes.any(process => process.id == id) }

  by_pid = Map.of(snapshot.processes, process => (Int(process.id.pid), process))
  @is_scheduler_alive = by_pid.get(@scheduler.id.pid)?.id == @scheduler.id
  if @is_scheduler_alive { @scheduler = by_pid[@scheduler.id.pid] }

  @shared_groups.retain(group => {
    snapshot.processes.any(process => process.group == group or process.session == group)
  })

  @shared_groups.extend([@scheduler.group, @scheduler.session])

  placed = @place_all(by_pid)
  var members = Map<ProcessId, Root>()
  for process in snapshot.processes {
    members[process.id] = @members.get(process.id) else placed.members.get(process.id) else continue
  }

  @members = members
  @groups = placed.groups
}

// What's known so far about the processes in one snapshot.
type Placed { members: Map<ProcessId, Root> = Map(), groups: Map<Int, Root> = Map() }

fn Tracker.place_all(self, by_pid: Map<Int, ProcessEntry>) -> Placed {
  var placed = Placed {}
  for process in ancestors_first(by_pid) {
    if process.id == @scheduler.id or process.id.pid == @observer { continue }
    root = @members.get(process.id) else @find_run(process, by_pid, placed) else continue
    placed.members[process.id] = root

    // A member's own pid counts too, as it may lead a session by the time that it forks and exits.
    for group in [Int(process.id.pid), process.group, process.session] {
      if group != 0 and not @shared_groups.has(group) {
        _ = placed.groups.get_or_insert(group, root)
      }
    }
  }

  placed
}

// Finds the run of a process that isn't in one yet. Returns none if nothing shows that it descends
// from the scheduler.
fn Tracker.find_run(
  self,
  process: ProcessEntry,
  by_pid: Map<Int, ProcessEntry>,
  placed: Placed,
) -> Root? {
  parent = parent_of(process, by_pid)
  if parent is some(found) and placed.members.get(found.id) is some(root) { return root }

  for group in [process.group, process.session] {
    root = placed.groups.get(group) else @groups.get(group) else continue
    if root.id.started > process.id.started { continue }

    // If the leader is a stranger, the number has been used again, or was never this run's.
    leader = by_pid.get(group)?.id else return root
    if @members.get(leader) == root or placed.members.get(leader) == root { return root }
  }

  if parent?.id == @scheduler.id { return Root { id: process.id, is_orphan: false } }
  if @is_orphan(process, by_pid) { Root { id: process.id, is_orphan: true } } else { none }
}

// An observer that launched the scheduler adopts its orphans. And if the scheduler leads a session,
// only its descendants can be in that.
fn Tracker.is_orphan(self, process: ProcessEntry, by_pid: Map<Int, ProcessEntry>) -> Bool {
  if process.id.started < @scheduler.id.started { return false }

  // The observer may have children of its own, which its shell left in its session.
  if process.parent == @observer {
    return @scheduler.parent == @observer and by_pid.get(@observer)?.session != process.session
  }

  is_pid_reused = not @is_scheduler_alive and by_pid.has(@scheduler.id.pid)
  process.session == @scheduler.id.pid
    and not is_pid_reused
    and parent_of(process, by_pid)?.session != process.session
}

// A process that's younger than its child has only been given the pid of the real parent.
fn parent_of(process: ProcessEntry, by_pid: Map<Int, ProcessEntry>) -> ProcessEntry? {
  parent = try by_pid.get(process.parent)
  if parent.id.started <= process.id.started { parent } else { none }
}

// A parent and its child may start within one tick, and pids wrap around, so neither gives the
// order.
fn ancestors_first(by_pid: Map<Int, ProcessEntry>) -> List<ProcessEntry> {
  var ordered = List<ProcessEntry>(), reached = Set<ProcessId>()
  for process in by_pid.values().sorted_by(process => (process.id.started, process.id.pid)) {
    var line = List<ProcessEntry>(), next: ProcessEntry? = process
    while next is some(ancestor) and reached.add(ancestor.id) {
      line.push(ancestor)
      next = parent_of(ancestor, by_pid)
    }

    ordered.append(line.reversed())
  }

  ordered
}
