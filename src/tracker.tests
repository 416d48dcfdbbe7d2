import ./fake_proc { process }

const observer = 50

// The scheduler has pid 100, and is in a login shell's session.
const scheduler = ProcessEntry {
  id: ProcessId { pid: 100, started: 1s },
  parent: 1,
  group: 100,
  session: 40,
}

// Looks at the scheduler and these processes, and lists each member as "PID in ROOT".
fn Tracker.see(edit self, others: [ProcessEntry]) -> Text {
  processes = [process(1, 0, 1), @scheduler] + others
  @look(Snapshot { at: Moment.epoch(), uptime: 1h, processes })
  @members
    .map((id, root) => "{id.pid} in {if root.is_orphan { "orphan " } else { "" }}{root.id.pid}")
    .join(", ")
}

test "each child of the scheduler begins a run, and strangers are left out" {
  var tracker = Tracker.new(scheduler, observer)
  family = [process(200, 100, 40, 2s), process(201, 200, 40, 2s), process(300, 100, 40, 3s)]
  expect tracker.see(family + [process(400, 1, 40, 4s)]) == "200 in 200, 201 in 200, 300 in 300"
  expect tracker.see([]) == ""
}

test "a child that outlives its launcher keeps the run going, even in a new session" {
  var tracker = Tracker.new(scheduler, observer)
  _ = tracker.see([process(200, 100, 40, 2s), process(201, 200, 40, 2s)])
  expect tracker.see([process(201, 1, 201, 2s), process(202, 201, 201, 3s)])
    == "201 in 200, 202 in 200"
}

test "an orphan that was never seen with its parent is found by its session" {
  var tracker = Tracker.new(scheduler, observer)

  // The launcher may have been seen before it began that session.
  _ = tracker.see([process(200, 100, each(200, 40), 2s)])
  expect tracker.see([process(205, 1, 200, 3s)]) == "205 in 200"
  expect tracker.see([process(209, 1, 200, 4s)]) == "209 in 200"
}

test "an orphan is found by its process group" {
  var tracker = Tracker.new(scheduler, observer)
  _ = tracker.see([ProcessEntry { ..process(200, 100, 40, 2s), group: 200 }])
  expect tracker.see([ProcessEntry { ..process(205, 1, 40, 3s), group: 200 }]) == "205 in 200"
}

test "a pid that's used again doesn't continue the run" {
  var tracker = Tracker.new(scheduler, observer)
  _ = tracker.see([process(200, 100, 200, 2s)])
  expect tracker.see([process(200, 1, 200, 9s), process(201, 200, 200, 9s)]) == ""
}

test "a stranger doesn't join a run that has since been given its parent's or its group's number" {
  var tracker = Tracker.new(scheduler, observer)
  stranger = each(process(150, 200, 40, 2s), process(150, 1, 200, 2s))
  for _ in 0..2 {
    expect tracker.see([stranger, process(200, 100, 200, 9s)]) == "200 in 200"
  }
}

test "a parent is placed before its child when the pids have wrapped around" {
  var tracker = Tracker.new(scheduler, observer)
  expect tracker.see([process(7, 900, 7, 2s), process(900, 100, 40, 2s)]) == "7 in 900, 900 in 900"
}

const launched = process(100, observer, 100, 1s)

test "the children that a launching observer was started with are no orphans, and nor are theirs" {
  var tracker = Tracker.new(launched, observer)
  own = [process(observer, 1, 40), process(51, observer, 51), process(200, observer, 40, 2s)]
  expect tracker.see(own) == ""
}

test "adopted orphans of one unseen launcher make one run" {
  var tracker = Tracker.new(launched, observer)
  orphans = [process(201, observer, 200, 2s), process(202, observer, 200, 2s)]
  expect tracker.see(orphans) == "201 in orphan 201, 202 in orphan 201"
}

test "an orphan in a session that the scheduler leads is its descendant" {
  var tracker = Tracker.new(process(100, 1, 100, 1s), observer)
  expect tracker.see([process(201, 1, 100, 2s), process(202, 201, 100, 2s)])
    == "201 in orphan 201, 202 in orphan 201"
}

test "the observer isn't a run, even if the scheduler started it" {
  var tracker = Tracker.new(scheduler, observer)
  expect tracker.see([process(observer, 100, 40, 2s)]) == ""
}

test "the observer isn't taken over as a run, if a job's shell has become it" {
  var first = Tracker.new(scheduler, 49)
  expect first.see([process(observer, 100, 40, 2s)]) == "50 in 50"
  var second = Tracker.new(scheduler, observer, first.known())
  expect second.see([process(observer, 100, 40, 2s)]) == ""
}

test "an orphan's run is taken over as an orphan's, and later descendants join it" {
  var first = Tracker.new(launched, observer)
  _ = first.see([process(201, observer, 200, 2s)])
  var second = Tracker.new(launched, 60, first.known())
  expect second.see([
    process(201, 1, 200, 2s),
    process(202, 201, 202, 3s),
    process(203, 1, 200, 3s),
  ]) == "201 in orphan 201, 202 in orphan 201, 203 in orphan 201"
}

test "a run that's taken over doesn't bring in the others in its old scheduler's session" {
  var tracker = Tracker.new(scheduler, observer)
  _ = tracker.see([process(200, 100, 40, 2s)])
  for _ in 0..2 {
    tracker = Tracker.new(process(500, 1, 500, 4s), observer, tracker.known())
    expect tracker.see([process(200, 1, 40, 2s), process(300, 1, 40, 3s)]) == "200 in 200"
  }

  // The number is forgotten once it's free.
  _ = tracker.see([])
  expect tracker.known().shared_groups == Set.of([500])
}

test "a stranger isn't taken over for having a known pid, or the number of a run's session" {
  var first = Tracker.new(scheduler, observer)
  _ = first.see([process(200, 100, 200, 2s)])
  var second = Tracker.new(scheduler, observer, first.known())
  expect second.see([each(process(200, 1, 200, 9s), process(201, 1, 200, 9s))]) == ""
}

test "a scheduler that a job started stays in that job's run, but its children begin their own" {
  var first = Tracker.new(scheduler, observer)
  restarted = process(200, 100, 200, 2s)
  _ = first.see([restarted])
  var second = Tracker.new(restarted, observer, first.known())
  expect second.see([process(201, 200, 200, 3s)]) == "200 in 200, 201 in 201"
}

test "runs outlast the scheduler, and the next process with its pid isn't watched" {
  var tracker = Tracker.new(process(100, 1, 100, 1s), observer)
  _ = tracker.see([process(200, 100, 200, 2s)])
  processes = [
    process(100, 1, 100, 8s),
    process(200, 1, 200, 2s),
    process(300, 100, 100, 9s),
    process(301, 1, 100, 9s),
  ]
  tracker.look(Snapshot { at: Moment.epoch(), uptime: 1h, processes })
  expect not tracker.is_scheduler_alive
  expect tracker.members.keys().map(id => id.pid) == [200]
}

// A model of the kernel, which knows the run that each process is really in. Each number picks one
// of the living processes.
type Step = fork(u8) | exit(u8) | new_session(u8) | look
data Modeled { entry: ProcessEntry, run: Int? }

test "no process is put in another's run, and one that's seen with its parent is never missed" (
  steps: List<Step>,
) {
  var tracker = Tracker.new(scheduler, observer), next_pid = 200
  var living: List<Modeled> = [
    Modeled { entry: scheduler, run: none },
    Modeled { entry: process(60, 1, 40), run: none },
    Modeled { entry: process(observer, 1, 40), run: none },
  ]
  for step in steps + [:look] {
    match step {
      :fork(pick) => {
        parent = living[Int(pick) % living.size]
        next_pid += 1
        id = ProcessId { pid: next_pid, started: next_pid * 1s }
        run = if parent.entry == scheduler { next_pid } else { parent.run }
        living.push(Modeled {
          entry: ProcessEntry { ..parent.entry, id, parent: parent.entry.id.pid },
          run,
        })
      }
      :exit(pick) => if Int(pick) % living.size > 0 {
        gone = living.remove(Int(pick) % living.size)
        for edit child in living {
          if child.entry.parent == gone.entry.id.pid { child.entry.parent = 1 }
        }
      }
      :new_session(pick) => if Int(pick) % living.size > 0 {
        edit entry = living[Int(pick) % living.size].entry
        (entry.group, entry.session) = (entry.id.pid, entry.id.pid)
      }
      :look => {
        _ = tracker.see(living[1..].map(each => each.entry))
        for each in living {
          parent = each.entry.parent
          is_traceable = parent == 100 or tracker.members.any((id, _) => id.pid == parent)
          match tracker.members.get(each.entry.id) {
            some(root) => expect each.run == Int(root.id.pid)
            none => expect not is_traceable
          }
        }
      }
    }
  }
}
