// These tests run the observer's loop in simulated time, on a made-up /proc.
import sockets { FakeSignals }
import system { FakeLog }
import tasks
import unix { FakeProcess }
import ./fake_machine { Event, Model }
import ./fake_proc { disk_with_proc, process, stat_line }
import ./history { History }
import ./office

with Fs, Disk, FileInfo, FileControl = disk_with_proc(),
  Process = FakeProcess.new(),
  Signals = FakeSignals.new(),
  Log = FakeLog.new()

fn start(pid: Pid, parent: Int, session: Int, command: Str) {
  now = processes.uptime()
  Fs.files["/proc/{pid}/stat"] = stat_line(process(pid, parent, session, now)).bytes
  Fs.files["/proc/{pid}/cmdline"] = command.bytes
}

fn end(pid: Pid) {
  Fs.files.retain((path, _) => not path.starts_with("/proc/{pid}/"))
}

fn wait(time: Duration) { _ = tasks.sleep(time) }

// Watches process 100 each second while the scene plays. The scene begins between two looks.
fn watch_while(scene: concurrent fn()) {
  start(100, 1, 100, "cron")
  sockets.receive_signals([:term], signals => {
    _ = tasks.all(
      () => attach("journal", 1s, 100, signals),
      () => {
        wait(500ms)
        scene()
      },
    )
  })
}

// Describes each line by its second, its runs and their new commands. A | marks a break.
fn recorded() -> List<Text> {
  looks = io.read_text("journal/looks.jsonl").lines().filter_map(line => journal.decode(line))
  looks.map(look => {
    runs = look.runs.map(run => " {run.pid}[{run.commands.join(",")}]").join("")
    "{if look.follows is none { "|" } else { "" }}{(look.at - looks[0].at).seconds()}{runs}"
  })
}

test "a run is recorded until its last descendant ends, even after the scheduler has" {
  watch_while(() => {
    start(200, 100, 200, "cron")
    wait(3s)
    start(201, 200, 200, "update")
    end(200)
    wait(3s)
    end(100)
    wait(3s)
    end(201)
  })

  expect recorded()
    == ["|0", "1 200[]", "3 200[]", "4 200[update]", "6 200[]", "7 200[]", "9 200[]", "10"]
}

test "every run that's alive is in the look, even one with no command of its own" {
  Signals.after(2.5s, :term)
  watch_while(() => {
    start(200, 100, 200, "update")
    start(201, 200, 200, "sort")
    start(300, 100, 300, "")
    start(400, 1, 400, "stranger")
  })

  expect recorded() == ["|0", "1 200[update,sort] 300[]", "2 200[] 300[]"]
}

test "a look that can't read /proc makes a break, and the run is still followed after it" {
  Signals.after(5.5s, :term)
  watch_while(() => {
    start(200, 100, 200, "update")
    start(201, 200, 200, "sort")
    wait(1s)
    Fs.list.answer_next(:failed(:other))
    end(200)
  })

  expect recorded() == ["|0", "1 200[update,sort]", "|3 200[sort]", "5 200[]"]
}

test "a signal ends the watch, and the last look is saved" {
  Signals.after(5.5s, :term)
  watch_while(() => start(200, 100, 200, "update"))
  expect recorded() == ["|0", "1 200[update]", "5 200[]"]
}

test "a full disk makes a break, after which the commands are written again" {
  Signals.after(9.5s, :term)
  watch_while(() => {
    Fs.free_bytes = 0
    start(200, 100, 200, "update")
    wait(5s)
    Fs.free_bytes = 1 << 20
  })

  expect recorded() == ["|0", "|6 200[update]", "9 200[]"]
  expect Log.lines.size == 2
}

test "a watch whose end can't be recorded fails" {
  expect watch_while(() => {
    Fs.free_bytes = 0
    end(100)
  }) fails error.Error { .. }
}

test "a second observer can't use the journal, and doesn't disturb the first" {
  watch_while(() => {
    expect open_journal("journal") fails error.Error { .. }
    end(100)
  })

  expect recorded() == ["|0", "1"]
}

test "a child isn't lost when its launcher forks and exits during a snapshot" {
  start(100, 1, 100, "cron")
  start(200, 100, 200, "update")
  var observer = Observer.new("journal", 1s, processes.find(100) else panic("it's there"), "b")
  _ = observer.follow_descendants()

  // The first listing is from before the fork.
  end(200)
  start(201, 1, 200, "update")
  Fs.list.answer_next(:ok(["100", "200"]))
  _ = observer.follow_descendants()
  expect observer.tracker.members.map((id, root) => (id.pid, root.id.pid)) == [(201, 200)]
}

test "a child isn't lost when its launcher forks and exits while a snapshot is taken again" {
  start(100, 1, 100, "cron")
  start(200, 100, 200, "update")
  start(300, 100, 300, "extract")
  var observer = Observer.new("journal", 1s, processes.find(100) else panic("it's there"), "b")
  _ = observer.follow_descendants()

  // The extract's end causes a second snapshot, whose listing is from before the fork.
  end(300)
  start(201, 1, 200, "update")
  Fs.list.answer_next(:ok(["100", "200"]))
  Fs.list.answer_next(:ok(["100"]))
  _ = observer.follow_descendants()
  expect observer.tracker.members.any((id, root) => id.pid == 201 and root.id.pid == 200)
}

// Gives a process a new parent and session, as when it calls setsid and its parent ends.
fn detach(pid: Pid) {
  entry = processes.find(pid) else panic("it's alive")
  Fs.files["/proc/{pid}/stat"] = stat_line(process(pid, 1, pid, entry.id.started)).bytes
}

fn recorded_history() -> History {
  office.history_of(io.read_text("journal/looks.jsonl").lines().filter_map(journal.decode))
}

test "a restart doesn't cut short a run whose helper has left its parent and its session" {
  launcher_end = each(2s, 4s)
  start(100, 1, 100, "cron")
  start(200, 100, 200, "update")
  Signals.after(3s, :term)
  sockets.receive_signals([:term], signals => {
    _ = tasks.all(
      () => for _ in 0..2 { attach("journal", 400ms, 100, signals) },
      () => {
        wait(1s)
        start(201, 200, 200, "helper")
        wait(500ms)
        detach(201)
        wait(launcher_end - 1.5s)
        end(200)
        wait(5s - launcher_end)
        start(300, 100, 300, "extract")
        wait(2s)
        end(300)
        end(100)
        wait(1s)
        end(201)
      },
    )
  })

  history = recorded_history()
  [update, extract] = history.runs else panic("there were two runs")
  expect update.is_end_seen and update.seen_for() <= 8s <= update.longest() <= 8.4s
  expect update.first_look < extract.first_look and extract.last_look < update.last_look
  expect history.watched.size == 2
}

// Watches until a run has only a daemon left, which nothing in /proc leads to.
fn leave_daemon() {
  Signals.after(2.5s, :term)
  watch_while(() => {
    start(200, 100, 200, "update")
    start(201, 200, 200, "helper")
    wait(1s)
    detach(201)
    end(200)
  })
}

test "a new observer waits for the runs that it takes over, after its own scheduler has ended" {
  leave_daemon()
  watch_while(() => {
    end(100)
    wait(3s)
    end(201)
  })

  expect recorded()[3..] == ["|2 200[helper]", "3 200[]", "5 200[]", "6"]
}

test "a fork that's taken over doesn't give its run the command of an earlier scheduler" {
  Signals.after(1.5s, :term)
  watch_while(() => start(200, 100, 200, "cron"))
  end(100)
  for pid in [Pid(300), 400] {
    start(pid, 1, pid, "scheduler {pid}")
    scheduler = processes.find(pid) else panic("it's there")
    var observer = Observer.new("journal", 1s, scheduler, processes.boot())
    observer.look()
  }

  expect recorded() == ["|0", "1 200[]", "|1 200[]", "|1 200[]"]
}

test "watching starts afresh if the handover is missing, damaged or can't be read" {
  leave_daemon()
  fault = each("missing", "damaged", "a folder")
  io.remove("journal/handover")
  if fault == "damaged" { io.save("journal/handover", "") }
  if fault == "a folder" { io.make_folders("journal/handover") }

  watch_while(() => end(100))
  expect recorded()[3..] == ["|2", "3"]
  expect Log.lines.any(line => line.contains("no runs are taken over")) == (fault != "missing")
}

test "a handover that can't be saved is reported once, makes no break, and is tried again" {
  io.make_folders("journal/handover")
  Signals.after(5.5s, :term)
  watch_while(() => {
    start(200, 100, 200, "update")
    wait(3s)
    io.remove("journal/handover")
  })

  expect recorded() == ["|0", "1 200[update]", "5 200[]"]
  expect Log.lines.count(line => line.contains("a restart could now cut a run short")) == 1
  expect Handover.load("journal", processes.boot()).known.members.size == 1
}

// What happens before a look. Pids can only wrap around while there's no observer.
data Round { events: Events, restart: Restart? }
data Restart { is_killed: Bool, next: Next, unwatched: Events }
type Next = same_scheduler | new_scheduler | new_boot
type Events = List<Event> where it.size <= 5
type Rounds = List<Round> where it.size <= 10

fn Model.observer(self) -> Observer { Observer.new("journal", 1s, @scheduler, "boot {@boots}") }

fn Model.show(self) {
  Fs.files.retain((path, _) => not path.starts_with("/proc/"))
  for path, contents in @proc_files() { Fs.files[path] = contents }
}

test "across any restarts, each known process stays in its run, and no other is counted in it" (
  rounds: Rounds,
) {
  io.make_folders("journal")
  var model = Model {}
  model.start_scheduler()
  var observer = model.observer()
  for round in rounds {
    for event in round.events { model.apply(event) }
    if round.restart is some(restart) {
      if not restart.is_killed { observer.write(observer.recorder.flush()) }
      for event in restart.unwatched {
        model.wrap_pids()
        model.apply(event)
      }

      match restart.next {
        :same_scheduler => {}
        :new_scheduler => model.start_scheduler()
        :new_boot => model.reboot()
      }

      observer = model.observer()
    }

    model.show()
    observer.look()
    model.mark_seen()

    history = recorded_history()
    going = history.runs.filter(run => run.last_look == history.look_count - 1)
    expect Set.of(history.runs.map(run => run.id)).size == history.runs.size
    for each in model.living {
      if each.is_known { expect going.any(run => run.commands.has(each.command)) }
    }

    for run in history.runs {
      id = ProcessId { pid: Pid(run.id.pid), started: run.id.started }
      expect run.commands.all(command => model.runs[command] == id)
      if going.has(run) { expect model.living.any(each => each.run == id) }
    }
  }
}
