// The observer's loop, which looks at the scheduler's descendants and adds to the journal.
import error
import io
import sockets
import unix
import ./child { Child }
import ./handover { Handover }
import ./journal { Look, Recorder, Sighting }
import ./processes { Pid, ProcessEntry, ProcessId, Snapshot }
import ./tracker { Root, Tracker }

// Watches a scheduler that's already running, until it and its runs have ended or a signal comes.
pub fn attach(folder: Path, interval: Duration, pid: Pid, signals: sockets.SignalQueue) {
  scheduler = processes.find(pid)
    else fail error.other("process {pid} isn't running, or is hidden from this user")
  _lock = open_journal(folder)
  var observer = Observer.new(folder, interval, scheduler, processes.boot())
  observer.watch(signals, () => {})
}

// Starts a scheduler, and watches it in the same way. Returns its exit code, or 0 if it's left
// running.
pub fn launch(
  folder: Path,
  interval: Duration,
  program: Setting,
  arguments: [Text],
  signals: sockets.SignalQueue,
) -> u8 {
  _lock = open_journal(folder)
  boot = processes.boot()
  scheduler = Child.start(program, arguments, folder)
  var observer = Observer.new(folder, interval, scheduler.entry, boot)
  observer.watch(signals, child.reap_orphans)
  scheduler.exit_code()
    else io.report(0, "nightjobs: the scheduler runs on, as process {scheduler.entry.id.pid}")
}

// The folder is private, since a command line may hold a password or a person's number.
fn open_journal(folder: Path) -> io.Lock {
  io.make_private_folders(folder)
  lock = io.lock("{folder}/", 0s) catch io.Error { reason: :busy, .. } {
    fail error.other("another observer is using {folder.display()}")
  }

  _ = io.open_appender(journal.file_in(folder))  // Finds out now whether we may write it.
  lock
}

type Observer {
  folder: Path,
  interval: Duration,
  boot: Text,
  scheduler: Pid,
  scheduler_command: Text? = none,
  earlier_scheduler_commands: Map<Root, Text>,  // For the runs that were taken over.
  tracker: Tracker,
  recorder: Recorder,
  is_failing: Bool = false,
  saved: Handover? = none,
  is_handover_failing: Bool = false,
}

// Takes over the last observer's runs, so the caller has to hold the journal's lock.
fn Observer.new(
  folder: Path,
  interval: Duration,
  scheduler: ProcessEntry,
  take boot: Text,
) -> Observer {
  left = Handover.load(folder, boot)
  Observer {
    folder,
    interval,
    boot,
    scheduler: scheduler.id.pid,
    earlier_scheduler_commands: left.scheduler_commands,
    tracker: Tracker.new(scheduler, Process.pid(), left.known),
    recorder: Recorder.new(interval),
  }
}

// Fails if the journal doesn't reach the end of the watch.
fn Observer.watch(edit self, signals: sockets.SignalQueue, after_each_look: fn()) {
  loop {
    @look()
    after_each_look()
    is_finished = not @tracker.is_scheduler_alive and @tracker.members.is_empty()
    if is_finished or signals.next(wait: @interval) is not none { break }
  }

  @write(@recorder.flush())
  if @is_failing { fail error.other("the end of the watch wasn't recorded") }
}

// A failure, such as a full disk, leaves a break in the journal, and the next look tries again.
fn Observer.look(edit self) {
  @try_look() catch e {
    if not @is_failing { Log.line("nightjobs: not recording: {e}") }
    @is_failing = true
    @recorder = Recorder.new(@interval)
    return
  }

  if @is_failing { Log.line("nightjobs: recording again") }
  @is_failing = false
}

fn Observer.try_look(edit self) {
  snapshot = @follow_descendants()
  if @tracker.is_scheduler_alive {
    @scheduler_command = processes.command(@scheduler) else @scheduler_command
  }

  // This comes first, so that however we end, the next observer can go on with each listed run.
  handover_failure = @save_handover()
  runs = @sightings()
  look = Look {
    at: snapshot.at,
    boot: @boot,
    uptime: snapshot.uptime,
    is_scheduler_alive: @tracker.is_scheduler_alive,
    runs,
  }

  @write(@recorder.record(look))

  // That failure makes no break in the journal. If both have failed, one message is enough.
  if handover_failure is some(e) and not @is_handover_failing {
    Log.line("nightjobs: a restart could now cut a run short: {e}")
  }

  @is_handover_failing = handover_failure is not none
}

// A launcher may fork and exit while a snapshot is being taken, so that neither it nor its child
// is there. So we only use a snapshot that was begun after all of its missing processes had gone.
// Each further try needs another of them to have ended, so this can't go on for long.
fn Observer.follow_descendants(edit self) -> Snapshot {
  var gone = Set<ProcessId>()
  loop {
    snapshot = processes.snapshot()
    missing = @tracker.missing_from(snapshot)
    if gone.has_all(missing) {
      @tracker.look(snapshot)
      return snapshot
    }

    gone.add_all(missing)
  }
}

fn Observer.sightings(self) -> List<Sighting> {
  var runs = Map<Root, Sighting>()
  for id in @tracker.members.keys().sorted_by(id => (id.started, id.pid)) {
    root = @tracker.members[id]
    edit run = runs.get_or_insert(root, Sighting {
      pid: root.id.pid,
      started: root.id.started,
      is_orphan: root.is_orphan,
    })

    // A fork has its scheduler's command until it runs its own, and that may name every job.
    if processes.command(id.pid) is some(command) and command != @scheduler_command_of(root) {
      run.commands.push(command)
    }
  }

  runs.values()
}

fn Observer.scheduler_command_of(self, run: Root) -> Text? {
  @earlier_scheduler_commands.get(run) else @scheduler_command
}

// Returns the failure, if there was one. The next look then tries again.
fn Observer.save_handover(edit self) -> io.Error? {
  var latest = Handover { boot: @boot, known: @tracker.known() }
  for _, run in @tracker.members {
    latest.scheduler_commands[run] = @scheduler_command_of(run) else continue
  }

  if latest != @saved {
    latest.save(@folder) catch e { return e }
    @saved = latest
  }

  none
}

fn Observer.write(self, looks: [Look]) {
  if not looks.is_empty() {
    io.append_lines(journal.file_in(@folder), journal.encode(looks))
  }
}
