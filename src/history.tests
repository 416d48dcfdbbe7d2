import ./journal { Recorder }
import ./office { history_of }

fn second(n: Int) -> Moment { Moment.from_seconds(n) }

// The machine booted at second 0, and each run's pid is the second at which it started.
fn look_at(n: Int, pids: [Int] = [], follows: Int? = none) -> Look {
  runs = pids.map(pid => Sighting { pid, started: pid * 1s })
  Look { at: second(n), boot: "b", uptime: n * 1s, follows: follows.map(m => m * 1s), runs }
}

fn Run.seconds(self) -> (Int, Int, Int) {
  (@started.seconds(), @last_seen().seconds(), @gone_by().seconds())
}

fn History.watched_seconds(self) -> List<(Int, Int)> {
  @watched.map(span => (span.from.seconds(), span.to.seconds()))
}

test "a run starts when the kernel says, and ends between two looks" {
  history = history_of([look_at(10, [3]), look_at(50, [3], 10), look_at(51, [], 50)])
  expect history.runs.map(run => (run.seconds(), run.is_end_seen)) == [((3, 50, 51), true)]
  expect history.watched_seconds() == [(10, 51)]
}

test "a run that outlasts a break is still one run, and one that doesn't has no known end" {
  // The line before the second one is missing, or there was none.
  history = history_of([look_at(10, [3, 4]), look_at(90, [3], each(none, 70))])
  expect history.runs.map(run => (run.seconds(), run.is_end_seen))
    == [((3, 90, 90), false), ((4, 10, 90), false)]
  expect history.watched_seconds() == [(10, 10), (90, 90)]
}

test "a reboot ends every run, even if its pid and start time come again" {
  history =
    history_of([look_at(10, [3]), Look { ..look_at(10, [3], 10), at: second(110), boot: "c" }])
  expect history.runs.map(run => run.seconds()) == [(3, 10, 100), (103, 110, 110)]
}

test "setting the clock doesn't change a run's length" {
  stepped = Look { ..look_at(11, [3]), at: second(each(-5000, 5000)) }
  after = Look { ..look_at(12, [], 11), at: stepped.at + 1s }
  expect history_of([look_at(10, [3]), stepped, after]).runs[0].seconds() == (3, 11, 12)
}

test "starts aren't being watched once the scheduler has gone" {
  gone = [look_at(11, [3], 10), look_at(60, [3], 11)].map(look => Look {
    ..look,
    is_scheduler_alive: false,
  })

  history = history_of([look_at(10, [3])][..] + gone)
  expect history.watched_seconds() == [(10, 11)] and history.runs[0].seconds() == (3, 60, 60)
}

test "a line with a damaged date adds no watched time" {
  damaged = Look { ..look_at(20, [], 10), at: second(1_000_000) }
  expect history_of([look_at(10), damaged, look_at(30, [], 20)]).watched
    .all(span => span.from == span.to)
}

type Step = start | end(u8) | wait(u8)

test "the lines that are kept tell the same story as all of the looks" (steps: List<Step>) {
  set_time_limit(120s)
  var looks = List<Look>(), alive = List<Int>()
  for step in steps {
    match step {
      :start => alive.push(looks.size)
      :end(pick) => if not alive.is_empty() { _ = alive.remove(Int(pick) % alive.size) }
      :wait(count) => for _ in 0..count { looks.push(look_at(looks.size, alive)) }
    }

    looks.push(look_at(looks.size, alive))
  }

  var recorder = Recorder.new(1s), lines = List<Look>()
  for look in looks { lines.append(recorder.record(look)) }
  history = history_of(lines + recorder.flush())
  expect history.runs.size == steps.count(step => step is :start)
  expect history.watched_seconds() == if looks.is_empty() { [] } else { [(0, looks.size - 1)] }

  for run in history.runs {
    pid = run.started.seconds()
    seen = looks.filter(look => look.runs.any(each => each.pid == pid))
    expect seen.last()?.at == run.last_seen()
    expect run.is_end_seen == not alive.has(pid)
    if run.is_end_seen { expect run.gone_by() == run.last_seen() + 1s }

    for other in history.runs {
      were_together = seen.any(look => look.runs.any(each => each.pid == other.started.seconds()))
      expect were_together
        == (run.first_look <= other.last_look and other.first_look <= run.last_look)
    }
  }
}

test "a line that lists a run twice doesn't make it two runs, which would overlap" {
  history = history_of([look_at(10, [3, 3]), look_at(11, [3, 3], 10), look_at(12, [], 11)])
  expect history.runs.map(run => (run.seconds(), run.is_end_seen)) == [((3, 11, 12), true)]
}
