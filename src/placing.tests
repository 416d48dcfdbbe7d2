fn night(number: u16) -> time.Date { time.Date.from_day_number(number) }

// Takes each run's start and end in minutes.
fn lane(job: JobId, runs: [(u16, u16)], apart_from: [JobId], max_move: Minutes = 360) -> Lane {
  busy: Timeline = runs.map(((from, to)) => Busy {
    from: Int(from) * 60_000,
    to: Int(to) * 60_000,
    night: night(from / 1440),
  })

  Lane { job, runs: ByMove { unmoved: busy, moved: busy }, apart_from, max_move }
}

fn moves(lanes: [Lane]) -> List<Int?> {
  place(lanes).map(placement => if placement.is_clear { Int(placement.move) } else { none })
}

test "a job moves past the worst night, and pushes the next one along" {
  update = lane(0, [(60, 130), (1500, 1600)], [1])
  extract = lane(1, [(120, 150), (1560, 1590)], [0, 2])
  expect moves([update, extract, lane(2, [(180, 190), (1620, 1630)], [1])]) == [0, 40, 10]
}

test "a job stays if it only touches another, or may run beside it" {
  expect moves([lane(0, [(0, 60)], [1]), lane(1, [(60, 70)], [0]), lane(2, [(30, 90)], [])])
    == [0, 0, 0]
}

test "a job that can't get clear stays, and later ones keep out of its way" {
  lanes = [lane(0, [(0, 60)], [1]), lane(1, [(30, 90)], [0, 2], 29), lane(2, [(80, 85)], [1])]
  expect moves(lanes) == [0, none, 10]
}

test "a long run is noticed behind a short one" {
  expect moves([lane(0, [(0, 100), (10, 20)], [1]), lane(1, [(50, 60)], [0])]) == [0, 50]
}

test "a job that can't get clear takes the smallest move that leaves it blocked on the fewest nights" {
  update = lane(0, [(60, 140), (1500, 2040), (2940, 3040)], [1])
  runs: List<(u16, u16)> = [(120, 140), (1560, 1580), (3000, 3020)]
  expect place([update, lane(1, runs, [0])])[1] == Placement { move: 40, is_clear: false }
  expect place([update, lane(1, runs, [0], 39)])[1] == Placement { move: 20, is_clear: false }
  expect place([update, lane(1, runs, [0], 19)])[1] == Placement { move: 0, is_clear: false }
}

// These times are in units of 20 s, so that runs often touch, or miss by less than a minute. A run
// may start `sooner` minutes sooner once it's moved.
data DrawnRun { night: Few, from: Short, length: Short, lag: Short, sooner: Few }

data DrawnLane {
  runs: DrawnRuns,
  unwatched: DrawnRuns,
  max_move: Short,
  has_need: Bool,
  max_lead: Short,
}

type DrawnRuns = List<DrawnRun> where it.size <= 6
type Few = u16 where it <= 3
type Short = Int where 0 <= it <= 40

// It may need the job before it.
fn DrawnLane.lane(self, job: JobId) -> Lane {
  var needs = List<Need>()
  if @has_need and job > 0 {
    lags = @runs.map(run => Lag {
      minutes: ByMove { unmoved: run.lag - 25, moved: run.lag - 25 + run.sooner },
      night: night(run.night),
    })

    leads = [0, 1].map(
      move => max(@max_lead - move * 3, -(lags.map(lag => lag.minutes.at(move)).max() else -1440))
    )
    needs.push(Need { job: job - 1, max_lead: ByMove { unmoved: leads[0], moved: leads[1] }, lags })
  }

  Lane {
    job,
    runs: ByMove {
      unmoved: timeline(@runs, is_moved: false),
      moved: timeline(@runs, is_moved: true),
    },
    apart_from: [0, 1, 2],
    max_move: @max_move / 2,
    needs,
    unwatched: Unwatched { all: timeline(@unwatched, is_moved: false) },
  }
}

fn timeline(drawn: [DrawnRun], is_moved: Bool) -> Timeline {
  runs = drawn.map(run => {
    from = (Int(run.night) * 30 + run.from) * 20_000
    sooner = if is_moved { Int(run.sooner) * 60_000 } else { 0 }
    Busy { from: from - sooner, to: from + run.length * 20_000, night: night(run.night) }
  })

  runs.sorted_by(run => run.from)
}

// A slow model, which tries every pair of runs.
fn count_by_every_pair(lanes: [Lane], placed: [Placement], at: Size, move: Int) -> Int {
  var nights = Set<time.Date>()
  for before in 0..at {
    lead = (move - placed[before].move) * 60_000
    recorded = lanes[before].runs.at(placed[before].move)
    nights.extend(nights_met(lanes[at].runs.at(move), lead, recorded + lanes[before].unwatched.all))
    nights.extend(nights_met(lanes[at].unwatched.all, lead, recorded))
  }

  for need in lanes[at].needs {
    for lag in need.lags {
      if move < placed[need.job].move + lag.minutes.at(move) { nights.add(lag.night) }
    }
  }

  nights.size
}

fn nights_met(runs: [Busy], lead: Int, others: [Busy]) -> List<time.Date> {
  runs
    .filter(run => others.any(other => run.from + lead < other.to and other.from < run.to + lead))
    .map(run => run.night)
}

test "each job gets the move that trying them all would choose" (drawn: [DrawnLane; 3]) {
  lanes = List.filled_by(3, job => drawn[job].lane(job))
  placed = place(lanes)
  for at, each in lanes {
    counts = List.filled_by(each.max_move + 1, move => count_by_every_pair(lanes, placed, at, move))
    expect blocked_nights(lanes, placed[..at]) == counts

    allowed = List
      .filled_by(counts.size, move => move)
      .filter(
        move => each.needs.all(need => placed[need.job].move - move <= need.max_lead.at(move))
      )
    expect placed[at].move == (allowed.min_by(move => (counts[move], move)) else each.max_move)
    expect placed[at].is_clear == counts.has(0)
  }
}
