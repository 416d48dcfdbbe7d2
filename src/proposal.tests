import ./journal { Look }
import ./office { Actual, proposed, ran }
import ./plans { Plan, chain_plan, daily, job, office_plan, plan_of }

fn over_three_nights(
  runs: [Actual],
  plan: Plan = office_plan(),
  margin: Duration = 0s,
) -> Proposal {
  proposed(runs, plan, [(0h, 72h)], margin)
}

fn overrun() -> List<Actual> {
  [ran("update", 1h, 100m), ran("extract", 2h, 30m), ran("notices", 3h, 10m)]
}

test "moving one job out of a collision doesn't cause another" {
  expect over_three_nights(overrun()) == Proposal { moves: [0, 40, 10, 0], unsolved: [] }
  expect over_three_nights(overrun(), margin: 5m).moves == [0, 45, 20, 0]
}

test "nothing moves if nothing collided, or only an extra run did" {
  quiet = [ran("update", 1h, 30m), ran("extract", 2h, 30m), ran("update", 130m, 10m)]
  expect over_three_nights(quiet) == Proposal { moves: [0, 0, 0, 0], unsolved: [] }
  expect over_three_nights([]) == Proposal { moves: [0, 0, 0, 0], unsolved: [] }
}

test "a run that had to wait gets a time at which it wouldn't have" {
  expect over_three_nights([ran("update", 1h, 100m), ran("extract", 161m, 10m)]).moves
    == [0, 40, 0, 0]

  // The timetable doesn't keep these two apart, but the scheduler did.
  expect over_three_nights([
    ran("update", 1h, 150m),
    ran("extract", 20m, 1m),
    ran("notices", 211m, 10m),
  ]).moves == [0, 90, 31, 0]
}

test "a run that waited for an extra run is replayed as it ran, since no move frees it" {
  runs = [
    ran("update", 1h, 10m),
    ran("update", 110m, 65m),
    ran("extract", 175m, 20m),
    ran("notices", 3h, 10m),
  ]
  expect over_three_nights(runs) == Proposal { moves: [0, 0, 15, 0], unsolved: [] }
}

test "a late run is replayed as it ran if it would have been over before its holdup began" {
  runs = [ran("update", 150m, 25m), ran("extract", 175m, 20m), ran("notices", 3h, 10m)]
  expect over_three_nights(runs) == Proposal { moves: [0, 0, 15, 0], unsolved: [] }
}

test "a run whose wait no move can end still collides where it did" {
  fixed = office_plan().fixing(["update", "extract"])
  runs = [ran("update", 1h, 115m), ran("extract", 175m, 20m), ran("notices", 3h, 10m)]
  expect over_three_nights(runs, fixed) == Proposal { moves: [0, 0, 15, 0], unsolved: [(0, 1)] }
}

test "a move doesn't count if the run would spend it waiting for an extra run" {
  runs = [
    ran("update", 1h, 10m),
    ran("update", 110m, 65m),
    ran("extract", 175m, 20m),
    ran("notices", 3h, 20m),
  ]
  expect over_three_nights(runs, office_plan().fixing(["notices"]))
    == Proposal { moves: [0, 80, 0, 0], unsolved: [] }
}

test "a run whose end wasn't seen is replayed as far as it was" {
  runs = [ran("update", 1h, 5h), ran("extract", 2h, 5m)]
  expect proposed(runs, periods: [(0h, 150m), (20h, 21h)]).moves == [0, 31, 0, 0]
}

test "a start that was missed because of another job gets room for its usual length" {
  runs = [ran("update", 1h, 100m), ran("notices", 3h, 10m), ran("extract", 26h, 31m)]
  expect over_three_nights(runs).moves == [0, 40, 10, 0]
}

test "a job that can't move far enough has the others move around it" {
  expect over_three_nights(overrun(), office_plan().changing("extract", max_move: each(0s, 39m)))
    == Proposal { moves: [90, 0, 0, 0], unsolved: [] }
}

test "collisions that no allowed move avoids are named" {
  fixed = office_plan().fixing(["update", "extract"])
  expect over_three_nights(overrun(), fixed) == Proposal { moves: [0, 0, 0, 0], unsolved: [(0, 1)] }
  expect over_three_nights([ran("notices", 3h, 25h), ran("notices", 27h, 1h)]).unsolved.has((2, 2))
}

test "one bad night doesn't forfeit the rest" {
  var runs = List<Actual>()
  for night, length in [80m, 9h, 100m] {
    runs.append([ran("update", night * 24h + 1h, length), ran("extract", night * 24h + 2h, 20m)])
  }

  expect over_three_nights(runs, office_plan().fixing(["update"]))
    == Proposal { moves: [0, 40, 0, 0], unsolved: [(0, 1)] }
}

test "a job that waits for its own last run would still wait, and others keep clear of that" {
  twice = office_plan().changing("update", schedule: "0,30 1 * * *")
  runs = [ran("update", 1h, 50m), ran("update", 110m, 50m), ran("extract", 2h, 10m)]
  expect over_three_nights(runs, twice) == Proposal { moves: [0, 40, 0, 0], unsolved: [(0, 0)] }
}

test "a job follows its source, where it could otherwise have stayed in front of it" {
  plan = plan_of([
    job("notices", daily(150m), needs: ["extract"]),
    job("extract", daily(2h), needs: ["update"]),
    job("update", daily(1h)),
  ])
  runs = [ran("update", 1h, 2h), ran("extract", 2h, 20m), ran("notices", 150m, 10m)]
  expect proposed(runs, plan) == Proposal { moves: [50, 60, 0], unsolved: [] }
}

test "a deadline at the end of the chain limits a move at its start, and the margin counts" {
  (finish_by, is_met) = each(("03:45", true), ("03:44", false))
  plan = plan_of([
    job("update", daily(1h)),
    job("extract", daily(2h), needs: ["update"]),
    job("notices", daily(150m), needs: ["extract"], finish_by: finish_by),
  ])
  runs = [ran("update", 1h, 2h), ran("extract", 2h, 20m), ran("notices", 150m, 10m)]
  expect proposed(runs, plan, margin: 5m)
    == if is_met {
      Proposal { moves: [0, 65, 60], unsolved: [] }
    } else {
      Proposal {
        moves: [0, 0, 0],
        unsolved: [(0, 1)],
        unmet: [Unmet { job: 1, need: 0, nights: 1 }],
      }
    }
}

test "others keep out of the way of a job that can't move, even if it's too soon" {
  plan = plan_of([
    job("backup", daily(30m)),
    job("update", daily(1h)),
    job("extract", daily(2h), apart_from: ["backup"], needs: ["update"], max_move: 0s),
  ])
  runs = [ran("backup", 30m, 100m), ran("update", 1h, 70m), ran("extract", 2h, 20m)]
  expect proposed(runs, plan).moves == [110, 0, 0]
}

test "others move around a job that's held by its deadline, even from before its source" {
  (backup, move) = each((30m, 110), (90m, 50))
  plan = plan_of([
    job("intake", daily(0h), max_move: 0s),
    job("backup", daily(backup)),
    job("update", daily(1h), apart_from: ["intake"]),
    job("extract", daily(2h), apart_from: ["backup"], needs: ["update"], finish_by: "02:25"),
  ])
  runs = [
    ran("intake", 0h, 70m),
    ran("backup", backup, 2h),
    ran("update", 1h, 9m),
    ran("extract", 2h, 20m),
  ]
  expect proposed(runs, plan) == Proposal { moves: [0, move, 10, 0], unsolved: [] }
}

test "a move may end a wait, if the run is then no later than it was" {
  plan = plan_of([
    job("update", daily(1h)),
    job("extract", daily(2h), needs: ["update"], finish_by: "03:00"),
  ])
  expect proposed([ran("update", 1h, 100m), ran("extract", 161m, 30m)], plan)
    == Proposal { moves: [0, 40], unsolved: [], unmet: [Unmet { job: 1, need: none, nights: 1 }] }
}

test "a move may not keep another job waiting until it's past its deadline" {
  (finish_by, move) = each(("03:30", 20), ("03:29", 0))
  plan = plan_of([
    job("intake", daily(0h), max_move: 0s),
    job("update", daily(1h), apart_from: ["intake"], max_move: 30m),
    job("extract", daily(2h), finish_by: finish_by, max_move: 5m),
  ])
  runs = [ran("intake", 0h, 80m), ran("update", 1h, 100m), ran("extract", 160m, 30m)]
  proposal = proposed(runs, plan)
  expect proposal.moves == [0, move, 0] and proposal.unmet.is_empty()
}

test "a move may not end a wait that kept a run from starting before its source was over" {
  plan = plan_of([
    job("backup", daily(1h)),
    job("update", daily(90m), max_move: 0s),
    job("extract", daily(2h), needs: ["update"], max_move: 0s),
  ])
  runs = [ran("backup", 1h, 100m), ran("update", 90m, 1h), ran("extract", 160m, 10m)]
  expect proposed(runs, plan).moves == [0, 0, 0]
}

test "a move may not put a run at the front of its queue, if it would then start too soon" {
  plan = plan_of([
    job("intake", daily(0h), max_move: 0s),
    job("backup", daily(1h), apart_from: ["intake"], max_move: 65m),
    job("update", daily(90m), max_move: 0s),
    job("extract", daily(2h), needs: ["update"], max_move: 1m),
  ])
  runs = [
    ran("intake", 0h, 125m),
    ran("backup", 1h, 100m),
    ran("update", 90m, 1h),
    ran("extract", 160m, 10m),
  ]
  expect proposed(runs, plan).moves == [0, 0, 0, 0]
}

test "a wait for a run that ended less than a millisecond after the slot is still a wait" {
  looks = office.observe([ran("update", 1h, 1h), ran("extract", 122m, 10m)])
    .map(look => Look { ..look, at: look.at + 500us })
  timetable = chain_plan().fixing(["extract"]).timetable()
  expect Proposal.of(Roster.of(office.history_of(looks), timetable), timetable, 0s).moves
    == [0, 0, 0]
}

test "a job that loses its place in a queue goes behind the other, if that's soon enough" {
  (finish_by, move) = each(("03:50", 120), ("03:49", 0))
  plan = plan_of([
    job("update", daily(1h), max_move: 0s),
    job("extract", daily(80m), finish_by: finish_by),
    job("notices", daily(90m), max_move: 0s),
  ])
  runs = [ran("update", 1h, 90m), ran("extract", 150m, 30m), ran("notices", 3h, 50m)]
  expect proposed(runs, plan).moves == [0, move, 0]
}

test "a queue that wasn't in the order of its slots stays as it was, if none of it moves" {
  plan = plan_of([
    job("update", daily(1h), max_move: 0s),
    job("extract", daily(80m), max_move: 0s),
    job("notices", daily(90m), finish_by: "03:20", max_move: 0s),
  ])
  runs = [ran("update", 1h, 90m), ran("notices", 150m, 50m), ran("extract", 200m, 5m)]
  expect proposed(runs, plan) == Proposal { moves: [0, 0, 0], unsolved: [(0, 1), (0, 2), (1, 2)] }
}

test "others needn't keep clear of an unexplained wait, if its job isn't moved" {
  plan = plan_of([job("extract", daily(2h)), job("backup", daily(130m), apart_from: ["extract"])])
  runs = [ran("backup", 130m, 10m), ran("extract", 160m, 20m)]
  expect proposed(runs, plan) == Proposal { moves: [0, 0], unsolved: [] }
}

test "a moved job may be as late as it was, even if it waited for an extra run" {
  (finish_by, move) = each(("04:10", 70), ("04:09", 0))
  plan = plan_of([
    job("update", daily(1h)),
    job("extract", daily(2h), finish_by: finish_by),
    job("backup", daily(150m), apart_from: ["extract"], max_move: 0s),
  ])
  runs = [
    ran("update", 1h, 10m),
    ran(each("logrotate", "update"), 110m, 50m),
    ran("backup", 150m, 40m),
    ran("extract", 160m, 20m),
  ]
  expect proposed(runs, plan).moves == [0, move, 0]
}

// The update overruns on one night of three, which pushes the extract into the notices. The check
// has to move on every night, for the intake alone.
fn moves_after_overrun(
  print_due: Duration,
  print_avoids: Str,
  print_max_move: Duration? = none,
) -> List<Minutes> {
  plan = plan_of([
    job("intake", daily(0h)),
    job("check", daily(10m), apart_from: ["intake", "extract"]),
    job("update", daily(1h), max_move: 0s),
    job("extract", daily(2h), apart_from: ["update"], max_move: 1h),
    job("notices", daily(3h), apart_from: ["extract"], max_move: 30m),
    job("print", daily(print_due), apart_from: [print_avoids], max_move: print_max_move),
  ])

  var runs = List<Actual>()
  for day, update in [40m, 2h, 40m] {
    night: List<(Str, Duration, Duration)> = [
      ("intake", 0h, 20m),
      ("check", 10m, 10m),
      ("update", 1h, update),
      ("extract", 2h, 30m),
      ("notices", 3h, 20m),
      ("print", print_due, 1h),
    ]
    for (name, from, length) in night { runs.push(ran(name, day * 24h + from, length)) }
  }

  over_three_nights(runs, plan).moves
}

test "moves that only do harm together are dropped together, and no others" {
  expect moves_after_overrun(210m, "notices") == [0, 10, 0, 60, 30, 20]
  expect moves_after_overrun(210m, "notices", print_max_move: 1m) == [0, 10, 0, 0, 0, 0]
}

test "a move that only made way for a dropped one goes too" {
  expect moves_after_overrun(190m, "extract", print_max_move: 1m) == [0, 10, 0, 0, 0, 0]
}
