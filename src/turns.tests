// Worked examples of where a late, unfinished or missed run is replayed.
import ./office { over_three_nights, proposed, ran }
import ./plans { daily, job, office_plan, plan_of }
import ./proposal { Proposal }

test "a run that had to wait gets a time at which it wouldn't have" {
  expect over_three_nights([ran("update", 1h, 100m), ran("extract", 161m, 10m)]).moves
    == [0, 40, 0, 0]

  // The timetable doesn't keep these two apart, but the scheduler did.
  expect over_three_nights([
    ran("update", 1h, 150m),
    ran("extract", 20m, 1m),
    ran("notices", 211m, 10m),
  ]).moves == [0, 90, 31, 0]
}

test "a run that waited for an extra run is replayed as it ran, since no move frees it" {
  runs = [
    ran("update", 1h, 10m),
    ran("update", 110m, 65m),
    ran("extract", 175m, 20m),
    ran("notices", 3h, 10m),
  ]
  expect over_three_nights(runs) == Proposal { moves: [0, 0, 15, 0], unsolved: [] }
}

test "a late run is replayed as it ran if it would have been over before its holdup began" {
  runs = [ran("update", 150m, 25m), ran("extract", 175m, 20m), ran("notices", 3h, 10m)]
  expect over_three_nights(runs) == Proposal { moves: [0, 0, 15, 0], unsolved: [] }
}

test "a move doesn't count if the run would spend it waiting for an extra run" {
  runs = [
    ran("update", 1h, 10m),
    ran("update", 110m, 65m),
    ran("extract", 175m, 20m),
    ran("notices", 3h, 20m),
  ]
  expect over_three_nights(runs, office_plan().fixing(["notices"]))
    == Proposal { moves: [0, 80, 0, 0], unsolved: [] }
}

test "others needn't keep clear of an unexplained wait, if its job isn't moved" {
  plan = plan_of([job("extract", daily(2h)), job("backup", daily(130m), apart_from: ["extract"])])
  runs = [ran("backup", 130m, 10m), ran("extract", 160m, 20m)]
  expect proposed(runs, plan) == Proposal { moves: [0, 0], unsolved: [] }
}

test "a moved job may be as late as it was, even if it waited for an extra run" {
  (finish_by, move) = each(("04:10", 70), ("04:09", 0))
  plan = plan_of([
    job("update", daily(1h)),
    job("extract", daily(2h), finish_by: finish_by),
    job("backup", daily(150m), apart_from: ["extract"], max_move: 0s),
  ])
  runs = [
    ran("update", 1h, 10m),
    ran(each("logrotate", "update"), 110m, 50m),
    ran("backup", 150m, 40m),
    ran("extract", 160m, 20m),
  ]
  expect proposed(runs, plan).moves == [0, move, 0]
}

test "a run whose end wasn't seen is replayed as far as it was" {
  runs = [ran("update", 1h, 5h), ran("extract", 2h, 5m)]
  expect proposed(runs, periods: [(0h, 150m), (20h, 21h)]).moves == [0, 31, 0, 0]
}

test "a start that was missed because of another job gets room for its usual length" {
  runs = [ran("update", 1h, 100m), ran("notices", 3h, 10m), ran("extract", 26h, 31m)]
  expect over_three_nights(runs).moves == [0, 40, 10, 0]
}
