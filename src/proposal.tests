// Worked examples of collisions and their moves. There are more beside turns, queues, demands and
// dropping, and the drawn tests are in reruns.tests.
import ./office { Actual, over_three_nights, proposed, ran }
import ./plans { daily, job, office_plan, plan_of }

fn overrun() -> List<Actual> {
  [ran("update", 1h, 100m), ran("extract", 2h, 30m), ran("notices", 3h, 10m)]
}

test "moving one job out of a collision doesn't cause another" {
  expect over_three_nights(overrun()) == Proposal { moves: [0, 40, 10, 0], unsolved: [] }
  expect over_three_nights(overrun(), margin: 5m).moves == [0, 45, 20, 0]
}

test "nothing moves if nothing collided, or only an extra run did" {
  quiet = [ran("update", 1h, 30m), ran("extract", 2h, 30m), ran("update", 130m, 10m)]
  expect over_three_nights(quiet) == Proposal { moves: [0, 0, 0, 0], unsolved: [] }
  expect over_three_nights([]) == Proposal { moves: [0, 0, 0, 0], unsolved: [] }
}

test "a job that can't move far enough has the others move around it" {
  expect over_three_nights(overrun(), office_plan().changing("extract", max_move: each(0s, 39m)))
    == Proposal { moves: [90, 0, 0, 0], unsolved: [] }
}

test "collisions that no allowed move avoids are named" {
  fixed = office_plan().fixing(["update", "extract"])
  expect over_three_nights(overrun(), fixed) == Proposal { moves: [0, 0, 0, 0], unsolved: [(0, 1)] }
  expect over_three_nights([ran("notices", 3h, 25h), ran("notices", 27h, 1h)]).unsolved.has((2, 2))
}

test "one bad night doesn't forfeit the rest" {
  var runs = List<Actual>()
  for night, length in [80m, 9h, 100m] {
    runs.append([ran("update", night * 24h + 1h, length), ran("extract", night * 24h + 2h, 20m)])
  }

  expect over_three_nights(runs, office_plan().fixing(["update"]))
    == Proposal { moves: [0, 40, 0, 0], unsolved: [(0, 1)] }
}

test "others keep out of the way of a job that can't move, even if it's too soon" {
  plan = plan_of([
    job("backup", daily(30m)),
    job("update", daily(1h)),
    job("extract", daily(2h), apart_from: ["backup"], needs: ["update"], max_move: 0s),
  ])
  runs = [ran("backup", 30m, 100m), ran("update", 1h, 70m), ran("extract", 2h, 20m)]
  expect proposed(runs, plan).moves == [110, 0, 0]
}

test "others move around a job that's held by its deadline, even from before its source" {
  (backup, move) = each((30m, 110), (90m, 50))
  plan = plan_of([
    job("intake", daily(0h), max_move: 0s),
    job("backup", daily(backup)),
    job("update", daily(1h), apart_from: ["intake"]),
    job("extract", daily(2h), apart_from: ["backup"], needs: ["update"], finish_by: "02:25"),
  ])
  runs = [
    ran("intake", 0h, 70m),
    ran("backup", backup, 2h),
    ran("update", 1h, 9m),
    ran("extract", 2h, 20m),
  ]
  expect proposed(runs, plan) == Proposal { moves: [0, move, 10, 0], unsolved: [] }
}
