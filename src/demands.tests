// Worked examples of how needs and deadlines limit the moves.
import ./office { proposed, ran }
import ./plans { daily, job, plan_of }
import ./proposal { Proposal }

test "a job follows its source, where it could otherwise have stayed in front of it" {
  plan = plan_of([
    job("notices", daily(150m), needs: ["extract"]),
    job("extract", daily(2h), needs: ["update"]),
    job("update", daily(1h)),
  ])
  runs = [ran("update", 1h, 2h), ran("extract", 2h, 20m), ran("notices", 150m, 10m)]
  expect proposed(runs, plan) == Proposal { moves: [50, 60, 0], unsolved: [] }
}

test "a deadline at the end of the chain limits a move at its start, and the margin counts" {
  (finish_by, is_met) = each(("03:45", true), ("03:44", false))
  plan = plan_of([
    job("update", daily(1h)),
    job("extract", daily(2h), needs: ["update"]),
    job("notices", daily(150m), needs: ["extract"], finish_by: finish_by),
  ])
  runs = [ran("update", 1h, 2h), ran("extract", 2h, 20m), ran("notices", 150m, 10m)]
  expect proposed(runs, plan, margin: 5m)
    == if is_met {
      Proposal { moves: [0, 65, 60], unsolved: [] }
    } else {
      Proposal {
        moves: [0, 0, 0],
        unsolved: [(0, 1)],
        unmet: [Unmet { job: 1, need: 0, nights: 1 }],
      }
    }
}

test "a move may end a wait, if the run is then no later than it was" {
  plan = plan_of([
    job("update", daily(1h)),
    job("extract", daily(2h), needs: ["update"], finish_by: "03:00"),
  ])
  expect proposed([ran("update", 1h, 100m), ran("extract", 161m, 30m)], plan)
    == Proposal { moves: [0, 40], unsolved: [], unmet: [Unmet { job: 1, need: none, nights: 1 }] }
}

test "a move may not keep another job waiting until it's past its deadline" {
  (finish_by, move) = each(("03:30", 20), ("03:29", 0))
  plan = plan_of([
    job("intake", daily(0h), max_move: 0s),
    job("update", daily(1h), apart_from: ["intake"], max_move: 30m),
    job("extract", daily(2h), finish_by: finish_by, max_move: 5m),
  ])
  runs = [ran("intake", 0h, 80m), ran("update", 1h, 100m), ran("extract", 160m, 30m)]
  proposal = proposed(runs, plan)
  expect proposal.moves == [0, move, 0] and proposal.unmet.is_empty()
}

test "a move may not end a wait that kept a run from starting before its source was over" {
  plan = plan_of([
    job("backup", daily(1h)),
    job("update", daily(90m), max_move: 0s),
    job("extract", daily(2h), needs: ["update"], max_move: 0s),
  ])
  runs = [ran("backup", 1h, 100m), ran("update", 90m, 1h), ran("extract", 160m, 10m)]
  expect proposed(runs, plan).moves == [0, 0, 0]
}

test "a move may not put a run at the front of its queue, if it would then start too soon" {
  plan = plan_of([
    job("intake", daily(0h), max_move: 0s),
    job("backup", daily(1h), apart_from: ["intake"], max_move: 65m),
    job("update", daily(90m), max_move: 0s),
    job("extract", daily(2h), needs: ["update"], max_move: 1m),
  ])
  runs = [
    ran("intake", 0h, 125m),
    ran("backup", 1h, 100m),
    ran("update", 90m, 1h),
    ran("extract", 160m, 10m),
  ]
  expect proposed(runs, plan).moves == [0, 0, 0, 0]
}
