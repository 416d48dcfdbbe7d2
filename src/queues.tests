// Worked examples of waits that remain after the moves.
import ./journal { Look }
import ./office { over_three_nights, proposed, ran }
import ./plans { chain_plan, daily, job, office_plan, plan_of }
import ./proposal { Proposal }
import ./roster { Roster }

test "a run whose wait no move can end still collides where it did" {
  fixed = office_plan().fixing(["update", "extract"])
  runs = [ran("update", 1h, 115m), ran("extract", 175m, 20m), ran("notices", 3h, 10m)]
  expect over_three_nights(runs, fixed) == Proposal { moves: [0, 0, 15, 0], unsolved: [(0, 1)] }
}

test "a job that waits for its own last run would still wait, and others keep clear of that" {
  twice = office_plan().changing("update", schedule: "0,30 1 * * *")
  runs = [ran("update", 1h, 50m), ran("update", 110m, 50m), ran("extract", 2h, 10m)]
  expect over_three_nights(runs, twice) == Proposal { moves: [0, 40, 0, 0], unsolved: [(0, 0)] }
}

test "a wait for a run that ended less than a millisecond after the slot is still a wait" {
  looks = office.observe([ran("update", 1h, 1h), ran("extract", 122m, 10m)])
    .map(look => Look { ..look, at: look.at + 500us })
  timetable = chain_plan().fixing(["extract"]).timetable()
  expect Proposal.of(Roster.of(office.history_of(looks), timetable), timetable, 0s).moves
    == [0, 0, 0]
}

test "a job that loses its place in a queue goes behind the other, if that's soon enough" {
  (finish_by, move) = each(("03:50", 120), ("03:49", 0))
  plan = plan_of([
    job("update", daily(1h), max_move: 0s),
    job("extract", daily(80m), finish_by: finish_by),
    job("notices", daily(90m), max_move: 0s),
  ])
  runs = [ran("update", 1h, 90m), ran("extract", 150m, 30m), ran("notices", 3h, 50m)]
  expect proposed(runs, plan).moves == [0, move, 0]
}

test "a queue that wasn't in the order of its slots stays as it was, if none of it moves" {
  plan = plan_of([
    job("update", daily(1h), max_move: 0s),
    job("extract", daily(80m), max_move: 0s),
    job("notices", daily(90m), finish_by: "03:20", max_move: 0s),
  ])
  runs = [ran("update", 1h, 90m), ran("notices", 150m, 50m), ran("extract", 200m, 5m)]
  expect proposed(runs, plan) == Proposal { moves: [0, 0, 0], unsolved: [(0, 1), (0, 2), (1, 2)] }
}
