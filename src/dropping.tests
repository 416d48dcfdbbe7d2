// Worked examples of moves that are dropped.
import ./office { Actual, over_three_nights, ran }
import ./plans { daily, job, plan_of }

// The update overruns on one night of three, which pushes the extract into the notices. The check
// has to move on every night, for the intake alone.
fn moves_after_overrun(
  print_due: Duration,
  print_avoids: Str,
  print_max_move: Duration? = none,
) -> List<Minutes> {
  plan = plan_of([
    job("intake", daily(0h)),
    job("check", daily(10m), apart_from: ["intake", "extract"]),
    job("update", daily(1h), max_move: 0s),
    job("extract", daily(2h), apart_from: ["update"], max_move: 1h),
    job("notices", daily(3h), apart_from: ["extract"], max_move: 30m),
    job("print", daily(print_due), apart_from: [print_avoids], max_move: print_max_move),
  ])

  var runs = List<Actual>()
  for day, update in [40m, 2h, 40m] {
    night: List<(Str, Duration, Duration)> = [
      ("intake", 0h, 20m),
      ("check", 10m, 10m),
      ("update", 1h, update),
      ("extract", 2h, 30m),
      ("notices", 3h, 20m),
      ("print", print_due, 1h),
    ]
    for (name, from, length) in night { runs.push(ran(name, day * 24h + from, length)) }
  }

  over_three_nights(runs, plan).moves
}

test "moves that only do harm together are dropped together, and no others" {
  expect moves_after_overrun(210m, "notices") == [0, 10, 0, 60, 30, 20]
  expect moves_after_overrun(210m, "notices", print_max_move: 1m) == [0, 10, 0, 0, 0, 0]
}

test "a move that only made way for a dropped one goes too" {
  expect moves_after_overrun(190m, "extract", print_max_move: 1m) == [0, 10, 0, 0, 0, 0]
}
