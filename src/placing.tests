// Takes each run's start and end in minutes.
fn lane(job: JobId, runs: [(u16, u16)], apart_from: [JobId], max_move: Minutes = 360) -> Lane {
  busy = runs.map(((from, to)) => Busy { from: Int(from) * 60_000, to: Int(to) * 60_000 })
  Lane { job, runs: busy, apart_from, max_move }
}

fn moves(lanes: [Lane]) -> List<Int?> {
  place(lanes).map(placement => if placement.is_clear { Int(placement.move) } else { none })
}

test "a job moves past the worst night, and pushes the next one along" {
  update = lane(0, [(60, 130), (1500, 1600)], [1])
  extract = lane(1, [(120, 150), (1560, 1590)], [0, 2])
  expect moves([update, extract, lane(2, [(180, 190), (1620, 1630)], [1])]) == [0, 40, 10]
}

test "a job stays if it only touches another, or may run beside it" {
  expect moves([lane(0, [(0, 60)], [1]), lane(1, [(60, 70)], [0]), lane(2, [(30, 90)], [])])
    == [0, 0, 0]
}

test "a job that can't get clear stays, and later ones keep out of its way" {
  lanes = [lane(0, [(0, 60)], [1]), lane(1, [(30, 90)], [0, 2], 29), lane(2, [(80, 85)], [1])]
  expect moves(lanes) == [0, none, 10]
}

test "a long run is noticed behind a short one" {
  expect moves([lane(0, [(0, 100), (10, 20)], [1]), lane(1, [(50, 60)], [0])]) == [0, 50]
}
