import ./office { Actual, ran, roster_of }

fn updates(runs: [Actual], until: Duration) -> List<Run> {
  scheduled_runs(roster_of(runs, [(0h, until)]).runs, 0)
}

test "the range covers the nights, and leaves out extra runs and other jobs" {
  nights = [ran("update", 1h, 30m), ran("update", 25h, 90m), ran("update", 49h, 40m)]
  runs = updates(nights[..] + [ran("update", 12h, 2m), ran("extract", 2h, 5h)], 60h)
  expect range_of(runs) == Range { count: 3, shortest: 29m, median: 39m, longest: 90m }
}

test "an unfinished run doesn't shorten the range, and is noted once it's beyond it" {
  nights = [ran("update", 1h, 30m), ran("update", 25h, 90m)]
  early = updates(nights, 25h + 5m)
  expect range_of(early) == Range { count: 1, shortest: 29m, median: 29m, longest: 30m }
  expect unfinished_beyond(early, range_of(early)) is none

  late = updates(nights, 26h)
  expect unfinished_beyond(late, range_of(late)) == 1h
  expect range_of(updates(nights, 70m)) is none
}

type Seconds = Int where 60 <= it <= 7200
type Nights = List<Seconds> where 1 <= it.size <= 4

test "every run's real length is within the range" (lengths: Nights) {
  nights =
    List.filled_by(lengths.size, night => ran("update", night * 24h + 1h + 7s, lengths[night] * 1s))
  range = range_of(updates(nights, lengths.size * 24h)) else panic("every run was seen")
  for length in lengths { expect range.shortest <= length * 1s <= range.longest }
}
