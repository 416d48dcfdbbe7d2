import ./office { Actual, ran, roster_of, roster_with_clock_set }
import ./plans { office_plan }

fn found_in(runs: [Actual], periods: [(Duration, Duration)] = [(0h, 12h)]) -> List<Overlap> {
  find(roster_of(runs, periods).runs, office_plan().timetable())
}

const certain = Overlap { first: 0, second: 1, is_certain: true }
const possible = Overlap { first: 0, second: 1, is_certain: false }

test "jobs that were seen together overlap for certain, if they should be apart" {
  expect found_in([ran("update", 1h, 61m), ran("extract", 2h, 5m)]) == [certain]
  expect found_in([ran("backup", 1h, 2h), ran("backup", 2h, 5m)]) == [certain]
  expect found_in([ran("update", 1h, 3h), ran("notices", 3h, 5m)]) == []
}

test "a handover between two looks is only possible, whether or not they really met" {
  expect found_in([ran("update", 1h, 60m + each(10s, 50s)), ran("extract", 2h + 30s, 5m)])
    == [possible]
  expect found_in([ran("update", 1h, 60m), ran("extract", 2h + 1s, 5m)]) == []
}

test "an overlap during a break in the watch is only possible" {
  runs = [ran("update", 1h, 90m), ran("extract", 2h, 90m)]
  expect found_in(runs, [(0h, 110m), (3h, 12h)]) == [possible]
}

test "setting the clock doesn't make, hide or lengthen an overlap" {
  step = each(-30m, 30m)
  update = ran("update", 1h, 1h - 10s)
  runs = roster_with_clock_set([update, ran("extract", 110m, 20m)], 100m, step).runs
  expect find(runs, office_plan().timetable()) == [certain]
    and at_least(runs[0].run, runs[1].run) == 9m

  close = roster_with_clock_set([update, ran("extract", 2h - 20s, 20m)], 100m, step).runs
  expect find(close, office_plan().timetable()) == [possible]
    and at_most(close[0].run, close[1].run) == 20s

  apart = roster_with_clock_set([update, ran("extract", 2h, 20m)], 100m, step).runs
  expect find(apart, office_plan().timetable()) == []
}

data Drawn { job: Job, start: u8, length: u8 }
type Job = update | extract | notices

test "a certain overlap really happened, and no real one between runs that were seen is missing" (
  drawn: List<Drawn>,
) {
  actual = drawn.map(each => ran(each.job.name, each.start * 7s, each.length * 3s))
  runs = roster_of(actual, [(0h, 1h)]).runs
  found = find(runs, office_plan().timetable())

  // The observer looks on the minute, and lists runs in the order of `actual`.
  seen =
    actual.filter(run => run.from.round_up(1m) < run.to).sorted_by(run => run.from.round_up(1m))
  expect seen.size == runs.size
  for first, a in seen {
    for second in first + 1..seen.size {
      b = seen[second]
      shared = min(a.to, b.to) - max(a.from, b.from)
      may_share = [a.command, b.command].sorted() == ["notices", "update"]
      overlap = found.first_where(each => each.first == first and each.second == second)
      if shared > 0s and not may_share { expect overlap is not none }
      if overlap is none { continue }

      expect not may_share
      expect overlap?.is_certain == (max(a.from, b.from).round_up(1m) < min(a.to, b.to))
      expect at_least(runs[first].run, runs[second].run)
        <= max(shared, 0s)
        <= at_most(runs[first].run, runs[second].run)
    }
  }
}
