// The proofs stop at the roster and the overlaps. These tests cover the words that the user reads.
import ./office { Actual, chain_json, history_of, observe, ran, timetable_of }

fn lines_for(runs: [Actual], periods: [(Duration, Duration)] = [(0h, 12h)]) -> List<Text> {
  write(history_of(observe(runs, periods)), timetable_of())
    .lines()
    .map(line => line.words().list().join(" "))
}

test "only a slot whose whole window was watched is called missed" {
  lines = lines_for([], [(0h, 7h)])
  expect lines.has("update 01:00 - - missed")
  expect lines.has("extract 02:00 - - no start seen (only partly watched)")
}

test "an overlap is only called certain if the jobs were seen together" {
  handover = lines_for([ran("update", 1h, 60m + 50s), ran("extract", 2h + 30s, 5m)])
  expect handover.has("2027-01-05 02:00:30 update and extract possible, for at most 30s")
  expect not handover.any(line => line.contains("certain"))

  piled_up = lines_for([ran("update", 1h, 1h), ran("update", 90m, 10m)])
  expect piled_up.has("2027-01-05 01:30:00 two runs of update certain, for at least 9m")
  expect piled_up.has("update - 01:30:00 9m extra run")
}

test "a run's length and its overlaps include the daemon that it left" {
  daemon = Actual { ..ran("update", 64m + 30s, 66m), is_orphan: true }
  lines = lines_for([ran("update", 1h, 4m + 40s), daemon, ran("extract", 2h, 30m)])
  expect lines.has("update 01:00 01:00:00 1h10m")
  expect lines.has("update 1 1h10m 1h10m 1h11m")
  expect lines.has("2027-01-05 02:00:00 update and extract certain, for at least 10m")
}

test "a run whose end wasn't seen says so, and stays out of the range" {
  lines = lines_for([ran("update", 1h, 3h)], [(0h, 2h)])
  expect lines.has("update 01:00 01:00:00 1h00m+ end not seen")
  expect lines.has("update 0 - - - an unfinished run took at least 1h00m")
}

test "a missed start is put down to the late run that was in its way" {
  lines = lines_for([ran("update", 90m, 1h)])
  expect lines.has("2027-01-05 01:30:00 update started 30m late and ran for 59m")
  expect lines.has("extract wasn't seen to start at 02:00, while update was running")
}

type Start = Int where 58 <= it <= 7 * 60 - 1

test "a job that ran isn't called missed, whichever lines are lost" (
  start: Start,
  lost: List<u16>,
) {
  var lines = observe([ran("update", start * 1m, 1m)], [(50m, 7h + 5m)])

  // The run's own line is the one that matters most.
  seen = lines.find_where(line => not line.runs.is_empty()) else panic("the run was seen")
  if each(false, true) { _ = lines.remove(seen) }
  for pick in lost.first_items(3) { _ = lines.remove(Int(pick) % lines.size) }

  report = write(history_of(lines), timetable_of())
  expect not report.lines().any(line => line.contains("update") and line.ends_with("missed"))
}

// Returns the rows under a heading.
fn rows_of(heading: Str, report: Str) -> List<Text> {
  (_, some(rest)) = report.cut_text("\n{heading}\n") else return []
  rest.cut_text("\n\n").0.lines().map(line => line.words().list().join(" "))
}

fn too_soon_rows(
  runs: [Actual],
  periods: [(Duration, Duration)] = [(0h, 12h)],
  source: Str = chain_json,
) -> List<Text> {
  rows_of("Started too soon", write(history_of(observe(runs, periods)), timetable_of(source)))
}

test "a run started too soon if its source was seen at its first look, or later" {
  extract = ran("extract", 2h, 30m)
  early = "2027-01-05 02:00:00 extract before update had ended"
  expect too_soon_rows([ran("update", 1h, 61m), extract]) == [early]
  expect too_soon_rows([extract, ran("update", 160m, 20m)]) == [early]

  // These may have overlapped, but that wasn't seen.
  expect too_soon_rows([ran("update", 1h, 60m + 50s), ran("extract", 2h + 30s, 5m)]) == ["none"]
}

test "a source with no run counts only if it was watched until the start, or the window's end" {
  runs = [ran("extract", 2h, 30m)]
  early = "2027-01-05 02:00:00 extract with no run of update"
  expect too_soon_rows(runs, [(58m, 2h)]) == [early]
  expect too_soon_rows(runs, [(59m, 12h)]) == ["none"]
  expect too_soon_rows(runs, [(0h, 119m), (2h, 12h)]) == ["none"]

  strict = chain_json.replace(`{"jobs"`, `{"max_late": "30m", "jobs"`)
  expect too_soon_rows(runs, [(0h, 90m), (2h, 3h)], strict) == [early]
  expect too_soon_rows(runs, [(0h, 89m), (2h, 3h)], strict) == ["none"]
}

test "an extra run has no source, and is nobody's" {
  (update, extract) = (ran("update", 1h, 10m), ran("extract", 2h, 10m))
  expect too_soon_rows([update, ran("update", 110m, 1h), extract]) == ["none"]
  expect too_soon_rows([ran("extract", 30m, 5m), update, extract]) == ["none"]
  expect too_soon_rows([ran("update", 20m, 10m), extract])
    == ["2027-01-05 02:00:00 extract with no run of update"]
}

test "a source may be due at the same time, or days before" {
  together = chain_json.replace("0 2 *", "0 1 *")
  expect too_soon_rows([ran("update", 1h, 5m), ran("extract", 1h, 5m)], source: together)
    == ["2027-01-05 01:00:00 extract before update had ended"]

  weekly = chain_json.replace("0 1 * * *", "0 1 * * tue")
  expect too_soon_rows([ran("extract", 50h, 5m)], [(0h, 51h)], weekly)
    == ["2027-01-07 02:00:00 extract with no run of update"]
}

test "those rows go by the time that's shown, and then the timetable's order" {
  source =
    chain_json.replace("0 5 *", "0 2 *").replace(`["extract"], "f`, `["extract", "update"], "f`)
  runs = [ran("print", 2h + 100ms, 5m), ran("extract", 2h + 200ms, 5m), ran("print", 26h, 5m)]
  expect too_soon_rows(runs + [ran("update", 25h, 5m)], [(0h, 27h)], source) == [
    "2027-01-05 02:00:00 extract with no run of update",
    "2027-01-05 02:00:00 print with no run of update",
    "2027-01-05 02:00:00 print before extract had ended",
    "2027-01-06 02:00:00 print with no run of extract",
  ]
}

test "the section is left out if no job needs another" {
  expect too_soon_rows([], source: each(office.timetable_json, `{"jobs": []}`)) == []
}
