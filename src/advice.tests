import ./office { Actual, observe, ran, timetable_json, timetable_of }

fn advice_for(runs: [Actual], source: Str = timetable_json) -> List<Text> {
  var history = History.new()
  for look in observe(runs, [(0h, 48h)]) { history.add(look) }
  write(history, timetable_of(source), 0s).lines().map(line => line.words().list().join(" "))
}

test "a move that changes the order of two jobs comes with a warning" {
  lines = advice_for([ran("update", 1h, 3h), ran("extract", 2h, 10m), ran("notices", 3h, 10m)])
  expect lines.has("extract 2h00m later 02:00 -> 04:00")
  expect lines.has("extract would start after notices, and no longer before it")
}

test "a move past midnight says so" {
  evening = timetable_json.replace("0 1 *", "0 22 *").replace("0 2 *", "0 23 *")
  lines = advice_for([ran("update", 22h, 150m), ran("extract", 23h, 10m)], evening)
  expect lines.has("extract 1h30m later 23:00 -> 00:30 the next day")
}

test "what the proposal doesn't solve is listed" {
  fixed = timetable_json.replace(`"0 1 * * *"`, `"0 1 * * *", "max_move": "0s"`)
  lines = advice_for(
    [
      ran("update", 1h, 25h),
      ran("extract", 2h, 10m),
      ran("update", 25h, 2m),
      ran("update", 12h, 2m),
    ],
    fixed,
  )
  expect lines.has("update and its own next run a later start can't help")
  expect lines.has("update and extract no times were found within max_move")
  expect lines.has("1 overlap with an extra run went uncounted, as no timetable can move those")
}
