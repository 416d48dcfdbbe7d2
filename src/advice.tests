import time
import ./office { Actual, all_but, history_of, observe, ran, squeezed }
import ./plans { Plan, berlin, chain_plan, daily, helsinki, job, office_plan, plan_of, zone_of }

// `aside` has the days whose nights are set aside.
fn advice_for(
  runs: [Actual],
  plan: Plan = office_plan(),
  periods: [(Duration, Duration)] = [(0h, 48h)],
  margin: Duration = 0s,
  aside: [Int] = [],
) -> Text {
  timetable = plan.timetable()
  write(all_but(aside).roster(history_of(observe(runs, periods)), timetable), timetable, margin)
}

test "a move that changes the order of two jobs comes with a warning" {
  runs = [ran("update", 1h, 3h), ran("extract", 2h, 10m), ran("notices", 3h, 10m)]
  lines = squeezed(advice_for(runs))
  expect lines.has("extract 2h00m later 02:00 -> 04:00")
  expect lines.has("extract would start after notices, and no longer before it")
}

test "a change of order at just a job's second time of the night comes with a warning" {
  twice = office_plan().changing("extract", schedule: "0 2,14 * * *")
  runs = [ran("update", 1h, 80m), ran("extract", 2h, 10m), ran("extract", 14h, 10m)]
  lines = squeezed(advice_for(runs, twice))
  expect lines.has("update 1h10m later 01:00 -> 02:10")
  expect lines.has("update would start after extract, and no longer before it")
}

test "a new order is warned of if and only if the order changes, at any time of day" {
  (hour, length) = (each(0..24), each(110m, 3h))
  plan = office_plan()
    .changing("update", daily(hour * 1h), max_move: 0s)
    .changing("extract", daily((hour + 1) * 1h))
    .changing("notices", daily((hour + 2) * 1h), max_move: 0s)
  from = hour * 1h
  runs = [ran("update", from, length), ran("extract", from + 1h, 5m), ran("notices", from + 2h, 5m)]
  expect squeezed(advice_for(runs, plan))
      .has("extract would start after notices, and no longer before it")
    == (length > 2h)
}

test "a move past midnight says so" {
  evening = office_plan().changing("update", daily(22h)).changing("extract", daily(23h))
  runs = [ran("update", 22h, 150m), ran("extract", 23h, 10m)]
  lines = squeezed(advice_for(runs, evening))
  expect lines.has("extract 1h30m later 23:00 -> 00:30 the next day")
}

// Returns the times that are given for the extract, which overlaps the update by 20m at `slot` on
// that day.
fn new_times(schedule: Str, slot: Duration, day: Int) -> Text {
  plan = office_plan().fixing(["update"]).changing("extract", schedule).in_zone(helsinki)
  local = zone_of(helsinki)
  midnight = local.start_of_day(local.to_local(office.at(day * 24h)).date) - office.at(0s)
  runs = [ran("update", midnight + 1h, slot - 40m), ran("extract", midnight + slot, 5m)]
  advice = advice_for(runs, plan, [(midnight, midnight + 30h)])
  row = advice.lines().first_where(line => line.starts_with("  extract"))
  row?.cut_text("later").1?.trim() else ""
}

// Helsinki's clocks go from 03:00 to 04:00 on day 82, 28 March 2027.
test "the night when the clocks go forward adds no time to those listed for a moved job" {
  expect new_times("30 3 * * *", 210m, 81) == "03:30 -> 03:50"
}

test "the times that are given are the schedule's, whatever the season" {
  hour = each(3..24).zero_pad(2)
  expect new_times("30 2,{hour} * * *", 150m, each(0, 81, 180, 298))
    == "02:30 -> 02:50, {hour}:30 -> {hour}:50"
}

test "each of a job's times is given, even one that wasn't watched" {
  twice = office_plan().changing("extract", schedule: "0 2,14 * * *")
  runs = [ran("update", 1h, 80m), ran("extract", 2h, 5m)]
  expect advice_for(runs, twice, [(0h, 12h)]).contains("02:00 -> 02:20, 14:00 -> 14:20\n")
}

test "a time that only clears what was seen of an unfinished run comes with a warning" {
  advice = advice_for([ran("update", 1h, 5h), ran("extract", 2h, 10m)], periods: [(0h, 150m)])
  expect advice.contains("02:00 -> 02:31")
  expect advice.contains("update may need more room, as an unfinished run took at least 1h30m")
}

test "wherever the watch ends, a proposal either clears the real run or warns that it may not" {
  (length, end) = (each(1..=12) * 20m, 2h + each(0..12) * 20m)
  advice = advice_for([ran("update", 1h, length), ran("extract", 2h, 10m)], periods: [(0h, end)])
  is_end_seen = 1h + length <= end
  expect advice.contains("update may need more room") == not is_end_seen
  if is_end_seen and length > 1h {
    expect advice.contains(
      "02:00 -> {wording.hour_and_minute(time.time_of_day(office.at(1h + length)))}"
    )
  }
}

test "what the proposal doesn't solve is listed" {
  runs = [
    ran("update", 1h, 25h),
    ran("extract", 2h, 10m),
    ran("update", 25h, 2m),
    ran("update", 12h, 2m),
  ]
  lines = squeezed(advice_for(runs, office_plan().fixing(["update"])))
  expect lines.has("update and its own next run a later start can't help")
  expect lines.has("update and extract no times were found within max_move")
  expect lines.has("1 overlap with an extra run went uncounted, as no timetable can move those")
}

// The update is due at 01:00 and can't be moved.
fn berlin_plan(extract_due: Duration) -> Plan {
  office_plan().fixing(["update"]).changing("extract", daily(extract_due)).in_zone(berlin)
}

// When a job is due on that day.
fn slot_on(day: Int, job: JobId, plan: Plan) -> Duration {
  plan.timetable().slots(job, office.at(day * 24h - 3h), office.at(day * 24h + 12h))[0]
    - office.at(0s)
}

// On each of the days, both jobs start on time, and the extract takes 20m.
fn berlin_advice(days: [Int], update_length: Duration, plan: Plan) -> Text {
  var runs = List<Actual>()
  for day in days {
    runs.push(ran("update", slot_on(day, 0, plan), update_length))
    runs.push(ran("extract", slot_on(day, 1, plan), 20m))
  }

  periods = days.map(day => (day * 24h - 2h, day * 24h + 6h))
  advice_for(runs, plan, periods)
}

test "a move across a change of the clocks comes with a warning" {
  expect berlin_advice([82], 140m, berlin_plan(90m)) == """
    Later start times, from the runs of 1 night
      extract  1h50m later  01:30 -> 03:20

    Collisions that would remain
      none

    Before you change the timetable
      extract would start after notices, and no longer before it
      extract may collide on a night like 2027-03-27, as the clocks change between its old and new times

    """
}

test "a move in UTC gets no warning about the clocks, on the night when Berlin's change" {
  plan = berlin_plan(90m).in_zone("UTC0")
  advice = berlin_advice([82], 140m, plan)
  expect advice.contains("extract  1h50m later  01:30 -> 03:20") and not advice.contains("clocks")
}

test "a move that stops short of a change of the clocks gets no warning" {
  advice = berlin_advice([82], 30m, berlin_plan(70m))
  expect advice.contains("01:10 -> 01:30") and not advice.contains("Before you change")
}

test "a job gets one warning about the clocks, for the first night that they change either way" {
  for (days, night) in [([81, 82, 299], "2027-03-27"), ([81, 298, 299], "2027-10-30")] {
    advice = berlin_advice(days, 140m, berlin_plan(90m))
    expect advice.count("may collide") == 1 and advice.contains("night like {night}, as")
  }
}

test "the warnings about the clocks are in the timetable's order, and not the night's" {
  plan = plan_of([
    job("notices", "40 1 * * *", apart_from: ["update"]),
    job("extract", "30 1 * * *", apart_from: ["update"]),
    job("update", "0 1 * * *"),
  ])
  one = 82 * 24h
  runs = [ran("update", one, 2h), ran("extract", one + 30m, 5m), ran("notices", one + 40m, 5m)]
  advice = advice_for(runs, plan.in_zone(berlin), [(one, one + 3h)])
  expect advice.lines().last_items(2).map(line => line.trim().cut_text(" may collide").0)
    == ["notices", "extract"]
}

test "a moved job whose time the clocks skip is warned of, and one that's due at the jump isn't" {
  warning = "extract may collide on a night like 2027-03-27, as the clocks skip its old time"
  (due, update_length) = (each(2h, 150m, 3h), each(30m, 80m))
  expect berlin_advice([82], update_length, berlin_plan(due)).contains(warning)
    == (due < 3h and update_length > 1h)
}

test "run again at the proposed time on the clock, a night has no collision that wasn't warned of" {
  (day, due, length) = (each(81, 82, 299), 1h + each(1..=8) * 20m, each(1..=4) * 50m)
  advice = berlin_advice([day], length, berlin_plan(due))
  proposed = match advice.cut_text("-> ").1 {
    some(rest) =>
      time.parse_duration("{rest.first_bytes(5).replace(":", "h")}m") else panic("a time")
    none => due
  }

  plan = berlin_plan(proposed)
  is_warned = advice.contains("extract may collide on a night like")
  if slot_on(day, 1, plan) < slot_on(day, 0, plan) + length { expect is_warned }
  if day == 81 { expect not is_warned }
}

// No job can be moved.
fn fixed_chain() -> Plan { chain_plan().fixing(["update", "extract", "print"]) }

test "needs and deadlines that wouldn't be met follow the collisions, and count the nights" {
  runs = [
    ran("update", 1h, 70m),
    ran("extract", 2h, 200m),
    ran("print", 5h, 91m),
    ran("update", 25h, 10m),
    ran("extract", 26h, 10m),
    ran("update", 27h, 10m),
    ran("print", 29h, 2h),
  ]
  expect squeezed(advice_for(runs, fixed_chain()))[3..] == [
    "Collisions that would remain",
    "update and extract no times were found within max_move and finish_by",
    "extract and print no times were found within max_move and finish_by",
    "",
    "Needs and deadlines that wouldn't be met",
    "extract would start before update is done, on 1 night",
    "print would start before extract is done, on 1 night",
    "print would run past 06:30, on 2 nights",
  ]
}

test "a run that came before its source is listed, though they didn't collide" {
  runs = [ran("extract", 2h, 10m), ran("update", 3h, 10m)]
  lines = squeezed(advice_for(runs, fixed_chain()))
  expect lines[4] == "none"
  expect lines.last() == "extract would start before update is done, on 1 night"
}

test "an unmet need counts each night once, and counts a missed start that's given room" {
  twice = fixed_chain().changing("extract", schedule: "0,30 2 * * *")
  runs = [ran("update", 1h, 2h), ran("extract", 2h, 5m), ran("extract", 150m, 5m)]
  expect squeezed(advice_for(runs, twice)).last()
    == "extract would start before update is done, on 1 night"
  expect squeezed(advice_for(runs[..] + [ran("update", 25h, 70m)], twice)).last()
    == "extract would start before update is done, on 2 nights"
}

test "either needs or deadlines bring the unmet section, and only deadlines mention finish_by" {
  runs = [ran("update", 1h, 70m), ran("extract", 2h, 10m)]
  var no_deadline = fixed_chain()
  for edit each in no_deadline.jobs { each.finish_by = none }
  only_needs = squeezed(advice_for(runs, no_deadline))
  expect only_needs.has("update and extract no times were found within max_move")
  expect only_needs.has("Needs and deadlines that wouldn't be met")

  var no_needs = fixed_chain()
  for edit each in no_needs.jobs { each.apart_from = replace(edit each.needs, []) }
  only_deadline = squeezed(advice_for(runs, no_needs))
  expect only_deadline.last_items(2) == ["Needs and deadlines that wouldn't be met", "none"]
}

test "a job may have to follow its source without getting clear" {
  plan = plan_of([
    job("intake", "0 0 * * *", max_move: 0s),
    job("update", "0 1 * * *", apart_from: ["intake"]),
    job("extract", "0 2 * * *", needs: ["update"], max_move: 30m),
    job("backup", "0 4 * * *", finish_by: "06:30"),
  ])
  first: List<Actual> = [
    ran("intake", 0h, 80m),
    ran("update", 1h, 2h),
    ran("extract", 2h, 20m),
    ran("backup", 4h, 3h),
  ]
  second = [
    ran("intake", 24h, 30m),
    ran("update", 25h, 30m),
    ran("extract", 26h, 20m),
    ran("backup", 28h, 160m),
  ]
  expect advice_for(first + second, plan, [(0h, 36h)]) == """
    Later start times, from the runs of 2 nights
      update   20m later  01:00 -> 01:20
      extract  20m later  02:00 -> 02:20

    Collisions that would remain
      update and extract  no times were found within max_move and finish_by

    Needs and deadlines that wouldn't be met
      extract would start before update is done, on 1 night
      backup would run past 06:30, on 2 nights

    """
}

test "a missed start that's given room is a source, and has one from the day before" {
  plan = plan_of([
    job("update", "0 23 * * *"),
    job("extract", "0 0 * * *", needs: ["update"]),
    job("notices", "30 0 * * 3", needs: ["extract"]),
  ])
  runs = [ran("extract", 0h, 20m + 1s), ran("update", 23h, 2h), ran("notices", 24h + 30m, 10m)]
  expect advice_for(runs, plan, [(0h, 36h)]) == """
    Later start times, from the runs of 2 nights
      extract  1h00m later  00:00 -> 01:00
      notices  50m later    00:30 -> 01:20

    Collisions that would remain
      none

    Needs and deadlines that wouldn't be met
      none

    """
}

test "a night that's set aside causes no move and no warning, and isn't counted" {
  first: List<Actual> = [ran("update", 1h, 70m), ran("extract", 2h, 10m)]
  bad = [ran("update", 25h, 20h), ran("extract", 26h, 10m), ran("extract", 33h, 10m)]
  whole = advice_for(first + bad, periods: [(0h, 36h)])
  expect whole.contains("may need more room") and whole.contains("with an extra run")
  expect advice_for(first + bad, periods: [(0h, 36h)], aside: [1]) == """
    Later start times, from the runs of 1 night
      extract  10m later  02:00 -> 02:10

    Collisions that would remain
      none

    """
}

test "a missed start on a kept night is given the median length of the kept nights alone" {
  runs = [ran("update", 1h, 100m), ran("notices", 3h, 10m), ran("extract", 26h, 31m)]
  expect advice_for(runs, periods: [(0h, 36h)]).contains("notices  10m later")

  kept = advice_for(runs, periods: [(0h, 36h)], aside: [1])
  expect kept.contains("extract  40m later") and not kept.contains("notices")
}

test "a kept run that waited for one that's set aside is replayed from its late start" {
  runs = [ran("update", 1h, 25h + 55m), ran("extract", 26h + 55m, 20m), ran("notices", 27h, 10m)]
  expect advice_for(runs, periods: [(0h, 36h)], aside: [0]).starts_with(
    "Later start times, from the runs of 1 night\n  notices  15m later  03:00 -> 03:15\n\n"
  )
}

// A run that starts from 01:00 to 06:00, and is over by 11:00.
data Drawn { command: Command, start: Step, length: Step }
type Command = update | extract | print
type Step = Int where 0 <= it <= 30
type Night = List<Drawn> where it.size <= 5

fn mornings(days: [Int]) -> List<(Duration, Duration)> {
  days.map(day => (day * 24h, day * 24h + 11h))
}

test "a proposal is the same as if the nights that are set aside had never been watched" (
  nights: [Night; 3],
  is_aside: [Bool; 3],
) {
  var runs = List<Actual>()
  for day, night in nights {
    for each in night {
      runs.push(ran(each.command.name, day * 24h + 1h + each.start * 10m, 1m + each.length * 9m))
    }
  }

  aside = [0, 1, 2].filter(day => is_aside[day])
  kept = [0, 1, 2].filter(day => not is_aside[day])
  expect advice_for(runs, chain_plan(), mornings([0, 1, 2]), 5m, aside)
    == advice_for(runs, chain_plan(), mornings(kept), 5m)
}
