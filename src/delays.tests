import ./office { Actual, ran, roster_of }
import ./plans { Plan, job, office_plan, plan_of }

fn spread(runs: [Actual]) -> List<(Size, List<Effect>)> {
  by_origin(roster_of(runs), office_plan().timetable()).map((origin, effects) => (origin, effects))
}

const punctual_notices = ran("notices", 3h, 5m)

test "a delay is traced through the runs that passed it on" {
  runs = [ran("update", 1h, 100m), ran("extract", 161m, 35m), ran("notices", 196m, 5m)]
  expect spread(runs) == [(0, [:late(1, 0), :late(2, 1)])]
}

test "a missed start is traced to the run that was in its way" {
  expect spread([ran("update", 1h, 100m), ran("extract", 161m, 35m)])
    == [(0, [:late(1, 0), :missed(0, 1)])]

  // The notices could have run beside the update, so only the extract is put down to it.
  expect spread([ran("update", 1h, 3h)]) == [(0, [:missed(0, 0)])]
}

test "a run isn't blamed if it ended well before the late start, or after it" {
  expect spread([ran("update", 1h, each(77m, 81m)), ran("extract", 140m, 5m), punctual_notices])
    == []
}

test "a punctual start is no delay, even right after another run" {
  expect spread([ran("update", 1h, 61m), ran("extract", 2h + 2m, 5m), punctual_notices]) == []
}

test "of two runs that ended just before a late start, the one it must keep apart from is blamed" {
  runs = [
    ran("update", 1h, 79m),
    ran("backup", 70m, 70m),
    ran("extract", 140m, 5m),
    punctual_notices,
  ]
  expect spread(runs) == [(0, [:late(2, 0)])]
}

test "of two runs that a late one must keep apart from, the one going when it was due is blamed" {
  runs = [ran("update", 1h, 130m), ran("notices", 3h, 10m), ran("extract", 190m, 5m)]
  expect spread(runs) == [(0, [:late(2, 0)])]
}

test "a scheduler may also wait for a job that needn't be kept apart" {
  runs = [
    ran("update", 1h, 5m),
    ran("backup", 70m, 70m),
    ran("extract", 140m, 5m),
    punctual_notices,
  ]
  expect spread(runs) == [(1, [:late(2, 1)])]
}

test "an unrelated run that was due later is blamed if it came from the same queue" {
  runs = [ran("backup", 70m, 2h), ran("notices", 190m, 10m), ran("update", 200m, 5m)]
  plan = office_plan().changing("update", schedule: "0 2 * * *")
  expect holdups(roster_of(runs, plan: plan).runs, plan.timetable()) == [none, 0, 1]
}

fn with_poll(schedule: Str) -> Plan { plan_of(office_plan().jobs + [job("poll", schedule)]) }

test "an unrelated job that was only due long into the wait isn't blamed for it" {
  plan = with_poll("40 2 * * *")
  runs = roster_of([ran("poll", 160m, 30s), ran("extract", 161m, 50m)], plan: plan).runs
  expect holdups(runs, plan.timetable()) == [none, none]
}

type Period = Int where 3 <= it <= 30
type Wait = Int where 5 <= it <= 50

type Gap = Int where 0 <= it <= 4

// The notices start late, a few minutes after the update has ended. They needn't be apart from it.
test "a short, frequent job that holds nothing up changes no blame" (
  period: Period,
  wait: Wait,
  gap: Gap,
) {
  plan = with_poll("*/{period} 3 * * *")
  night = [ran("update", 1h, 2h + (wait - gap) * 1m), ran("notices", 3h + wait * 1m, 5m)]
  polls = List.filled_by(59 / period + 1, n => ran("poll", 3h + n * period * 1m, 30s))
  runs = roster_of(night + polls, [(0h, 5h)], plan).runs
  blamed = holdups(runs, plan.timetable()).filter_map(cause => cause.map(at => runs[at].job))
  expect blamed == if gap <= 2 { [0] } else { [] }
}

test "a run whose end wasn't seen isn't blamed" {
  runs = [ran("update", 1h, 79m), ran("extract", 140m, 5m), punctual_notices]
  expect holdups(roster_of(runs, [(0h, 110m), (141m, 12h)]).runs, office_plan().timetable())
    == [none, none, none]
}
