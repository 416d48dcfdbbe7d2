const usual = Window { grace: 2m, max_late: 6h }

fn minutes(counts: [Int]) -> List<Moment> { counts.map(count => Moment.epoch() + count * 1m) }

// Takes times in minutes, and returns each start with its slot.
fn paired(starts: [Int], slots: [Int]) -> List<(Int, Int)> {
  best_pairs(minutes(starts), minutes(slots), usual)
    .map(pair => (starts[pair.run], slots[pair.slot]))
}

test "a start has to be within the window" {
  expect paired([-2], [0]) == [(-2, 0)] and paired([360], [0]) == [(360, 0)]
  expect paired([-3, 361], [0]) == []
  expect paired([], [0]) == [] and paired([0], []) == []
}

test "of two runs, the closer gets the slot, and of two that are as close, the first" {
  expect paired([1, 30], [0]) == [(1, 0)]
  expect best_pairs(minutes([5, 5]), minutes([0]), usual) == [Pair { run: 0, slot: 0 }]
}

test "runs that were queued fill their slots in order" {
  expect paired([65, 100], [0, 60]) == [(65, 0), (100, 60)]
}

test "a rerun doesn't push a punctual run into a slot that was missed" {
  expect paired([60, 100], [0, 60]) == [(60, 60)]
}

test "one miss and one rerun don't shift all the slightly late runs between them" {
  slots = List.filled_by(24, hour => hour * 60)
  starts = slots[1..].map(due => due + 5) + [23 * 60 + 30]
  expect paired(starts, slots) == slots[1..].map(due => (due + 5, due))
}

// Tries every pairing that doesn't cross.
fn best_total(starts: [Moment], slots: [Moment], window: Window) -> Int {
  if starts.is_empty() { return 0 }
  var best = best_total(starts[1..], slots, window)
  for at, due in slots {
    if due - window.grace <= starts[0] <= due + window.max_late {
      best = max(
        best,
        window.likelihood(starts[0] - due) + best_total(starts[1..], slots[at + 1..], window),
      )
    }
  }

  best
}

type Minute = Int where 0 <= it <= 40
type Minutes = List<Minute> where it.size <= 7

test "no other pairing is likelier" (
  start_minutes: Minutes,
  slot_minutes: Minutes,
  grace: Minute,
  extra: Minute,
) {
  starts = minutes(start_minutes.map(minute => Int(minute))).sorted()
  slots = minutes(slot_minutes.map(minute => Int(minute))).sorted()
  window = Window { grace: grace * 10s, max_late: grace * 10s + extra * 1m }
  pairs = best_pairs(starts, slots, window)
  expect pairs.sum(pair => window.likelihood(starts[pair.run] - slots[pair.slot]))
    == best_total(starts, slots, window)
}
