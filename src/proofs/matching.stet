// Why no pairing is likelier than the one that `best_pairs` finds.
part of matching

// The highest score of a pairing of the first `runs` runs with the first `count` slots.
spec fn Choices.top_score(self, runs: Int, count: Int) -> Int {
  decreases runs + count
  claim result >= 0

  if not (0 < runs <= @starts.size and 0 < count <= @slots.size) { return 0 }
  unpaired = max(@top_score(runs - 1, count), @top_score(runs, count - 1))
  if not @can_pair(runs - 1, count - 1) { return unpaired }
  max(unpaired, @top_score(runs - 1, count - 1) + @weight(runs - 1, count - 1))
}

proof fn none_beats_top_score(choices: Choices, pairs: [Pair], runs: Int, count: Int) {
  require choices.is_pairing(pairs),
    0 <= runs <= choices.starts.size,
    0 <= count <= choices.slots.size
  require every pair in pairs { pair.run < runs and pair.slot < count }
  decreases runs + count
  claim choices.score(pairs) <= choices.top_score(runs, count)

  last = pairs.last() else return
  if last.run < runs - 1 {
    none_beats_top_score(choices, pairs, runs - 1, count)
  } else if last.slot < count - 1 {
    none_beats_top_score(choices, pairs, runs, count - 1)
  } else {
    none_beats_top_score(choices, pairs[..pairs.size - 1], runs - 1, count - 1)
  }
}

// Slots add nothing if all the runs so far are too early for them.
proof fn slots_are_too_late(choices: Choices, runs: Int, from: Int, count: Int) {
  require 0 <= runs <= choices.starts.size, 0 <= from <= count <= choices.slots.size
  require choices.are_out_of_reach(runs, from)
  decreases runs + count
  claim choices.top_score(runs, count) == choices.top_score(runs, from)

  if runs > 0 and count > from {
    slots_are_too_late(choices, runs - 1, from, count)
    slots_are_too_late(choices, runs, from, count - 1)
  }
}

spec fn Choices.are_out_of_reach(self, runs: Int, from: Int) -> Bool {
  every run in 0..runs {
    every slot in from..@slots.size { not @can_pair(run, slot) }
  }
}

// The pairing that ends with this link.
spec fn chain(links: [Link], last: Size?) -> [Pair] {
  decreases last else -1

  at = last else return []
  link = links.get(at) else return []
  if link.previous is some(previous) and previous >= at { return [] }
  chain(links, link.previous) + [link.pair]
}

spec fn Pairings.adds_up(self, choices: Choices) -> Bool {
  every link in @links {
    link.total == @total(link.previous) + choices.weight(link.pair.run, link.pair.slot)
  }
}

proof fn total_is_score(pairings: Pairings, choices: Choices, last: Size?) {
  require pairings.adds_up(choices), (last else -1) < pairings.links.size
  decreases last else -1
  claim choices.score(chain(pairings.links, last)) == pairings.total(last)

  if last is some(at) {
    total_is_score(pairings, choices, pairings.links[at].previous)
  }
}

proof fn leaves_no_room(choices: Choices, pairs: [Pair]) {
  require choices.is_pairing(pairs)
  require choices.score(pairs) >= choices.top_score(choices.starts.size, choices.slots.size)
  claim every run: Size, slot: Size {
    if choices.can_pair(run, slot) {
      any pair in pairs { is_in_the_way(pair, run, slot) }
    }
  } by {
    if not pairs.any(pair => is_in_the_way(pair, run, slot)) {
      one_more_scores_higher(choices, pairs, run, slot)
    }
  }
}

proof fn one_more_scores_higher(choices: Choices, pairs: [Pair], run: Size, slot: Size) {
  require choices.is_pairing(pairs), choices.can_pair(run, slot)
  require every pair in pairs { not is_in_the_way(pair, run, slot) }
  claim choices.score(pairs) < choices.top_score(choices.starts.size, choices.slots.size)

  at = pairs.find_where(pair => pair.run > run) else pairs.size
  more = pairs[..at] + [Pair { run, slot }] + pairs[at..]

  // Every pair adds to the score, so this is a better pairing.
  prove choices.is_pairing(more) and choices.score(more) > choices.score(pairs)
  none_beats_top_score(choices, more, choices.starts.size, choices.slots.size)
}
