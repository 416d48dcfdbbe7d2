// Pairs one job's runs with its slots.
//
// A scheduler starts a job's runs in the order of their slots, so pairs never cross. Of the
// pairings that keep that order, this finds the one whose starts are likeliest, as a diff does.
import ./timetable { Limit }

part proofs/matching

pub data Pair { run: Size, slot: Size }

// A start may be up to `grace` before its slot, and up to `max_late` after it.
pub data Window { grace: Limit, max_late: Limit } where grace <= max_late

// A start is likelier the closer it is to the slot, and much likelier if it's on time. So a late
// run never takes a slot from a punctual one just to fill another slot.
fn Window.likelihood(self, offset: Duration) -> Int {
  closeness = (@max_late - offset.abs()).ms() + 1
  if offset.abs() <= @grace { closeness + @max_late.ms() + @grace.ms() } else { closeness }
}

pub proof fn likelihood_is_in_order(window: Window, a: Duration, b: Duration) {
  require -window.grace <= a <= window.max_late, -window.grace <= b <= window.max_late
  claim window.likelihood(a) > 0
  claim if a.abs() + 1ms <= b.abs() { window.likelihood(a) > window.likelihood(b) }

  // One start that's on time counts for as much as two that are late, but for rounding.
  claim if a <= window.grace < b { window.likelihood(a) >= 2 * window.likelihood(b) - 1 }
}

// The last pair of a pairing, the position of the link before it, and the likelihood of them all.
data Link { pair: Pair, previous: Size?, total: Int }

// Many pairings, which share the pairs that they begin with.
type Pairings { links: List<Link> = [] }
  claim every at, link in @links {
    if link.previous is some(previous) {
      previous < at and is_before(@links[previous].pair, link.pair)
    }
  }

spec fn is_before(a: Pair, b: Pair) -> Bool { a.run < b.run and a.slot < b.slot }

fn Pairings.total(self, last: Size?) -> Int { @links[last else return 0].total }

fn Pairings.pairs(self, last: Size?) -> List<Pair> {
  claim every i in 0..result.size {
    every j in i + 1..result.size { is_before(result[i], result[j]) }
  }

  claim every pair in result {
    any link in @links { link.pair == pair }
  }

  claim result == chain(@links, last)

  var pairs = List<Pair>(), next = last
  while next is some(at) {
    invariant chain(@links, next) + pairs.reversed() == chain(@links, last)
    invariant every i in 0..pairs.size {
      every j in i + 1..pairs.size { is_before(pairs[j], pairs[i]) }
    }

    pairs.push(@links[at].pair)
    next = @links[at].previous
  }

  pairs.reversed()
}

spec fn fits(pair: Pair, starts: [Moment], slots: [Moment], window: Window) -> Bool {
  pair.run < starts.size
    and pair.slot < slots.size
    and -window.grace <= starts[pair.run] - slots[pair.slot] <= window.max_late
}

// What a pairing is chosen from.
pub spec data Choices { starts: [Moment], slots: [Moment], window: Window }

pub spec fn Choices.can_pair(self, run: Int, slot: Int) -> Bool {
  0 <= run < @starts.size
    and 0 <= slot < @slots.size
    and -@window.grace <= @starts[run] - @slots[slot] <= @window.max_late
}

pub spec fn Choices.is_pairing(self, pairs: [Pair]) -> Bool {
  (every pair in pairs { @can_pair(pair.run, pair.slot) }) and every i in 0..pairs.size {
    every j in i + 1..pairs.size { is_before(pairs[i], pairs[j]) }
  }
}

spec fn Choices.weight(self, run: Int, slot: Int) -> Int {
  if @can_pair(run, slot) { @window.likelihood(@starts[run] - @slots[slot]) } else { 0 }
}

spec fn Choices.score(self, pairs: [Pair]) -> Int {
  pairs.sum(pair => @weight(pair.run, pair.slot))
}

// The pair has that run or that slot, or would cross a pair of the two.
pub spec fn is_in_the_way(pair: Pair, run: Int, slot: Int) -> Bool {
  (pair.run <= run and pair.slot >= slot) or (pair.run >= run and pair.slot <= slot)
}

pub fn best_pairs(starts: [Moment], slots: [Moment], window: Window) -> List<Pair> {
  require starts.is_sorted(), slots.is_sorted()

  // Each run matches at most one slot, and each slot at most one run.
  claim every i in 0..result.size {
    every j in i + 1..result.size {
      result[i].run != result[j].run and result[i].slot != result[j].slot
    }
  }

  claim every pair in result { fits(pair, starts, slots, window) }

  // The pairs don't cross, and no other pairing that doesn't is likelier.
  spec choices = Choices { starts, slots, window }
  claim choices.is_pairing(result)
  claim every other: List<Pair> {
    if choices.is_pairing(other) { choices.score(other) <= choices.score(result) }
  } by {
    if choices.is_pairing(other) {
      none_beats_top_score(choices, other, starts.size, slots.size)
    }
  }

  // A run and a slot that suit each other are only left apart if a pair is in their way.
  claim every run in 0..starts.size {
    every slot in 0..slots.size {
      if choices.can_pair(run, slot) {
        any pair in result { is_in_the_way(pair, run, slot) }
      }
    }
  } by {
    leaves_no_room(choices, result)
  }

  // best[n] is the best pairing of the runs so far with the first n slots.
  var pairings = Pairings {}, best: List<Size?> = [none]
  for run, start in starts {
    invariant every link in pairings.links { fits(link.pair, starts, slots, window) }

    invariant every n, last in best {
      pairings.ends_before(last, run, n) and pairings.total(last) == choices.top_score(run, n)
    }

    invariant choices.are_out_of_reach(run, best.size - 1)
    invariant best.size == 1
      or (run > 0 and starts[run - 1] - slots[best.size - 2] >= -window.grace)

    first = slots.partition_point(due => start - due > window.max_late)
    end = slots.partition_point(due => start - due >= -window.grace)
    prove first <= end and best.size <= end + 1
    prove every slot in 0..slots.size { choices.can_pair(run, slot) == (first <= slot < end) }
    prove every n in best.size..=end {
      choices.top_score(run, n) == choices.top_score(run, best.size - 1)
    }

    best.grow_to(end + 1, best[best.size - 1])

    var earlier = best[first]  // The best pairing that has neither this run nor this slot.
    for slot in first..end {
      invariant every n, last in best {
        pairings.ends_before(last, if n > slot { run } else { run + 1 }, n)
      }

      invariant pairings.ends_before(earlier, run, slot)
      invariant pairings.adds_up(choices) and best.size == end + 1
      invariant pairings.total(earlier) == choices.top_score(run, slot)
      invariant every n, last in best {
        pairings.total(last) == choices.top_score(if n > slot { run } else { run + 1 }, n)
      }

      total = pairings.total(earlier) + window.likelihood(start - slots[slot])
      link = Link { pair: Pair { run, slot }, previous: earlier, total }
      earlier = best[slot + 1]
      if pairings.total(best[slot]) > pairings.total(earlier) { best[slot + 1] = best[slot] }
      if total > pairings.total(best[slot + 1]) {
        best[slot + 1] = pairings.links.size
        pairings.links.push(link)
      }
    }
  }

  proof slots_are_too_late(choices, starts.size, best.size - 1, slots.size)
  proof total_is_score(pairings, choices, best[best.size - 1])
  pairings.pairs(best[best.size - 1])
}

spec fn Pairings.ends_before(self, last: Size?, run: Int, slot: Int) -> Bool {
  at = last else return true
  at < @links.size and @links[at].pair.run < run and @links[at].pair.slot < slot
}
