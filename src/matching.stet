// Pairs one job's runs with its slots.
//
// A scheduler starts a job's runs in the order of their slots, so pairs never cross. Of the
// pairings that keep that order, this finds the one whose starts are likeliest, as a diff does.
import ./timetable { Limit }

pub data Pair { run: Size, slot: Size }

// A start may be up to `grace` before its slot, and up to `max_late` after it.
pub data Window { grace: Limit, max_late: Limit }

// A start is likelier the closer it is to the slot, and much likelier if it's on time. So a late
// run never takes a slot from a punctual one just to fill another slot.
fn Window.likelihood(self, offset: Duration) -> Int {
  closeness = (@max_late - offset.abs()).ms() + 1
  if offset.abs() <= @grace { closeness + @max_late.ms() + @grace.ms() } else { closeness }
}

// The last pair of a pairing, the position of the link before it, and the likelihood of them all.
data Link { pair: Pair, previous: Size?, total: Int }

// Many pairings, which share the pairs that they begin with.
type Pairings { links: List<Link> = [] }
  claim every at, link in @links {
    if link.previous is some(previous) {
      previous < at and is_before(@links[previous].pair, link.pair)
    }
  }

spec fn is_before(a: Pair, b: Pair) -> Bool { a.run < b.run and a.slot < b.slot }

fn Pairings.total(self, last: Size?) -> Int { @links[last else return 0].total }

fn Pairings.pairs(self, last: Size?) -> List<Pair> {
  claim every i in 0..result.size {
    every j in i + 1..result.size { is_before(result[i], result[j]) }
  }

  claim every pair in result {
    any link in @links { link.pair == pair }
  }

  var pairs = List<Pair>(), next = last
  while next is some(at) {
    invariant every i in 0..pairs.size {
      every j in i + 1..pairs.size { is_before(pairs[j], pairs[i]) }
    }

    pairs.push(@links[at].pair)
    next = @links[at].previous
  }

  pairs.reversed()
}

spec fn fits(pair: Pair, starts: [Moment], slots: [Moment], window: Window) -> Bool {
  pair.run < starts.size
    and pair.slot < slots.size
    and -window.grace <= starts[pair.run] - slots[pair.slot] <= window.max_late
}

pub fn best_pairs(starts: [Moment], slots: [Moment], window: Window) -> List<Pair> {
  require starts.is_sorted(), slots.is_sorted()

  // Each run matches at most one slot, and each slot at most one run.
  claim every i in 0..result.size {
    every j in i + 1..result.size {
      result[i].run != result[j].run and result[i].slot != result[j].slot
    }
  }

  claim every pair in result { fits(pair, starts, slots, window) }

  // best[n] is the best pairing of the runs so far with the first n slots.
  var pairings = Pairings {}, best: List<Size?> = [none]
  for run, start in starts {
    invariant every link in pairings.links { fits(link.pair, starts, slots, window) }

    first = slots.partition_point(due => start - due > window.max_late)
    end = slots.partition_point(due => start - due >= -window.grace)
    best.grow_to(end + 1, best[best.size - 1])

    var earlier = best[first]  // The best pairing that has neither this run nor this slot.
    for slot in first..end {
      invariant every link in pairings.links { fits(link.pair, starts, slots, window) }
      invariant every n, last in best {
        pairings.ends_before(last, if n > slot { run } else { run + 1 }, n)
      }

      invariant pairings.ends_before(earlier, run, slot)

      total = pairings.total(earlier) + window.likelihood(start - slots[slot])
      link = Link { pair: Pair { run, slot }, previous: earlier, total }
      earlier = best[slot + 1]
      if pairings.total(best[slot]) > pairings.total(earlier) { best[slot + 1] = best[slot] }
      if total > pairings.total(best[slot + 1]) {
        best[slot + 1] = pairings.links.size
        pairings.links.push(link)
      }
    }
  }

  pairings.pairs(best[best.size - 1])
}

spec fn Pairings.ends_before(self, last: Size?, run: Int, slot: Int) -> Bool {
  at = last else return true
  at < @links.size and @links[at].pair.run < run and @links[at].pair.slot < slot
}
