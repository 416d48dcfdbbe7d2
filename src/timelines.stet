// The stretches of time that replayed runs take up, and whether they meet.
import time
import ./minutes { Minutes, in_ms, later_by }

// Times here are milliseconds since 1970. `night` is that of the run's slot.
pub data Busy { from: SafeInt, to: SafeInt, night: time.Date }

pub fn Busy.of(from: Moment, length: Duration, night: time.Date) -> Busy {
  Busy { from: from.ms(), to: (from + length).micros().ceil_div(1000), night }
}

pub type Timeline = List<Busy> where every at in 1..it.size { it[at - 1].from <= it[at].from }

pub spec fn meet(a: Busy, a_move: Int, b: Busy, b_move: Int) -> Bool {
  later_by(a.from, a_move) < later_by(b.to, b_move)
    and later_by(b.from, b_move) < later_by(a.to, a_move)
}

pub spec fn any_meet(a: [Busy], a_move: Int, b: [Busy], b_move: Int) -> Bool {
  any i in 0..a.size {
    any j in 0..b.size { meet(a[i], a_move, b[j], b_move) }
  }
}

pub spec fn are_apart(runs: [Busy]) -> Bool {
  every i in 0..runs.size {
    every j in i + 1..runs.size { not meet(runs[i], 0, runs[j], 0) }
  }
}

// Whether any run of one job would overlap a run of the other, once both have been moved.
pub fn collide(a: Timeline, a_move: Minutes, b: Timeline, b_move: Minutes) -> Bool {
  claim result == any_meet(a, a_move, b, b_move)

  lead = in_ms(a_move) - in_ms(b_move)
  var i = 0, j = 0
  while i < a.size and j < b.size {
    // A run is passed once it ends before the other job's next run starts. That job's later runs
    // start later still, so the run meets none of them.
    invariant every x in 0..a.size {
      every y in 0..b.size {
        if x < i or y < j { not meet(a[x], a_move, b[y], b_move) }
      }
    }

    if a[i].to + lead <= b[j].from {
      i += 1
    } else if b[j].to <= a[i].from + lead {
      j += 1
    } else {
      return true
    }
  }

  false
}

// Calls `found` with the positions of each pair that overlap, once `a` has been moved.
pub fn each_meeting(a: Timeline, a_move: Minutes, b: Timeline, found: fn(Size, Size)) {
  lead = in_ms(a_move)
  var i = 0, j = 0
  while i < a.size and j < b.size {
    if a[i].from + lead <= b[j].from {
      for later in j..b.size {
        if b[later].from >= a[i].to + lead { break }
        found(i, later)
      }

      i += 1
    } else {
      for later in i..a.size {
        if a[later].from + lead >= b[j].to { break }
        found(later, j)
      }

      j += 1
    }
  }
}
