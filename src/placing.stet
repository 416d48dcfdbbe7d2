// Moves jobs later, one after another, until each is clear of those that were placed before it.
import time
import ./minutes { Minutes, ceil_minutes, floor_minutes, in_ms }
import ./timelines { Busy, Timeline, any_meet, collide }
import ./timetable { JobId }

// A late start that nothing explains stays as it was, unless its job is moved. Then it may come at
// any time from its new slot, so even the smallest move asks for more than none does.
pub data ByMove<T> { unmoved: T, moved: T }

pub fn ByMove.at(self, move: Int) -> read T {
  if move == 0 { @unmoved } else { @moved }
}

// All of one job's runs, which move together. `apart_from` has to be mutual among the lanes.
pub data Lane {
  job: JobId,
  runs: ByMove<Timeline>,
  apart_from: List<JobId>,
  max_move: Minutes,
  needs: List<Need> = [],
  unwatched: Unwatched = Unwatched {},
}

// A job's slots that weren't watched, at its median length. Against some jobs, `fewer` of them
// count.
pub data Unwatched { all: Timeline = [], fewer: Map<JobId, Timeline> = Map() }

pub fn Unwatched.against(self, job: JobId) -> read Timeline { @fewer.get(job) else @all }

// A job that this one needs, which mustn't move more than `max_lead` minutes further than this one.
pub data Need { job: JobId, max_lead: ByMove<Int>, lags: List<Lag> }

// A run is too soon unless it moves at least this many minutes further than its source.
pub data Lag { minutes: ByMove<Int>, night: time.Date }

// A run of one meets a run or an unwatched slot of the other.
pub spec fn lanes_meet(a: Lane, a_move: Int, b: Lane, b_move: Int) -> Bool {
  any_meet(a.runs.at(a_move), a_move, b.runs.at(b_move), b_move)
    or any_meet(a.runs.at(a_move), a_move, b.unwatched.against(a.job), b_move)
    or any_meet(a.unwatched.against(b.job), a_move, b.runs.at(b_move), b_move)
}

pub fn lanes_collide(a: Lane, a_move: Minutes, b: Lane, b_move: Minutes) -> Bool {
  claim result == lanes_meet(a, a_move, b, b_move)

  collide(a.runs.at(a_move), a_move, b.runs.at(b_move), b_move)
    or collide(a.runs.at(a_move), a_move, b.unwatched.against(a.job), b_move)
    or collide(a.unwatched.against(b.job), a_move, b.runs.at(b_move), b_move)
}

pub data Placement { move: Minutes, is_clear: Bool }

// Whether a lane that's moved this far would collide with one that comes before it, or be too soon.
spec fn is_blocked(lanes: [Lane], placed: [Placement], at: Int, move: Int) -> Bool {
  any before in 0..at {
    (lanes[at].apart_from.has(lanes[before].job)
        and lanes_meet(lanes[at], move, lanes[before], placed[before].move))
      or is_ever_too_soon(lanes[at], move, lanes[before].job, placed[before].move)
  }
}

spec fn is_ever_too_soon(lane: Lane, move: Int, source: JobId, lead: Int) -> Bool {
  any need in lane.needs {
    need.job == source and any lag in need.lags { move - lead < lag.minutes.at(move) }
  }
}

// Keeps the lanes in their order, except that each waits until after those that it needs.
pub fn in_order_of_needs(take lanes: List<Lane>) -> List<Lane> {
  claim every lane in result { (old lanes).has(lane) }

  var ordered = List<Lane>(), done = Set<JobId>()
  while not lanes.is_empty() {
    at = lanes.find_where(lane => lane.needs.all(need => done.has(need.job)))
      else panic("a timetable has no circle of needs")
    done.add(lanes[at].job)
    ordered.push(lanes.remove(at))
  }

  ordered
}

// A lane has to come after those that it needs.
pub fn place(lanes: [Lane]) -> List<Placement> {
  claim result.size == lanes.size

  // A job that's called clear would have collided with none of those before it, nor been too soon.
  claim every at in 0..lanes.size {
    result[at].move <= lanes[at].max_move
      and result[at].is_clear == not is_blocked(lanes, result, at, result[at].move)
  }

  var placed = List<Placement>()
  for at in 0..lanes.size {
    placed.push(match smallest_move(lanes, placed) {
      some(move) => Placement { move, is_clear: true }
      none => Placement { move: least_blocked_move(lanes, placed), is_clear: false }
    })
  }

  placed
}

// Places the first lane that hasn't been placed yet.
fn smallest_move(lanes: [Lane], placed: [Placement]) -> Minutes? {
  require placed.size < lanes.size
  spec at = placed.size
  claim if result is some(move) {
    move <= lanes[at].max_move and not is_blocked(lanes, placed, at, move)
  }

  // No smaller move would do, and it only gives up if none that's allowed would.
  claim every move in 0..(result else lanes[at].max_move + 1) {
    is_blocked(lanes, placed, at, move)
  }

  for move in 0..lanes[placed.size].max_move + 1 {
    if not hits_placed(lanes, placed, move) { return move }
  }

  none
}

fn hits_placed(lanes: [Lane], placed: [Placement], move: Minutes) -> Bool {
  require placed.size < lanes.size
  claim result == is_blocked(lanes, placed, placed.size, move)

  // The latest to be placed are the likeliest to be in the way.
  lane = lanes[placed.size]
  for before, placement in reverse placed {
    other = lanes[before]
    gain = move - placement.move
    if lane.needs.any(
      need => need.job == other.job and need.lags.any(lag => gain < lag.minutes.at(move))
    ) {
      return true
    }

    if lane.apart_from.has(other.job) and lanes_collide(lane, move, other, placement.move) {
      return true
    }
  }

  false
}

// For a lane that can't get clear, this is the smallest allowed move that's blocked on the fewest
// nights.
fn least_blocked_move(lanes: [Lane], placed: [Placement]) -> Minutes {
  require placed.size < lanes.size
  claim result <= lanes[placed.size].max_move

  // It has to follow its sources, as far as it can.
  lane = lanes[placed.size]
  counts = blocked_nights(lanes, placed)
  var best: Minutes? = none
  for move in 0..lane.max_move + 1 {
    is_allowed =
      lane.needs.all(need => move_of(need.job, lanes, placed) - move <= need.max_lead.at(move))
    if is_allowed and (best is not some(other) or counts[move] < counts[other]) { best = move }
  }

  best else lane.max_move
}

fn move_of(job: JobId, lanes: [Lane], placed: [Placement]) -> Minutes {
  placed[lanes.find_where(lane => lane.job == job) else panic("each job has a lane")].move
}

// For each move of the first lane that hasn't been placed, counts the nights on which it's blocked.
// Trying the moves one by one would take minutes on a journal of years.
fn blocked_nights(lanes: [Lane], placed: [Placement]) -> List<Int> {
  require placed.size < lanes.size

  lane = lanes[placed.size]
  var counts = blocked_nights_up_to(lane.max_move, lanes, placed)
  if lane.runs.unmoved != lane.runs.moved { counts[0] = blocked_nights_up_to(0, lanes, placed)[0] }
  counts
}

// This takes the lane's runs to be as they are at the `last` move.
fn blocked_nights_up_to(last: Minutes, lanes: [Lane], placed: [Placement]) -> List<Int> {
  lane = lanes[placed.size]
  var nights = Map<time.Date, BlockedMoves>(), others = List<Neighbor>()
  for before, placement in placed {
    other = lanes[before]
    if not lane.apart_from.has(other.job) { continue }

    recorded = Neighbor { runs: other.runs.at(placement.move), move: placement.move }
    mark_nights(lane.unwatched.against(other.job), [recorded], last, edit nights)
    others.push(recorded)
    others.push(Neighbor { runs: other.unwatched.against(lane.job), move: placement.move })
  }

  others.retain(other => not other.runs.is_empty())
  mark_nights(lane.runs.at(last), others, last, edit nights)
  for need in lane.needs {
    lead = move_of(need.job, lanes, placed)
    for lag in need.lags { nights[lag.night].add(0, lead + lag.minutes.at(last)) }
  }

  var counts = List.filled(last + 1, 0)
  for _, blocked in nights { blocked.count_in(edit counts) }
  counts
}

fn mark_nights(
  runs: Timeline,
  take others: List<Neighbor>,
  last: Minutes,
  edit nights: Map<time.Date, BlockedMoves>,
) {
  for run in runs {
    edit blocked = nights.get_or_insert_by(run.night, () => BlockedMoves.new(last))
    for edit other in others { other.mark_collisions(run, edit blocked) }
  }
}

// A placed job, with those of its runs that haven't been passed yet.
type Neighbor { runs: [Busy], move: Minutes }

// This has to be given the runs in the order that they start.
fn Neighbor.mark_collisions(edit self, run: Busy, edit blocked: BlockedMoves) {
  while @runs.first() is some(next) and next.to + in_ms(@move) <= run.from { @runs = @runs[1..] }

  for other in @runs {
    from = floor_minutes(other.from - run.to) + 1 + @move
    to = ceil_minutes(other.to - run.from) + @move
    blocked.add(from, to)

    // The rest start later still, so they have nothing to add.
    if max(from, to) >= blocked.ends.size { break }
  }
}

// The moves that are blocked on one night. Those from `move` up to `ends[move]` are.
type BlockedMoves { ends: List<u16> }

fn BlockedMoves.new(max_move: Minutes) -> BlockedMoves {
  BlockedMoves { ends: List.filled(max_move + 1, 0) }
}

fn BlockedMoves.add(edit self, from: Int, to: Int) {
  (first, end) = (max(from, 0), min(to, @ends.size))
  if first < end { @ends[first] = max(@ends[first], u16(end)) }
}

fn BlockedMoves.count_in(self, edit counts: List<Int>) {
  var reach = 0
  for move, end in @ends {
    reach = max(reach, Int(end))
    if move < reach { counts[move] += 1 }
  }
}
