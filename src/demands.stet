// What the timetable's needs and deadlines ask of the replayed runs. Times are in milliseconds.
import time
import ./minutes { Minutes, ceil_minutes, day_in_minutes, floor_minutes }
import ./placing { ByMove, Lag, Lane, Need }
import ./rooms { rooms_if_moved }
import ./timelines { Busy }
import ./timetable { JobId, Timetable }
import ./turns { Shifts, Turn, moved_times, moved_with_waits, recorded_times, recorded_with_waits }

// A turn has to start once its source is over, and be over by its deadline. Both come from its old
// slot, however it's moved.
pub data Demand { turn: Size, goal: Goal }

pub type Goal = source(Size) | deadline(Int)

pub data Demands { all: List<Demand> }

pub fn Demands.of(turns: [Turn], timetable: Timetable) -> Demands {
  claim every turn in 0..turns.size { has_demands_of(turn, result.all, turns, timetable) }

  by_slot = positions_by_slot(turns)
  var all = List<Demand>()
  for turn, each in turns {
    invariant every done in 0..turn { has_demands_of(done, all, turns, timetable) }

    due = each.due else continue
    all.append(goals_of(each.job, due, by_slot, timetable).map(goal => Demand { turn, goal }))
  }

  Demands { all }
}

fn goals_of(
  job: JobId,
  due: Moment,
  by_slot: Map<(JobId, Moment), List<Size>>,
  timetable: Timetable,
) -> List<Goal> {
  require job < timetable.jobs.size
  claim every need in timetable.jobs[job].needs {
    if timetable.source(need, due) is some(slot) and by_slot.get((need, slot)) is some(sources) {
      every source in sources { result.has(:source(source)) }
    }
  }

  claim if timetable.deadline(job, due) is some(deadline) { result.has(:deadline(deadline.ms())) }

  var goals = List<Goal>()
  for need in timetable.jobs[job].needs {
    slot = timetable.source(need, due) else continue
    sources = by_slot.get((need, slot)) else continue
    goals.append(sources.map(source => Goal.source(source)))
  }

  if timetable.deadline(job, due) is some(deadline) { goals.push(:deadline(deadline.ms())) }
  goals
}

// Whether the first of these slots is a source of the second.
pub spec fn is_source(
  need: JobId,
  slot: Moment?,
  job: JobId,
  due: Moment?,
  timetable: Timetable,
) -> Bool {
  (some(entry), some(time)) = (timetable.jobs.get(job), due) else return false
  entry.needs.has(need) and slot is not none and timetable.source(need, time) == slot
}

pub spec fn has_demands_of(turn: Size, all: [Demand], turns: [Turn], timetable: Timetable) -> Bool {
  each = turns.get(turn) else return false
  (every at, source in turns {
    if is_source(source.job, source.due, each.job, each.due, timetable) {
      all.has(Demand { turn, goal: :source(at) })
    }
  })
    and if each.due is some(due) and timetable.deadline(each.job, due) is some(deadline) {
      all.has(Demand { turn, goal: :deadline(deadline.ms()) })
    }
}

fn positions_by_slot(turns: [Turn]) -> Map<(JobId, Moment), List<Size>> {
  claim every at, each in turns {
    if each.due is some(due) { result.get((each.job, due))?.has(at) == true }
  }

  var positions = Map<(JobId, Moment), List<Size>>()
  for at, each in turns {
    if each.due is some(due) { positions.get_or_insert((each.job, due), []).push(at) }
  }

  positions
}

// How much too soon or too late the turn is, at these times. It's met unless that's above 0.
fn Demand.overrun(self, times: [Busy]) -> Int {
  match @goal {
    :source(source) => times[source].to - times[@turn].from
    :deadline(deadline) => times[@turn].to - deadline
  }
}

// If this is negative, the demand has that much to spare.
fn Demand.worsening(self, before: [Busy], after: [Busy]) -> Int {
  @overrun(after) - max(@overrun(before), 0)
}

// A demand is `size` further from being met than it was, as this turn ends later or starts sooner.
pub data Harm { turn: Size, is_delay: Bool, size: Int }

// Checks the times both with and without the waits, since a wait may be all that kept a run from
// being too soon.
pub fn Demands.harms(self, turns: [Turn], moves: [Minutes], shifts: Shifts) -> List<Harm> {
  claim if result.is_empty() { @is_harmless(turns, shifts) }

  (before, after) = (recorded_times(turns), moved_times(turns, shifts))
  before_with_waits = recorded_with_waits(turns)
  after_with_waits = moved_with_waits(turns, moves, shifts)
  var harms = List<Harm>()
  for demand in @all {
    size =
      max(demand.worsening(before_with_waits, after_with_waits), demand.worsening(before, after))
    if size <= 0 { continue }

    ending = if demand.goal is :source(source) { source } else { demand.turn }
    is_delay = shifts.latest[ending] > 0
    harms.push(Harm { turn: if is_delay { ending } else { demand.turn }, is_delay, size })
  }

  harms
}

pub spec fn Demands.is_harmless(self, turns: [Turn], shifts: Shifts) -> Bool {
  every demand in @all { is_met(demand, turns, shifts) or is_no_worse(demand, shifts) }
}

spec fn is_met(demand: Demand, turns: [Turn], shifts: Shifts) -> Bool {
  match demand.goal {
    :source(source) =>
      latest_end(source, turns, shifts) <= earliest_start(demand.turn, turns, shifts)
    :deadline(deadline) => latest_end(demand.turn, turns, shifts) <= deadline
  }
}

spec fn earliest_start(turn: Size, turns: [Turn], shifts: Shifts) -> Int {
  (turns.get(turn)?.recorded.from else 0) + (shifts.earliest.get(turn) else 0)
}

spec fn latest_end(turn: Size, turns: [Turn], shifts: Shifts) -> Int {
  (turns.get(turn)?.recorded.to else 0) + (shifts.latest.get(turn) else 0)
}

pub spec fn is_no_worse(demand: Demand, shifts: Shifts) -> Bool {
  match demand.goal {
    :source(source) =>
      (shifts.latest.get(source) else 0) <= (shifts.earliest.get(demand.turn) else 0)
    :deadline(_) => (shifts.latest.get(demand.turn) else 0) <= 0
  }
}

// Tells each job's lane what it needs, and limits its move so that no demand is further from being
// met than it was. `rooms` has the time that each turn is given in the lanes. This can't foresee
// what a move does to a run that waits, which is left to `harms`.
pub fn Demands.limit(
  self,
  turns: [Turn],
  take lanes: List<Lane>,
  limits: [Minutes],
  rooms: [Busy],
  timetable: Timetable,
) -> List<Lane> {
  claim result.size == (old lanes).size
  claim every at, lane in old lanes {
    result[at].job == lane.job and result[at].max_move <= lane.max_move
  }

  for edit lane in lanes {
    lane.max_move = min(lane.max_move, limits[lane.job])
    max_lead = ByMove { unmoved: day_in_minutes, moved: day_in_minutes }
    lane.needs = timetable.jobs[lane.job].needs.map(job => Need { job, max_lead, lags: [] })
  }

  before = recorded_with_waits(turns)
  moved_rooms = rooms_if_moved(turns, rooms)
  for demand in @all {
    each = turns[demand.turn]
    slack = floor_minutes(-demand.worsening(before, rooms))
    moved_slack = floor_minutes(-demand.worsening(before, moved_rooms))
    edit lane = lanes[each.job]
    match demand.goal {
      :deadline(_) => lane.max_move = slack.clamp(0, lane.max_move)
      :source(source) => {
        edit need = lane.needs.first_where(need => need.job == turns[source].job)
          else panic("a source is a needed job's")
        need.max_lead.unmoved = min(need.max_lead.unmoved, slack)
        need.max_lead.moved = min(need.max_lead.moved, moved_slack)
        minutes = ByMove {
          unmoved: ceil_minutes(demand.overrun(rooms)),
          moved: ceil_minutes(demand.overrun(moved_rooms)),
        }

        need.lags.push(Lag { minutes, night: each.recorded.night })
      }
    }
  }

  // A job can only go as far as those that need it can follow, all the way down the chain.
  for follower in reverse placing.in_order_of_needs(lanes) {
    reach = lanes[follower.job].max_move
    for need in follower.needs {
      lead = max(need.max_lead.unmoved, reach + need.max_lead.moved)
      lanes[need.job].max_move = lead.clamp(0, lanes[need.job].max_move)
    }
  }

  lanes
}

// One of a job's needs, or its deadline if `need` is none.
pub data Unmet { job: JobId, need: JobId?, nights: Size }

pub spec fn is_listed(unmet: [Unmet], job: JobId, need: JobId?) -> Bool {
  any each in unmet { each.job == job and each.need == need }
}

pub spec fn Demands.lists_all(self, turns: [Turn], unmet: [Unmet], shifts: Shifts) -> Bool {
  every demand in @all {
    is_met(demand, turns, shifts)
      or is_listed(unmet, demand.subject(turns).0, demand.subject(turns).1)
  }
}

// These are in the timetable's order, with a job's needs before its deadline.
pub fn Demands.unmet(self, turns: [Turn], moves: [Minutes], shifts: Shifts) -> List<Unmet> {
  claim @lists_all(turns, result, shifts)

  times = moved_with_waits(turns, moves, shifts)
  var nights = Map<(JobId, JobId?), Set<time.Date>>()
  for demand in @all {
    if demand.overrun(times) > 0 {
      nights.get_or_insert(demand.subject(turns), Set()).add(turns[demand.turn].recorded.night)
    }
  }

  var unmet =
    nights.map((subject, dates) => Unmet { job: subject.0, need: subject.1, nights: dates.size })
  unmet.sort_by(each => (each.job, each.need is none, each.need else 0))
  unmet
}

// Lists each turn that would start before its source is over, with that source.
pub fn Demands.too_soon(self, times: [Busy]) -> List<(Size, Size)> {
  @all.filter_map(demand => {
    if demand.goal is :source(source) and demand.overrun(times) > 0 {
      (demand.turn, source)
    } else {
      none
    }
  })
}

fn Demand.subject(self, turns: [Turn]) -> (JobId, JobId?) {
  (turns[@turn].job, if @goal is :source(source) { turns[source].job } else { none })
}

// What holds of each demand holds of each source and each deadline.
pub proof fn each_is_met_or_listed(
  demands: Demands,
  turns: [Turn],
  shifts: Shifts,
  unmet: [Unmet],
  timetable: Timetable,
) {
  require demands.is_harmless(turns, shifts), demands.lists_all(turns, unmet, shifts)
  claim every i, each in turns {
    every j, source in turns {
      if has_demands_of(i, demands.all, turns, timetable)
          and is_source(source.job, source.due, each.job, each.due, timetable) {
        latest_end(j, turns, shifts) <= earliest_start(i, turns, shifts)
          or ((shifts.latest.get(j) else 0) <= (shifts.earliest.get(i) else 0)
            and is_listed(unmet, each.job, source.job))
      }
    }
  }

  claim every i, each in turns {
    if has_demands_of(i, demands.all, turns, timetable)
        and each.due is some(due)
        and timetable.deadline(each.job, due) is some(deadline) {
      latest_end(i, turns, shifts) <= deadline.ms()
        or ((shifts.latest.get(i) else 0) <= 0 and is_listed(unmet, each.job, none))
    }
  }
}
