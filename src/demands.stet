// What the timetable's needs and deadlines ask of the replayed runs. Times are in milliseconds.
import time
import ./minutes { Minutes, ceil_minutes, day_in_minutes, floor_minutes, in_ms }
import ./placing { ByMove, Lag, Lane, Need }
import ./timelines { Busy, Timeline }
import ./timetable { JobId, Timetable }

// A run, or a missed start that's given room. `time` is as it went with no moves, and includes the
// margin. If it was held up, the replay starts it `wait` sooner than that.
pub data Turn {
  job: JobId,
  due: Moment?,
  time: Busy,
  wait: Int = 0,
  is_unexplained: Bool = false,  // It started late, and no replayed run explains that.
}

// Once its job is moved, an unexplained late start may come as soon as it's due.
pub fn Turn.room_if_moved(self, room: Busy) -> Busy {
  if @is_unexplained and @due is some(due) {
    Busy { ..room, from: min(room.from, due.ms()) }
  } else {
    room
  }
}

pub fn Turn.room_at(self, room: Busy, move: Minutes) -> Busy {
  if move == 0 { room } else { @room_if_moved(room) }
}

// Whether the room, moved with its job, takes in the turn at each shift from `earliest` to
// `latest`.
pub fn Turn.fits(self, room: Busy, move: Minutes, earliest: Int, latest: Int) -> Bool {
  from = @room_at(room, move).from
  from + in_ms(move) <= @time.from + earliest and @time.to + latest <= room.to + in_ms(move)
}

// A turn has to start once its source is over, and be over by its deadline. Both come from its old
// slot, however it's moved.
pub data Demand { turn: Size, goal: Goal }

pub type Goal = source(Size) | deadline(Int)

pub data Demands { turns: List<Turn>, all: List<Demand> }

pub fn Demands.of(take turns: List<Turn>, timetable: Timetable) -> Demands {
  claim result.turns == old turns
  claim every turn in 0..result.turns.size {
    has_demands_of(turn, result.all, result.turns, timetable)
  }

  by_slot = positions_by_slot(turns)
  var all = List<Demand>()
  for turn, each in turns {
    invariant every done in 0..turn { has_demands_of(done, all, turns, timetable) }

    due = each.due else continue
    all.append(goals_of(each.job, due, by_slot, timetable).map(goal => Demand { turn, goal }))
  }

  Demands { turns, all }
}

fn goals_of(
  job: JobId,
  due: Moment,
  by_slot: Map<(JobId, Moment), List<Size>>,
  timetable: Timetable,
) -> List<Goal> {
  require job < timetable.jobs.size
  claim every need in timetable.jobs[job].needs {
    if timetable.source(need, due) is some(slot) and by_slot.get((need, slot)) is some(sources) {
      every source in sources { result.has(:source(source)) }
    }
  }

  claim if timetable.deadline(job, due) is some(deadline) { result.has(:deadline(deadline.ms())) }

  var goals = List<Goal>()
  for need in timetable.jobs[job].needs {
    slot = timetable.source(need, due) else continue
    sources = by_slot.get((need, slot)) else continue
    goals.append(sources.map(source => Goal.source(source)))
  }

  if timetable.deadline(job, due) is some(deadline) { goals.push(:deadline(deadline.ms())) }
  goals
}

// Whether the first of these slots is a source of the second.
pub spec fn is_source(
  need: JobId,
  slot: Moment?,
  job: JobId,
  due: Moment?,
  timetable: Timetable,
) -> Bool {
  (some(entry), some(time)) = (timetable.jobs.get(job), due) else return false
  entry.needs.has(need) and slot is not none and timetable.source(need, time) == slot
}

pub spec fn has_demands_of(turn: Size, all: [Demand], turns: [Turn], timetable: Timetable) -> Bool {
  each = turns.get(turn) else return false
  (every at, source in turns {
    if is_source(source.job, source.due, each.job, each.due, timetable) {
      all.has(Demand { turn, goal: :source(at) })
    }
  })
    and if each.due is some(due) and timetable.deadline(each.job, due) is some(deadline) {
      all.has(Demand { turn, goal: :deadline(deadline.ms()) })
    }
}

fn positions_by_slot(turns: [Turn]) -> Map<(JobId, Moment), List<Size>> {
  claim every at, each in turns {
    if each.due is some(due) { result.get((each.job, due))?.has(at) == true }
  }

  var positions = Map<(JobId, Moment), List<Size>>()
  for at, each in turns {
    if each.due is some(due) { positions.get_or_insert((each.job, due), []).push(at) }
  }

  positions
}

// How much too soon or too late the turn is, at these times. It's met unless that's above 0.
fn Demand.overrun(self, times: [Busy]) -> Int {
  match @goal {
    :source(source) => times[source].to - times[@turn].from
    :deadline(deadline) => times[@turn].to - deadline
  }
}

// If this is negative, the demand has that much to spare.
fn Demand.worsening(self, before: [Busy], after: [Busy]) -> Int {
  @overrun(after) - max(@overrun(before), 0)
}

// How much later each turn would really be after the moves, which its waits may leave in doubt.
pub data Shifts { earliest: List<Int>, latest: List<Int> }

// The turns' times after the moves. One that would still wait takes up the wait too.
fn Demands.replayed(self, moves: [Minutes], shifts: Shifts) -> List<Busy> {
  List.filled_by(@turns.size, at => {
    each = @turns[at]
    from = each.time.from + min(shifts.earliest[at], in_ms(moves[each.job]) - each.wait)
    Busy { ..each.time, from, to: each.time.to + shifts.latest[at] }
  })
}

// The times at which the turns could really be running after the moves.
pub fn Demands.real(self, shifts: Shifts) -> List<Busy> {
  List.filled_by(@turns.size, at => {
    time = @turns[at].time
    Busy { ..time, from: time.from + shifts.earliest[at], to: time.to + shifts.latest[at] }
  })
}

// The turns' times in the replay, with no moves.
pub fn Demands.unmoved(self) -> List<Busy> {
  @turns.map(each => Busy { ..each.time, from: each.time.from - each.wait })
}

// Sorts the turns' times by job. Extra runs are left out.
pub fn Demands.timelines(self, times: [Busy], timetable: Timetable) -> List<Timeline> {
  var by_job = List<List<Busy>>.filled(timetable.jobs.size, [])
  for at, each in @turns {
    if each.due is not none { by_job[each.job].push(times[at]) }
  }

  List<Timeline>.filled_by(by_job.size, job => by_job[job].sorted_by(time => time.from))
}

// A demand is `size` further from being met than it was, as this turn ends later or starts sooner.
pub data Harm { turn: Size, is_delay: Bool, size: Int }

// Checks the real starts as well as the replay's, since a wait may be all that kept a run from
// being too soon.
pub fn Demands.harms(self, moves: [Minutes], shifts: Shifts) -> List<Harm> {
  claim if result.is_empty() { @is_harmless(shifts) }

  (unmoved, replayed) = (@unmoved(), @replayed(moves, shifts))
  recorded = @turns.map(each => each.time)
  real = @real(shifts)
  var harms = List<Harm>()
  for demand in @all {
    size = max(demand.worsening(unmoved, replayed), demand.worsening(recorded, real))
    if size <= 0 { continue }

    ending = if demand.goal is :source(source) { source } else { demand.turn }
    is_delay = shifts.latest[ending] > 0
    harms.push(Harm { turn: if is_delay { ending } else { demand.turn }, is_delay, size })
  }

  harms
}

pub spec fn Demands.is_harmless(self, shifts: Shifts) -> Bool {
  every demand in @all { @is_met(demand, shifts) or is_no_worse(demand, shifts) }
}

pub spec fn Demands.is_met(self, demand: Demand, shifts: Shifts) -> Bool {
  match demand.goal {
    :source(source) => @end(source, shifts) <= @start(demand.turn, shifts)
    :deadline(deadline) => @end(demand.turn, shifts) <= deadline
  }
}

pub spec fn Demands.start(self, turn: Size, shifts: Shifts) -> Int {
  (@turns.get(turn)?.time.from else 0) + (shifts.earliest.get(turn) else 0)
}

pub spec fn Demands.end(self, turn: Size, shifts: Shifts) -> Int {
  (@turns.get(turn)?.time.to else 0) + (shifts.latest.get(turn) else 0)
}

pub spec fn is_no_worse(demand: Demand, shifts: Shifts) -> Bool {
  match demand.goal {
    :source(source) =>
      (shifts.latest.get(source) else 0) <= (shifts.earliest.get(demand.turn) else 0)
    :deadline(_) => (shifts.latest.get(demand.turn) else 0) <= 0
  }
}

// Tells each job's lane what it needs, and limits its move so that no demand is further from being
// met than it was. `rooms` has the time that each turn is given in the lanes. This can't foresee
// what a move does to a run that waits, which is left to `harms`.
pub fn Demands.limit(
  self,
  take lanes: List<Lane>,
  limits: [Minutes],
  rooms: [Busy],
  timetable: Timetable,
) -> List<Lane> {
  claim result.size == (old lanes).size
  claim every at, lane in old lanes {
    result[at].job == lane.job and result[at].max_move <= lane.max_move
  }

  for edit lane in lanes {
    lane.max_move = min(lane.max_move, limits[lane.job])
    max_lead = ByMove { unmoved: day_in_minutes, moved: day_in_minutes }
    lane.needs = timetable.jobs[lane.job].needs.map(job => Need { job, max_lead, lags: [] })
  }

  unmoved = @unmoved()
  moved_rooms = List.filled_by(rooms.size, at => @turns[at].room_if_moved(rooms[at]))
  for demand in @all {
    each = @turns[demand.turn]
    slack = floor_minutes(-demand.worsening(unmoved, rooms))
    moved_slack = floor_minutes(-demand.worsening(unmoved, moved_rooms))
    edit lane = lanes[each.job]
    match demand.goal {
      :deadline(_) => lane.max_move = slack.clamp(0, lane.max_move)
      :source(source) => {
        edit need = lane.needs.first_where(need => need.job == @turns[source].job)
          else panic("a source is a needed job's")
        need.max_lead.unmoved = min(need.max_lead.unmoved, slack)
        need.max_lead.moved = min(need.max_lead.moved, moved_slack)
        minutes = ByMove {
          unmoved: ceil_minutes(demand.overrun(rooms)),
          moved: ceil_minutes(demand.overrun(moved_rooms)),
        }

        need.lags.push(Lag { minutes, night: each.time.night })
      }
    }
  }

  // A job can only go as far as those that need it can follow, all the way down the chain.
  for follower in reverse placing.in_order_of_needs(lanes) {
    reach = lanes[follower.job].max_move
    for need in follower.needs {
      lead = max(need.max_lead.unmoved, reach + need.max_lead.moved)
      lanes[need.job].max_move = lead.clamp(0, lanes[need.job].max_move)
    }
  }

  lanes
}

// One of a job's needs, or its deadline if `need` is none.
pub data Unmet { job: JobId, need: JobId?, nights: Size }

pub spec fn is_listed(unmet: [Unmet], job: JobId, need: JobId?) -> Bool {
  any each in unmet { each.job == job and each.need == need }
}

pub spec fn Demands.lists_all(self, unmet: [Unmet], shifts: Shifts) -> Bool {
  every demand in @all {
    @is_met(demand, shifts) or is_listed(unmet, @subject(demand).0, @subject(demand).1)
  }
}

// These are in the timetable's order, with a job's needs before its deadline.
pub fn Demands.unmet(self, moves: [Minutes], shifts: Shifts) -> List<Unmet> {
  claim @lists_all(result, shifts)

  times = @replayed(moves, shifts)
  var nights = Map<(JobId, JobId?), Set<time.Date>>()
  for demand in @all {
    if demand.overrun(times) > 0 {
      nights.get_or_insert(@subject(demand), Set()).add(@turns[demand.turn].time.night)
    }
  }

  var unmet =
    nights.map((subject, dates) => Unmet { job: subject.0, need: subject.1, nights: dates.size })
  unmet.sort_by(each => (each.job, each.need is none, each.need else 0))
  unmet
}

// Lists each turn that would start before its source is over, with that source.
pub fn Demands.too_soon(self, times: [Busy]) -> List<(Size, Size)> {
  @all.filter_map(demand => {
    if demand.goal is :source(source) and demand.overrun(times) > 0 {
      (demand.turn, source)
    } else {
      none
    }
  })
}

fn Demands.subject(self, demand: Demand) -> (JobId, JobId?) {
  (@turns[demand.turn].job, if demand.goal is :source(source) { @turns[source].job } else { none })
}

// What holds of each demand holds of each source and each deadline.
pub proof fn each_is_met_or_listed(
  asked: Demands,
  shifts: Shifts,
  unmet: [Unmet],
  timetable: Timetable,
) {
  require asked.is_harmless(shifts), asked.lists_all(unmet, shifts)
  claim every i, each in asked.turns {
    every j, source in asked.turns {
      if has_demands_of(i, asked.all, asked.turns, timetable)
          and is_source(source.job, source.due, each.job, each.due, timetable) {
        asked.end(j, shifts) <= asked.start(i, shifts)
          or ((shifts.latest.get(j) else 0) <= (shifts.earliest.get(i) else 0)
            and is_listed(unmet, each.job, source.job))
      }
    }
  }

  claim every i, each in asked.turns {
    if has_demands_of(i, asked.all, asked.turns, timetable)
        and each.due is some(due)
        and timetable.deadline(each.job, due) is some(deadline) {
      asked.end(i, shifts) <= deadline.ms()
        or ((shifts.latest.get(i) else 0) <= 0 and is_listed(unmet, each.job, none))
    }
  }
}
