// Works out when each turn would have started after the moves, in the queues that were seen.
import ./minutes { Minutes, in_ms }
import ./turns { Turn }

pub type Queues { members: List<Member> }

// A turn that was in a queue.
data Member {
  turn: Size,
  joined: Int,         // Its slot, or a later one of a run that the scheduler let go first.
  rivals: List<Size>,  // The turns that it waited for, and those that waited for it.
}

pub fn Queues.of(turns: [Turn]) -> Queues {
  var members = List<Member>()
  for at, turn in turns {
    for ahead in turn.awaited { members[ahead].rivals.push(at) }

    slot = old_slot(turn)
    joined = if turn.cause() is some(ahead) { max(slot, members[ahead].joined) } else { slot }
    members.push(Member { turn: at, joined, rivals: turn.awaited })
  }

  members.retain(member => not member.rivals.is_empty())
  Queues { members }
}

pub data Starts {
  shifts: List<Int>,        // How much later each turn starts. It's negative if a wait is spared.
  waits: List<List<Size>>,  // The turns that each would still wait for.
}

// Rivals start in the order that they come due, so a move can put a run behind one that it led.
// An unexplained late start comes as soon as it may if `is_eager`, and otherwise as late.
pub fn Queues.starts_after(self, turns: [Turn], moves: [Minutes], is_eager: Bool) -> Starts {
  claim result.shifts.size == turns.size

  var shifts = turns.map(turn => shift_if_free(turn, moves, is_eager))
  var waits = List<List<Size>>.filled(turns.size, [])
  var has_started = List.filled(turns.size, false)
  for next in @order_after(turns, moves) {
    at = @members[next].turn
    turn = turns[at]
    has_started[at] = true
    if is_eager and may_be_prompt(turn, moves) { continue }

    slot = new_slot(turn, moves)
    for rival in @members[next].rivals {
      if has_started[rival] and turns[rival].ended + shifts[rival] > slot {
        start = start_behind(turns, rival, at) + shifts[rival]
        shifts[at] = max(shifts[at], start - turn.recorded.from)
        waits[at].push(rival)
      }
    }
  }

  Starts { shifts, waits }
}

// Returns the members' positions, in the order that they'd come due.
fn Queues.order_after(self, turns: [Turn], moves: [Minutes]) -> List<Size> {
  due = @members.map(member => max(new_slot(turns[member.turn], moves), member.joined))
  List.filled_by(due.size, at => Size(at)).sorted_by(at => due[at])
}

// An extra run counts as due when it started, and no move applies to it.
fn old_slot(turn: Turn) -> Int { turn.due?.ms() else turn.recorded.from }

fn move_of(turn: Turn, moves: [Minutes]) -> Int {
  if turn.due is none { 0 } else { in_ms(moves[turn.job]) }
}

fn new_slot(turn: Turn, moves: [Minutes]) -> Int { old_slot(turn) + move_of(turn, moves) }

fn may_be_prompt(turn: Turn, moves: [Minutes]) -> Bool {
  turn.is_unexplained and move_of(turn, moves) > 0
}

// How much later the turn would start, if no rival were in its way.
fn shift_if_free(turn: Turn, moves: [Minutes], is_eager: Bool) -> Int {
  is_from_slot = if is_eager {
    turn.cause() is not none or may_be_prompt(turn, moves)
  } else {
    turn.cause() is not none and not turn.is_unexplained
  }

  if is_from_slot { new_slot(turn, moves) - turn.recorded.from } else { move_of(turn, moves) }
}

// When a turn would start if it directly followed its rival. The scheduler takes as long to start
// it as it did.
fn start_behind(turns: [Turn], rival: Size, at: Size) -> Int {
  (started, cause) = (turns[at].recorded.from, turns[at].cause())
  if cause == rival { return started }

  pause = if cause is some(ahead) { max(started - turns[ahead].ended, 0) } else { 0 }
  start = turns[rival].ended + pause

  // A rival that went first had let it start by then, though its end may have been seen later.
  if rival < at { min(start, started) } else { start }
}
