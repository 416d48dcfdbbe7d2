// A turn's room is the time that's kept free for it. It's given as before any move, and moves with
// the turn's job. A list of rooms has one for each turn.
import ./minutes { Minutes, in_ms }
import ./timelines { Busy }
import ./turns { Shifts, Turn }

// These are enough if the moves end every wait.
pub fn smallest_rooms(turns: [Turn]) -> List<Busy> { turns.map(turn => turn.unhindered) }

pub fn rooms_if_moved(turns: [Turn], rooms: [Busy]) -> List<Busy> {
  claim result.size == rooms.size
  claim every at, room in rooms { result[at] == room_if_moved(turns[at], room) }

  List.filled_by(rooms.size, at => room_if_moved(turns[at], rooms[at]))
}

// Once its job is moved, an unexplained late start may come as soon as it's due.
fn room_if_moved(turn: Turn, room: Busy) -> Busy {
  if turn.is_unexplained and turn.due is some(due) {
    Busy { ..room, from: min(room.from, due.ms()) }
  } else {
    room
  }
}

pub fn room_at(turn: Turn, room: Busy, move: Minutes) -> Busy {
  if move == 0 { room } else { room_if_moved(turn, room) }
}

// A turn that would fall outside its room after the moves gets all from its slot to its end.
pub fn widened_rooms(turns: [Turn], rooms: [Busy], moves: [Minutes], shifts: Shifts) -> List<Busy> {
  claim result.size == rooms.size
  claim every at, room in rooms { result[at].from <= room.from and room.to <= result[at].to }
  claim every at, room in result {
    if turns[at].due is not none {
      fits(turns[at], room, moves[turns[at].job], shifts.earliest[at], shifts.latest[at])
    }
  }

  List.filled_by(rooms.size, at => {
    turn = turns[at]
    room = rooms[at]
    due = turn.due else return room
    (move, earliest, latest) = (moves[turn.job], shifts.earliest[at], shifts.latest[at])
    if fits(turn, room, move, earliest, latest) { return room }

    from = turn.recorded.from + earliest - in_ms(move)
    to = turn.recorded.to + latest - in_ms(move)
    Busy { ..room, from: min(min(room.from, from), due.ms()), to: max(room.to, to) }
  })
}

// Whether the room, moved with its job, takes in the turn at each shift from `earliest` to
// `latest`.
fn fits(turn: Turn, room: Busy, move: Minutes, earliest: Int, latest: Int) -> Bool {
  room_at(turn, room, move).from + in_ms(move) <= turn.recorded.from + earliest
    and turn.recorded.to + latest <= room.to + in_ms(move)
}
