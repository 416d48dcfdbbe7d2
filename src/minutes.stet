// A move is in whole minutes, and the replay's times are in milliseconds. They meet only here.

pub const day_in_minutes = 24 * 60
const ms_per_minute = 60_000

pub type Minutes = Int where 0 <= it <= day_in_minutes

pub fn in_ms(move: Minutes) -> Int { move * ms_per_minute }

pub fn floor_minutes(ms: Int) -> Int { ms.floor_div(ms_per_minute) }

pub fn ceil_minutes(ms: Int) -> Int { ms.ceil_div(ms_per_minute) }

// The claims have their own conversion, so that a slip in the code's can't change them too.
pub spec fn later_by(ms: Int, minutes: Int) -> Int { ms + minutes * 60 * 1000 }
