// Decides which of a connection's long calls gets the next slice.

// One turn in this many goes to the oldest call, so that shorter ones can't hold it back forever.
pub const turns_per_round = 4

pub type Turn = Int where 0 <= it < turns_per_round

// `costs_left` has an item for each call, oldest first. Returns a position in it.
pub fn pick(costs_left: [Int], turn: Turn) -> Size? {
  if costs_left.is_empty() { return none }
  if turn == turns_per_round - 1 { 0 } else { costs_left.find_min_by(left => left) }
}

pub fn next_turn(turn: Turn) -> Turn { (turn + 1) % turns_per_round }

expect pick([], 3) is none
expect pick([9, 2, 5, 2], 0) == 1
expect pick([9, 2, 5, 2], 3) == 0
