// Decides which of a connection's long calls gets the next slice.

// One turn in this many goes to the oldest call, so that shorter ones can't hold it back forever.
pub const turns_per_round = 4

pub type Turn = Int where 0 <= it < turns_per_round

// `costs_left` has an item for each call, oldest first. Returns a position in it.
pub fn pick(costs_left: [Int], turn: Turn) -> Size? {
  claim (result is none) == costs_left.is_empty()
  claim if result is some(chosen) {
    chosen < costs_left.size
      and if turn == 3 {
        chosen == 0
      } else {
        every left in costs_left { costs_left[chosen] <= left }
      }
  }

  if costs_left.is_empty() { return none }
  if turn == turns_per_round - 1 { 0 } else { costs_left.find_min_by(left => left) }
}

pub fn next_turn(turn: Turn) -> Turn { (turn + 1) % turns_per_round }

// Whatever other calls come and go, the oldest gets one of any four turns in a row.
pub proof fn oldest_is_never_starved(turn: Turn, a: [Int], b: [Int], c: [Int], d: [Int]) {
  require a.size > 0, b.size > 0, c.size > 0, d.size > 0
  claim pick(a, turn) == 0
    or pick(b, next_turn(turn)) == 0
    or pick(c, next_turn(next_turn(turn))) == 0
    or pick(d, next_turn(next_turn(next_turn(turn)))) == 0
}

expect pick([], 3) is none
expect pick([9, 2, 5, 2], 0) == 1
expect pick([9, 2, 5, 2], 3) == 0
