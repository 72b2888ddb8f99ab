// Picks which of the waiting work is done in the next turn. A turn is always one such pick.
//
// It has two users. A session picks among its long calls, and the intake queue picks among the
// connections that have a line to take in.

// One turn in this many goes to the oldest work, so that shorter work can't hold it back forever.
pub const turns_per_round = 4

// About how much work one turn is, in the units of cost.stet.
pub const turn_cost = 5_000_000

pub type Turn = Int where 0 <= it < turns_per_round

pub type CostLeft = Int where it > 0

// `costs_left` has an item for each piece of work, oldest first. Returns positions in it.
//
// Short pieces share a turn. With one each, every few of them would wait for the oldest's turn, and
// each short call would wait for a helper thread.
pub fn pick(costs_left: [CostLeft], turn: Turn) -> List<Size> {
  claim result.is_empty() == costs_left.is_empty()
  claim every chosen in result { chosen < costs_left.size }
  claim if turn == 3 {
    result.is_empty() or result == [0]
  } else {
    every chosen in result {
      every other, left in costs_left { result.has(other) or costs_left[chosen] <= left }
    }
  }

  // Nothing is held up by sharing a turn with long work.
  claim result.size <= 1 or result.sum(chosen => costs_left[chosen]) <= 5_000_000

  if costs_left.is_empty() { return [] }
  if turn == turns_per_round - 1 { return [0] }

  shortest_first = List<Size>.filled_by(costs_left.size, at => at).sorted_by(at => costs_left[at])
  var picked = List<Size>(), total = 0
  for position in shortest_first {
    invariant picked.size <= total <= turn_cost
    invariant picked.sum(chosen => costs_left[chosen]) == total
      or (picked.size == 1 and total == turn_cost)

    total += min(costs_left[position], turn_cost)
    if total > turn_cost { break }
    picked.push(position)
  }

  picked
}

pub fn next_turn(turn: Turn) -> Turn { (turn + 1) % turns_per_round }

// Whatever other work comes and goes, the oldest gets one of any four turns in a row.
pub proof fn oldest_is_never_starved(
  turn: Turn,
  a: [CostLeft],
  b: [CostLeft],
  c: [CostLeft],
  d: [CostLeft],
) {
  require a.size > 0, b.size > 0, c.size > 0, d.size > 0
  claim pick(a, turn) == [0]
    or pick(b, next_turn(turn)) == [0]
    or pick(c, next_turn(next_turn(turn))) == [0]
    or pick(d, next_turn(next_turn(next_turn(turn)))) == [0]
}

expect pick([], 3) == []
expect pick([9_000_000, 2_000_000, 4_000_000, 2_000_000], 0) == [1, 3]
expect pick([9_000_000, 8_000_000], 0) == [1]
expect pick([9, 2, 5, 2], 3) == [0]
