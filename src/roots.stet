// Finds the whole part of a root in steps, by Newton's method.
//
// It starts with the root's top bit. Whenever the bits that it has are right, it takes on about as
// many again, so only the last few steps work at full size.
import big { Nat }
import ./cost { Cost }

pub type Degree = Int where it >= 1

// `is_exact` says that the root has no fractional part.
pub data Root { whole_part: Nat, is_exact: Bool }

// `guess` is never below the root without its last `bits_left` bits.
pub type Search {
  radicand: Nat,
  degree: Degree,
  guess: Nat,
  bits_left: Size,
  pub readonly found: Root? = none,
}

pub fn Search.new(take radicand: Nat, degree: Degree) -> Search {
  if radicand.is_zero() {
    found = Root { whole_part: Nat.zero(), is_exact: true }
    return Search { radicand, degree, guess: Nat.zero(), bits_left: 0, found }
  }

  bits_left = (radicand.bit_length() - 1) / degree
  Search { radicand, degree, guess: Nat.from_u64(1), bits_left }
}

// Lowers the guess if it's too high, or else moves on. Returns what that cost.
pub fn Search.step(edit self) -> Cost {
  if @found is not none { return 0.0 }
  leading = @radicand.shr(@degree * @bits_left)
  division = leading.div_rem(@guess.pow(@degree - 1)) else panic("a guess is at least 1")
  spent = cost.root_step(cost.digits(leading), F64(@degree))

  if division.quotient.compare(@guess) < 0 {
    @guess = next_guess(@guess, division.quotient, @degree)
  } else if @bits_left > 0 {
    @take_more_bits()
  } else {
    is_exact = division.quotient.compare(@guess) == 0 and division.remainder.is_zero()
    @found = Root { whole_part: @guess, is_exact }
  }

  spent
}

fn next_guess(guess: Nat, quotient: Nat, degree: Degree) -> Nat {
  total = guess.mul(Nat.from_u64(u64(degree - 1))).add(quotient)
  (total.div_rem(Nat.from_u64(u64(degree))) else panic("a degree is at least 1")).quotient
}

// Newton's method is only quick once a guess is well above the degree. Until then, this adds one
// bit at a time. The new bits are all ones, so that the guess isn't too low.
fn Search.take_more_bits(edit self) {
  safe = @guess.bit_length() - Nat.from_u64(u64(@degree)).bit_length() - 1
  added = min(max(safe, 1), @bits_left)
  one = Nat.from_u64(1)
  @guess = @guess.add(one).shl(added).checked_sub(one) else panic("it's at least 1")
  @bits_left -= added
}
