// Finds the whole part of a root in steps, by Newton's method.
//
// It starts with the root's top bit. Whenever the bits that it has are right, it takes on about as
// many again, so only the last few steps work at full size.
import big { Nat, power }
import ./cost { Cost }

pub type Degree = Int where it >= 1

// `is_exact` says that the root has no fractional part.
pub data Root { whole_part: Nat, is_exact: Bool }

pub spec fn is_whole_part_of_root(candidate: Int, radicand: Int, degree: Int) -> Bool {
  power(candidate, degree) <= radicand < power(candidate + 1, degree)
}

// The same, found by counting up.
pub spec fn whole_root(radicand: Int, degree: Int) -> Int {
  decreases radicand
  claim result >= 0

  if radicand <= 0 { return 0 }
  below = whole_root(radicand - 1, degree)
  if power(below + 1, degree) <= radicand { below + 1 } else { below }
}

pub type Search {
  pub readonly radicand: Nat,
  pub readonly degree: Degree,
  guess: Nat,
  bits_left: Size,
  pub readonly found: Root? = none,
}
  // `guess` is never below the root without its last `bits_left` bits.
  claim @radicand.value() < power((@guess.value() + 1) * power(2, @bits_left), @degree)
  claim if @found is some(root) {
    is_whole_part_of_root(root.whole_part.value(), @radicand.value(), @degree)
      and root.is_exact == (power(root.whole_part.value(), @degree) == @radicand.value())
  }

pub fn Search.new(take radicand: Nat, degree: Degree) -> Search {
  claim result.radicand == old radicand and result.degree == degree

  if radicand.is_zero() {
    found = Root { whole_part: Nat.zero(), is_exact: true }
    return Search { radicand, degree, guess: Nat.zero(), bits_left: 0, found }
  }

  bits_left = (radicand.bit_length() - 1) / degree
  proof power_of_power(2, bits_left + 1, degree)
  proof big.power_of_two_is_monotonic(radicand.bit_length(), (bits_left + 1) * degree)
  Search { radicand, degree, guess: Nat.from_u64(1), bits_left }
}

// Lowers the guess if it's too high, or else moves on. Returns what that cost.
pub fn Search.step(edit self) -> Cost {
  claim @radicand == old @radicand and @degree == old @degree

  if @found is not none { return 0.0 }
  leading = @radicand.shr(@degree * @bits_left)
  division = leading.div_rem(@guess.pow(@degree - 1)) else panic("a guess is at least 1")
  spent = cost.root_step(cost.digits(leading), F64(@degree))

  if division.quotient.compare(@guess) < 0 {
    next = next_guess(@guess, division.quotient, @degree)
    proof newton_stays_above(leading.value(), @guess.value(), next.value(), @degree)
    proof scale_bound(@radicand.value(), next.value() + 1, @bits_left, @degree)
    @guess = next
  } else if @bits_left > 0 {
    @take_more_bits()
  } else {
    is_exact = division.quotient.compare(@guess) == 0 and division.remainder.is_zero()
    @found = Root { whole_part: @guess, is_exact }
  }

  spent
}

fn next_guess(guess: Nat, quotient: Nat, degree: Degree) -> Nat {
  claim result.value() == ((degree - 1) * guess.value() + quotient.value()) / degree

  total = guess.mul(Nat.from_u64(u64(degree - 1))).add(quotient)
  (total.div_rem(Nat.from_u64(u64(degree))) else panic("a degree is at least 1")).quotient
}

// Newton's method is only quick once a guess is well above the degree. Until then, this adds one
// bit at a time. The new bits are all ones, so that the guess isn't too low.
fn Search.take_more_bits(edit self) {
  safe = @guess.bit_length() - Nat.from_u64(u64(@degree)).bit_length() - 1
  added = min(max(safe, 1), @bits_left)
  one = Nat.from_u64(1)
  proof big.exponents_add(2, added, @bits_left - added)
  @guess = @guess.add(one).shl(added).checked_sub(one) else panic("it's at least 1")
  @bits_left -= added
}

// Lemmas

pub proof fn power_of_product(a: Int, b: Int, n: Int) {
  claim power(a * b, n) == power(a, n) * power(b, n)

  if n > 0 { power_of_product(a, b, n - 1) }
}

proof fn power_of_power(a: Int, m: Int, n: Int) {
  require m >= 0, n >= 0
  claim power(power(a, m), n) == power(a, m * n)

  if n > 0 {
    power_of_power(a, m, n - 1)
    big.exponents_add(a, m, m * (n - 1))
  }
}

// A bound on the root of the leading bits is a bound on the whole root.
proof fn scale_bound(radicand: Int, bound: Int, bits: Int, degree: Int) {
  require radicand >= 0, bits >= 0, degree >= 1
  require radicand / power(2, degree * bits) < power(bound, degree)
  claim radicand < power(bound * power(2, bits), degree)

  power_of_product(bound, power(2, bits), degree)
  power_of_power(2, bits, degree)
}

// The curve of z^n is never below its tangent at x.
proof fn above_tangent(z: Int, x: Int, n: Int) {
  require z >= 0, x >= 0, n >= 1
  claim power(z, n) >= power(x, n - 1) * (n * z - (n - 1) * x)

  if n > 1 {
    above_tangent(z, x, n - 1)
    spec p = power(x, n - 2)
    prove (n - 1) * p * ((z - x) * (z - x)) >= 0
  }
}

proof fn newton_stays_above(radicand: Int, guess: Int, next: Int, degree: Int) {
  require radicand >= 0, guess >= 0, degree >= 1, power(guess, degree - 1) > 0
  require next == ((degree - 1) * guess + radicand / power(guess, degree - 1)) / degree
  claim radicand < power(next + 1, degree)

  // At next + 1 the tangent is already above the radicand, so the curve is too.
  spec p = power(guess, degree - 1)
  prove degree * (next + 1) - (degree - 1) * guess >= radicand / p + 1
  prove p * (radicand / p + 1) > radicand
  above_tangent(next + 1, guess, degree)
}

proof fn power_rises(a: Int, b: Int, n: Int) {
  require 0 <= a < b, n >= 1
  claim power(a, n) < power(b, n)

  if n > 1 { power_rises(a, b, n - 1) }
}

proof fn whole_root_is_right(radicand: Int, degree: Int) {
  require radicand >= 0, degree >= 1
  claim is_whole_part_of_root(whole_root(radicand, degree), radicand, degree)

  if radicand > 0 {
    whole_root_is_right(radicand - 1, degree)
    spec below = whole_root(radicand - 1, degree)
    power_rises(below + 1, below + 2, degree)
  }
}

pub proof fn root_is_unique(candidate: Int, radicand: Int, degree: Int) {
  require candidate >= 0, radicand >= 0, degree >= 1
  require is_whole_part_of_root(candidate, radicand, degree)
  claim candidate == whole_root(radicand, degree)

  whole_root_is_right(radicand, degree)
  spec root = whole_root(radicand, degree)
  if candidate + 1 < root { power_rises(candidate + 1, root, degree) }
  if root + 1 < candidate { power_rises(root + 1, candidate, degree) }
}
