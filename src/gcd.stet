// Finds a greatest common divisor in steps, which is the slow part of putting a fraction in lowest
// terms.
//
// This is Euclid's algorithm with Lehmer's shortcut. The next many rounds depend only on the two
// numbers' leading bits, so they're worked out on those alone, and then applied to the whole
// numbers together. Any such move keeps the divisor, so a poor one can only waste time.
import big { Integer, Nat }
import ./cost { Cost }

// One step removes at most about this many bits, so that it's short however long the numbers are.
const bits_per_step = 1 << 16

// A move that removes this many bits can be planned in an Int.
const word_bits = 26

// The leading bits that a plan looks at, beyond twice those that it removes.
const margin_bits = 10

// Euclid's definition, for numbers that aren't negative. `gcd_divides` and `divides_gcd` show that
// it's the greatest common divisor.
pub spec fn gcd(a: Int, b: Int) -> Int {
  decreases b
  claim a < 0 or b < 0 or result >= 0

  if b <= 0 or a < 0 { a } else { gcd(b, a % b) }
}

// Two numbers that have the divisor that's being looked for. It's found when `smaller` is zero.
pub type Search { larger: Nat, smaller: Nat }

pub spec fn Search.goal(self) -> Int { gcd(@larger.value(), @smaller.value()) }

pub fn Search.new(take a: Nat, take b: Nat) -> Search {
  claim result.goal() == gcd((old a).value(), (old b).value())

  if a.compare(b) >= 0 {
    Search { larger: a, smaller: b }
  } else {
    Search { larger: b, smaller: a }
  }
}

// Returns none until the search is over.
pub fn Search.divisor(self) -> Nat? {
  claim if result is some(divisor) { divisor.value() == @goal() }

  if @smaller.is_zero() { @larger } else { none }
}

// Makes the numbers smaller, and returns what that cost.
pub fn Search.step(edit self) -> Cost {
  claim @goal() == (old self).goal()

  if @smaller.is_zero() { return 0.0 }
  bits = min(@larger.bit_length() / 3, bits_per_step)
  if not @has_shortcut(bits) {
    division = @divide()
    self = Search { larger: @smaller, smaller: division.remainder }
    return cost.divide(cost.digits(division.quotient), cost.digits(@larger))
  }

  before = cost.digits(@larger)
  var move = @plan(bits)
  @apply(edit move)
  cost.gcd_step(before, cost.digits(move.d.magnitude))
}

// Leading bits don't help with a few bits, or with a quotient that's longer than they are.
fn Search.has_shortcut(self, bits: Int) -> Bool {
  bits >= margin_bits and @larger.bit_length() - @smaller.bit_length() < bits
}

fn Search.divide(self) -> big.NatDivision {
  @larger.div_rem(@smaller) else panic("a finished search takes no more steps")
}

// Replaces two numbers x and y with a * x + b * y and c * x + d * y.
type Move { a: Integer, b: Integer, c: Integer, d: Integer }
  // It can be undone in whole numbers, which is why it keeps the divisor.
  claim is_reversible(@a.value(), @b.value(), @c.value(), @d.value())

spec fn is_reversible(a: Int, b: Int, c: Int, d: Int) -> Bool {
  a * d - b * c == 1 or a * d - b * c == -1
}

fn Move.of_ints(a: Int, b: Int, c: Int, d: Int) -> Move {
  proved require is_reversible(a, b, c, d)

  Move {
    a: Integer.from_int(a),
    b: Integer.from_int(b),
    c: Integer.from_int(c),
    d: Integer.from_int(d),
  }
}

fn Move.after(self, first: Move) -> Move {
  Move {
    a: @a.mul(first.a).add(@b.mul(first.c)),
    b: @a.mul(first.b).add(@b.mul(first.d)),
    c: @c.mul(first.a).add(@d.mul(first.c)),
    d: @c.mul(first.b).add(@d.mul(first.d)),
  }
}

// A move that was planned on leading bits can leave the numbers negative or out of order. This
// mends them, and changes `move` to match.
fn Search.apply(edit self, edit move: Move) {
  claim @goal() == (old self).goal()

  proof move_keeps_gcd(
    @larger.value(),
    @smaller.value(),
    move.a.value(),
    move.b.value(),
    move.c.value(),
    move.d.value(),
  )
  x = @larger.to_integer()
  y = @smaller.to_integer()
  first = move.a.mul(x).add(move.b.mul(y))
  second = move.c.mul(x).add(move.d.mul(y))

  if first.negative { move = Move { ..move, a: move.a.neg(), b: move.b.neg() } }
  if second.negative { move = Move { ..move, c: move.c.neg(), d: move.d.neg() } }
  if first.magnitude.compare(second.magnitude) < 0 {
    move = Move { a: move.c, b: move.d, c: move.a, d: move.b }
  }

  self = Search(first.magnitude, second.magnitude)
}

// Returns a move that makes at least one of Euclid's rounds, and removes about `bits` bits.
fn Search.plan(self, bits: Int) -> Move {
  if not @has_shortcut(bits) {
    return Move { ..Move.of_ints(0, 1, 1, 0), d: @divide().quotient.to_integer().neg() }
  }

  size = @larger.bit_length()
  ignored = max(size - 2 * bits - margin_bits, 0)
  var leading = Search { larger: @larger.shr(ignored), smaller: @smaller.shr(ignored) }
  target = size - ignored - bits
  if bits <= word_bits {
    return plan_in_words(word(leading.larger), word(leading.smaller), target)
  }

  var move = Move.of_ints(1, 0, 0, 1)
  while leading.smaller.bit_length() > target {
    // allow(may-not-terminate): `bits` is about halved at each level.
    var next = leading.plan(min(max(bits / 2, word_bits), leading.larger.bit_length() - target))
    leading.apply(edit next)
    move = next.after(move)
  }

  move
}

fn word(number: Nat) -> Int {
  Int(number.to_u64() else panic("the leading bits fit in a word"))
}

// Makes Euclid's rounds until the smaller number has at most `target` bits.
fn plan_in_words(larger: Int, smaller: Int, target: Int) -> Move {
  var x = larger, y = smaller, a = 1, b = 0, c = 0, d = 1
  while (y >> target) > 0 {
    invariant is_reversible(a, b, c, d)  // Each round only flips the determinant's sign.

    quotient = x / y
    (x, y) = (y, x % y)
    (a, b, c, d) = (c, d, a - quotient * c, b - quotient * d)
  }

  Move.of_ints(a, b, c, d)
}

// Lemmas

pub spec fn divides(divisor: Int, n: Int) -> Bool {
  if divisor == 0 { n == 0 } else { n / divisor * divisor == n }
}

proof fn divides_multiple(divisor: Int, k: Int) { claim divides(divisor, k * divisor) }

proof fn divides_combination(divisor: Int, x: Int, y: Int, a: Int, b: Int) {
  require divides(divisor, x), divides(divisor, y)
  claim divides(divisor, a * x + b * y)

  if divisor != 0 {
    spec k = a * (x / divisor) + b * (y / divisor)
    divides_multiple(divisor, k)
  }
}

pub proof fn gcd_divides(x: Int, y: Int) {
  decreases y
  require x >= 0, y >= 0
  claim divides(gcd(x, y), x) and divides(gcd(x, y), y)

  if y > 0 {
    gcd_divides(y, x % y)
    divides_combination(gcd(x, y), y, x % y, x / y, 1)
  }
}

pub proof fn divides_gcd(divisor: Int, x: Int, y: Int) {
  decreases y
  require x >= 0, y >= 0, divides(divisor, x), divides(divisor, y)
  claim divides(divisor, gcd(x, y))

  if y > 0 {
    divides_combination(divisor, x, y, 1, -(x / y))
    divides_gcd(divisor, y, x % y)
  }
}

spec fn size_of(n: Int) -> Int { max(n, -n) }

// What divides x and y divides the divisor of any two combinations of them.
proof fn gcd_divides_moved(x: Int, y: Int, a: Int, b: Int, c: Int, d: Int) {
  require x >= 0, y >= 0
  claim divides(gcd(x, y), gcd(size_of(a * x + b * y), size_of(c * x + d * y)))

  gcd_divides(x, y)
  divides_combination(gcd(x, y), x, y, a, b)
  divides_combination(gcd(x, y), x, y, c, d)
  divides_gcd(gcd(x, y), size_of(a * x + b * y), size_of(c * x + d * y))
}

proof fn move_keeps_gcd(x: Int, y: Int, a: Int, b: Int, c: Int, d: Int) {
  require x >= 0, y >= 0, is_reversible(a, b, c, d)
  claim gcd(size_of(a * x + b * y), size_of(c * x + d * y)) == gcd(x, y)

  spec first = size_of(a * x + b * y)
  spec second = size_of(c * x + d * y)
  gcd_divides_moved(x, y, a, b, c, d)

  // The move that undoes it has these signs.
  spec s = if a * x + b * y < 0 { -1 } else { 1 }
  spec t = if c * x + d * y < 0 { -1 } else { 1 }
  prove size_of(s * d * first + -t * b * second) == x
  prove size_of(-s * c * first + t * a * second) == y
  gcd_divides_moved(first, second, s * d, -t * b, -s * c, t * a)
}
