import random

fn divisor_of(a: Nat, b: Nat) -> Nat {
  var search = Search(a, b)
  loop {
    if search.divisor() is some(divisor) { return divisor }
    before = search.larger.add(search.smaller)
    expect search.step() > 0.0
    expect search.larger.add(search.smaller).compare(before) < 0
  }
}

fn random_number(edit rng: random.Rng, size: u8) -> Nat {
  Nat.from_bytes(List.filled_by(size, _ => u8(rng.below(256))))
}

test "it agrees with the library on short numbers" (a: u64, b: u64) {
  expect divisor_of(Nat.from_u64(a), Nat.from_u64(b)) == Nat.from_u64(a).gcd(Nat.from_u64(b))
}

test "it agrees with the library on long numbers" (seed: u64, sizes: [u8; 3]) {
  var rng = random.new(seed)
  common = random_number(edit rng, sizes[0])
  a = random_number(edit rng, sizes[1]).mul(common)
  b = random_number(edit rng, sizes[2]).mul(common)
  expect divisor_of(a, b) == a.gcd(b)
}

// The leading bits of these numbers say little, or mislead.
test "it agrees with the library near powers of two" (shifts: [u8; 3], x: u8, y: u8) {
  a = Nat.from_u64(u64(x) + 1).shl(3 * Int(shifts[0])).add(Nat.from_u64(y).shl(shifts[1]))
  b = Nat.from_u64(u64(y) + 1).shl(3 * Int(shifts[2])).checked_sub(Nat.from_u64(1)) else return
  expect divisor_of(a, b) == a.gcd(b)
  expect divisor_of(a, a) == a
  expect divisor_of(b, b.add(Nat.from_u64(1))) == Nat.from_u64(1)
}

test "neighboring Fibonacci numbers, which take the most rounds, have nothing in common" {
  var a = Nat.zero(), b = Nat.from_u64(1)
  for _ in 0..20_000 { (a, b) = (b, a.add(b)) }
  expect divisor_of(a, b) == Nat.from_u64(1)
}
