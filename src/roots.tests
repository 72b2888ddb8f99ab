fn root(radicand: Nat, degree: Degree) -> Root {
  var search = Search(radicand, degree)
  for _ in 0..100 {  // More steps than this would mean that it doesn't converge quickly.
    if search.found is some(found) { return found }
    expect search.step() > 0.0
  }

  panic("too many steps")
}

test "the root's power is at most the radicand, and the next one is above it" (
  bytes: [u8],
  shift: u8,
  degree_less_one: u8,
) {
  radicand = Nat.from_bytes(bytes).shl(shift)
  degree = Int(degree_less_one) + 1
  Root { whole_part, is_exact } = root(radicand, degree)
  expect whole_part.pow(degree).compare(radicand) <= 0
  expect whole_part.add(Nat.from_u64(1)).pow(degree).compare(radicand) > 0
  expect is_exact == (whole_part.pow(degree) == radicand)
}

test "a perfect power is told from its neighbors" {
  one = Nat.from_u64(1)
  below = Nat.from_u64(each(1, 2, 255, 0xffff_ffff_ffff_ffff)).pow(each(1, 3))
  base = below.add(one)
  degree = each(2, 3, 64, 201)
  power = base.pow(degree)
  expect root(power, degree) == Root { whole_part: base, is_exact: true }
  expect root(power.add(one), degree) == Root { whole_part: base, is_exact: false }
  just_under = power.checked_sub(one) else panic("it's positive")
  expect root(just_under, degree) == Root { whole_part: below, is_exact: false }
}

test "a huge degree takes no time" {
  expect root(Nat.from_u64(12345), 1_000_000_000_000_000).whole_part == Nat.from_u64(1)
}
