fn evaluate(take expression: Expression) -> Integer {
  loop {
    if expression is :number(value) { return value }
    expect expression.step() > 0.0
  }
}

test "a sum of products has the value of the same sum in an i128" (a: i32, b: i32, c: Int) {
  written = Expression.written(a < 0, "{Int(a).abs()}")
  product = Expression.product(written, :number(Integer.from_int(b)))
  expect evaluate(:sum(:number(Integer.from_int(c)), product)).to_i128() == i128(a) * b + c
}

test "a power is repeated multiplication" (base: Int, exponent: u8) {
  var expected = Integer.from_int(1)
  for _ in 0..exponent { expected = expected.mul_int(base) }
  expect evaluate(:power(:number(Integer.from_int(base)), exponent)) == expected
}

test "any power of 0, 1 or -1 takes one step" {
  (base, exponent) = (each(-1, 0, 1), each(999_999_999_999_998, 999_999_999_999_999))
  var expression = Expression.power(:number(Integer.from_int(base)), exponent)
  _ = expression.step()
  expect expression == :number(Integer.from_int(base.pow(2 + exponent % 2)))
}

test "each factorial is the one before it times n" {
  var expected = Integer.from_int(1)
  for n in 0..300 {
    expect evaluate(:factors(0, n)) == expected
    expected = expected.mul_int(n + 1)
  }
}
