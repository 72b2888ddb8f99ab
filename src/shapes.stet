// Fractions as an estimate sees them, with logarithms in place of numbers. Plain calls and formulas
// both build on these.
part of estimates

// The base-10 logarithm of a number, or a little more. Zero counts as 1.
type Logarithm = F64

// About how much memory something takes, where a digit counts as a byte.
type Memory = F64

// The size of a fraction before it's reduced, and what it takes to get to it.
type Shape {
  numerator: Logarithm,
  denominator: Logarithm = 0.0,
  is_zero: Bool = false,  // It's false unless it's known to be true.
  cost: Cost,
  stored: Memory = 0.0,  // What its operands take up.

  // Only a formula has these, since a plain call has no inner results.
  peak: Memory = 0.0,  // The most that results take up at once, on the way to this one or with it.
  weight: Int = 0,     // This is Formula.weight, which decides the order of the work.
}

fn Shape.size(self) -> Logarithm { @numerator + @denominator }

fn Shape.held_bytes(self) -> Memory { @stored + @peak }

fn written(operand: Operand) -> Shape { unshifted(operand).shifted(operand.shift) }

fn unshifted(operand: Operand) -> Shape {
  numerator = logarithm(operand.numerator)
  denominator = logarithm(operand.denominator)
  Shape {
    numerator,
    denominator,
    is_zero: operand.is_zero(),
    cost: cost.read(numerator) + cost.read(denominator),
    stored: numerator + denominator,
  }
}

// It's already in binary, so it costs nothing to read.
fn small(numerator: Int, denominator: Int = 1) -> Shape {
  Shape {
    numerator: small_logarithm(numerator),
    denominator: small_logarithm(denominator),
    is_zero: numerator == 0,
    cost: 0.0,
  }
}

fn factorial(n: Count) -> Shape {
  size = factorial_logarithm(n)
  Shape { numerator: size, cost: cost.factorial(size) }
}

// The same number, times 10 to the power `shift`.
fn Shape.shifted(self, shift: Shift) -> Shape {
  if shift == 0 { return self }
  zeros = F64(shift.abs())
  Shape {
    ..self,
    numerator: @numerator + F64(max(shift, 0)),
    denominator: @denominator + F64(max(-shift, 0)),
    cost: @cost
      + raising(1.0, zeros)
      + multiplying(if shift > 0 { @numerator } else { @denominator }, zeros),
    stored: @stored + zeros,
  }
}

// These two are for a plain call. A formula's terms are joined by `combined`.
fn sum(a: Shape, b: Shape) -> Shape {
  Shape {
    numerator: logarithm_of_sum(a.numerator + b.denominator, b.numerator + a.denominator),
    denominator: a.denominator + b.denominator,
    cost: product(a, b).cost + cost.read(a.denominator) + cost.read(b.denominator),
    stored: a.stored + b.stored + a.denominator + b.denominator,
  }
}

fn product(a: Shape, b: Shape) -> Shape {
  products = cost.multiply(a.numerator, b.numerator) + cost.multiply(a.denominator, b.denominator)
  Shape {
    numerator: a.numerator + b.numerator,
    denominator: a.denominator + b.denominator,
    cost: a.cost + b.cost + products,
    stored: a.stored + b.stored,
  }
}

// Costs

// Each bit of the exponent takes about three steps, unless the number is 0 or 1.
fn raising(size: Logarithm, exponent: F64) -> Cost {
  if size <= 0.0 or exponent <= 1.0 { return 0.0 }
  cost.power(size * exponent) + 3.0 * exponent.log2() * cost.overhead
}

// Even multiplying by 1, whose logarithm is 0, takes a pass over the other number.
fn multiplying(a: Logarithm, b: Logarithm) -> Cost {
  // Most of a long sum's numbers are short, and every connection waits while they're estimated.
  if max(a, b) < 20.0 { cost.overhead } else { cost.multiply(a + 0.3, b + 0.3) }
}

// Logarithms

// The margin is far more than all the rounding of the floats that led here.
fn digit_count(size: Logarithm) -> F64 { (size * (1.0 + 1e-12)).floor() + 1.0 }

fn logarithm(digits: Digits) -> Logarithm {
  leading = digits.first_bytes(15)
  rest = digits.size - leading.size
  value = leading.to_int() else panic("15 digits fit in an Int")
  F64(max(if rest > 0 { value + 1 } else { value }, 1)).log10() + F64(rest)
}

fn small_logarithm(n: Int) -> Logarithm {
  if n.abs() <= 1 { 0.0 } else { F64(n.abs()).log10() }
}

fn logarithm_of_sum(a: Logarithm, b: Logarithm) -> Logarithm {
  max(a, b) + (1.0 + F64(10).pow(-(a - b).abs())).log10()
}

// Up to here a factorial fits in an Int.
const max_small_factorial = 20

// This is Stirling's series, stopped at a term that leaves it too high. For a small factorial it
// would be high enough for a power to turn that into spare digits.
fn factorial_logarithm(count: Count) -> Logarithm {
  if count <= max_small_factorial {
    var exact = 1
    for factor in 1..=count { exact *= factor }
    return F64(exact).log10()
  }

  n = F64(count)
  (n * n.ln() - n + 0.5 * (tau * n).ln() + 1.0 / (12.0 * n)) / F64(10).ln()
}

// The series' next term bounds how much too high that is.
fn factorial_excess(count: Count) -> Logarithm {
  if count <= max_small_factorial { 0.0 } else { 1.0 / (360.0 * F64(count).powi(3)) }
}
