// Says how large a call's answer will be and how long it will take, without any big arithmetic.
// It follows the stages in work.stet with logarithms in place of numbers.
part formula_estimates, magnitudes

import math { tau }
import ./calls { Call, Count, Digits, Operand, Shift }
import ./cost { Cost }
import ./formulas { Formula, Operator }
import ./rpc

// The size limit. Beyond this range a single step would take seconds.
pub type MaxDigits = Int where 1 <= it <= 10_000_000

// A root is found from a number `degree` times as long, so that may exceed the limit by this
// factor.
const working_factor = 4

// No number in the answer has more than `result_digits` digits. `working_digits` is the same for
// the fraction that the answer is worked out from. `held_digits` is about the most that the call
// keeps at one time, in all of its numbers together.
pub data Estimate { result_digits: F64, working_digits: F64, held_digits: F64, cost: Cost }

// Returns the call's estimate, or fails if the call has to be refused.
pub fn admit(call: Call, max_digits: MaxDigits) -> Estimate fails rpc.Error {
  claim succeeds
    == (estimate(call, max_digits) returns expected
      and expected.result_digits <= F64(max_digits)
      and expected.working_digits <= F64(4 * max_digits))
  claim if succeeds { identical(result, estimate(call, max_digits)) }

  found = estimate(call, max_digits)
  require_at_most("the result", found.result_digits, max_digits)
  require_workable(found.working_digits, max_digits)
  found
}

fn require_workable(digits: F64, max_digits: MaxDigits) fails rpc.Error {
  require_at_most("an intermediate number", digits, working_factor * max_digits)
}

fn require_at_most(subject: Str, digits: F64, limit: Int) fails rpc.Error {
  if digits <= F64(limit) { return }
  detail = "{subject} is estimated at {digits} digits, and the limit is {limit}"
  fail rpc.Error { kind: :too_large, detail }
}

// The base-10 logarithm of a number, or a little more. Zero counts as 1.
type Logarithm = F64

// The size of a fraction before it's reduced, the cost of getting to it, and the size of all the
// operands that it comes from. For a formula, those include the inner results that it holds.
type Shape { numerator: Logarithm, denominator: Logarithm, cost: Cost, operands: Logarithm = 0.0 }

fn Shape.held_digits(self, exponent: F64) -> F64 {
  max(@operands, (@numerator + @denominator) * exponent)
}

// Fails at the first inner call that's too large, since what's built on that could outgrow a float.
pub fn estimate(call: Call, max_digits: MaxDigits) -> Estimate fails rpc.Error {
  claim if fails { call is :formula(_, _) | :formula_root(_, _, _) }

  match call {
    :add(a, b) => power(sum(written(a), written(b)), 1.0)
    :multiply(a, b) => power(product(written(a), written(b)), 1.0)
    :power(base, exponent) => power(written(base), F64(exponent))
    :factorial(n) => {
      size = factorial_logarithm(n)
      power(Shape { numerator: size, denominator: 0.0, cost: cost.factorial(size) }, 1.0)
    }
    :root(radicand, degree, places) => {
      // The root is largest if the denominator is the smallest that its length allows.
      given = written(radicand)
      length = radicand.denominator.size + max(-radicand.shift, 0)
      root(given, given.numerator - F64(length - 1), F64(degree), F64(places))
    }
    :formula(formula, exponent) => power(formula_shape(formula, max_digits), F64(exponent))
    :formula_root(radicand, degree, places) => {
      given = formula_shape(radicand, max_digits)
      root(given, min(given.numerator, magnitude(radicand).high()), F64(degree), F64(places))
    }
  }
}

// The margin is far more than all the rounding of the floats that led here.
fn digit_count(size: Logarithm) -> F64 { (size * (1.0 + 1e-12)).floor() + 1.0 }

fn logarithm(digits: Digits) -> Logarithm {
  leading = digits.first_bytes(15)
  rest = digits.size - leading.size
  value = leading.to_int() else panic("15 digits fit in an Int")
  F64(max(if rest > 0 { value + 1 } else { value }, 1)).log10() + F64(rest)
}

fn logarithm_of_sum(a: Logarithm, b: Logarithm) -> Logarithm {
  max(a, b) + (1.0 + F64(10).pow(-(a - b).abs())).log10()
}

// Up to here a factorial fits in an Int.
const max_small_factorial = 20

// This is Stirling's series, stopped at a term that leaves it too high. For a small factorial it
// would be high enough for a power to turn that into spare digits.
fn factorial_logarithm(count: Count) -> Logarithm {
  if count <= max_small_factorial {
    var exact = 1
    for factor in 1..=count { exact *= factor }
    return F64(exact).log10()
  }

  n = F64(count)
  (n * n.ln() - n + 0.5 * (tau * n).ln() + 1.0 / (12.0 * n)) / F64(10).ln()
}

// The series' next term bounds how much too high that is.
fn factorial_excess(count: Count) -> Logarithm {
  if count <= max_small_factorial { 0.0 } else { 1.0 / (360.0 * F64(count).powi(3)) }
}

fn written(operand: Operand) -> Shape { unshifted(operand).shifted(operand.shift) }

fn unshifted(operand: Operand) -> Shape {
  numerator = logarithm(operand.numerator)
  denominator = logarithm(operand.denominator)
  Shape {
    numerator,
    denominator,
    cost: cost.read(numerator) + cost.read(denominator),
    operands: numerator + denominator,
  }
}

// The same number, times 10 to the power `shift`.
fn Shape.shifted(self, shift: Shift) -> Shape {
  if shift == 0 { return self }
  zeros = F64(shift.abs())
  Shape {
    numerator: @numerator + F64(max(shift, 0)),
    denominator: @denominator + F64(max(-shift, 0)),
    cost: @cost
      + raising(1.0, zeros)
      + multiplying(if shift > 0 { @numerator } else { @denominator }, zeros),
    operands: @operands + zeros,
  }
}

fn sum(a: Shape, b: Shape) -> Shape {
  Shape {
    numerator: logarithm_of_sum(a.numerator + b.denominator, b.numerator + a.denominator),
    denominator: a.denominator + b.denominator,
    cost: product(a, b).cost + cost.read(a.denominator) + cost.read(b.denominator),
    operands: a.operands + b.operands + a.denominator + b.denominator,
  }
}

fn product(a: Shape, b: Shape) -> Shape {
  products = cost.multiply(a.numerator, b.numerator) + cost.multiply(a.denominator, b.denominator)
  Shape {
    numerator: a.numerator + b.numerator,
    denominator: a.denominator + b.denominator,
    cost: a.cost + b.cost + products,
    operands: a.operands + b.operands,
  }
}

fn power(base: Shape, exponent: F64) -> Estimate {
  var total = base.cost + cost.gcd(base.numerator, base.denominator)
  for part in [base.numerator, base.denominator] {
    total += cost.print(part * exponent)
    if exponent > 1.0 { total += cost.power(part * exponent) }
  }

  size = max(base.numerator, base.denominator)
  Estimate {
    result_digits: digit_count(size * exponent),
    working_digits: digit_count(size),
    held_digits: base.held_digits(exponent),
    cost: total,
  }
}

// `most` bounds the radicand's value.
fn root(given: Shape, most: Logarithm, degree: F64, places: F64) -> Estimate {
  scale = degree * places
  scaled = product(given, Shape { numerator: scale, denominator: 0.0, cost: cost.power(scale) })
  whole_part = max(most, 0.0) / degree
  size = whole_part + places
  finding = cost.divide(size * degree, given.denominator) + cost.root(size * degree, degree)
  Estimate {
    result_digits: digit_count(whole_part) + places,
    working_digits: digit_count(max(scaled.numerator, scaled.denominator)),
    held_digits: scaled.held_digits(1.0),
    cost: scaled.cost + finding + cost.print(size),
  }
}
