// Says how large a call's answer will be and how long it will take, without any big arithmetic.
// It follows the stages in work.stet with logarithms in place of numbers.
part formula_estimates, magnitudes, shapes

import math { tau }
import ./calls { Call, Count, Digits, Operand, Shift }
import ./cost { Cost }
import ./formulas { Formula, Operator }
import ./rpc

// The size limit. Beyond this range a single step would take seconds.
pub type MaxDigits = Int where 1 <= it <= 10_000_000

// A root is found from a number `degree` times as long, so that may exceed the limit by this
// factor.
const working_factor = 4

// No number in the answer has more than `result_digits` digits. `working_digits` is the same for
// the fraction that the answer is worked out from. `held_bytes` is about the most that the call
// keeps at one time, where a digit counts as a byte.
pub data Estimate { result_digits: F64, working_digits: F64, held_bytes: F64, cost: Cost }

// Returns the call's estimate, or fails if the call has to be refused.
pub fn admit(call: Call, max_digits: MaxDigits) -> Estimate fails rpc.Error {
  claim succeeds
    == (estimate(call, max_digits) returns expected
      and expected.result_digits <= F64(max_digits)
      and expected.working_digits <= F64(4 * max_digits))
  claim if succeeds { identical(result, estimate(call, max_digits)) }

  found = estimate(call, max_digits)
  require_at_most("the result", found.result_digits, max_digits)
  require_workable(found.working_digits, max_digits)
  found
}

fn require_workable(digits: F64, max_digits: MaxDigits) fails rpc.Error {
  require_at_most("an intermediate number", digits, working_factor * max_digits)
}

fn require_at_most(subject: Str, digits: F64, limit: Int) fails rpc.Error {
  if digits <= F64(limit) { return }
  detail = "{subject} is estimated at {digits} digits, and the limit is {limit}"
  fail rpc.Error { kind: :too_large, detail }
}

// Fails at the first inner call that's too large, since what's built on that could outgrow a float.
pub fn estimate(call: Call, max_digits: MaxDigits) -> Estimate fails rpc.Error {
  claim if fails { call is :formula(_, _) | :formula_root(_, _, _) }

  match call {
    :add(a, b) => power(sum(written(a), written(b)), 1.0)
    :multiply(a, b) => power(product(written(a), written(b)), 1.0)
    :power(base, exponent) => power(written(base), F64(exponent))
    :factorial(n) => power(factorial(n), 1.0)
    :root(radicand, degree, places) => {
      // The root is largest if the denominator is the smallest that its length allows.
      given = written(radicand)
      length = radicand.denominator.size + max(-radicand.shift, 0)
      root(given, given.numerator - F64(length - 1), F64(degree), F64(places))
    }
    :formula(formula, exponent) => power(formula_shape(formula, max_digits), F64(exponent))
    :formula_root(radicand, degree, places) => {
      given = formula_shape(radicand, max_digits)
      root(given, min(given.numerator, magnitude(radicand).high()), F64(degree), F64(places))
    }
  }
}

fn power(base: Shape, exponent: F64) -> Estimate {
  var total = base.cost + cost.gcd(base.numerator, base.denominator)
  for part in [base.numerator, base.denominator] {
    total += cost.print(part * exponent)
    if exponent > 1.0 { total += cost.power(part * exponent) }
  }

  size = max(base.numerator, base.denominator)
  Estimate {
    result_digits: digit_count(size * exponent),
    working_digits: digit_count(size),
    held_bytes: max(base.held_bytes(), base.size() * exponent),
    cost: total,
  }
}

// `most` bounds the radicand's value.
fn root(given: Shape, most: Logarithm, degree: F64, places: F64) -> Estimate {
  scale = degree * places
  scaled = product(given, Shape { numerator: scale, cost: cost.power(scale) })
  whole_part = max(most, 0.0) / degree
  size = whole_part + places
  finding = cost.divide(size * degree, given.denominator) + cost.root(size * degree, degree)
  Estimate {
    result_digits: digit_count(whole_part) + places,
    working_digits: digit_count(max(scaled.numerator, scaled.denominator)),
    held_bytes: max(given.held_bytes(), scaled.size()),
    cost: scaled.cost + finding + cost.print(size),
  }
}
