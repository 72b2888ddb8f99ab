// Estimates a formula, by following the steps in evaluation.stet. Logarithms are never rounded to
// digits here, so no spare digit is gained with each term or level.
part of estimates

// A part of a formula: the size of its result before it's reduced, and the cost of getting to it.
type Part {
  numerator: Logarithm,
  denominator: Logarithm = 0.0,
  is_zero: Bool = false,  // It's false if that can't be told without working it out.
  cost: Cost,
  weight: Int = 0,
  stored: F64 = 0.0,  // About how many bytes it takes up before it's worked on.
  peak: F64 = 0.0,    // The most digits that are held at once on the way to its result.
}

// About how many bytes each kind of operand takes up, apart from its digits.
const small_size = 16.0
const written_size = 128.0
const inner_call_size = 128.0

fn Part.size(self) -> F64 { @numerator + @denominator }

fn Part.most_held(self) -> F64 { max(@peak, @size()) }

fn formula_shape(formula: Formula, max_digits: MaxDigits) -> Shape fails rpc.Error {
  found = part(formula, max_digits)
  Shape {
    numerator: found.numerator,
    denominator: found.denominator,
    cost: found.cost,
    operands: found.stored + found.most_held(),
  }
}

fn part(formula: Formula, max_digits: MaxDigits) -> Part fails rpc.Error {
  match formula {
    :written(operand) => {
      digits = unshifted(operand.value)
      Shape { numerator, denominator, cost: reading, .. } = digits.shifted(operand.shift)
      is_zero = operand.is_zero()
      Part {
        numerator,
        denominator,
        is_zero,
        cost: reading + 2.0 * cost.overhead,
        weight: 1,
        stored: written_size + digits.operands,
      }
    }
    :small(numerator, denominator) => Part {
      numerator: small_logarithm(numerator),
      denominator: small_logarithm(denominator),
      is_zero: numerator == 0,
      cost: 2.0 * cost.overhead,
      weight: 1,
      stored: small_size,
    }
    :small_decimal(digits, shift) => {
      Shape { numerator, denominator, cost: shifting, .. } = small_decimal(digits, shift)
      Part {
        numerator,
        denominator,
        is_zero: digits == 0,
        cost: shifting + 2.0 * cost.overhead,
        weight: 1,
        stored: small_size,
      }
    }
    :inner(call) => {
      found = workable(call.formula, max_digits) catch e { fail e.inside("{call.position}") }
      Part { ..found, weight: formula.weight(), stored: inner_call_size + found.stored }
    }
    :terms(operator, terms) => total(operator, terms.value, max_digits)
    :negated(a) => part(a, max_digits).after_steps(2.0)
    :inverted(a) => part(a, max_digits).inverted()
    :power(raised) => workable(raised.base, max_digits).raised(F64(raised.exponent))
    :factorial(n) => {
      size = factorial_logarithm(n)
      Part { numerator: size, cost: cost.factorial(size) }.after_steps(F64(n) / 4.0 + 4.0)
    }
  }
}

// The same, for a part that's held to the limit on intermediate numbers.
fn workable(formula: Formula, max_digits: MaxDigits) -> Part fails rpc.Error {
  found = part(formula, max_digits)
  require_workable(digit_count(max(found.numerator, found.denominator)), max_digits)
  found.after_steps(2.0)
}

// Adds the cost of small steps. That's lost in a plain call's cost, but it adds up over many terms.
fn Part.after_steps(self, steps: F64) -> Part {
  Part { ..self, cost: @cost + steps * cost.overhead }
}

fn Part.inverted(self) -> Part {
  Part { ..self, numerator: @denominator, denominator: @numerator, is_zero: false }.after_steps(2.0)
}

fn Part.raised(self, exponent: F64) -> Part {
  work = raising(@numerator, exponent) + raising(@denominator, exponent)
  Part {
    ..self,
    numerator: @numerator * exponent,
    denominator: @denominator * exponent,
    is_zero: @is_zero and exponent > 0.0,
    cost: @cost + work,
    peak: @most_held(),
  }.after_steps(4.0)
}

fn total(operator: Operator, terms: [Formula], max_digits: MaxDigits) -> Part fails rpc.Error {
  if terms.is_empty() {
    return Part { numerator: 0.0, is_zero: operator is :add, cost: 3.0 * cost.overhead }
  }

  if terms.size == 1 { return part(terms[0], max_digits) }
  middle = terms.size / 2
  first = total(operator, terms[..middle], max_digits)
  combined(operator, first, total(operator, terms[middle..], max_digits))
}

fn combined(operator: Operator, a: Part, b: Part) -> Part {
  left = a.numerator + b.denominator
  right = b.numerator + a.denominator
  (numerator, is_zero, work) = match operator {
    :add => (
      if a.is_zero { right } else if b.is_zero { left } else { logarithm_of_sum(left, right) },
      a.is_zero and b.is_zero,
      multiplying(a.numerator, b.denominator)
        + multiplying(b.numerator, a.denominator)
        + cost.add(left, right),
    )
    :multiply =>
      (a.numerator + b.numerator, a.is_zero or b.is_zero, multiplying(a.numerator, b.numerator))
  }

  (first, second) = if b.weight > a.weight { (b, a) } else { (a, b) }
  Part {
    numerator,
    denominator: a.denominator + b.denominator,
    is_zero,
    cost: a.cost + b.cost + work + multiplying(a.denominator, b.denominator) + 2.0 * cost.overhead,
    weight: a.weight + b.weight,
    stored: a.stored + b.stored,
    peak: max(first.peak, first.size() + second.most_held()),
  }
}

// Each bit of the exponent takes about three steps, unless the number is 0 or 1.
fn raising(size: Logarithm, exponent: F64) -> Cost {
  if size <= 0.0 or exponent <= 1.0 { return 0.0 }
  cost.power(size * exponent) + 3.0 * exponent.log2() * cost.overhead
}

// Even multiplying by 1, whose logarithm is 0, takes a pass over the other number.
fn multiplying(a: Logarithm, b: Logarithm) -> Cost {
  // Most of a long sum's numbers are short, and every connection waits while they're estimated.
  if max(a, b) < 20.0 { cost.overhead } else { cost.multiply(a + 0.3, b + 0.3) }
}

fn small_decimal(digits: Int, shift: Shift) -> Shape {
  Shape { numerator: small_logarithm(digits), denominator: 0.0, cost: 0.0 }.shifted(shift)
}

fn small_logarithm(n: Int) -> Logarithm {
  if n.abs() <= 1 { 0.0 } else { F64(n.abs()).log10() }
}
