// Estimates a formula, by following the steps in evaluation.stet. Logarithms are never rounded to
// digits here, so no spare digit is gained with each term or level.
part of estimates

// What each kind of operand takes up, apart from its digits.
const small_size: Memory = 16.0
const written_size: Memory = 128.0
const inner_call_size: Memory = 128.0

fn formula_shape(formula: Formula, max_digits: MaxDigits) -> Shape fails rpc.Error {
  match formula {
    :written(operand) => {
      digits = unshifted(operand.value)  // Its zeros aren't stored.
      digits.shifted(operand.shift).as_operand(written_size + digits.stored)
    }
    :small(numerator, denominator) => small(numerator, denominator).as_operand(small_size)
    :small_decimal(digits, shift) => small(digits).shifted(shift).as_operand(small_size)
    :inner(call) => {
      found = workable(call.formula, max_digits) catch e { fail e.inside("{call.position}") }
      Shape { ..found, weight: formula.weight(), stored: inner_call_size + found.stored }
    }
    :terms(operator, terms) => total(operator, terms.value, max_digits)
    :negated(a) => formula_shape(a, max_digits).after_steps(2.0)
    :inverted(a) => formula_shape(a, max_digits).inverted()
    :power(raised) => workable(raised.base, max_digits).raised(F64(raised.exponent))
    :factorial(n) => factorial(n).with_result_held().after_steps(F64(n) / 4.0 + 4.0)
  }
}

// The same, for a part that's held to the limit on intermediate numbers.
fn workable(formula: Formula, max_digits: MaxDigits) -> Shape fails rpc.Error {
  found = formula_shape(formula, max_digits)
  require_workable(digit_count(max(found.numerator, found.denominator)), max_digits)
  found.after_steps(2.0)
}

// A number that's written out in a formula, where it takes up `stored`.
fn Shape.as_operand(self, stored: Memory) -> Shape {
  Shape { ..self, stored, weight: 1 }.with_result_held().after_steps(2.0)
}

fn Shape.with_result_held(self) -> Shape { Shape { ..self, peak: max(@peak, @size()) } }

// Adds the cost of small steps. That's lost in a plain call's cost, but it adds up over many terms.
fn Shape.after_steps(self, steps: F64) -> Shape {
  Shape { ..self, cost: @cost + steps * cost.overhead }
}

fn Shape.inverted(self) -> Shape {
  flipped = Shape { ..self, numerator: @denominator, denominator: @numerator, is_zero: false }
  flipped.after_steps(2.0)
}

fn Shape.raised(self, exponent: F64) -> Shape {
  work = raising(@numerator, exponent) + raising(@denominator, exponent)
  Shape {
    ..self,
    numerator: @numerator * exponent,
    denominator: @denominator * exponent,
    is_zero: @is_zero and exponent > 0.0,
    cost: @cost + work,
  }.with_result_held().after_steps(4.0)
}

fn total(operator: Operator, terms: [Formula], max_digits: MaxDigits) -> Shape fails rpc.Error {
  if terms.is_empty() {
    return Shape { numerator: 0.0, is_zero: operator is :add, cost: 3.0 * cost.overhead }
  }

  if terms.size == 1 { return formula_shape(terms[0], max_digits) }
  middle = terms.size / 2
  first = total(operator, terms[..middle], max_digits)
  combined(operator, first, total(operator, terms[middle..], max_digits))
}

fn combined(operator: Operator, a: Shape, b: Shape) -> Shape {
  left = a.numerator + b.denominator
  right = b.numerator + a.denominator
  (numerator, is_zero, work) = match operator {
    :add => (
      if a.is_zero { right } else if b.is_zero { left } else { logarithm_of_sum(left, right) },
      a.is_zero and b.is_zero,
      multiplying(a.numerator, b.denominator)
        + multiplying(b.numerator, a.denominator)
        + cost.add(left, right),
    )
    :multiply =>
      (a.numerator + b.numerator, a.is_zero or b.is_zero, multiplying(a.numerator, b.numerator))
  }

  (first, second) = if b.weight > a.weight { (b, a) } else { (a, b) }
  Shape {
    numerator,
    denominator: a.denominator + b.denominator,
    is_zero,
    cost: a.cost + b.cost + work + multiplying(a.denominator, b.denominator) + 2.0 * cost.overhead,
    weight: a.weight + b.weight,
    stored: a.stored + b.stored,
    peak: max(first.peak, first.size() + second.peak),
  }.with_result_held()
}
