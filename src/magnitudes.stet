// Bounds a formula's value, which is what decides the size of its root.
//
// The size of its numerator won't do. A fraction of two huge numbers may be near 1, and it may also
// be huge if its divisor is a difference that nearly cancels.
part of estimates

// Logarithms of a number's absolute value. If its sign is unknown, it may also be zero.
type Magnitude =
  | zero
  | between(is_negative: Bool, low: Logarithm, high: Logarithm)
  | at_most(Logarithm)

// The formula has passed the size check, so the only infinite bound is that of an unknown inverse.
fn magnitude(formula: Formula) -> Magnitude {
  match formula {
    :written(operand) => signed(operand.is_negative, written(operand.value))
    :small(numerator, denominator) => signed(numerator < 0, small(numerator, denominator))
    :small_decimal(digits, shift) => signed(digits < 0, small(digits).shifted(shift))
    :inner(call) => magnitude(call.formula)
    :terms(operator, terms) => {
      var so_far: Magnitude = if operator is :add { :zero } else { near(0.0) }
      for term in terms.value { so_far = so_far.combined(operator, magnitude(term)) }
      so_far
    }
    :negated(a) => magnitude(a).negated()
    :inverted(a) => magnitude(a).inverted()
    :power(raised) => magnitude(raised.base).raised(raised.exponent)
    :factorial(n) => {
      size = factorial_logarithm(n)
      :between(false, below(size - factorial_excess(n)), above(size))
    }
  }
}

// Each float is moved outward by more than it can have been rounded.
const rounding = 2e-15

fn below(bound: Logarithm) -> Logarithm { bound - rounding * bound.abs() }

fn above(bound: Logarithm) -> Logarithm { bound + rounding * bound.abs() }

fn near(size: Logarithm) -> Magnitude { :between(false, below(size), above(size)) }

// The magnitude of a number that's written out.
fn signed(is_negative: Bool, number: Shape) -> Magnitude {
  if number.is_zero { return :zero }
  positive = near(number.numerator).times(near(number.denominator).inverted())
  if is_negative { positive.negated() } else { positive }
}

fn Magnitude.high(self) -> Logarithm {
  match self {
    :zero => -F64.infinity()
    :between(_, _, high) | :at_most(high) => high
  }
}

fn Magnitude.negated(self) -> Magnitude {
  if self is :between(is_negative, low, high) { :between(not is_negative, low, high) } else { self }
}

fn Magnitude.inverted(self) -> Magnitude {
  :between(is_negative, low, high) = self else return :at_most(F64.infinity())
  :between(is_negative, -high, -low)
}

fn Magnitude.raised(self, exponent: Count) -> Magnitude {
  if exponent == 0 { return near(0.0) }
  n = F64(exponent)
  match self {
    :zero => :zero
    :between(is_negative, low, high) =>
      :between(is_negative and exponent % 2 == 1, below(low * n), above(high * n))
    :at_most(high) => :at_most(above(high * n))
  }
}

fn Magnitude.combined(self, operator: Operator, other: Magnitude) -> Magnitude {
  match operator {
    :add => @plus(other)
    :multiply => @times(other)
  }
}

fn Magnitude.times(self, other: Magnitude) -> Magnitude {
  if self is :zero or other is :zero { return :zero }
  high = above(@high() + other.high())
  if self is :between(a_is_negative, a_low, _) and other is :between(b_is_negative, b_low, _) {
    return :between(a_is_negative != b_is_negative, below(a_low + b_low), high)
  }

  :at_most(high)
}

fn Magnitude.plus(self, other: Magnitude) -> Magnitude {
  if self is :zero { return other }
  if other is :zero { return self }
  if other.high() > @high() { other.plus_smaller(self) } else { @plus_smaller(other) }
}

fn Magnitude.plus_smaller(self, other: Magnitude) -> Magnitude {
  if @high() == F64.infinity() { return self }

  // Near a logarithm of 0, the rounding of a sum isn't in proportion to it.
  most = above(logarithm_of_sum(@high(), other.high())) + rounding
  :between(is_negative, low, high) = self else return :at_most(most)
  :between(other_is_negative, other_low, other_high) = other else return :between(
    is_negative,
    least_difference(low, other.high()) else return :at_most(most),
    most,
  )

  if is_negative == other_is_negative {
    return :between(is_negative, below(logarithm_of_sum(low, other_low)) - rounding, most)
  }

  least = least_difference(low, other_high) else return :at_most(high)
  :between(is_negative, least, above(logarithm_of_difference(above(high) + rounding, other_low)))
}

// Returns none if the two numbers may cancel.
fn least_difference(larger: Logarithm, smaller: Logarithm) -> Logarithm? {
  lowered = below(larger) - rounding
  if lowered - smaller > rounding { below(logarithm_of_difference(lowered, smaller)) } else { none }
}

fn logarithm_of_difference(larger: Logarithm, smaller: Logarithm) -> Logarithm {
  larger + (1.0 - F64(10).pow(smaller - larger)).log10()
}
