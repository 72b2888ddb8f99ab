// The right answer to each call, in ordinary mathematics on unbounded numbers. None of this runs.
// work.stet is proved to give these answers, and asked.stet ties them to what the client wrote.
import big { power }
import ./calls { Call, Operand }
import ./expression { product_of_run, signed }
import ./formulas { Formula, Operator }
import ./gcd { gcd }
import ./printing { with_point }
import ./ratios { Ratio }
import ./roots { whole_root }

pub spec data RightAnswer { digits: [u8], is_exact: Bool? }

// It's none if any part of a formula is undefined.
pub spec fn right_answer(call: Call) -> RightAnswer? {
  match call {
    :add(a, b) => ratio_power(ratios.combined(:add, ratio(a), ratio(b)), 1)
    :multiply(a, b) => ratio_power(ratios.combined(:multiply, ratio(a), ratio(b)), 1)
    :power(base, exponent) => ratio_power(ratio(base), exponent)
    :factorial(n) => ratio_power(ratios.whole(product_of_run(0, n)), 1)
    :root(radicand, degree, places) => {
      scaled = top(radicand) * power(power(10, places), degree)
      if bottom(radicand) == 0 {
        none
      } else {
        scaled_root(scaled, bottom(radicand), degree, places)
      }
    }
    :formula(formula, exponent) => ratio_power(value(formula), exponent)
    :formula_root(radicand, degree, places) => ratio_root(value(radicand), degree, places)
  }
}

pub spec fn value(formula: Formula) -> Ratio {
  match formula {
    :written(operand) => ratio(operand.value)
    :small(numerator, denominator) => Ratio { top: numerator, bottom: denominator }
    :small_decimal(digits, shift) => Ratio {
      top: digits * power(10, shift),
      bottom: power(10, -shift),
    }
    :inner(call) => value(call.formula)
    :terms(operator, terms) => ratios.total(operator, terms.map(term => value(term)))
    :negated(a) => ratios.negated(value(a))
    :inverted(a) => ratios.inverted(value(a))
    :power(raised) => ratios.raised(value(raised.base), raised.exponent)
    :factorial(n) => ratios.whole(product_of_run(0, n))
  }
}

pub spec fn total(operator: Operator, terms: [Formula]) -> Ratio {
  ratios.total(operator, terms.map(term => value(term)))
}

pub spec fn ratio(operand: Operand) -> Ratio {
  Ratio { top: top(operand), bottom: bottom(operand) }
}

pub spec fn top(operand: Operand) -> Int {
  signed(operand.is_negative, value_of_digits(operand.numerator, 10) * power(10, operand.shift))
}

pub spec fn bottom(operand: Operand) -> Int {
  value_of_digits(operand.denominator, 10) * power(10, -operand.shift)
}

pub spec fn ratio_power(a: Ratio, exponent: Int) -> RightAnswer? {
  if a.bottom == 0 { none } else { fraction_power(a.top, a.bottom, exponent) }
}

pub spec fn ratio_root(a: Ratio, degree: Int, places: Int) -> RightAnswer? {
  if a.bottom == 0 or (a.top < 0 and degree % 2 == 0) { return none }
  scaled_root(a.top * power(power(10, places), degree), a.bottom, degree, places)
}

// The fraction in lowest terms, raised to a power.
pub spec fn fraction_power(numerator: Int, denominator: Int, exponent: Int) -> RightAnswer {
  divisor = gcd(size_of(numerator), size_of(denominator))
  written_fraction(
    numerator < 0 and exponent % 2 == 1,
    power(quotient(size_of(numerator), divisor), exponent),
    power(quotient(size_of(denominator), divisor), exponent),
  )
}

pub spec fn written_fraction(is_negative: Bool, numerator: Int, denominator: Int) -> RightAnswer {
  whole = minus_if(is_negative) + decimal(size_of(numerator))
  digits = if size_of(denominator) == 1 {
    whole
  } else {
    whole + "/" + decimal(size_of(denominator))
  }

  RightAnswer { digits, is_exact: none }
}

// The root of a fraction, cut off toward zero, with a point before its last `places` digits.
pub spec fn scaled_root(numerator: Int, denominator: Int, degree: Int, places: Int) -> RightAnswer {
  radicand = quotient(size_of(numerator), size_of(denominator))
  is_whole = radicand * size_of(denominator) == size_of(numerator)
  written_root(numerator < 0, radicand, degree, places, is_whole)
}

pub spec fn written_root(
  is_negative: Bool,
  radicand: Int,
  degree: Int,
  places: Int,
  is_radicand_whole: Bool,
) -> RightAnswer {
  root = whole_root(radicand, degree)
  RightAnswer {
    digits: written_decimal(is_negative, root, places),
    is_exact: is_radicand_whole and power(root, degree) == radicand,
  }
}

pub spec fn written_decimal(is_negative: Bool, scaled: Int, places: Int) -> [u8] {
  number = if places == 0 { decimal(size_of(scaled)) } else { with_point(scaled, places) }
  minus_if(is_negative and scaled > 0) + number
}

spec fn minus_if(is_negative: Bool) -> [u8] {
  if is_negative { "-" } else { "" }
}

spec fn size_of(n: Int) -> Int { max(n, -n) }

// No call has a zero denominator, but a spec function needs a value for every input.
pub spec fn quotient(a: Int, b: Int) -> Int {
  if b == 0 { 0 } else { a / b }
}
