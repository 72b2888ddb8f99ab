// Shows that a formula's answer is what its calls would give one at a time. None of this runs.
//
// The difference is that a call's result is in lowest terms, and an inner call's is left unreduced.
import big { power }
import ./formulas { Formula, Operator }
import ./gcd { gcd, gcd_divides }
import ./meaning { quotient, ratio_power, ratio_root }
import ./ratios { Ratio }
import ./roots

// The formula's value, with each inner result put in lowest terms before it's used.
spec fn stepwise(formula: Formula) -> Ratio {
  match formula {
    :inner(call) => lowest_terms(stepwise(call.formula))
    :terms(operator, terms) => ratios.total(operator, terms.map(term => stepwise(term)))
    :negated(a) => ratios.negated(stepwise(a))
    :inverted(a) => ratios.inverted(stepwise(a))
    :power(raised) => ratios.raised(stepwise(raised.base), raised.exponent)
    :written(_) | :small(_, _) | :small_decimal(_, _) | :factorial(_) => meaning.value(formula)
  }
}

spec fn lowest_terms(a: Ratio) -> Ratio {
  Ratio { top: quotient(a.top, common_factor(a)), bottom: quotient(a.bottom, common_factor(a)) }
}

spec fn common_factor(a: Ratio) -> Int {
  if a.bottom == 0 { 1 } else { gcd(max(a.top, -a.top), max(a.bottom, -a.bottom)) }
}

pub proof fn gives_the_same_answer(formula: Formula, exponent: Int, degree: Int, places: Int) {
  spec whole = meaning.value(formula)
  claim ratio_power(whole, exponent) == ratio_power(stepwise(formula), exponent)
  claim ratio_root(whole, degree, places) == ratio_root(stepwise(formula), degree, places)

  is_a_multiple(formula)
  power_ignores_scale(stepwise(formula), surplus(formula), exponent)
  root_ignores_scale(stepwise(formula), surplus(formula), degree, places)
}

// Lemmas

spec fn scaled(a: Ratio, factor: Int) -> Ratio {
  Ratio { top: factor * a.top, bottom: factor * a.bottom }
}

// All that `stepwise` has divided out.
spec fn surplus(formula: Formula) -> Int {
  match formula {
    :inner(call) => surplus(call.formula) * common_factor(stepwise(call.formula))
    :terms(_, terms) => product(terms.map(term => surplus(term)))
    :negated(a) | :inverted(a) => surplus(a)
    :power(raised) => {
      if stepwise(raised.base).bottom == 0 {
        surplus(raised.base)
      } else {
        power(surplus(raised.base), raised.exponent)
      }
    }
    :written(_) | :small(_, _) | :small_decimal(_, _) | :factorial(_) => 1
  }
}

spec fn product(factors: [Int]) -> Int {
  last = factors.last() else return 1
  product(factors[..factors.size - 1]) * last
}

proof fn is_a_multiple(formula: Formula) {
  claim surplus(formula) > 0
  claim meaning.value(formula) == scaled(stepwise(formula), surplus(formula))

  match formula {
    :inner(call) => {
      is_a_multiple(call.formula)
      reducing_divides(stepwise(call.formula))
    }
    :terms(operator, terms) => {
      prove every term in terms.value {
        surplus(term) > 0 and meaning.value(term) == scaled(stepwise(term), surplus(term))
      } by {
        is_a_multiple(term)
      }

      totals_scale(
        operator,
        terms.map(term => meaning.value(term)),
        terms.map(term => stepwise(term)),
        terms.map(term => surplus(term)),
      )
    }
    :negated(a) | :inverted(a) => is_a_multiple(a)
    :power(raised) => {
      is_a_multiple(raised.base)
      roots.power_of_product(surplus(raised.base), stepwise(raised.base).top, raised.exponent)
      roots.power_of_product(surplus(raised.base), stepwise(raised.base).bottom, raised.exponent)
    }
    :written(_) | :small(_, _) | :small_decimal(_, _) | :factorial(_) => {}
  }
}

proof fn reducing_divides(a: Ratio) {
  claim common_factor(a) > 0 and a == scaled(lowest_terms(a), common_factor(a))

  gcd_divides(max(a.top, -a.top), max(a.bottom, -a.bottom))
}

proof fn totals_scale(operator: Operator, large: [Ratio], small: [Ratio], factors: [Int]) {
  decreases factors.size
  require large.size == factors.size, small.size == factors.size
  require every i, factor in factors { factor > 0 and large[i] == scaled(small[i], factor) }
  claim product(factors) > 0
  claim ratios.total(operator, large) == scaled(ratios.total(operator, small), product(factors))

  if factors.size > 0 {
    spec rest = factors.size - 1
    totals_scale(operator, large[..rest], small[..rest], factors[..rest])
  }
}

proof fn gcd_scales(x: Int, y: Int, factor: Int) {
  decreases y
  require x >= 0, y >= 0, factor > 0
  claim gcd(factor * x, factor * y) == factor * gcd(x, y)

  if y > 0 { gcd_scales(y, x % y, factor) }
}

proof fn quotient_ignores_scale(x: Int, y: Int, factor: Int) {
  require x >= 0, y >= 0, factor > 0
  claim quotient(factor * x, factor * y) == quotient(x, y)
}

proof fn power_ignores_scale(a: Ratio, factor: Int, exponent: Int) {
  require factor > 0
  claim ratio_power(scaled(a, factor), exponent) == ratio_power(a, exponent)

  spec top = max(a.top, -a.top)
  spec bottom = max(a.bottom, -a.bottom)
  gcd_scales(top, bottom, factor)
  quotient_ignores_scale(top, gcd(top, bottom), factor)
  quotient_ignores_scale(bottom, gcd(top, bottom), factor)
}

proof fn root_ignores_scale(a: Ratio, factor: Int, degree: Int, places: Int) {
  require factor > 0
  claim ratio_root(scaled(a, factor), degree, places) == ratio_root(a, degree, places)

  spec shifted = a.top * power(power(10, places), degree)
  prove factor * a.top * power(power(10, places), degree) == factor * shifted
  prove max(factor * shifted, -(factor * shifted)) == factor * max(shifted, -shifted)
  prove max(factor * a.bottom, -(factor * a.bottom)) == factor * max(a.bottom, -a.bottom)
  quotient_ignores_scale(max(shifted, -shifted), max(a.bottom, -a.bottom), factor)
}
