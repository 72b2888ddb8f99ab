// The school rules for fractions, on unbounded numbers. None of this runs.
import big { power }
import ./formulas { Operator }

// It needn't be in lowest terms. A `bottom` of zero means that it's undefined, and so is everything
// that's made from it.
pub spec data Ratio { top: Int, bottom: Int }

pub spec fn whole(n: Int) -> Ratio { Ratio { top: n, bottom: 1 } }

pub spec fn combined(operator: Operator, a: Ratio, b: Ratio) -> Ratio {
  top = match operator {
    :add => a.top * b.bottom + b.top * a.bottom
    :multiply => a.top * b.top
  }

  Ratio { top, bottom: a.bottom * b.bottom }
}

pub spec fn negated(a: Ratio) -> Ratio { Ratio { top: -a.top, bottom: a.bottom } }

// The sign stays on top.
pub spec fn inverted(a: Ratio) -> Ratio {
  if a.bottom == 0 { return a }
  if a.top < 0 {
    Ratio { top: -a.bottom, bottom: -a.top }
  } else {
    Ratio { top: a.bottom, bottom: a.top }
  }
}

pub spec fn raised(a: Ratio, exponent: Int) -> Ratio {
  if a.bottom == 0 { return a }
  Ratio { top: power(a.top, exponent), bottom: power(a.bottom, exponent) }
}

// The sum or the product, taken one term at a time.
pub spec fn total(operator: Operator, terms: [Ratio]) -> Ratio {
  claim (result.bottom == 0) == any term in terms { term.bottom == 0 }

  last = terms.last() else return whole(if operator is :add { 0 } else { 1 })
  combined(operator, total(operator, terms[..terms.size - 1]), last)
}

// Lemmas

// The terms can be taken in two groups, which gives the very same top and bottom.
pub proof fn totals_join(operator: Operator, left: [Ratio], right: [Ratio]) {
  decreases right.size
  claim total(operator, left + right)
    == combined(operator, total(operator, left), total(operator, right))

  if right.size > 0 { totals_join(operator, left, right[..right.size - 1]) }
}

pub proof fn total_of_two(operator: Operator, a: Ratio, b: Ratio) {
  claim total(operator, [a, b]) == combined(operator, a, b)
}
