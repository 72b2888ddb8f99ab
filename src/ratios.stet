// The school rules for fractions, on unbounded numbers. None of this runs.
import ./formulas { Operator }

// It needn't be in lowest terms.
pub spec data Ratio { top: Int, bottom: Int }

pub spec fn whole(n: Int) -> Ratio { Ratio { top: n, bottom: 1 } }

pub spec fn combined(operator: Operator, a: Ratio, b: Ratio) -> Ratio {
  top = match operator {
    :add => a.top * b.bottom + b.top * a.bottom
    :multiply => a.top * b.top
  }

  Ratio { top, bottom: a.bottom * b.bottom }
}

pub spec fn negated(a: Ratio) -> Ratio { Ratio { top: -a.top, bottom: a.bottom } }

// The sum or the product, taken one term at a time.
pub spec fn total(operator: Operator, terms: [Ratio]) -> Ratio {
  last = terms.last() else return whole(if operator is :add { 0 } else { 1 })
  combined(operator, total(operator, terms[..terms.size - 1]), last)
}
