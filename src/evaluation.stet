// Works a formula out to one fraction. Like an Expression, it's a tree that's rewritten a node at a
// time into something with the same value.
//
// Nothing is reduced along the way. The size check has assumed that nothing cancels, and one
// reduction at the end is far cheaper than one for each term.
part of work

// The terms from `start` up to `end`.
type Run { operator: Operator, terms: Frozen<List<Formula>>, start: Size, end: Size }
  where start <= end <= terms.size

// Each slice copies this, so a part is only unfolded when its turn comes.
type Evaluation =
  | waiting(Formula)
  | inner(Position, Evaluation)
  | run(Run)
  | pair(Operator, Evaluation, Evaluation)
  | negated(Evaluation)
  | inverted(Evaluation)
  | power(base: Evaluation, exponent: Count)
  | computing(Pending)
  | done(Frozen<Fraction>)

spec fn Evaluation.value(self) -> Ratio {
  match self {
    :waiting(formula) => meaning.value(formula)
    :inner(_, part) => part.value()
    :run(run) => run.value()
    :pair(operator, first, second) => ratios.combined(operator, first.value(), second.value())
    :negated(part) => ratios.negated(part.value())
    :inverted(part) => ratios.inverted(part.value())
    :power(base, exponent) => ratios.raised(base.value(), exponent)
    :computing(pending) => Ratio {
      top: pending.numerator.value(),
      bottom: pending.denominator.value(),
    }
    :done(fraction) => fraction.ratio()
  }
}

spec fn Fraction.ratio(self) -> Ratio {
  Ratio { top: @numerator.value(), bottom: @denominator.value() }
}

spec fn Run.value(self) -> Ratio {
  ratios.total(@operator, @terms[@start..@end].map(term => meaning.value(term)))
}

// Takes steps until they've cost more than `budget`, or it's done. Returns what they cost, or fails
// if a part turns out to be undefined.
fn Evaluation.advance(edit self, budget: Cost) -> Cost fails rpc.Error {
  claim @value() == (old self).value()
  claim if fails { @value().bottom == 0 }

  var spent = 0.0
  while self is not :done(_) and spent <= budget { spent += @step(budget - spent) }
  spent
}

// Rewrites this node, or advances a part that it's waiting for. The part gets the whole budget, so
// a deep formula is descended once for each slice, and not once for each step.
fn Evaluation.step(edit self, budget: Cost) -> Cost fails rpc.Error {
  claim @value() == (old self).value()
  claim if fails { @value().bottom == 0 }

  next: Evaluation = match edit self {
    :waiting(formula) => unfold(formula)
    :inner(position, part) => {
      :done(a) = part else return part.advance(budget) catch e { fail e.inside("{position}") }
      :done(a)
    }
    :run(run) => run.split()
    :pair(operator, first, second) => {
      :done(a) = first else return first.advance(budget)
      :done(b) = second else return second.advance(budget)
      :computing(match operator {
        :add => sum(a.pending(), b.pending())
        :multiply => product(a.pending(), b.pending())
      })
    }
    :negated(part) => {
      :done(a) = part else return part.advance(budget)
      :done(Frozen.of(Fraction { numerator: a.numerator.neg(), denominator: a.denominator }))
    }
    :inverted(part) => {
      :done(a) = part else return part.advance(budget)
      :done(Frozen.of(a.inverted()))
    }
    :power(base, exponent) => {
      :done(a) = base else return base.advance(budget)
      :computing(Pending {
        numerator: :power(:number(a.numerator), exponent),
        denominator: :power(:number(a.denominator), exponent),
      })
    }
    :computing(pending) => :done(Frozen.of(pending.fraction() else return pending.step()))
    :done(_) => return 0.0
  }

  self = next
  cost.overhead
}

fn unfold(formula: Formula) -> Evaluation {
  claim result.value() == meaning.value(formula)

  match formula {
    :written(operand) => :computing(written(operand.value))
    :small(numerator, denominator) => :done(Frozen.of(Fraction {
      numerator: Integer.from_int(numerator),
      denominator: Integer.from_int(denominator),
    }))
    :inner(call) => :inner(call.position, :waiting(call.formula))
    :pair(operator, a, b) =>
      heavier_first(operator, :waiting(a), :waiting(b), b.weight() > a.weight())
    :terms(operator, terms) => :run(Run { operator, terms, start: 0, end: terms.size })
    :negated(a) => :negated(:waiting(a))
    :inverted(a) => :inverted(:waiting(a))
    :power(base, exponent) => :power(:waiting(base), exponent)
    :factorial(n) => :computing(whole(:factors(0, n)))
  }
}

// Halving the run keeps the two sides of each operation about the same size, which is much faster
// than taking in one small term at a time.
fn Run.split(self) -> Evaluation {
  claim result.value() == @value()

  count = @end - @start
  if count == 0 {
    return :computing(whole(:number(Integer.from_int(Int(@operator is :multiply)))))
  }

  if count == 1 { return :waiting(@terms[@start]) }

  middle = @start + count / 2
  (a, b) = (Run { ..self, end: middle }, Run { ..self, start: middle })
  heavier_first(@operator, :run(a), :run(b), b.weight() > a.weight())
}

fn Run.weight(self) -> Int { @terms[@start..@end].sum(term => term.weight()) }

fn heavier_first(
  operator: Operator,
  take a: Evaluation,
  take b: Evaluation,
  is_b_heavier: Bool,
) -> Evaluation {
  if is_b_heavier { :pair(operator, b, a) } else { :pair(operator, a, b) }
}

fn Fraction.inverted(self) -> Fraction fails rpc.Error {
  if @numerator.is_zero() { fail calls.division_by_zero() }
  Fraction {
    numerator: if @numerator.negative { @denominator.neg() } else { @denominator },
    denominator: @numerator.abs(),
  }
}

fn Fraction.pending(self) -> Pending {
  Pending { numerator: :number(@numerator), denominator: :number(@denominator) }
}
