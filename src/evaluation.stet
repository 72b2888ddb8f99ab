// Works a formula out to one fraction. Like an Expression, it's a tree that's rewritten a node at a
// time into something with the same value.
//
// Nothing is reduced along the way. The size check has assumed that nothing cancels, and one
// reduction at the end is far cheaper than one for each term.
part of work

// The terms from `start` up to `end`.
type Run { operator: Operator, terms: Frozen<List<Formula>>, start: Size, end: Size }
  where start <= end <= terms.size

// Each slice copies this, so a part is only unfolded when its turn comes.
type Evaluation =
  | waiting(Formula)
  | run(Run)
  | pair(Operator, Evaluation, Evaluation)
  | negated(Evaluation)
  | computing(Pending)
  | done(Frozen<Fraction>)

spec fn Evaluation.value(self) -> Ratio {
  match self {
    :waiting(formula) => meaning.value(formula)
    :run(run) => run.value()
    :pair(operator, first, second) => ratios.combined(operator, first.value(), second.value())
    :negated(part) => ratios.negated(part.value())
    :computing(pending) => Ratio {
      top: pending.numerator.value(),
      bottom: pending.denominator.value(),
    }
    :done(fraction) => Ratio {
      top: fraction.numerator.value(),
      bottom: fraction.denominator.value(),
    }
  }
}

spec fn Run.value(self) -> Ratio {
  ratios.total(@operator, @terms[@start..@end].map(term => meaning.value(term)))
}

// Takes steps until they've cost more than `budget`, or it's done. Returns what they cost.
fn Evaluation.advance(edit self, budget: Cost) -> Cost {
  claim @value() == (old self).value()

  var spent = 0.0
  while self is not :done(_) and spent <= budget { spent += @step(budget - spent) }
  spent
}

// Rewrites this node, or advances a part that it's waiting for. The part gets the whole budget, so
// a deep formula is descended once for each slice, and not once for each step.
fn Evaluation.step(edit self, budget: Cost) -> Cost {
  claim @value() == (old self).value()

  next: Evaluation = match edit self {
    :waiting(formula) => unfold(formula)
    :run(run) => run.split()
    :pair(operator, first, second) => {
      :done(a) = first else return first.advance(budget)
      :done(b) = second else return second.advance(budget)
      :computing(match operator {
        :add => sum(a.pending(), b.pending())
        :multiply => product(a.pending(), b.pending())
      })
    }
    :negated(part) => {
      :done(a) = part else return part.advance(budget)
      :done(Frozen.of(Fraction { numerator: a.numerator.neg(), denominator: a.denominator }))
    }
    :computing(pending) => :done(Frozen.of(pending.fraction() else return pending.step()))
    :done(_) => return 0.0
  }

  self = next
  cost.overhead
}

fn unfold(formula: Formula) -> Evaluation {
  claim result.value() == meaning.value(formula)

  match formula {
    :written(operand) => :computing(written(operand.value))
    :inner(call) => :waiting(call.formula)
    :pair(operator, a, b) => :pair(operator, :waiting(a), :waiting(b))
    :terms(operator, terms) => :run(Run { operator, terms, start: 0, end: terms.size })
    :negated(a) => :negated(:waiting(a))
    :factorial(n) => :computing(whole(:factors(0, n)))
  }
}

// Halving the run keeps the two sides of each operation about the same size, which is much faster
// than taking in one small term at a time.
fn Run.split(self) -> Evaluation {
  claim result.value() == @value()

  count = @end - @start
  if count == 0 {
    return :computing(whole(:number(Integer.from_int(Int(@operator is :multiply)))))
  }

  if count == 1 { return :waiting(@terms[@start]) }

  middle = @start + count / 2
  :pair(@operator, :run(Run { ..self, end: middle }), :run(Run { ..self, start: middle }))
}

fn Fraction.pending(self) -> Pending {
  Pending { numerator: :number(@numerator), denominator: :number(@denominator) }
}
