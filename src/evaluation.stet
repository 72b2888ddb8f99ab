// Works a formula out to one fraction, a few steps at a time.
//
// Nothing is reduced along the way. The size check has assumed that nothing cancels, and one
// reduction at the end is far cheaper than one for each term.
part of work

// Each slice copies the progress, which is small, and shares the formula.
type Evaluation { formula: Frozen<Formula>, progress: Progress = :unstarted }
  claim @progress.is_on(@formula.value)

// How far a part of the formula has got. It has the shape of the part, but only along the path to
// what's being worked on.
type Progress =
  | unstarted
  | inside(Progress)
  | halves(is_right_first: Bool, first: Progress, second: Progress)
  | computing(Pending)
  | done(Frozen<Fraction>)

// All that's been worked out so far is right for this formula.
spec fn Progress.is_on(self, formula: Formula) -> Bool {
  :inside(below) = self else return @is_heading_for(meaning.value(formula))
  match formula {
    :inner(call) => below.is_on(call.formula)
    :terms(operator, terms) => below.is_on_terms(operator, terms.value)
    :negated(a) | :inverted(a) => below.is_on(a)
    :power(raised) => below.is_on(raised.base)
    :written(_) | :small(_, _) | :small_decimal(_, _) | :factorial(_) => true
  }
}

spec fn Progress.is_on_terms(self, operator: Operator, terms: [Formula]) -> Bool {
  match self {
    :inside(below) => terms.size == 1 and below.is_on(terms[0])
    :halves(is_right_first, first, second) => first.is_on_terms(
      operator,
      half(terms, is_right_first),
    ) and second.is_on_terms(operator, half(terms, not is_right_first))
    else => @is_heading_for(meaning.total(operator, terms))
  }
}

spec fn Progress.is_heading_for(self, ratio: Ratio) -> Bool {
  match self {
    :unstarted => true
    :computing(pending) =>
      pending.numerator.value() == ratio.top and pending.denominator.value() == ratio.bottom
    :done(fraction) =>
      fraction.numerator.value() == ratio.top and fraction.denominator.value() == ratio.bottom
    :inside(_) | :halves(_, _, _) => false
  }
}

type Meter { budget: Cost, spent: Cost = 0.0 }

fn Meter.has_run_out(self) -> Bool { @spent > @budget }

// Takes steps until they've cost more than `budget`, or it's done. Returns what they cost, or fails
// if a part turns out to be undefined.
fn Evaluation.advance(edit self, budget: Cost) -> Cost fails rpc.Error {
  claim identical(@formula, old @formula)
  claim if fails { meaning.value(@formula.value).bottom == 0 }

  var meter = Meter { budget }
  @progress.advance(@formula.value, edit meter)
  meter.spent
}

fn Progress.advance(edit self, formula: Formula, edit meter: Meter) fails rpc.Error {
  proved require @is_on(formula)
  claim @is_on(formula)
  claim if fails { meaning.value(formula).bottom == 0 }

  if meter.has_run_out() { return }
  if self is :unstarted { self = start(formula) }
  :inside(below) = edit self else return @compute(edit meter)

  next: Progress = match formula {
    :inner(call) => {
      // allow(may-not-terminate): each call is on a smaller part, and calls nest at most 100 deep.
      below.advance(call.formula, edit meter) catch e { fail e.inside("{call.position}") }
      :done(fraction) = below else return
      :done(fraction)
    }
    :terms(operator, terms) => {
      below.advance_terms(operator, terms.value, edit meter)
      :done(fraction) = below else return
      :done(fraction)
    }
    :negated(a) => {
      below.advance(a, edit meter)
      :done(fraction) = below else return
      :computing(fraction.negated())
    }
    :inverted(a) => {
      below.advance(a, edit meter)
      :done(fraction) = below else return
      :computing(fraction.inverted())
    }
    :power(raised) => {
      below.advance(raised.base, edit meter)
      :done(fraction) = below else return
      :computing(fraction.raised(raised.exponent))
    }
    :written(_) | :small(_, _) | :small_decimal(_, _) | :factorial(_) =>
      panic("it has nothing inside it")
  }

  self = next
  meter.spent += cost.overhead
  @compute(edit meter)
}

fn start(formula: Formula) -> Progress {
  match formula {
    :written(operand) => :computing(written(operand.value))
    :small(numerator, denominator) => :computing(Pending {
      numerator: :number(Integer.from_int(numerator)),
      denominator: :number(Integer.from_int(denominator)),
    })
    :small_decimal(digits, shift) =>
      :computing(whole(:number(Integer.from_int(digits))).shifted(shift))
    :factorial(n) => :computing(whole(:factors(0, n)))
    :inner(_) | :terms(_, _) | :negated(_) | :inverted(_) | :power(_) => :inside(:unstarted)
  }
}

// Halving the terms keeps the two sides of each operation about the same size, which is much faster
// than taking in one small term at a time.
fn Progress.advance_terms(edit self, operator: Operator, terms: [Formula], edit meter: Meter)
    fails rpc.Error {
  proved require @is_on_terms(operator, terms)
  claim @is_on_terms(operator, terms)
  claim if fails { meaning.total(operator, terms).bottom == 0 }

  if meter.has_run_out() { return }
  if self is :unstarted { self = start_terms(operator, terms) }
  proof halves_join(operator, terms)

  next: Progress = match edit self {
    :inside(below) => {
      below.advance(terms[0], edit meter)
      :done(fraction) = below else return
      :done(fraction)
    }
    :halves(is_right_first, first, second) => {
      first.advance_terms(operator, half(terms, is_right_first), edit meter)
      :done(a) = first else return
      second.advance_terms(operator, half(terms, not is_right_first), edit meter)
      :done(b) = second else return
      :computing(match operator {
        :add => sum(a.pending(), b.pending())
        :multiply => product(a.pending(), b.pending())
      })
    }
    else => return @compute(edit meter)
  }

  self = next
  meter.spent += cost.overhead
  @compute(edit meter)
}

fn start_terms(operator: Operator, terms: [Formula]) -> Progress {
  if terms.is_empty() {
    return :computing(whole(:number(Integer.from_int(if operator is :add { 0 } else { 1 }))))
  }

  if terms.size == 1 { return :inside(:unstarted) }
  :halves(weight(half(terms, true)) > weight(half(terms, false)), :unstarted, :unstarted)
}

fn half(terms: [Formula], is_right: Bool) -> [Formula] {
  if is_right { terms[terms.size / 2..] } else { terms[..terms.size / 2] }
}

fn weight(terms: [Formula]) -> Int { terms.sum(term => term.weight()) }

// Works on the part's own operation, if its operands are done.
fn Progress.compute(edit self, edit meter: Meter) {
  claim if old self is :computing(pending) {
    self is not :unstarted and @is_heading_for(Ratio {
      top: pending.numerator.value(),
      bottom: pending.denominator.value(),
    })
  } else {
    identical(self, old self)
  }

  :computing(pending) = edit self else return
  while not meter.has_run_out() {
    if pending.fraction() is some(fraction) {
      self = :done(Frozen.of(fraction))
      meter.spent += cost.overhead
      return
    }

    meter.spent += pending.step()
  }
}

fn Fraction.pending(self) -> Pending {
  Pending { numerator: :number(@numerator), denominator: :number(@denominator) }
}

fn Fraction.negated(self) -> Pending {
  Pending { numerator: :number(@numerator.neg()), denominator: :number(@denominator) }
}

fn Fraction.inverted(self) -> Pending fails rpc.Error {
  if @numerator.is_zero() { fail calls.division_by_zero() }
  Pending {
    numerator: :number(if @numerator.negative { @denominator.neg() } else { @denominator }),
    denominator: :number(@numerator.abs()),
  }
}

fn Fraction.raised(self, exponent: Count) -> Pending {
  Pending {
    numerator: :power(:number(@numerator), exponent),
    denominator: :power(:number(@denominator), exponent),
  }
}

// Lemmas

proof fn halves_join(operator: Operator, terms: [Formula]) {
  spec left = terms[..terms.size / 2]
  spec right = terms[terms.size / 2..]
  claim meaning.total(operator, terms)
    == ratios.combined(operator, meaning.total(operator, left), meaning.total(operator, right))

  ratios.totals_join(
    operator,
    left.map(term => meaning.value(term)),
    right.map(term => meaning.value(term)),
  )
}
