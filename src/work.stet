// The work on one call, from its operands to the text of its answer. It's a plain value that moves
// on in small steps, so it can be put aside after any of them.
part evaluation

import big { Integer, Nat }
import ./calls { Call, Count, Operand, Shift }
import ./cost { Cost }
import ./expression { Expression }
import ./formulas { Formula, Operator }
import ./gcd
import ./meaning { RightAnswer }
import ./printing { Piece, Printer, all_printed }
import ./ratios { Ratio }
import ./roots { Degree, Root }
import ./rpc

// Only a root has an `is_exact`, since it's the only answer that may have been cut off.
pub data Answer { digits: Text, is_exact: Bool? = none }

// What the work ends with. Only a formula can turn out to be undefined once it's started.
pub type Finding = answer(Answer) | undefined(Undefined)

pub type Undefined = rpc.Error where it.kind is :undefined

// A fraction whose parts are still being worked out. Its denominator is positive.
type Pending { numerator: Expression, denominator: Expression }

type Fraction { numerator: Integer, denominator: Integer } where not denominator.is_zero()

// What's done with a fraction once it's evaluated. Most calls only want its first power.
type Ending = power(exponent: Count) | root(Degree, places: Count)

// A formula begins with `planned` and then `unfolding`, and a plain call with `evaluating`.
//
// A power goes through `reducing` and `raising`, in that order because a power of a fraction in
// lowest terms is in lowest terms too. A root goes through `rooting`.
type Stage =
  | planned(Formula, Ending)
  | unfolding(Evaluation, Ending)
  | evaluating(Pending, Ending)
  | reducing(Fraction, gcd.Search, exponent: Count)
  | raising(is_negative: Bool, Pending)
  | rooting(is_negative: Bool, roots.Search, places: Count, is_radicand_whole: Bool)
  | printing(Printer, is_exact: Bool?)
  | done(Finding)

pub type Work { stage: Stage, pub readonly spent: Cost = 0.0 }

// The answer that the work is heading for. Planning sets it to the right one, and no step changes
// it.
pub spec fn Work.goal(self) -> RightAnswer? { @stage.goal() }

pub spec fn Finding.is_same_as(self, right: RightAnswer?) -> Bool {
  match self {
    :answer(answer) => right is some(wanted)
      and answer.digits.bytes == wanted.digits
      and answer.is_exact == wanted.is_exact
    :undefined(_) => right is none
  }
}

spec fn Stage.goal(self) -> RightAnswer? {
  match self {
    :planned(formula, ending) => ending.goal_for(formula)
    :unfolding(evaluation, ending) => ending.goal_for(evaluation.formula.value)
    :evaluating(pending, ending) =>
      ending.goal(pending.numerator.value(), pending.denominator.value())
    :reducing(fraction, search, exponent) => fraction.goal(search.goal(), exponent)
    :raising(is_negative, pending) => {
      meaning.written_fraction(is_negative, pending.numerator.value(), pending.denominator.value())
    }
    :rooting(is_negative, search, places, is_whole) => {
      meaning.written_root(is_negative, search.radicand.value(), search.degree, places, is_whole)
    }
    :printing(printer, is_exact) => RightAnswer { digits: printer.goal(), is_exact }
    :done(:answer(answer)) => RightAnswer { digits: answer.digits.bytes, is_exact: answer.is_exact }
    :done(:undefined(_)) => none
  }
}

spec fn Ending.goal(self, numerator: Int, denominator: Int) -> RightAnswer? {
  if denominator == 0 { return none }
  match self {
    :power(exponent) => meaning.fraction_power(numerator, denominator, exponent)
    :root(degree, places) => meaning.scaled_root(numerator, denominator, degree, places)
  }
}

spec fn Ending.goal_for(self, formula: Formula) -> RightAnswer? {
  match self {
    :power(exponent) => meaning.ratio_power(meaning.value(formula), exponent)
    :root(degree, places) => meaning.ratio_root(meaning.value(formula), degree, places)
  }
}

spec fn Fraction.goal(self, divisor: Int, exponent: Int) -> RightAnswer {
  meaning.written_fraction(
    @numerator.negative and exponent % 2 == 1,
    big.power(meaning.quotient(@numerator.magnitude.value(), divisor), exponent),
    big.power(meaning.quotient(@denominator.magnitude.value(), divisor), exponent),
  )
}

proof fn sign_and_size(number: Integer) {
  claim number.negative == (number.value() < 0)
  claim number.magnitude.value() == max(number.value(), -number.value())

  big.Nat.equals_by_value(number.magnitude, Nat.zero())
}

// Plans the work, and does none of it.
pub fn plan(take call: Call) -> Work {
  claim result.goal() == meaning.right_answer(old call)

  stage: Stage = match take call {
    :add(a, b) => :evaluating(sum(written(a), written(b)), :power(1))
    :multiply(a, b) => :evaluating(product(written(a), written(b)), :power(1))
    :power(base, exponent) => :evaluating(written(base), :power(exponent))
    :factorial(n) => :evaluating(whole(:factors(0, n)), :power(1))
    :root(radicand, degree, places) => start_scaling(written(radicand), degree, places)
    :formula(formula, exponent) => :planned(formula, :power(exponent))
    :formula_root(radicand, degree, places) => :planned(radicand, :root(degree, places))
  }

  Work { stage }
}

// The scale moves the root's point `places` to the right, so only its whole part is needed.
fn start_scaling(take radicand: Pending, degree: Degree, places: Count) -> Stage {
  scale = Expression.power(:power(:number(Integer.from_int(10)), places), degree)
  :evaluating(product(radicand, whole(scale)), :root(degree, places))
}

fn whole(take numerator: Expression) -> Pending {
  Pending { numerator, denominator: :number(Integer.from_int(1)) }
}

fn written(operand: Operand) -> Pending {
  Pending {
    numerator: :written(operand.is_negative, operand.numerator),
    denominator: :written(false, operand.denominator),
  }.shifted(operand.shift)
}

// The same fraction, times 10 to the power `shift`.
fn Pending.shifted(take self, shift: Shift) -> Pending {
  Pending {
    numerator: with_zeros(@numerator, shift),
    denominator: with_zeros(@denominator, -shift),
  }
}

// Adds none unless `zeros` is positive.
fn with_zeros(take number: Expression, zeros: Shift) -> Expression {
  claim result.value() == (old number).value() * big.power(10, zeros)

  if zeros <= 0 {
    number
  } else {
    :product(number, :power(:number(Integer.from_int(10)), zeros))
  }
}

fn sum(take a: Pending, take b: Pending) -> Pending {
  Pending {
    numerator: :sum(:product(a.numerator, b.denominator), :product(b.numerator, a.denominator)),
    denominator: :product(a.denominator, b.denominator),
  }
}

fn product(take a: Pending, take b: Pending) -> Pending {
  Pending {
    numerator: :product(a.numerator, b.numerator),
    denominator: :product(a.denominator, b.denominator),
  }
}

// Returns none until the work is finished.
pub fn Work.finding(self) -> Finding? {
  claim if result is some(finding) { finding.is_same_as(@goal()) }

  if @stage is :done(finding) { finding } else { none }
}

// Takes steps until they've cost more than `budget`, or the work is finished.
pub fn Work.advance(edit self, budget: Cost) {
  claim @goal() == (old self).goal()

  stop_after = @spent + budget
  while @stage is not :done(_) and @spent <= stop_after {
    @spent += @stage.step(stop_after - @spent) catch e {
      @stage = :done(:undefined(e))
      return
    }
  }
}

pub fn Work.finish(take self) -> Finding {
  claim result.is_same_as((old self).goal())

  @advance(F64.infinity())
  @finding() else panic("unlimited work comes to an end")
}

// Takes one step within the stage, or goes on to the next stage. Returns what that cost. A formula
// may take as many of its own steps as `budget` allows.
fn Stage.step(edit self, budget: Cost) -> Cost fails rpc.Error {
  claim @goal() == (old self).goal()
  claim if fails { @goal() is none }

  var spent = cost.overhead
  next: Stage = match edit self {
    :planned(formula, ending) => :unfolding(Evaluation { formula: Frozen.of(formula) }, ending)
    :unfolding(evaluation, ending) => {
      :done(fraction) = evaluation.progress else return evaluation.advance(budget)
      match ending {
        :power(exponent) => start_reducing(fraction.value, exponent)
        :root(degree, places) => {
          proof sign_and_size(fraction.numerator)
          if fraction.numerator.negative and degree % 2 == 0 { fail calls.no_even_root() }
          start_scaling(fraction.pending(), degree, places)
        }
      }
    }
    :evaluating(pending, ending) => {
      fraction = pending.fraction() else return pending.step()
      if ending is :root(_, _) { spent = fraction.cost_of_dividing() }
      ending.start(fraction)
    }
    :reducing(fraction, search, exponent) => {
      divisor = search.divisor() else return search.step()
      start_raising(fraction, divisor, exponent)
    }
    :raising(is_negative, pending) => {
      fraction = pending.fraction() else return pending.step()
      :printing(Printer(fraction_pieces(is_negative, fraction)), none)
    }
    :rooting(is_negative, search, places, is_radicand_whole) => {
      Root { whole_part, is_exact } = search.found else return search.step()
      proof roots.root_is_unique(whole_part.value(), search.radicand.value(), search.degree)
      pieces = root_pieces(is_negative, whole_part, places)
      :printing(Printer(pieces), is_exact and is_radicand_whole)
    }
    :printing(printer, is_exact) => {
      digits = printer.text() else return printer.step()
      :done(:answer(Answer { digits, is_exact }))
    }
    :done(_) => return 0.0
  }

  self = next
  spent
}

// Returns none until both parts are numbers.
fn Pending.fraction(self) -> Fraction? {
  :number(numerator) = @numerator else return none
  :number(denominator) = @denominator else return none
  Fraction { numerator, denominator }
}

fn Pending.step(edit self) -> Cost {
  if @numerator is :number(_) { @denominator.step() } else { @numerator.step() }
}

fn Fraction.cost_of_dividing(self) -> Cost {
  divisor = cost.digits(@denominator.magnitude)
  cost.divide(max(cost.digits(@numerator.magnitude) - divisor, 0.0), divisor)
}

fn Ending.start(self, fraction: Fraction) -> Stage {
  claim result.goal() == @goal(fraction.numerator.value(), fraction.denominator.value())

  match self {
    :power(exponent) => start_reducing(fraction, exponent)
    :root(degree, places) => start_rooting(fraction, degree, places)
  }
}

fn start_reducing(fraction: Fraction, exponent: Count) -> Stage {
  claim result.goal()
    == meaning.fraction_power(fraction.numerator.value(), fraction.denominator.value(), exponent)

  proof sign_and_size(fraction.numerator)
  search = gcd.Search(fraction.numerator.magnitude, fraction.denominator.magnitude)
  :reducing(fraction, search, exponent)
}

fn start_raising(fraction: Fraction, divisor: Nat, exponent: Count) -> Stage {
  pending = Pending {
    numerator: :power(:quotient(fraction.numerator.magnitude, divisor), exponent),
    denominator: :power(:quotient(fraction.denominator.magnitude, divisor), exponent),
  }

  :raising(fraction.numerator.negative and exponent % 2 == 1, pending)
}

// A number's root and the root of its whole part have the same whole part.
fn start_rooting(fraction: Fraction, degree: Degree, places: Count) -> Stage {
  claim result.goal()
    == meaning.scaled_root(fraction.numerator.value(), fraction.denominator.value(), degree, places)

  division = fraction.numerator.magnitude.div_rem(fraction.denominator.magnitude)
    else panic("a denominator isn't zero")
  search = roots.Search(division.quotient, degree)
  :rooting(fraction.numerator.negative, search, places, division.remainder.is_zero())
}

fn sign(is_negative: Bool) -> Piece {
  :text(if is_negative { "-" } else { "" })
}

fn fraction_pieces(is_negative: Bool, fraction: Fraction) -> List<Piece> {
  spec top = fraction.numerator.value()
  spec bottom = fraction.denominator.value()
  claim all_printed(result) == meaning.written_fraction(is_negative, top, bottom).digits

  numerator = fraction.numerator.magnitude
  denominator = fraction.denominator.magnitude
  proof printing.plain_number(numerator.value())
  if denominator.compare(Nat.from_u64(1)) == 0 { return [sign(is_negative), :number(numerator, 1)] }
  [sign(is_negative), :number(numerator, 1), :text("/"), :number(denominator, 1)]
}

fn root_pieces(is_negative: Bool, take scaled: Nat, places: Count) -> List<Piece> {
  claim all_printed(result) == meaning.written_decimal(is_negative, (old scaled).value(), places)

  proof printing.plain_number(scaled.value())
  minus = sign(is_negative and not scaled.is_zero())
  [minus, if places == 0 { :number(scaled, 1) } else { :fixed_point(scaled, places) }]
}
