// The work on one call, from its operands to the text of its answer. It's a plain value that moves
// on in small steps, so it can be put aside after any of them.
import big { Integer, Nat }
import ./calls { Call, Count, Operand }
import ./cost { Cost }
import ./expression { Expression }
import ./gcd
import ./printing { Piece, Printer }
import ./roots { Degree, Root }

// Only a root has an `is_exact`, since it's the only answer that may have been cut off.
pub data Answer { digits: Text, is_exact: Bool? = none }

// A fraction whose parts are still being worked out. Its denominator is positive.
type Pending { numerator: Expression, denominator: Expression }

type Fraction { is_negative: Bool, numerator: Nat, denominator: Nat }

// What's done with a fraction once it's evaluated. Most calls only want its first power.
type Ending = power(exponent: Count) | root(Degree, places: Count)

// A power goes through `reducing` and `raising`, in that order because a power of a fraction in
// lowest terms is in lowest terms too. A root goes through `rooting`.
type Stage =
  | evaluating(Pending, Ending)
  | reducing(Fraction, gcd.Search, exponent: Count)
  | raising(is_negative: Bool, Pending)
  | rooting(is_negative: Bool, roots.Search, places: Count, is_radicand_whole: Bool)
  | printing(Printer, is_exact: Bool?)
  | done(Answer)

pub type Work { stage: Stage, pub readonly spent: Cost = 0.0 }

// Plans the work, and does none of it.
pub fn plan(call: Call) -> Work {
  stage: Stage = match call {
    :add(a, b) => :evaluating(sum(written(a), written(b)), :power(1))
    :multiply(a, b) => :evaluating(product(written(a), written(b)), :power(1))
    :power(base, exponent) => :evaluating(written(base), :power(exponent))
    :factorial(n) => :evaluating(whole(:factors(0, n)), :power(1))
    :root(radicand, degree, places) => {
      // This scale moves the root's point `places` to the right, so only its whole part is needed.
      scale = Expression.power(:power(:number(Integer.from_int(10)), places), degree)
      :evaluating(product(written(radicand), whole(scale)), :root(degree, places))
    }
  }

  Work { stage }
}

fn whole(take numerator: Expression) -> Pending {
  Pending { numerator, denominator: :number(Integer.from_int(1)) }
}

fn written(operand: Operand) -> Pending {
  Pending {
    numerator: :written(operand.is_negative, operand.numerator),
    denominator: :written(false, operand.denominator),
  }
}

fn sum(take a: Pending, take b: Pending) -> Pending {
  Pending {
    numerator: :sum(:product(a.numerator, b.denominator), :product(b.numerator, a.denominator)),
    denominator: :product(a.denominator, b.denominator),
  }
}

fn product(take a: Pending, take b: Pending) -> Pending {
  Pending {
    numerator: :product(a.numerator, b.numerator),
    denominator: :product(a.denominator, b.denominator),
  }
}

// Returns none until the work is finished.
pub fn Work.answer(self) -> Answer? {
  if @stage is :done(answer) { answer } else { none }
}

// Takes steps until they've cost more than `budget`, or the work is finished.
pub fn Work.advance(edit self, budget: Cost) {
  stop_after = @spent + budget
  while @stage is not :done(_) and @spent <= stop_after { @spent += @stage.step() }
}

pub fn Work.finish(take self) -> Answer {
  @advance(F64.infinity())
  @answer() else panic("unlimited work ends with an answer")
}

// Takes one step within the stage, or goes on to the next stage. Returns what that cost.
fn Stage.step(edit self) -> Cost {
  var spent = cost.overhead
  next: Stage = match edit self {
    :evaluating(pending, ending) => {
      fraction = pending.fraction() else return pending.step()
      match ending {
        :power(exponent) => start_reducing(fraction, exponent)
        :root(degree, places) => {
          spent = cost.divide(cost.digits(fraction.numerator), cost.digits(fraction.denominator))
          start_rooting(fraction, degree, places)
        }
      }
    }
    :reducing(fraction, search, exponent) => {
      divisor = search.divisor() else return search.step()
      start_raising(fraction, divisor, exponent)
    }
    :raising(is_negative, pending) => {
      fraction = pending.fraction() else return pending.step()
      :printing(Printer(fraction_pieces(is_negative, fraction)), none)
    }
    :rooting(is_negative, search, places, is_radicand_whole) => {
      Root { whole_part, is_exact } = search.found else return search.step()
      pieces = root_pieces(is_negative, whole_part, places)
      :printing(Printer(pieces), is_exact and is_radicand_whole)
    }
    :printing(printer, is_exact) => {
      digits = printer.text() else return printer.step()
      :done(Answer { digits, is_exact })
    }
    :done(_) => return 0.0
  }

  self = next
  spent
}

// Returns none until both parts are numbers.
fn Pending.fraction(self) -> Fraction? {
  :number(numerator) = @numerator else return none
  :number(denominator) = @denominator else return none
  Fraction {
    is_negative: numerator.negative,
    numerator: numerator.magnitude,
    denominator: denominator.magnitude,
  }
}

fn Pending.step(edit self) -> Cost {
  if @numerator is :number(_) { @denominator.step() } else { @numerator.step() }
}

fn start_reducing(take fraction: Fraction, exponent: Count) -> Stage {
  search = gcd.Search(fraction.numerator, fraction.denominator)
  :reducing(fraction, search, exponent)
}

fn start_raising(fraction: Fraction, divisor: Nat, exponent: Count) -> Stage {
  pending = Pending {
    numerator: :power(:quotient(fraction.numerator, divisor), exponent),
    denominator: :power(:quotient(fraction.denominator, divisor), exponent),
  }

  :raising(fraction.is_negative and exponent % 2 == 1, pending)
}

// A number's root and the root of its whole part have the same whole part.
fn start_rooting(fraction: Fraction, degree: Degree, places: Count) -> Stage {
  division = fraction.numerator.div_rem(fraction.denominator) else panic("a denominator isn't zero")
  search = roots.Search(division.quotient, degree)
  :rooting(fraction.is_negative, search, places, division.remainder.is_zero())
}

fn sign(is_negative: Bool) -> Piece {
  :text(if is_negative { "-" } else { "" })
}

fn fraction_pieces(is_negative: Bool, take fraction: Fraction) -> List<Piece> {
  numerator = Piece.number(fraction.numerator, 1)
  if fraction.denominator == Nat.from_u64(1) { return [sign(is_negative), numerator] }
  [sign(is_negative), numerator, :text("/"), :number(fraction.denominator, 1)]
}

fn root_pieces(is_negative: Bool, take scaled: Nat, places: Count) -> List<Piece> {
  minus = sign(is_negative and not scaled.is_zero())
  [minus, if places == 0 { :number(scaled, 1) } else { :fixed_point(scaled, places) }]
}
