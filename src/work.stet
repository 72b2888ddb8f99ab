// The work on one call, from its operands to the text of its answer. It's a plain value that moves
// on in small steps, so it can be put aside after any of them.
import big { Integer, Nat }
import ./calls { Call, Count, Operand }
import ./cost { Cost }
import ./expression { Expression }
import ./gcd
import ./printing { Piece, Printer }

// A fraction whose parts are still being worked out. Its denominator is positive.
type Pending { numerator: Expression, denominator: Expression }

type Fraction { is_negative: Bool, numerator: Nat, denominator: Nat }

// Every call is a fraction that's evaluated, put in lowest terms, raised to a power and printed.
// The power is 1 for most calls. A power of a fraction in lowest terms is in lowest terms too.
type Stage =
  | evaluating(Pending, exponent: Count)
  | reducing(Fraction, gcd.Search, exponent: Count)
  | raising(is_negative: Bool, Pending)
  | printing(Printer)
  | done(Text)

pub type Work { stage: Stage, pub readonly spent: Cost = 0.0 }

// Plans the work, and does none of it.
pub fn plan(call: Call) -> Work {
  stage: Stage = match call {
    :add(a, b) => :evaluating(sum(written(a), written(b)), 1)
    :multiply(a, b) => :evaluating(product(written(a), written(b)), 1)
    :power(base, exponent) => :evaluating(written(base), exponent)
    :factorial(n) => {
      :evaluating(
        Pending { numerator: :factors(0, n), denominator: :number(Integer.from_int(1)) },
        1,
      )
    }
  }

  Work { stage }
}

fn written(operand: Operand) -> Pending {
  Pending {
    numerator: :written(operand.is_negative, operand.numerator),
    denominator: :written(false, operand.denominator),
  }
}

fn sum(take a: Pending, take b: Pending) -> Pending {
  Pending {
    numerator: :sum(:product(a.numerator, b.denominator), :product(b.numerator, a.denominator)),
    denominator: :product(a.denominator, b.denominator),
  }
}

fn product(take a: Pending, take b: Pending) -> Pending {
  Pending {
    numerator: :product(a.numerator, b.numerator),
    denominator: :product(a.denominator, b.denominator),
  }
}

// Returns none until the work is finished.
pub fn Work.answer(self) -> Text? {
  if @stage is :done(answer) { answer } else { none }
}

// Takes steps until they've cost more than `budget`, or the work is finished.
pub fn Work.advance(edit self, budget: Cost) {
  stop_after = @spent + budget
  while @stage is not :done(_) and @spent <= stop_after { @spent += @stage.step() }
}

pub fn Work.finish(take self) -> Text {
  @advance(F64.infinity())
  @answer() else panic("unlimited work ends with an answer")
}

fn Stage.step(edit self) -> Cost {
  next: Stage = match edit self {
    :evaluating(pending, exponent) => {
      fraction = pending.fraction() else return pending.step()
      :reducing(fraction, gcd.Search(fraction.numerator, fraction.denominator), exponent)
    }
    :reducing(fraction, search, exponent) => {
      raise(fraction, search.divisor() else return search.step(), exponent)
    }
    :raising(is_negative, pending) => {
      :printing(Printer(pieces(is_negative, pending.fraction() else return pending.step())))
    }
    :printing(printer) => :done(printer.text() else return printer.step())
    :done(_) => return 0.0
  }

  self = next
  cost.overhead
}

// Returns none until both parts are numbers.
fn Pending.fraction(self) -> Fraction? {
  :number(numerator) = @numerator else return none
  :number(denominator) = @denominator else return none
  Fraction {
    is_negative: numerator.negative,
    numerator: numerator.magnitude,
    denominator: denominator.magnitude,
  }
}

fn Pending.step(edit self) -> Cost {
  if @numerator is :number(_) { @denominator.step() } else { @numerator.step() }
}

fn raise(fraction: Fraction, divisor: Nat, exponent: Count) -> Stage {
  pending = Pending {
    numerator: :power(:quotient(fraction.numerator, divisor), exponent),
    denominator: :power(:quotient(fraction.denominator, divisor), exponent),
  }

  :raising(fraction.is_negative and exponent % 2 == 1, pending)
}

fn pieces(is_negative: Bool, take fraction: Fraction) -> List<Piece> {
  sign = Piece.text(if is_negative { "-" } else { "" })
  if fraction.denominator == Nat.from_u64(1) { return [sign, :number(fraction.numerator, 1)] }
  [sign, :number(fraction.numerator, 1), :text("/"), :number(fraction.denominator, 1)]
}
