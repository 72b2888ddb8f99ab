// The work on one call, from its operands to the text of its answer. It's a plain value that moves
// on in small steps, so it can be put aside after any of them.
import ./calls { Call, Operand }
import ./cost { Cost }
import ./expression { Expression }
import ./printing { Printer }

type Stage =
  | evaluating(Expression, exponent: Size)
  | raising(Expression)
  | printing(Printer)
  | done(Text)

pub type Work { stage: Stage, pub readonly spent: Cost = 0.0 }

// Plans the work, and does none of it.
pub fn plan(call: Call) -> Work {
  stage: Stage = match call {
    :add(a, b) => :evaluating(:sum(written(a), written(b)), 1)
    :subtract(a, b) => :evaluating(:sum(written(a), written(b.negated())), 1)
    :multiply(a, b) => :evaluating(:product(written(a), written(b)), 1)
    :power(base, exponent) => :evaluating(written(base), exponent)
    :factorial(n) => :evaluating(:factors(0, n), 1)
  }

  Work { stage }
}

fn written(operand: Operand) -> Expression { :written(operand.is_negative, operand.digits) }

// Returns none until the work is finished.
pub fn Work.answer(self) -> Text? {
  if @stage is :done(answer) { answer } else { none }
}

// Takes steps until they've cost more than `budget`, or the work is finished.
pub fn Work.advance(edit self, budget: Cost) {
  stop_after = @spent + budget
  while @stage is not :done(_) and @spent <= stop_after { @spent += @stage.step() }
}

pub fn Work.finish(take self) -> Text {
  @advance(F64.infinity())
  @answer() else panic("unlimited work ends with an answer")
}

fn Stage.step(edit self) -> Cost {
  next: Stage = match edit self {
    :evaluating(expression, exponent) => {
      :number(base) = expression else return expression.step()
      :raising(:power(base, exponent))
    }
    :raising(expression) => {
      :number(value) = expression else return expression.step()
      sign = if value.negative { "-" } else { "" }
      :printing(Printer([:text(sign), :number(value.magnitude, 1)]))
    }
    :printing(printer) => :done(printer.text() else return printer.step())
    :done(_) => return 0.0
  }

  self = next
  cost.overhead
}
