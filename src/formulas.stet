// A formula as it's been read from a request. It never changes, so each slice of the work shares
// it.
import ./calls { Count, Operand }

pub type Operator = add | multiply

pub type Formula =
  | written(Box<Operand>)
  | small(numerator: Int, denominator: Int)  // A short term, which takes a sixth of the memory.
  | inner(Frozen<InnerCall>)
  | pair(Operator, Formula, Formula)
  | terms(Operator, Frozen<List<Formula>>)
  | negated(Formula)
  | inverted(Formula)
  | power(base: Formula, exponent: Count)
  | factorial(Count)

// An operand that's a call. Its position is kept for the path of an error.
pub data InnerCall { position: Position, operand_count: Int, formula: Formula }

// How many operands this operand counts as, with those inside it.
//
// The heavier side of an operation is worked out first. Each result that then waits for its other
// side at least halves the weight that's left, so at most 17 wait at once, however deep it goes.
pub fn Formula.weight(self) -> Int {
  match self {
    :inner(call) => 1 + call.operand_count
    :negated(a) | :inverted(a) => a.weight()
    else => 1
  }
}

// Where an operand is among its call's params.
pub type Position = a | b | base | radicand | term(Size)

pub Position is Shown {
  fn text(self) -> Text {
    match self {
      :a => "a"
      :b => "b"
      :base => "base"
      :radicand => "radicand"
      :term(index) => "terms[{index}]"
    }
  }
}
