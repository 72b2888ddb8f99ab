// A formula as it's been read from a request. It never changes, so each slice of the work shares
// it.
import ./calls { Count, Operand }

pub type Operator = add | multiply

pub type Formula =
  | written(Box<Operand>)
  | small(numerator: Int, denominator: Int)  // A short term, which takes a sixth of the memory.
  | inner(Frozen<InnerCall>)
  | pair(Operator, Formula, Formula)
  | terms(Operator, Frozen<List<Formula>>)
  | negated(Formula)
  | inverted(Formula)
  | power(base: Formula, exponent: Count)
  | factorial(Count)

// An operand that's a call. Its position is kept for the path of an error.
pub data InnerCall { position: Position, formula: Formula }

// Where an operand is among its call's params.
pub type Position = a | b | base | radicand | term(Size)

pub Position is Shown {
  fn text(self) -> Text {
    match self {
      :a => "a"
      :b => "b"
      :base => "base"
      :radicand => "radicand"
      :term(index) => "terms[{index}]"
    }
  }
}
