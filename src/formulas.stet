// A formula as it's been read from a request.
//
// Nothing in it is Frozen. A connection can only freeze a value if there's room to copy all else
// that it holds, and while a line is being read that includes its JSON, at 13 times the line's
// size.
import ./calls { Count, Operand }

pub type Operator = add | multiply

// A line may hold millions of these, so each case is kept to 16 bytes.
pub type Formula =
  | written(Box<Operand>)
  | small(numerator: Int, denominator: u32)
  | small_decimal(digits: Int, shift: i32)
  | inner(Box<InnerCall>)
  | terms(Operator, Box<List<Formula>>)
  | negated(Formula)
  | inverted(Formula)
  | power(Box<Power>)
  | factorial(Count)

// An operand that's a call. Its position is kept for the path of an error.
pub data InnerCall { position: Position, operand_count: Int, formula: Formula }

pub data Power { base: Formula, exponent: Count }

// How many operands this operand counts as, with those inside it.
//
// The heavier side of an operation is worked out first. Each result that then waits for its other
// side at least halves the weight that's left, so at most 17 wait at once, however deep it goes.
pub fn Formula.weight(self) -> Int {
  match self {
    :inner(call) => 1 + call.operand_count
    :negated(a) | :inverted(a) => a.weight()
    else => 1
  }
}

// Where an operand is among its call's params.
pub type Position = a | b | base | radicand | term(Size)

pub Position is Shown {
  fn text(self) -> Text {
    match self {
      :a => "a"
      :b => "b"
      :base => "base"
      :radicand => "radicand"
      :term(index) => "terms[{index}]"
    }
  }
}
