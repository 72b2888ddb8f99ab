// A formula as it's been read from a request. It never changes, so each slice of the work shares
// it.
import ./calls { Operand }

pub type Operator = add | multiply

pub type Formula = written(Box<Operand>) | terms(Operator, Frozen<List<Formula>>)

// Where an operand is among its call's params.
pub type Position = a | b | base | radicand | term(Size)

pub Position is Shown {
  fn text(self) -> Text {
    match self {
      :a => "a"
      :b => "b"
      :base => "base"
      :radicand => "radicand"
      :term(index) => "terms[{index}]"
    }
  }
}
