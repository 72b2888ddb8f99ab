// Converts numbers to decimal in steps. For a huge factorial or power that's most of the work, so
// it has to be possible to pause it too.
import big { Nat }
import ./cost { Cost }

// A number of up to this many bits is printed in one step.
const short_bits = 4096

pub type Piece =
  | text(Text)
  | number(Nat, width: Int)         // It's padded with zeros to at least `width` digits.
  | fixed_point(Nat, places: Size)  // A point goes before its last `places` digits.

// `pending` is a stack, so its last piece is printed first.
pub type Printer { output: Text, pending: List<Piece> }

pub fn Printer.new(pieces: [Piece]) -> Printer {
  Printer { output: "", pending: pieces.reversed() }
}

// Returns none until everything is printed.
pub fn Printer.text(self) -> Str? {
  if @pending.is_empty() { @output } else { none }
}

// Prints the next piece or splits it in two, and returns what that cost.
pub fn Printer.step(edit self) -> Cost {
  piece = @pending.pop() else return 0.0
  match piece {
    :text(text) => {
      @output.add(text)
      cost.overhead
    }
    :number(value, width) if value.bit_length() <= short_bits => {
      @output.add(value.decimal().pad_start(width, '0'))
      cost.print(cost.digits(value))
    }
    :number(value, width) => {
      places = value.bit_length() * 3 / 20  // This is just under half of its digits.
      (high, low) = split(value, places)
      @pending.push(:number(low, places))
      @pending.push(:number(high, width - places))
      cost.split(F64(places), cost.digits(high))
    }
    :fixed_point(value, places) => {
      (high, low) = split(value, places)
      @pending.push(:number(low, places))
      @pending.push(:text("."))
      @pending.push(:number(high, 1))
      cost.split(F64(places), cost.digits(high))
    }
  }
}

// Returns what comes before the last `places` digits, and those digits.
fn split(value: Nat, places: Size) -> (Nat, Nat) {
  division = value.div_rem(Nat.from_u64(10).pow(places)) else panic("a power of 10 isn't zero")
  (division.quotient, division.remainder)
}
