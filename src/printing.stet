// Converts numbers to decimal in steps. For a huge factorial or power that's most of the work, so
// it has to be possible to pause it too.
import big { Nat, power }
import ./cost { Cost }

// A number of up to this many bits is printed in one step.
const short_bits = 4096

pub type Piece =
  | text(Text)
  | number(Nat, width: Int)         // It's padded with zeros to at least `width` digits.
  | fixed_point(Nat, places: Size)  // A point goes before its last `places` digits.

// The decimal digits of `n`, after enough zeros to make at least `width` of them.
pub spec fn padded(n: Int, width: Int) -> [u8] {
  decreases max(n, 0) + max(width, 0)

  if n <= 0 and width <= 0 {
    []
  } else {
    padded(max(n, 0) / 10, width - 1) + [u8(48 + max(n, 0) % 10)]
  }
}

pub spec fn with_point(n: Int, places: Int) -> [u8] {
  padded(n / power(10, places), 1) + "." + padded(n % power(10, places), places)
}

pub spec fn Piece.printed(self) -> [u8] {
  match self {
    :text(text) => text.bytes
    :number(value, width) => padded(value.value(), width)
    :fixed_point(value, places) => with_point(value.value(), places)
  }
}

pub spec fn all_printed(pieces: [Piece]) -> [u8] {
  if pieces.size == 0 { [] } else { pieces[0].printed() + all_printed(pieces[1..]) }
}

spec fn stack_printed(stack: [Piece]) -> [u8] {
  top = stack.last() else return []
  top.printed() + stack_printed(stack[..stack.size - 1])
}

// `pending` is a stack, so its last piece is printed first.
pub type Printer { output: Text, pending: List<Piece> }

// The text that it will end with.
pub spec fn Printer.goal(self) -> [u8] { @output.bytes + stack_printed(@pending) }

pub fn Printer.new(pieces: [Piece]) -> Printer {
  claim result.goal() == all_printed(pieces)

  var pending = List<Piece>()
  for piece in reverse pieces { pending.push(piece) }

  Printer { output: "", pending }
}

// Returns none until everything is printed.
pub fn Printer.text(self) -> Str? {
  claim if result is some(text) { text.bytes == @goal() }

  if @pending.is_empty() { @output } else { none }
}

// Prints the next piece or splits it in two, and returns what that cost.
pub fn Printer.step(edit self) -> Cost {
  claim @goal() == (old self).goal()

  piece = @pending.pop() else return 0.0
  match piece {
    :text(text) => {
      @output.add(text)
      cost.overhead
    }
    :number(value, width) if value.bit_length() <= short_bits => {
      @output.add(print_at_once(value, width))
      cost.print(cost.digits(value))
    }
    :number(value, width) => {
      places = value.bit_length() * 3 / 20  // This is just under half of its digits.
      (high, low) = split(value, places)
      proof ten_is_below_sixteen(places)
      proof big.power_of_two_is_monotonic(4 * places, value.bit_length() - 1)
      proof split_keeps_digits(value.value(), width, places)
      @pending.push(:number(low, places))
      @pending.push(:number(high, width - places))
      cost.split(F64(places), cost.digits(high))
    }
    :fixed_point(value, places) => {
      (high, low) = split(value, places)
      @pending.push(:number(low, places))
      @pending.push(:text("."))
      @pending.push(:number(high, 1))
      cost.split(F64(places), cost.digits(high))
    }
  }
}

fn print_at_once(value: Nat, width: Int) -> Text {
  claim result.bytes == padded(value.value(), width)

  digits = if value.is_zero() { "" } else { value.decimal() }
  proof padded_is_decimal(value.value(), width)
  "0".repeat(width - digits.size) + digits
}

// Returns what comes before the last `places` digits, and those digits.
fn split(value: Nat, places: Size) -> (Nat, Nat) {
  claim result.0.value() == value.value() / power(10, places)
  claim result.1.value() == value.value() % power(10, places)

  division = value.div_rem(Nat.from_u64(10).pow(places)) else panic("a power of 10 isn't zero")
  (division.quotient, division.remainder)
}

// Lemmas

// This ties `padded` to the standard library's meaning of a decimal numeral.
pub proof fn padded_is_decimal(n: Int, width: Int) {
  decreases n + max(width, 0)
  require n >= 0
  claim if n == 0 { padded(n, width) == "0".repeat(width).bytes }
  claim if n > 0 {
    padded(n, width) == "0".repeat(width - decimal(n).size).bytes + decimal(n)
  }

  if n > 0 or width > 0 { padded_is_decimal(n / 10, width - 1) }
}

proof fn split_keeps_digits(n: Int, width: Int, places: Int) {
  decreases places
  require n >= 0, places >= 0, n >= power(10, places)
  claim padded(n, width)
    == padded(n / power(10, places), width - places) + padded(n % power(10, places), places)

  if places > 0 { split_keeps_digits(n / 10, width - 1, places - 1) }
}

// A number that has more than 4 bits for each place has digits to the left of them.
proof fn ten_is_below_sixteen(places: Int) {
  require places >= 0
  claim power(10, places) <= power(2, 4 * places)

  if places > 0 { ten_is_below_sixteen(places - 1) }
}

pub proof fn plain_number(n: Int) {
  require n >= 0
  claim padded(n, 1) == decimal(n)

  padded_is_decimal(n, 1)
}
