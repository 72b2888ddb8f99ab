fn print(pieces: [Piece]) -> Text {
  var printer = Printer.new(pieces)
  loop {
    if printer.text() is some(text) { return text }
    expect printer.step() > 0.0
  }
}

expect print([:text("-"), :number(Nat.from_u64(42), 5), :number(Nat.zero(), 1)]) == "-000420"
expect print([:fixed_point(Nat.from_u64(42), 4)]) == "0.0042"

// Long runs of zeros and nines put a split where a piece is empty, or full to the top.
test "a number prints as it was written" (runs: [(u8, u8)]) {
  var written = "1"
  for (digit, length) in runs.first_items(20) {
    written.add(["0", "9", "{digit}"][digit % 3].repeat(8 * Int(length)))
  }

  value = Nat.parse_decimal(written, written.size) else panic("not a number")
  expect print([:number(value, 1)]) == written
}

test "padding survives the splits" {
  zeros = each(0, 1, 5000)
  expect print([:number(Nat.from_u64(10).pow(9000), 9001 + zeros)])
    == "{"0".repeat(zeros)}1{"0".repeat(9000)}"
}
