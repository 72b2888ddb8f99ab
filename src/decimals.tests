// Decimals as a client sees them.
import ./session_helpers { outcome, output_for }
import ./wire { f, list, request }

test "a decimal is exact, as a string or a JSON number" {
  expect output_for(request(1, "multiply", `["19.99","1.0825"]`))
    == `{"jsonrpc":"2.0","id":1,"result":"865567/40000"}` + "\n"
  expect outcome(f("add", ["0.1", "0.2"])) == "3/10"
  expect outcome(f("subtract", ["1.00000000000000000001", "1"])) == "1/100000000000000000000"
  expect outcome(f("add", ["1e3", "1"])) == "1001"
  expect outcome(f("multiply", ["1e400", "3E-400"])) == "3"
  expect outcome(f("multiply", [`"6.02e23"`, `"1.5E-3"`])) == "903000000000000000000"
  expect outcome(f("add", [`"1e+03"`, `"-0.50"`])) == "1999/2"
  expect outcome(f("add", [`"-0.0"`, `"007.10"`])) == "71/10"
}

test "a decimal may be a base, a radicand or a term" {
  expect outcome(f("root", [`"2.25"`, "2", "1"])) == `{"root":"1.5","exact":true}`
  expect outcome(f("power", [`"1.414"`, "2"])) == "499849/250000"
  expect outcome(f("power", [`"-0.5"`, "-3"])) == "-8"
  expect outcome(f("sum", [`["19.99", "-0.49", "1/2", 5]`])) == "25"

  savings = f("multiply", ["1000", f("power", [`"1.05"`, "10"])])
  expect outcome(f("root", [savings, "1", "2"])) == `{"root":"1628.89","exact":false}`
}

test "a decimal can make a call undefined" {
  expect outcome(f("divide", ["1", `"0.00"`])) == "1"
  expect outcome(f("root", [`"-0.25"`])) == "1"
  expect outcome(f("add", ["1", f("power", [`"0.0e5"`, "-1"])])) == "1 at b"
  expect outcome(f("root", [`"-0.0"`])) == `{"root":"0","exact":true}`
}

test "a malformed decimal is refused, with an error that mentions decimals" {
  operand = each(
    ".5",
    "5.",
    "1e",
    "e5",
    "1.2.3",
    "1e2.5",
    "+1.5",
    "1,5",
    "1.5/2",
    "1/2e3",
    "NaN",
    "-.5",
    "1.e5",
    "1e+",
    "1e+-5",
    "1e-+5",
    "1e5E5",
    "1E5e5",
    "1.-5",
    "--1.5",
    "1.5 ",
    "1e1_0",
    "0e",
    "0.0/0",
    "1.٣",
    "1e99999999999999999999x",
  )

  call = f("add", ["1", "\"{operand}\""])
  expect outcome(call) == "-32602"
  expect output_for(wire.outer(1, call)).contains("b must be a whole number, a decimal such as")
}

test "a count can't be a decimal, even a whole one" {
  expect outcome(f("power", ["4", each("0.5", "2.0")])) == "-32602"
  expect outcome(f("factorial", [`"5.0"`])) == "-32602"
  expect outcome(f("root", ["2", "2e0"])) == "-32602"
  expect outcome(f("root", ["2", "2", "1e1"])) == "-32602"
}

test "an exponent of any length is read, and a huge one is too large unless it's on a zero" {
  exponent = each("", "-") + each(
    "4000001",
    "2147483648",
    "1000000000000000",
    "1000000000000002",
    "9223372036854775807",
    "9223372036854775808",
    "9".repeat(400),
  )

  huge = "1.5e{exponent}"
  expect outcome(f("multiply", ["0", huge])) == "2"
  expect outcome(f("power", [huge, "0"])) == "2"
  expect outcome(f("root", [huge, "1000000000000000"])) == "2"
  expect outcome(f("root", [f("sum", [list([huge])])])) == "2 at radicand"
  expect outcome(f("add", ["1", "0.0e{exponent}"])) == "1"
  expect outcome(f("sum", ["[1, -0e{exponent}]"])) == "1"
  expect outcome(f("add", ["1", "1e{"0".repeat(400)}3"])) == "1001"
}

type Places = Int where 0 <= it <= 25
type Exponent = Int where -30 <= it <= 30

data Drawn { is_negative: Bool, digits: u64, places: Places, exponent: Exponent }

fn Drawn.sign(self) -> Str {
  if @is_negative { "-" } else { "" }
}

fn Drawn.as_decimal(self) -> Text {
  padded = "{@digits}".pad_start(@places + 1, '0')
  point = padded.size - @places
  places = if @places == 0 { "" } else { ".{padded[point..]}" }
  exponent = if @exponent == 0 { "" } else { "e{@exponent}" }
  "\"{@sign()}{padded[..point]}{places}{exponent}\""
}

fn Drawn.as_fraction(self) -> Text {
  if @digits == 0 { return "0" }
  zeros = @exponent - @places
  "\"{@sign()}{@digits}{"0".repeat(max(zeros, 0))}/1{"0".repeat(max(-zeros, 0))}\""
}

test "a decimal gets the answer or the refusal of the fraction that it spells out" (
  a: Drawn,
  b: Drawn,
) {
  set_time_limit(120s)
  inner: List<Text> = [
    f("add", ["A", "B"]),
    f("subtract", ["A", "B"]),
    f("multiply", ["A", "B"]),
    f("divide", ["A", "B"]),
    f("power", ["A", "-3"]),
    f("sum", ["[A, B, A]"]),
    f("product", ["[A, B]"]),
  ]

  for call in inner + (inner + ["A"]).map(radicand => f("root", [radicand, "2", "5"])) {
    for limit in [10, 40, 1000] {
      expect outcome(call.replace("A", a.as_decimal()).replace("B", b.as_decimal()), limit)
        == outcome(call.replace("A", a.as_fraction()).replace("B", b.as_fraction()), limit)
    }
  }
}
