import ./examples { call, random_digits }
import ./work

fn check(method: Str, params: Str, max_digits: MaxDigits) {
  _ = admit(call(method, params), max_digits)
}

// Returns how many digits the longest number in the answer has.
fn actual_digits(call: Call) -> F64 {
  parts = work.plan(call).finish().digits.replace("-", "").replace(".", "")
  F64(parts.split('/').map(part => part.size).max() else panic("an answer has a part"))
}

// Numbers on either side of a power of ten are where a logarithm is most likely to be rounded the
// wrong way.
data Written { first: u8, is_nines: Bool, length: u8 }

fn Written.text(self) -> Text {
  (if @is_nines { "{@first}9" } else { "{max(@first, 1)}" })
    + (if @is_nines { "9" } else { "0" }).repeat(@length % 40)
}

test "no answer has more digits than its estimate" (parts: [Written; 4], n: u8, places: u8) {
  a = "\"{parts[0].text()}/{parts[1].text()}\""
  b = "\"{parts[2].text()}/{parts[3].text()}\""
  whole = "\"{parts[0].text()}\""
  examples = [
    call("add", "[{a}, {b}]"),
    call("add", "[{whole}, {n}]"),
    call("subtract", "[{a}, {b}]"),
    call("multiply", "[{whole}, {b}]"),
    call("divide", "[{a}, {b}]"),
    call("power", "[{a}, {Int(n) % 40 - 20}]"),
    call("power", "[{whole}, {n % 40}]"),
    call("root", "[{a}, {n % 9 + 1}, {places % 30}]"),
  ]

  for example in examples {
    expect actual_digits(example) <= estimate(example).result_digits
  }
}

test "a factorial's estimate is its number of digits" {
  for n in 0..400 {
    example = call("factorial", "[{n}]")
    expect estimate(example).result_digits == actual_digits(example)
  }
}

test "an answer of exactly the limit is allowed, and one more digit isn't" {
  (method, largest, too_large) = each(
    ("power", "[10, 999999]", "[10, 1000000]"),
    ("power", "[2, -3321928]", "[2, -3321929]"),
    ("factorial", "[205022]", "[205023]"),
    ("root", "[2, 2, 999999]", "[2, 2, 1000000]"),
  )

  check(method, largest, 1_000_000)
  expect check(method, too_large, 1_000_000) fails rpc.Error { kind: :too_large, .. }
}

test "the largest counts are refused, unless the answer is small anyway" {
  most = 1_000_000_000_000_000
  (method, params) = each(
    ("factorial", "[{most}]"),
    ("power", "[2, {most}]"),
    ("root", "[2, {most}, {most}]"),
    ("root", "[2, {most}, 1]"),
  )

  expect check(method, params, 1_000_000) fails rpc.Error { kind: :too_large, .. }
  check("power", "[-1, {most}]", 1)
  check("power", "[0, {most}]", 1)
  check("root", "[2, {most}]", 1)
}

test "the estimated cost is within a factor of two of what the steps add up to" {
  long = "{"1234567".repeat(1500)}, {"891".repeat(3000)}1"
  example = each(
    call("add", "[{long}]"),
    call("multiply", "[{long}]"),
    call("power", `["7/3", 20000]`),
    call("factorial", "[5000]"),
    call("root", "[2, 2, 10000]"),
    call("root", "[2, 1000, 20]"),
  )

  var job = work.plan(example)
  job.advance(F64.infinity())
  expect 0.5 < job.spent / estimate(example).cost < 2.0
}

test "the estimated cost of reducing a fraction is within a factor of two as well" {
  size = each(500, 4000, 25_000)
  (a, b) = (random_digits(size, 1), random_digits(size, 2))
  example = each(
    call("divide", "[{a}, {b}]"),
    call("add", "[\"1/{a}\", \"1/{b}\"]"),
    call("multiply", "[\"{a}/7\", \"3/{b}\"]"),
    call("power", "[\"{a}/{b}\", -2]"),
  )

  var job = work.plan(example)
  job.advance(F64.infinity())
  expect 0.5 < job.spent / estimate(example).cost < 2.0
}
