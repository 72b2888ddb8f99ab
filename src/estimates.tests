import big { Nat }
import ./call_helpers { answer_to, call, random_digits }
import ./drawn_formulas { Drawn, plain_answer }
import ./wire { f, list }
import ./work

fn check(method: Str, params: Str, max_digits: MaxDigits) {
  _ = admit(call(method, params), max_digits)
}

fn estimated(call: Call) -> Estimate { estimate(call, 10_000_000) }

// Returns how many digits the longest number in the answer has.
fn actual_digits(call: Call) -> F64 {
  parts = answer_to(call).digits.replace("-", "").replace(".", "")
  F64(parts.split('/').map(part => part.size).max() else panic("an answer has a part"))
}

// Numbers on either side of a power of ten are where a logarithm is most likely to be rounded the
// wrong way.
data Written { first: u8, is_nines: Bool, length: u8 }

fn Written.text(self) -> Text {
  (if @is_nines { "{@first}9" } else { "{max(@first, 1)}" })
    + (if @is_nines { "9" } else { "0" }).repeat(@length % 40)
}

test "no answer has more digits than its estimate" (parts: [Written; 4], n: u8, places: u8) {
  a = "\"{parts[0].text()}/{parts[1].text()}\""
  b = "\"{parts[2].text()}/{parts[3].text()}\""
  whole = "\"{parts[0].text()}\""
  examples = [
    call("add", "[{a}, {b}]"),
    call("add", "[{whole}, {n}]"),
    call("subtract", "[{a}, {b}]"),
    call("multiply", "[{whole}, {b}]"),
    call("divide", "[{a}, {b}]"),
    call("power", "[{a}, {Int(n) % 40 - 20}]"),
    call("power", "[{whole}, {n % 40}]"),
    call("root", "[{a}, {n % 9 + 1}, {places % 30}]"),
    call("sum", "[[{a}, 0, {whole}, {b}, {n}]]"),
    call("product", "[[{a}, {whole}, {b}, {n}]]"),
  ]

  for example in examples {
    expect actual_digits(example) <= estimated(example).result_digits
  }
}

test "no formula's answer has more digits than its estimate" (drawn: Drawn) {
  set_time_limit(120s)
  formula = drawn.pruned()
  value = formula.one_at_a_time() else return
  inverse = f("divide", ["1", formula.written()])
  var examples: List<Call> = [
    call("sum", "[[{formula.written()}]]"),
    call("power", "[{formula.written()}, 7]"),
    call("root", "[{formula.written()}, 1]"),
    call("root", "[{formula.written()}, 3, 2]"),
  ]

  if plain_answer("divide", ["1", value]) is not none {
    examples.push(call("root", "[{inverse}, 1]"))
  }

  for example in examples {
    expect actual_digits(example) <= estimated(example).result_digits
  }
}

test "a formula's value is within the bounds on its magnitude" (drawn: Drawn) {
  set_time_limit(120s)
  formula = drawn.pruned()
  value = (formula.one_at_a_time() else return).replace("\"", "")
  :formula(read, _) = call("sum", "[[{formula.written()}]]") else panic("a sum is a formula")
  (top, bottom) = value.trim_prefix("-").cut('/')
  if top == "0" {
    expect magnitude(read) is not :between(_, _, _)
    return
  }

  size = logarithm(top) - logarithm(bottom else "1")
  rounded_by = 1e-14 * F64(value.size)
  expect size - rounded_by <= magnitude(read).high()
  if magnitude(read) is :between(is_negative, low, _) {
    expect is_negative == value.starts_with("-") and low <= size + rounded_by
  }
}

// The answers below are too long to work out in a test, so their sizes are known in other ways.
fn check_size(example: Call, digits: Int) {
  expect F64(digits) <= estimated(example).result_digits <= F64(digits + 1)
  if MaxDigits.of(digits - 1) is some(limit) {
    expect admit(example, limit) fails rpc.Error { kind: :too_large, .. }
  }
}

fn ten_to(exponent: Size) -> Nat { Nat.from_u64(10).pow(exponent) }

fn quotient_rounded_up(a: Nat, b: Nat) -> Nat {
  division = a.div_rem(b) else panic("b isn't zero")
  division.quotient.add(Nat.from_u64(if division.remainder.is_zero() { 0 } else { 1 }))
}

type Length = Int where 1 <= it <= 300
type Zeros = Int where 0 <= it <= 100_000
type SmallDegree = Int where 2 <= it <= 40

test "an estimate counts the last digit of an answer that only just reaches a power of ten" (
  seed: u64,
  length: Length,
  zeros: Zeros,
  degree: SmallDegree,
) {
  a = Nat.parse_decimal(random_digits(length, seed)) else panic("it has only digits")
  pad = "0".repeat(zeros)

  rest = ten_to(length).checked_sub(a) else panic("a is shorter")
  check_size(call("add", "[{a}{pad}, {rest}{pad}]"), length + zeros + 1)
  check_size(call("subtract", "[-{a}{pad}, {rest}{pad}]"), length + zeros + 1)

  b = quotient_rounded_up(ten_to(2 * length), a)
  check_size(call("multiply", "[{a}{pad}, {b}{pad}]"), 2 * (length + zeros) + 1)
  check_size(call("divide", "[\"1/{a}{pad}\", {b}]"), 2 * length + zeros + 1)

  // This is just over the root of a power of ten.
  reached = 3 * degree + length
  root = answer_to(call("root", "[{ten_to(reached)}, {degree}]")).digits
  base = (Nat.parse_decimal(root) else panic("it has only digits")).add(Nat.from_u64(1))
  check_size(call("power", "[{base}{pad}, {degree}]"), reached + zeros * degree + 1)
  check_size(call("power", "[{base}{pad}, {-degree}]"), reached + zeros * degree + 1)

  radicand = "\"{a}{"0".repeat(length * degree)}/{a}\""
  check_size(call("root", "[{radicand}, {degree}, {zeros}]"), length + 1 + zeros)
}

test "rounding a short operand's logarithm doesn't lose a digit" {
  for n in 1..=21 {
    check_size(call("multiply", "[{Int(2).pow(n)}, {Int(5).pow(n)}]"), n + 1)
  }

  for a in 1..1000 { check_size(call("add", "[{a}, {1000 - a}]"), 4) }
}

test "a sum or a product gains no spare digit with each term" {
  (method, term, digits) =
    each(("sum", "1", 4), ("sum", "0", 1), ("product", "1", 1), ("product", "2", 302))

  expect estimated(call(method, "[{list(List.filled(1000, term))}]")).result_digits == F64(digits)
}

// A number that's been rounded up to 40 digits, with `zeros` after them.
data Rounded { leading: Nat, zeros: Size = 0 }

fn Rounded.times(self, other: Rounded) -> Rounded {
  product = @leading.mul(other.leading)
  dropped = max(product.decimal().size - 40, 0)
  Rounded {
    leading: quotient_rounded_up(product, ten_to(dropped)),
    zeros: @zeros + other.zeros + dropped,
  }
}

fn digits_of_power(base: Str, exponent: Size) -> Int {
  var square = Rounded { leading: Nat.parse_decimal(base) else panic("it has only digits") }
  var product = Rounded { leading: Nat.from_u64(1) }, left = exponent
  while left > 0 {
    if left % 2 == 1 { product = product.times(square) }
    square = square.times(square)
    left /= 2
  }

  product.leading.decimal().size + product.zeros
}

test "a power's estimate is right at every size limit" (
  base: Written,
  seed: u64,
  limit: MaxDigits,
) {
  for digits in [base.text(), random_digits(Int(base.length) + 1, seed)] {
    for exponent in [limit / digits.size, limit, 3 * limit] {
      check_size(call("power", "[\"{digits}\", {exponent}]"), digits_of_power(digits, exponent))
    }
  }
}

// Each of these begins with a 1 and then at least five zeros.
test "a power that's barely over a power of ten gets its last digit too" {
  (base, exponent, digits) = each(
    (2, 6_432_163, 1_936_275),
    (3, 2_319_052, 1_106_470),
    (11, 4_817_083, 5_016_476),
    (12_345, 765_069, 3_130_274),
  )

  expect digits_of_power("{base}", exponent) == digits
  check_size(call("power", "[{base}, {exponent}]"), digits)
}

test "a factorial's estimate is right up to the highest size limit" {
  set_time_limit(120s)
  var n = 1, leading = 1.0, digits = 1  // n! has `digits` digits, and they begin as `leading` does.
  while digits <= 10_000_000 {
    n += 1
    leading *= F64(n)
    while leading >= 10.0 {
      leading /= 10.0
      digits += 1
    }

    expect 0.0 <= digit_count(factorial_logarithm(n)) - F64(digits) <= 1.0
  }

  check_size(:factorial(n), digits)
}

test "a factorial's estimate is its number of digits" {
  for n in 0..400 {
    example = call("factorial", "[{n}]")
    expect estimated(example).result_digits == actual_digits(example)
  }
}

test "an answer of exactly the limit is allowed, and one more digit isn't" {
  (method, largest, too_large) = each(
    ("power", "[10, 999999]", "[10, 1000000]"),
    ("power", "[2, -3321928]", "[2, -3321929]"),
    ("factorial", "[205022]", "[205023]"),
    ("root", "[2, 2, 999999]", "[2, 2, 1000000]"),
  )

  check(method, largest, 1_000_000)
  expect check(method, too_large, 1_000_000) fails rpc.Error { kind: :too_large, .. }
}

test "the largest counts are refused, unless the answer is small anyway" {
  most = 1_000_000_000_000_000
  (method, params) = each(
    ("factorial", "[{most}]"),
    ("power", "[2, {most}]"),
    ("root", "[2, {most}, {most}]"),
    ("root", "[2, {most}, 1]"),
  )

  expect check(method, params, 1_000_000) fails rpc.Error { kind: :too_large, .. }
  check("power", "[-1, {most}]", 1)
  check("power", "[0, {most}]", 1)
  check("root", "[2, {most}]", 1)
}

fn spent_on(example: Call) -> Cost {
  var job = work.plan(example)
  job.advance(F64.infinity())
  job.spent
}

test "the estimated cost is within a factor of two of what the steps add up to" {
  long = "{"1234567".repeat(1500)}, {"891".repeat(3000)}1"
  example = each(
    call("add", "[{long}]"),
    call("multiply", "[{long}]"),
    call("power", `["7/3", 20000]`),
    call("factorial", "[5000]"),
    call("sum", "[{list(List.filled(2000, "1"))}]"),
    call("sum", "[{list(List.filled_by(2000, i => "\"1/{i + 1}\""))}]"),
    call("product", "[{list(List.filled(2000, "123456789"))}]"),
    call("root", "[2, 2, 10000]"),
    call("root", "[2, 1000, 20]"),
    call("root", "[\"{random_digits(4096, 1)}/{random_digits(16_384, 2)}\"]"),
  )

  expect 0.5 < spent_on(example) / estimated(example).cost < 2.0
}

test "a formula's estimated cost is within a factor of two, whatever its many terms are" {
  set_time_limit(120s)
  term = each(
    "123456789012345678901234567890",
    f("add", ["1", "2"]),
    f("divide", [f("sum", ["[1]"]), f("product", ["[]"])]),
    f("factorial", ["0"]),
    f("factorial", ["30"]),
    f("factorial", ["1000"]),
    f("power", ["-1", "562949953421311"]),
    f("power", ["3", "31"]),
    f("power", ["7", "20000"]),
  )

  example = call("sum", "[{list(List.filled(300, term))}]")
  expect 0.5 < spent_on(example) / estimated(example).cost < 2.0
}

test "no formula costs over twice its estimate" (drawn: Drawn) {
  set_time_limit(120s)
  formula = drawn.pruned()
  if formula.one_at_a_time() is none { return }
  for example in [
    call("sum", "[[{formula.written()}]]"),
    call("root", "[{formula.written()}, 3]"),
  ] {
    expect spent_on(example) < 2.0 * estimated(example).cost + 50e3
  }
}

test "the estimated cost of reducing a fraction is within a factor of two as well" {
  size = each(500, 4000, 25_000)
  (a, b) = (random_digits(size, 1), random_digits(size, 2))
  example = each(
    call("divide", "[{a}, {b}]"),
    call("add", "[\"1/{a}\", \"1/{b}\"]"),
    call("multiply", "[\"{a}/7\", \"3/{b}\"]"),
    call("power", "[\"{a}/{b}\", -2]"),
  )

  expect 0.5 < spent_on(example) / estimated(example).cost < 2.0
}

test "the estimate counts what a long division adds, to within a third" {
  (method, count, divisor_size) = each(("power", 0, 300), ("root", 1, 20_000))
  quotient = call(method, "[{random_digits(20_000, 1)}, {count}]")
  fraction = "\"{random_digits(40_000, 1)}/{random_digits(divisor_size, 2)}\""
  divided = call(method, "[{fraction}, {count}]")

  added = spent_on(divided) - spent_on(quotient)
  expect 0.67 < (estimated(divided).cost - estimated(quotient).cost) / added < 1.33
}

type OperandSize = Int where 0 <= it <= 7

// A call that's estimated too low may be taken for a quick one, and hold up every connection.
test "no call costs over twice its estimate, however lopsided its operands are" (
  sizes: [OperandSize; 3],
  small: SmallDegree,
) {
  set_time_limit(120s)
  (a, b, c) = (
    random_digits(Int(4).pow(sizes[0]), 1),
    random_digits(Int(4).pow(sizes[1]), 2),
    random_digits(Int(4).pow(sizes[2]), 3),
  )
  examples = [
    call("add", "[\"{a}/{b}\", {c}]"),
    call("divide", "[\"{a}/{b}\", {c}]"),
    call("power", "[\"{a}/{b}\", 0]"),
    call("power", "[{a}, 0]"),
    call("root", "[\"{a}/{b}\", {small}]"),
    call("root", "[\"1/{a}\", {small}, {c.size / small}]"),
  ]

  for example in examples {
    // Even a tiny call takes some steps.
    expect spent_on(example) < 2.0 * estimated(example).cost + 50e3
  }
}

test "a huge power of minus one costs about its estimate" {
  example = call("power", "[-1, 562949953421311]")
  expect spent_on(example) < 2.0 * estimated(example).cost
}

type CountBits = Int where 1 <= it <= 49
type Unit = Int where -1 <= it <= 1

test "a count that doesn't add to the estimate doesn't add to the work" (
  unit: Unit,
  bits: CountBits,
) {
  count = (1 << bits) - 1
  for method in ["power", "root"] {
    example = call(method, "[{unit}, {count}]")
    expect spent_on(example) < 2.0 * estimated(example).cost
  }
}

test "an operand may be four times the size limit, and no more" {
  (method, params) = each(("power", "[#, 0]"), ("power", `["1/#", 0]`), ("root", `["1/#"]`))
  check(method, params.replace("#", "7".repeat(400)), 100)
  expect check(method, params.replace("#", "7".repeat(401)), 100) fails rpc.Error {
    kind: :too_large,
    ..,
  }
}

test "a decimal's zeros count toward the size limit, to the digit" {
  (method, largest, too_large) = each(
    ("multiply", "[1e999999, 1]", "[1e1000000, 1]"),
    ("multiply", "[0.1e-999998, 1]", "[0.1e-999999, 1]"),
    ("divide", "[1, 3e999999]", "[1, 3e1000000]"),
    ("sum", "[[9.9e999999]]", "[[9.9e999999, 1e999998]]"),
    ("power", "[1e-3999999, 0]", "[1e-4000000, 0]"),
    ("root", "[1e1999999]", "[1e2000000]"),
    ("root", "[99.9999, 2, 999999]", "[100.0000, 2, 999999]"),
  )

  check(method, largest, 1_000_000)
  expect check(method, too_large, 1_000_000) fails rpc.Error { kind: :too_large, .. }
}

test "a decimal's power of ten is in the estimated cost" {
  set_time_limit(120s)
  term = each("19.99", "6.02e23", "7e20000", "1234567890123456789012.5e20000")
  for example in [
    call("power", "[{f("sum", [list(List.filled(300, term))])}, 0]"),
    call("power", "[{each("7e200000", "7e-200000")}, 0]"),
  ] {
    expect 0.5 < spent_on(example) / estimated(example).cost < 2.0
  }
}
