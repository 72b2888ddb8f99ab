import ./call_helpers { answer_to, call }
import ./drawn_formulas { Drawn, plain_answer }
import ./estimates
import ./wire { f, list }

fn answer(method: Str, params: Str) -> Text { answer_to(call(method, params)).digits }

expect answer("subtract", "[3, 10]") == "-7"
expect answer("subtract", "[-3, -3]") == "0"
expect answer("multiply", "[-4294967296, 4294967296]") == "-18446744073709551616"
expect answer("multiply", "[-5, 0]") == "0"
expect answer("power", "[2, 100]") == "1267650600228229401496703205376"
expect answer("power", "[-3, 3]") == "-27"
expect answer("power", "[0, 0]") == "1"
expect answer("power", "[-1, 999999999999999]") == "-1"
expect answer("factorial", "[0]") == "1"
expect answer("factorial", "[25]") == "15511210043330985984000000"
expect answer("add", `["1/2", "1/3"]`) == "5/6"
expect answer("subtract", `["1/6", "4/6"]`) == "-1/2"
expect answer("multiply", `["-0/5", "007/010"]`) == "0"
expect answer("divide", `["-3/4", "-3/8"]`) == "2"
expect answer("divide", "[6, -4]") == "-3/2"
expect answer("power", `["-4/6", 2]`) == "4/9"
expect answer("power", `["-4/6", -3]`) == "-27/8"

expect answer("sum", "[{list(List.filled_by(10, i => "\"1/{i + 1}\""))}]") == "7381/2520"
expect answer("product", `{"terms": ["2/3", "-9/4", 24]}`) == "-36"
expect answer("sum", "[[]]") == "0"
expect answer("product", "[[]]") == "1"
expect answer("sum", `[["-6/4"]]`) == "-3/2"
expect answer("sum", "[[-9223372036854775807, -9223372036854775808]]") == "-18446744073709551615"
expect answer("product", `[["-0/3", "1/9223372036854775808"]]`) == "0"

test "a root is cut off toward zero, and says whether anything was lost" {
  (params, digits, is_exact) = each(
    ("[144]", "12", true),
    ("[143]", "11", false),
    ("[2, 2, 30]", "1.414213562373095048801688724209", false),
    ("[-27, 3, 2]", "-3.00", true),
    ("[-26, 3]", "-2", false),
    (`["9/4", 2, 1]`, "1.5", true),
    (`["9/2"]`, "2", false),
    (`["2/3", 1, 4]`, "0.6666", false),
    (`["-1/1000000", 3, 1]`, "0.0", false),
    (`["-0", 2]`, "0", true),
  )

  expect answer_to(call("root", params)) == Answer { digits, is_exact }
}

// The plain version, in machine integers.
fn lowest_terms(numerator: Int, denominator: Int) -> Text {
  divisor = numerator.gcd(denominator) * denominator.sign()
  whole = "{numerator / divisor}"
  if denominator == divisor { whole } else { "{whole}/{denominator / divisor}" }
}

type Small = Int where -999 <= it <= 999
type Positive = Int where 1 <= it <= 999

test "fractions follow the school rules" (a: Small, b: Positive, c: Small, d: Positive) {
  params = "[\"{a}/{b}\", \"{c}/{d}\"]"
  expect answer("add", params) == lowest_terms(a * d + c * b, b * d)
  expect answer("subtract", params) == lowest_terms(a * d - c * b, b * d)
  expect answer("multiply", params) == lowest_terms(a * c, b * d)
  if c != 0 {
    expect answer("divide", params) == lowest_terms(a * d, b * c)
  }

  n = d % 6
  expect answer("power", "[\"{a}/{b}\", {n}]") == lowest_terms(a.pow(n), b.pow(n))
  if a != 0 {
    expect answer("power", "[\"{a}/{b}\", {-n}]") == lowest_terms(b.pow(n), a.pow(n))
  }
}

test "a sum or a product is what its terms give one call at a time" (terms: [(Small, Positive)]) {
  written = terms.map(((a, b)) => "\"{a}/{b}\"")
  for (method, step, empty) in [("sum", "add", "0"), ("product", "multiply", "1")] {
    var so_far = Text(empty)
    for term in written { so_far = answer(step, "[\"{so_far}\", {term}]") }
    expect answer(method, "[{list(written)}]") == so_far
  }
}

// Returns none if it's undefined, whether that's found as it's read or as it's worked out.
fn answer_with_pauses(method: Str, params: [Text], budgets: [u16]) -> Answer? {
  var work =
    plan(call(method, list(params)) catch rpc.Error { kind: :undefined, .. } { return none })
  for budget in budgets { work.advance(F64(budget % 3000)) }
  if work.finish() is :answer(found) { found } else { none }
}

test "a formula gives what its calls would one at a time, wherever it's paused" (
  drawn: Drawn,
  budgets: [u16],
) {
  set_time_limit(120s)
  formula = drawn.pruned()
  operand = formula.one_at_a_time()
  for (method, rest) in [
    ("add", "0"),
    ("power", "-2"),
    ("power", "0"),
    ("root", "2,3"),
    ("root", "3"),
  ] {
    expected = if operand is some(value) { plain_answer(method, [value, rest]) } else { none }
    expect answer_with_pauses(method, [formula.written(), rest], budgets) == expected
  }
}

// The digits of the results that are waiting for their other sides.
fn Progress.digits_held(self) -> F64 {
  match self {
    :halves(_, first, second) => first.digits_held() + second.digits_held()
    :inside(below) => below.digits_held()
    :done(fraction) => cost.digits(fraction.numerator.magnitude)
    :unstarted | :computing(_) => 0.0
  }
}

test "a deep formula holds few results at once, whichever side it nests on" {
  set_time_limit(120s)
  large = f("power", ["10", "20000"])
  pattern = each(
    f("add", ["#", large]),
    f("subtract", [large, "#"]),
    f("sum", [list([large, large, "#", large, large])]),
  )

  var formula = "1"
  for _ in 0..30 { formula = pattern.replace("#", formula) }
  example = call("power", "[{formula}, 0]")
  charged = estimates.estimate(example, 1_000_000).held_bytes
  expect charged < 130_000.0

  var work = plan(example)
  work.advance(0.0)
  expect work.stage is :unfolding(_, _)
  while work.stage is :unfolding(evaluation, _) {
    expect evaluation.progress.digits_held() <= charged
    work.advance(0.0)
  }
}

test "the answer is the same wherever the work is paused" (budgets: [u16]) {
  examples = [
    ("factorial", "[900]"),
    ("root", `["2/3", 3, 1500]`),
    ("power", `["-14/6", 3001]`),
    ("divide", "[{"1234567".repeat(90)}, {"891".repeat(140)}]"),
    ("sum", "[{list(List.filled_by(200, i => "\"1/{i + 1}\""))}]"),
  ]

  for (method, params) in examples {
    var work = plan(call(method, params))
    for budget in budgets { work.advance(F64(budget)) }
    expect work.finish() == :answer(answer_to(call(method, params)))
  }
}
