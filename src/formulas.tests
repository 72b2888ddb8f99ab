// Formulas as a client sees them.
import ./session_helpers { outcome, output, output_for, receive, run_turns, said, session_with }
import ./wire { all_summaries, batch, f, list, outer, request, summaries }

fn factorial(n: Int) -> Text { f("factorial", ["{n}"]) }
fn power(base: Str, exponent: Int) -> Text { f("power", [base, "{exponent}"]) }
fn sum(terms: [Text]) -> Text { f("sum", [list(terms)]) }
fn product(terms: [Text]) -> Text { f("product", [list(terms)]) }
fn ones(count: Size) -> Text { sum(List.filled(count, "1")) }

// Wraps `innermost` in this many calls, each of which is `pattern` with the last in place of `#`.
fn nested(count: Size, pattern: Str, innermost: Str = "1") -> Text {
  var call = Text(innermost)
  for _ in 0..count { call = pattern.replace("#", call) }
  call
}

test "an operand may be a call, with its params by position or by name" {
  expect outcome(f("add", [factorial(3), "1"])) == "7"
  expect outcome(f("subtract", [`"1/2"`, f("subtract", ["1", factorial(3)])])) == "11/2"
  terms = list([`"2/3"`, `"-9/4"`, `{"params":{"n":4},"method":"factorial"}`])
  expect outcome(`{"method":"product","params":{"terms":` + terms + "}}") == "-36"
  expect outcome(f("multiply", [product([]), f("add", [sum([]), "5"])])) == "5"
}

test "quotients and powers may be inner calls, and may have them" {
  by_name = `{"method":"multiply","params":{"a":` + factorial(5) + `,"b":` + factorial(47) + "}}"
  expect outcome(f("divide", [factorial(52), by_name])) == "2598960"
  expect outcome(f("add", [f("divide", ["1", f("subtract", ["1", "3"])]), "2"])) == "3/2"
  expect outcome(power(f("divide", ["-4", "6"]), -3)) == "-27/8"
  expect outcome(sum([power(f("divide", ["-4", "6"]), -3), power(sum([]), 0)])) == "-19/8"
  expect outcome(sum([power(sum(["-1"]), 999_999_999_999_999)])) == "-1"
}

test "an undefined part is found even where it's needless, with its path" {
  zero = each("0", f("subtract", [factorial(3), "6"]), sum([]), product(["0", factorial(5000)]))
  undefined = each(f("divide", ["1", zero]), f("divide", ["0", zero]), power(zero, -2))

  expect outcome(undefined) == "1"
  expect outcome(f("multiply", ["0", sum(["1", "2", undefined])])) == "1 at b.terms[2]"
  expect outcome(power(undefined, 0)) == "1 at base"
  expect outcome(f("divide", ["0", power(undefined, 0)])) == "1 at b.base"
  expect outcome(f("subtract", [undefined, "1"])) == "1 at a"
}

test "a root gives a formula's decimal places" {
  payment = f("divide", [`"250000/240"`, f("subtract", ["1", power(`"241/240"`, -360)])])
  expect outcome(f("root", [payment, "1", "2"])) == `{"root":"1342.05","exact":false}`
  expect outcome(f("root", [f("add", [power("3", 2), power("4", 2)])]))
    == `{"root":"5","exact":true}`
  expect outcome(f("root", [f("divide", ["16", sum(["-2"])]), "3"])) == `{"root":"-2","exact":true}`
  expect outcome(f("root", [f("subtract", ["1", "1"])])) == `{"root":"0","exact":true}`
  expect outcome(f("root", [f("divide", ["1", sum([])]), "1"])) == "1 at radicand"
}

test "a formula that's undefined doesn't spoil its batch" {
  quotient = f("divide", ["1", f("subtract", [factorial(3), "6"])])
  output_text = output_for(batch([
    outer(1, f("multiply", ["0", sum(["1", "2", quotient])])),
    outer(2, f("root", [f("subtract", ["1", "2"])])),
    outer(3, f("add", [factorial(3), "1"])),
  ]))

  expect summaries(output_text) == [`[1 error 1, 2 error 1, 3 = "7"]`]
  expect output_text.contains(`"data":"b.terms[2]: division by zero"`)
}

test "an inner call that breaks a rule is refused, with its path" {
  bad = each(
    f("root", ["4"]),
    f("cancel", ["1"]),
    f("cube", ["2"]),
    factorial(-1),
    f("factorial", [factorial(1)]),
    f("add", ["1"]),
    f("add", ["1", "2", "3"]),
    f("add", ["1", `"1,5"`]),
    f("sum", ["1", "2"]),
    f("sum", [sum([])]),
    sum(["null"]),
    `{"method":"add","params":[1,2],"id":1}`,
    `{"jsonrpc":"2.0","method":"add","params":[1,2]}`,
    `{"method":"add","params":"1,2"}`,
    `{"method":7,"params":[1,2]}`,
    `{"method":"sum"}`,
    "\{}",
  )

  expect outcome(f("add", [bad, "1"])) == "-32602 at a"
  expect outcome(f("subtract", ["1", sum(["1", "2", bad])])) == "-32602 at b.terms[2]"
}

test "a fault of the outer call has no path" {
  expect outcome(f("power", ["2", f("add", ["1", "1"])])) == "-32602"
  expect outcome(f("add", [factorial(3), `"1,5"`])) == "-32602"
  expect outcome(sum([factorial(3), `"1,5"`])) == "-32602"
  expect outcome(f("cube", [factorial(3)])) == "-32601"
}

test "a name that's repeated in an inner call makes the request invalid" {
  expect outcome(f("add", ["1", `{"method":"sum","method":"sum","params":[[]]}`])) == "-32600"
}

test "calls may nest 100 deep, alone or in a batch" {
  (pattern, step) = each((f("add", ["#", "1"]), "a"), (sum(["1", "#"]), "terms[1]"))
  path = List<Text>.filled(100, step).join(".")
  expect outcome(nested(100, pattern)) == "101"
  expect outcome(nested(101, pattern)) == "-32602 at {path}"
  expect outcome(nested(1000, pattern)) == "-32602 at {path}"

  line = batch([outer(1, nested(100, pattern)), outer(2, nested(101, pattern))])
  expect summaries(output_for(line)) == [`[1 = "101", 2 error -32602]`]
  expect output_for(line).contains("{path}: calls may nest at most 100 deep")
}

test "a formula may have 100,000 operands, and an inner call is one besides its own" {
  set_time_limit(120s)
  expect outcome(f("add", [ones(49_999), ones(49_999)])) == "99998"
  expect outcome(f("add", [ones(49_999), ones(50_000)])) == "-32602 at b"
  expect outcome(f("add", [ones(99_998), factorial(3)])) == "100004"
  expect outcome(f("add", [ones(99_999), factorial(3)])) == "-32602"
}

test "the result is held to the size limit, and each inner result to four times that" {
  expect outcome(ones(1000), 10) == "1000"
  expect outcome(f("multiply", [factorial(13), "1"]), 10) == "6227020800"
  expect outcome(f("multiply", [factorial(13), "2"]), 10) == "2"

  expect outcome(f("multiply", [power("10", 5), power("10", 4)]), 10) == "1000000000"
  expect outcome(f("multiply", [power("10", 5), power("10", 5)]), 10) == "2"
  expect outcome(power(factorial(40), 0), 10) == "2 at base"
  expect outcome(sum([power("7".repeat(40), 0)]), 10) == "1"
  expect outcome(sum([power("7".repeat(41), 0)]), 10) == "2 at terms[0]"

  // These have 39 and 41 digits.
  expect outcome(sum([f("multiply", ["0", factorial(34)]), "7"]), 10) == "7"
  expect outcome(sum([f("multiply", ["0", factorial(35)]), "7"]), 10) == "2 at terms[0].b"
}

test "a root is sized by its radicand's value, however long that fraction is" {
  expect outcome(f("root", [power("7", 20)]), 10) == `{"root":"282475249","exact":true}`
  expect outcome(f("root", [power("7", 24)]), 10) == "2"

  // The parts of this fraction have over 850 digits.
  payment = f("divide", [`"250000/240"`, f("subtract", ["1", power(`"241/240"`, -360)])])
  expect outcome(f("root", [payment, "1", "296"]), 300).starts_with(`{"root":"1342.05`)
  expect outcome(f("root", [payment, "1", "297"]), 300) == "2"
}

test "a divisor that nearly cancels can't take a root over the limit" {
  tiny = f("subtract", [f("add", ["1", power("10", -30)]), "1"])
  quotient = f("root", [f("divide", ["1", tiny]), "1"])
  expect outcome(quotient, 30) == "2"
  expect outcome(quotient, 31) == "\{\"root\":\"1{"0".repeat(30)}\",\"exact\":true}"
}

test "a power of a small factorial gains no spare digit" {
  expect outcome(power(factorial(2), 33_219), 10_000).size == 10_000
  expect outcome(power(factorial(2), 33_220), 10_000) == "2"
}

test "a tower of the largest powers is refused, unless it stays small" {
  tower = power("#", 1_000_000_000_000_000)
  expect outcome(power(nested(99, tower, "2"), 0))
    == "2 at {List<Text>.filled(99, "base").join(".")}"
  expect outcome(nested(100, tower, "-1")) == "1"
  expect outcome(nested(99, tower, f("add", ["0", "1"]))) == "1"
}

test "the estimate gains no spare digit with each level" {
  pattern = each(f("multiply", ["#", "1"]), f("add", ["0", "#"]), sum(["#"]), product(["1", "#"]))
  expect outcome(nested(100, pattern, "9"), 1) == "9"
}

// Returns the percents of the notices about call 1.
fn percents(lines: Str) -> List<Int> {
  all_summaries(lines).filter_map(line => line.trim_prefix("1 at ").trim_suffix("%").to_int())
}

fn choose_half() -> Text {
  f("divide", [factorial(200_000), power(factorial(100_000), 2)])
}

test "a quick call passes a long formula, which has its own progress and one answer" {
  set_time_limit(120s)
  var client = session_with([outer(1, choose_half()), request(2, "add", "[1, 2]")])
  run_turns(edit client)

  lines = output(edit client)
  expect all_summaries(lines)[0] == `2 = "3"`
  expect summaries(lines) == [`2 = "3"`, "1 = 60204 digits"]
  expect lines.contains(`"result":"178056288727`) and lines.ends_with("718784350784\"}\n")
  expect percents(lines).size >= 2 and percents(lines).is_sorted()
}

test "progress covers the whole of a formula, and doesn't start again for each part" {
  set_time_limit(120s)
  found = percents(output_for(outer(1, power(sum(List.filled(60, factorial(10_000))), 0))))
  expect found.size >= 8 and found[0] < 20 and found[found.size - 1] > 75
  for i in 1..found.size { expect found[i - 1] < found[i] }
}

test "a cancel stops the whole of a formula, whenever it comes" {
  var client = session_with([outer(1, choose_half())])
  run_turns(edit client, each(0, 1, 3))

  receive(edit client, request(2, "cancel", "[1]"))
  expect not client.has_jobs()
  expect said(edit client) == ["1 error 3", "2 = true"]
}

test "a formula of many tiny terms is a long call, which a shorter one passes" {
  var client = session_with([outer(1, ones(20_000)), outer(2, ones(2000)), outer(3, ones(20))])
  run_turns(edit client)
  expect said(edit client) == [`3 = "20"`, `2 = "2000"`, `1 = "20000"`]
}

test "a formula that's over the limit is refused before any part of it is worked on" {
  var client = session_with([outer(1, sum([factorial(200_000), power(factorial(200_000), 2)]))])
  expect not client.has_jobs()
  expect said(edit client) == ["1 error 2"]
}
