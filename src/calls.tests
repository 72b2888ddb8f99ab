// Params as a client sees them.
import ./session_helpers { replies, said, session_with }
import ./wire { list, request }

test "operands are numbers or strings, by position or by name" {
  expect replies(request(1, "add", `[2, "-5"]`)) == [`1 = "-3"`]
  expect replies(request(1, "add", `{"b": "007", "a": -0}`)) == [`1 = "7"`]
  expect replies(request(1, "add", "[{"9".repeat(400)}, 1]")) == ["1 = \"1{"0".repeat(400)}\""]
}

test "an operand that isn't a number is refused" {
  operand = each(`""`, `"-"`, `"--1"`, `"+1"`, `" 1"`, `"0x10"`, `"٣"`, "null", "[1]")
  expect replies(request(1, "add", "[1, {operand}]")) == ["1 error -32602"]
}

test "params that are missing or left over are refused" {
  params = each("[]", "[1]", "[1, 2, 3]", `{"a": 1}`, `{"a": 1, "b": 2, "c": 3}`)
  expect replies(request(1, "add", params)) == ["1 error -32602"]
}

test "no method takes more params than it has" {
  (method, params) = each(
    ("subtract", "1, 2"),
    ("multiply", "1, 2"),
    ("divide", "1, 2"),
    ("power", "1, 2"),
    ("factorial", "1"),
    ("root", "1, 2, 3"),
    ("sum", "[1, 2]"),
    ("product", "[1, 2]"),
    ("cancel", "1"),
  )

  expect replies(request(1, method, "[{params}]"))[0].starts_with("1 = ")
  expect replies(request(1, method, "[{params}, 4]")) == ["1 error -32602"]
}

test "terms are a list of up to 100,000 operands" {
  set_time_limit(120s)
  expect replies(request(1, "sum", "[{list(List.filled(100_000, "1"))}]")) == [`1 = "100000"`]
  for params in [
    "[{list(List.filled(100_001, "1"))}]",
    "[]",
    "[1]",
    "[1, 2]",
    "[[[1]]]",
    `[["1,5"]]`,
  ] {
    expect replies(request(1, "sum", params)) == ["1 error -32602"]
  }
}

test "a count has to be a whole number in its range" {
  expect replies(request(1, "factorial", `{"n": "5"}`)) == [`1 = "120"`]
  count = each("-1", "2.0", `"two"`, "1000000000000001", "9".repeat(30))
  expect replies(request(1, "factorial", "[{count}]")) == ["1 error -32602"]
}

test "a count in a string may begin with a plus sign, and an operand may not" {
  expect replies(request(1, "factorial", `["+5"]`)) == [`1 = "120"`]
  expect replies(request(1, "power", `[2, "+10"]`)) == [`1 = "1024"`]
  expect replies(request(1, "root", `[2, "+2", "+3"]`)) == [`1 = {"root":"1.414","exact":false}`]
  expect replies(request(1, "power", `["+2", 10]`)) == ["1 error -32602"]
}

test "a malformed fraction is refused" {
  operand = each("1/", "/2", "1/-2", "1/2/3", "1.5/2", "0é", "é")
  expect replies(request(1, "add", "[1, \"{operand}\"]")) == ["1 error -32602"]
}

test "dividing by zero is undefined, however it's written" {
  (method, params) = each(("divide", `[1, "-00/3"]`), ("add", `["1/00", 1]`), ("power", "[0, -1]"))
  expect replies(request(1, method, params)) == ["1 error 1"]
}

test "a root's result says whether it's exact" {
  expect replies(request(1, "root", `{"radicand": 2, "places": 3}`))
    == [`1 = {"root":"1.414","exact":false}`]
  expect replies(request(1, "root", "[-4]")) == ["1 error 1"]
  expect replies(request(1, "root", "[4, 0]")) == ["1 error -32602"]
}

test "a call over the size limit is refused before any slice is handed out" {
  var session = session_with([request(1, "factorial", "[205023]")])
  expect said(edit session) == ["1 error 2"]
  expect session.next_slices().is_empty()
}
