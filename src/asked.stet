// What a request asks for, from the characters that the client wrote. None of this runs.
// calls.stet is proved to read a request this way.
import big { power }
import json
import ./expression { product_of_run, signed }
import ./meaning { RightAnswer, fraction_power, scaled_root }
import ./ratios { Ratio }
import ./rpc { Request }

// This only means something if the request `has_answer`.
pub spec fn right_answer(request: Request) -> RightAnswer {
  a = param(request, 0, "a")
  b = param(request, 1, "b")
  match request.method {
    "divide" => fraction(top(a) * bottom(b), bottom(a) * top(b), 1)
    "power" => {
      base = param(request, 0, "base")
      exponent = count(param(request, 1, "exponent"))
      if exponent < 0 {
        fraction(bottom(base), top(base), -exponent)
      } else {
        fraction(top(base), bottom(base), exponent)
      }
    }
    "root" => {
      radicand = param(request, 0, "radicand")
      scaled = top(radicand) * power(power(10, places(request)), degree(request))
      scaled_root(scaled, bottom(radicand), degree(request), places(request))
    }
    else => fraction(value(request, 99).top, value(request, 99).bottom, 1)
  }
}

// The method is known, its params are well formed, and the result is defined.
pub spec fn has_answer(request: Request) -> Bool {
  a = param(request, 0, "a")
  b = param(request, 1, "b")
  match request.method {
    "divide" => is_number(a) and is_number(b) and top(b) != 0
    "power" => {
      base = param(request, 0, "base")
      exponent = param(request, 1, "exponent")
      is_number(base)
        and is_count(exponent, -1_000_000_000_000_000)
        and (count(exponent) >= 0 or top(base) != 0)
    }
    "root" => {
      radicand = param(request, 0, "radicand")
      is_number(radicand)
        and (is_missing(request, 1, "degree") or is_count(param(request, 1, "degree"), 1))
        and (is_missing(request, 2, "places") or is_count(param(request, 2, "places"), 0))
        and (top(radicand) >= 0 or degree(request) % 2 == 1)
    }
    else => is_formula(request, 99) and operand_count(request, 99) <= 100_000
  }
}

// Here the denominator may be negative too.
spec fn fraction(numerator: Int, denominator: Int, exponent: Int) -> RightAnswer {
  if denominator < 0 {
    fraction_power(-numerator, -denominator, exponent)
  } else {
    fraction_power(numerator, denominator, exponent)
  }
}

// Formulas. `levels` is how many more calls may nest inside this one.

spec fn value(request: Request, levels: Int) -> Ratio {
  decreases (max(levels, 0), 1)

  a = operand(node(request, 0, "a"), levels)
  b = operand(node(request, 1, "b"), levels)
  values = terms(request).map(term => operand(term, levels))
  match request.method {
    "add" => ratios.combined(:add, a, b)
    "subtract" => ratios.combined(:add, a, ratios.negated(b))
    "multiply" => ratios.combined(:multiply, a, b)
    "factorial" => ratios.whole(product_of_run(0, count(param(request, 0, "n"))))
    "sum" => ratios.total(:add, values)
    else => ratios.total(:multiply, values)
  }
}

spec fn operand(given: json.Node, levels: Int) -> Ratio {
  decreases (max(levels, 0), 0)

  if is_call(given, levels) { return value(inner_call(given), levels - 1) }
  Ratio { top: top(characters(given.value())), bottom: bottom(characters(given.value())) }
}

spec fn is_formula(request: Request, levels: Int) -> Bool {
  decreases (max(levels, 0), 1)

  match request.method {
    "add" | "subtract" | "multiply" =>
      is_operand(node(request, 0, "a"), levels) and is_operand(node(request, 1, "b"), levels)
    "factorial" => is_count(param(request, 0, "n"), 0)
    "sum" | "product" => given(request, 0, "terms") is :list(_)
      and every term in terms(request) { is_operand(term, levels) }
    else => false
  }
}

spec fn is_operand(given: json.Node, levels: Int) -> Bool {
  decreases (max(levels, 0), 0)

  if is_call(given, levels) { return is_formula(inner_call(given), levels - 1) }
  is_number(characters(given.value()))
}

// An inner call counts as one, besides its own operands.
spec fn operand_count(request: Request, levels: Int) -> Int {
  decreases (max(levels, 0), 1)

  match request.method {
    "add" | "subtract" | "multiply" =>
      counts_as(node(request, 0, "a"), levels) + counts_as(node(request, 1, "b"), levels)
    "sum" | "product" => terms(request).sum(term => counts_as(term, levels))
    else => 0
  }
}

spec fn counts_as(given: json.Node, levels: Int) -> Int {
  decreases (max(levels, 0), 0)

  if is_call(given, levels) { 1 + operand_count(inner_call(given), levels - 1) } else { 1 }
}

spec fn is_call(given: json.Node, levels: Int) -> Bool {
  levels > 0 and given.value() is :object(_)
}

spec fn inner_call(given: json.Node) -> Request {
  Request { id: none, method: given.at("method").as_text() else "", params: given.at("params") }
}

// Params

spec fn node(request: Request, position: Size, name: Str) -> json.Node {
  params = request.params
  if params.value() is :list(_) { params.item(position) } else { params.at(name) }
}

spec fn given(request: Request, position: Size, name: Str) -> json.Value {
  node(request, position, name).value()
}

spec fn terms(request: Request) -> [json.Node] {
  list = node(request, 0, "terms")
  size = if list.value() is :list(items) { items.count() } else { 0 }
  range_list(0, size).map(at => list.item(at))
}

spec fn is_missing(request: Request, position: Size, name: Str) -> Bool {
  given(request, position, name) is :missing
}

spec fn param(request: Request, position: Size, name: Str) -> [u8] {
  characters(given(request, position, name))
}

// Anything but a JSON number or string has none.
pub spec fn characters(value: json.Value) -> [u8] {
  if value is :number(text) | :text(text) { text.bytes } else { [] }
}

spec fn degree(request: Request) -> Int {
  if is_missing(request, 1, "degree") { 2 } else { count(param(request, 1, "degree")) }
}

spec fn places(request: Request) -> Int {
  if is_missing(request, 2, "places") { 0 } else { count(param(request, 2, "places")) }
}

// Numbers, such as "-12" and "22/7"

pub spec fn is_number(text: [u8]) -> Bool { is_fraction(text) and bottom(text) != 0 }

pub spec fn is_fraction(text: [u8]) -> Bool {
  is_numeral(above_slash(text)) and is_numeral(below_slash(text))
}

pub spec fn is_numeral(text: [u8]) -> Bool {
  text.size > 0 and every byte in text { '0' <= byte <= '9' }
}

pub spec fn top(text: [u8]) -> Int {
  signed(text.starts_with("-"), value_of_digits(above_slash(text), 10))
}

pub spec fn bottom(text: [u8]) -> Int { value_of_digits(below_slash(text), 10) }

spec fn above_slash(text: [u8]) -> [u8] { without_minus(text).cut('/').0 }

spec fn below_slash(text: [u8]) -> [u8] { without_minus(text).cut('/').1 else "1" }

spec fn without_minus(text: [u8]) -> [u8] {
  if text.starts_with("-") { text[1..] } else { text }
}

spec fn is_count(text: [u8], least: Int) -> Bool {
  parsed_int(text) is some(n) and least <= n <= 1_000_000_000_000_000
}

spec fn count(text: [u8]) -> Int { parsed_int(text) else 0 }
