// What a request asks for, from the characters that the client wrote. None of this runs.
// calls.stet is proved to read a request this way.
import big { power }
import json
import ./expression { product_of_run, signed }
import ./formulas { Operator }
import ./meaning { RightAnswer, fraction_power, scaled_root }
import ./ratios { Ratio }
import ./rpc { Request }

// This only means something if the request `has_answer`.
pub spec fn right_answer(request: Request) -> RightAnswer {
  a = param(request, 0, "a")
  b = param(request, 1, "b")
  match request.method {
    "add" => fraction(top(a) * bottom(b) + top(b) * bottom(a), bottom(a) * bottom(b), 1)
    "subtract" => fraction(top(a) * bottom(b) - top(b) * bottom(a), bottom(a) * bottom(b), 1)
    "multiply" => fraction(top(a) * top(b), bottom(a) * bottom(b), 1)
    "divide" => fraction(top(a) * bottom(b), bottom(a) * top(b), 1)
    "power" => {
      base = param(request, 0, "base")
      exponent = count(param(request, 1, "exponent"))
      if exponent < 0 {
        fraction(bottom(base), top(base), -exponent)
      } else {
        fraction(top(base), bottom(base), exponent)
      }
    }
    "factorial" => fraction(product_of_run(0, count(param(request, 0, "n"))), 1, 1)
    "sum" => fraction(total(request, :add).top, total(request, :add).bottom, 1)
    "product" => fraction(total(request, :multiply).top, total(request, :multiply).bottom, 1)
    else => {
      radicand = param(request, 0, "radicand")
      scaled = top(radicand) * power(power(10, places(request)), degree(request))
      scaled_root(scaled, bottom(radicand), degree(request), places(request))
    }
  }
}

// The method is known, its params are well formed, and the result is defined.
pub spec fn has_answer(request: Request) -> Bool {
  a = param(request, 0, "a")
  b = param(request, 1, "b")
  match request.method {
    "add" | "subtract" | "multiply" => is_number(a) and is_number(b)
    "divide" => is_number(a) and is_number(b) and top(b) != 0
    "power" => {
      base = param(request, 0, "base")
      exponent = param(request, 1, "exponent")
      is_number(base)
        and is_count(exponent, -1_000_000_000_000_000)
        and (count(exponent) >= 0 or top(base) != 0)
    }
    "factorial" => is_count(param(request, 0, "n"), 0)
    "root" => {
      radicand = param(request, 0, "radicand")
      is_number(radicand)
        and (is_missing(request, 1, "degree") or is_count(param(request, 1, "degree"), 1))
        and (is_missing(request, 2, "places") or is_count(param(request, 2, "places"), 0))
        and (top(radicand) >= 0 or degree(request) % 2 == 1)
    }
    "sum" | "product" => {
      given(request, 0, "terms") is :list(items)
        and items.count() <= 100_000
        and every at in 0..items.count() { is_number(term(request, at)) }
    }
    else => false
  }
}

// Here the denominator may be negative too.
spec fn fraction(numerator: Int, denominator: Int, exponent: Int) -> RightAnswer {
  if denominator < 0 {
    fraction_power(-numerator, -denominator, exponent)
  } else {
    fraction_power(numerator, denominator, exponent)
  }
}

spec fn total(request: Request, operator: Operator) -> Ratio {
  size = if given(request, 0, "terms") is :list(items) { items.count() } else { 0 }
  terms = range_list(0, size)
    .map(at => Ratio { top: top(term(request, at)), bottom: bottom(term(request, at)) })
  ratios.total(operator, terms)
}

// Params

spec fn node(request: Request, position: Size, name: Str) -> json.Node {
  params = request.params
  if params.value() is :list(_) { params.item(position) } else { params.at(name) }
}

spec fn given(request: Request, position: Size, name: Str) -> json.Value {
  node(request, position, name).value()
}

spec fn term(request: Request, at: Int) -> [u8] {
  characters(node(request, 0, "terms").item(at).value())
}

spec fn is_missing(request: Request, position: Size, name: Str) -> Bool {
  given(request, position, name) is :missing
}

spec fn param(request: Request, position: Size, name: Str) -> [u8] {
  characters(given(request, position, name))
}

// Anything but a JSON number or string has none.
pub spec fn characters(value: json.Value) -> [u8] {
  if value is :number(text) | :text(text) { text.bytes } else { [] }
}

spec fn degree(request: Request) -> Int {
  if is_missing(request, 1, "degree") { 2 } else { count(param(request, 1, "degree")) }
}

spec fn places(request: Request) -> Int {
  if is_missing(request, 2, "places") { 0 } else { count(param(request, 2, "places")) }
}

// Numbers, such as "-12" and "22/7"

pub spec fn is_number(text: [u8]) -> Bool { is_fraction(text) and bottom(text) != 0 }

pub spec fn is_fraction(text: [u8]) -> Bool {
  is_numeral(above_slash(text)) and is_numeral(below_slash(text))
}

pub spec fn is_numeral(text: [u8]) -> Bool {
  text.size > 0 and every byte in text { '0' <= byte <= '9' }
}

pub spec fn top(text: [u8]) -> Int {
  signed(text.starts_with("-"), value_of_digits(above_slash(text), 10))
}

pub spec fn bottom(text: [u8]) -> Int { value_of_digits(below_slash(text), 10) }

spec fn above_slash(text: [u8]) -> [u8] { without_minus(text).cut('/').0 }

spec fn below_slash(text: [u8]) -> [u8] { without_minus(text).cut('/').1 else "1" }

spec fn without_minus(text: [u8]) -> [u8] {
  if text.starts_with("-") { text[1..] } else { text }
}

spec fn is_count(text: [u8], least: Int) -> Bool {
  parsed_int(text) is some(n) and least <= n <= 1_000_000_000_000_000
}

spec fn count(text: [u8]) -> Int { parsed_int(text) else 0 }
