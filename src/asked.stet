// What a request asks for, from the characters that the client wrote. None of this runs.
// calls.stet is proved to read a request this way.
import big { power }
import json
import ./expression { product_of_run, signed }
import ./meaning { RightAnswer, ratio_power, ratio_root }
import ./ratios { Ratio }
import ./rpc { Request }

// This only means something if the request `is_well_formed`. It's none if any part is undefined.
pub spec fn right_answer(request: Request) -> RightAnswer? {
  match request.method {
    "power" => ratio_power(base(request, 99), max(exponent(request), -exponent(request)))
    "root" =>
      ratio_root(operand(node(request, 0, "radicand"), 99), degree(request), places(request))
    else => ratio_power(value(request, 99), 1)
  }
}

// Every method is known, all the params are well formed, and the formula is within its limits.
pub spec fn is_well_formed(request: Request) -> Bool {
  if request.method != "root" {
    return is_formula(request, 99) and operand_count(request, 99) <= 100_000
  }

  radicand = node(request, 0, "radicand")
  is_operand(radicand, 99)
    and counts_as(radicand, 99) <= 100_000
    and (is_missing(request, 1, "degree") or is_count(param(request, 1, "degree"), 1))
    and (is_missing(request, 2, "places") or is_count(param(request, 2, "places"), 0))
}

// Formulas. `levels` is how many more calls may nest inside this one.

pub spec fn value(request: Request, levels: Int) -> Ratio {
  decreases (max(levels, 0), 2)

  a = operand(node(request, 0, "a"), levels)
  b = operand(node(request, 1, "b"), levels)
  values = terms(request).map(term => operand(term, levels))
  match request.method {
    "add" => ratios.combined(:add, a, b)
    "subtract" => ratios.combined(:add, a, ratios.negated(b))
    "multiply" => ratios.combined(:multiply, a, b)
    "divide" => ratios.combined(:multiply, a, ratios.inverted(b))
    "power" => ratios.raised(base(request, levels), max(exponent(request), -exponent(request)))
    "factorial" => ratios.whole(product_of_run(0, count(param(request, 0, "n"))))
    "sum" => ratios.total(:add, values)
    else => ratios.total(:multiply, values)
  }
}

// A negative exponent inverts its base.
pub spec fn base(request: Request, levels: Int) -> Ratio {
  decreases (max(levels, 0), 1)

  given_base = operand(node(request, 0, "base"), levels)
  if exponent(request) < 0 { ratios.inverted(given_base) } else { given_base }
}

pub spec fn operand(given: json.Node, levels: Int) -> Ratio {
  decreases (max(levels, 0), 0)

  if is_call(given, levels) { return value(inner_call(given), levels - 1) }
  number(characters(given.value()))
}

pub spec fn is_formula(request: Request, levels: Int) -> Bool {
  decreases (max(levels, 0), 1)

  match request.method {
    "add" | "subtract" | "multiply" | "divide" =>
      is_operand(node(request, 0, "a"), levels) and is_operand(node(request, 1, "b"), levels)
    "power" => is_operand(node(request, 0, "base"), levels)
      and is_count(param(request, 1, "exponent"), -1_000_000_000_000_000)
    "factorial" => is_count(param(request, 0, "n"), 0)
    "sum" | "product" => given(request, 0, "terms") is :list(_)
      and every term in terms(request) { is_operand(term, levels) }
    else => false
  }
}

pub spec fn is_operand(given: json.Node, levels: Int) -> Bool {
  decreases (max(levels, 0), 0)

  if is_call(given, levels) { return is_formula(inner_call(given), levels - 1) }
  is_number(characters(given.value()))
}

// An inner call counts as one, besides its own operands.
pub spec fn operand_count(request: Request, levels: Int) -> Int {
  decreases (max(levels, 0), 1)
  claim result >= 0

  match request.method {
    "add" | "subtract" | "multiply" | "divide" =>
      counts_as(node(request, 0, "a"), levels) + counts_as(node(request, 1, "b"), levels)
    "power" => counts_as(node(request, 0, "base"), levels)
    "sum" | "product" => terms(request).sum(term => counts_as(term, levels))
    else => 0
  }
}

pub spec fn counts_as(given: json.Node, levels: Int) -> Int {
  decreases (max(levels, 0), 0)
  claim result >= 1

  if is_call(given, levels) { 1 + operand_count(inner_call(given), levels - 1) } else { 1 }
}

spec fn is_call(given: json.Node, levels: Int) -> Bool {
  levels > 0 and given.value() is :object(_)
}

pub spec fn inner_call(given: json.Node) -> Request {
  Request { id: none, method: given.at("method").as_text() else "", params: given.at("params") }
}

// Params

pub spec fn node(request: Request, position: Size, name: Str) -> json.Node {
  params = request.params
  if params.value() is :list(_) { params.item(position) } else { params.at(name) }
}

spec fn given(request: Request, position: Size, name: Str) -> json.Value {
  node(request, position, name).value()
}

pub spec fn terms(request: Request) -> [json.Node] {
  if given(request, 0, "terms") is :list(items) { next_items(items, items.count()) } else { [] }
}

pub spec fn next_items(items: json.Items, size: Int) -> [json.Node] {
  decreases size

  if size <= 0 { return [] }
  var rest = items
  first = rest.next() else return []
  [first] + next_items(rest, size - 1)
}

spec fn is_missing(request: Request, position: Size, name: Str) -> Bool {
  given(request, position, name) is :missing
}

spec fn param(request: Request, position: Size, name: Str) -> [u8] {
  characters(given(request, position, name))
}

// Anything but a JSON number or string has none.
pub spec fn characters(value: json.Value) -> [u8] {
  if value is :number(text) | :text(text) { text.bytes } else { [] }
}

pub spec fn exponent(request: Request) -> Int { count(param(request, 1, "exponent")) }

spec fn degree(request: Request) -> Int {
  if is_missing(request, 1, "degree") { 2 } else { count(param(request, 1, "degree")) }
}

spec fn places(request: Request) -> Int {
  if is_missing(request, 2, "places") { 0 } else { count(param(request, 2, "places")) }
}

// Numbers

pub spec fn is_number(text: [u8]) -> Bool {
  if is_fraction(text) { bottom(text) != 0 } else { is_decimal(text) and has_shift_in_range(text) }
}

pub spec fn number(text: [u8]) -> Ratio {
  if is_fraction(text) {
    Ratio { top: top(text), bottom: bottom(text) }
  } else {
    decimal_value(text)
  }
}

// Whole numbers and fractions, such as "-12" and "22/7"

pub spec fn is_fraction(text: [u8]) -> Bool {
  is_numeral(above_slash(text)) and is_numeral(below_slash(text))
}

pub spec fn is_numeral(text: [u8]) -> Bool {
  text.size > 0 and every byte in text { '0' <= byte <= '9' }
}

pub spec fn top(text: [u8]) -> Int {
  signed(text.starts_with("-"), value_of_digits(above_slash(text), 10))
}

pub spec fn bottom(text: [u8]) -> Int { value_of_digits(below_slash(text), 10) }

spec fn above_slash(text: [u8]) -> [u8] { without_minus(text).cut('/').0 }

spec fn below_slash(text: [u8]) -> [u8] { without_minus(text).cut('/').1 else "1" }

spec fn without_minus(text: [u8]) -> [u8] {
  if text.starts_with("-") { text[1..] } else { text }
}

spec fn is_count(text: [u8], least: Int) -> Bool {
  parsed_int(text) is some(n) and least <= n <= 1_000_000_000_000_000
}

spec fn count(text: [u8]) -> Int { parsed_int(text) else 0 }

// Decimals, such as "19.99" and "6.02e23"

pub spec fn is_decimal(text: [u8]) -> Bool {
  is_numeral(before_point(text))
    and is_numeral(after_point(text) else "0")
    and parsed_int(after_e(text)) is not none
}

// `power` is 1 unless its exponent is positive, so only one side gains zeros.
pub spec fn decimal_value(text: [u8]) -> Ratio {
  Ratio {
    top: signed(text.starts_with("-"), without_point(text) * power(10, shift(text))),
    bottom: power(10, -shift(text)),
  }
}

// Any other decimal has over 10^15 digits, which is beyond every size limit.
pub spec fn has_shift_in_range(text: [u8]) -> Bool {
  -1_000_000_000_000_000 <= shift(text) <= 1_000_000_000_000_000
}

spec fn shift(text: [u8]) -> Int {
  if without_point(text) == 0 { 0 } else { count(after_e(text)) - (after_point(text) else "").size }
}

spec fn without_point(text: [u8]) -> Int {
  value_of_digits(before_point(text) + (after_point(text) else ""), 10)
}

spec fn before_point(text: [u8]) -> [u8] { cut_at_e(text).0.cut('.').0 }

spec fn after_point(text: [u8]) -> [u8]? { cut_at_e(text).0.cut('.').1 }

spec fn after_e(text: [u8]) -> [u8] { cut_at_e(text).1 else "0" }

spec fn cut_at_e(text: [u8]) -> ([u8], [u8]?) {
  without_minus(text).cut(if without_minus(text).has('E') { 'E' } else { 'e' })
}

// A decimal is never rounded. Built up from its parts, and not taken apart as it is above, it has
// the value (whole + places / 10^places.size) * 10^exponent.
pub proof fn decimal_is_exact(
  is_negative: Bool,
  whole: [u8],
  places: [u8],
  e: u8,
  written_exponent: [u8],
) {
  require is_numeral(whole), places.is_empty() or is_numeral(places)
  require e == 'e' or e == 'E'
  require written_exponent.is_empty() or parsed_int(written_exponent) is not none

  spec mantissa = if places.is_empty() { whole } else { whole + "." + places }
  spec unsigned = if written_exponent.is_empty() {
    mantissa
  } else {
    mantissa + [e] + written_exponent
  }

  spec text = if is_negative { "-".bytes + unsigned } else { unsigned }
  spec scale = power(10, places.size)
  spec scaled = value_of_digits(whole, 10) * scale + value_of_digits(places, 10)
  spec n = count(written_exponent)
  claim is_decimal(text)
  claim decimal_value(text).bottom > 0
  claim decimal_value(text).top * scale * power(10, -n)
    == signed(is_negative, scaled) * power(10, n) * decimal_value(text).bottom

  prove without_minus(text) == unsigned
  prove cut_at_e(text).0 == mantissa
    and count(after_e(text)) == n
    and parsed_int(after_e(text)) is not none
  prove before_point(text) == whole and (after_point(text) else "") == places
  digits_join(whole, places)
  shifts_add(n, places.size)
}

proof fn digits_join(high: [u8], low: [u8]) {
  decreases low.size
  claim value_of_digits(high + low, 10)
    == value_of_digits(high, 10) * power(10, low.size) + value_of_digits(low, 10)

  if low.size > 0 { digits_join(high, low[..low.size - 1]) }
}

proof fn shifts_add(up: Int, down: Int) {
  require down >= 0
  claim power(10, up - down) * power(10, down) * power(10, -up)
    == power(10, up) * power(10, down - up)

  if up >= down {
    big.exponents_add(10, up - down, down)
  } else if up >= 0 {
    big.exponents_add(10, up, down - up)
  }
}
