// The calls that a client can make, and how they're read from a request.
part decimals, inner_calls

import json
import ./asked
import ./formulas { Formula, InnerCall, Operator, Position, Power }
import ./meaning
import ./ratios
import ./roots { Degree }
import ./rpc

// The digits of a whole number, with no leading zeros.
pub type Digits = Text where is_digits(it)

fn is_digits(text: Str) -> Bool {
  text == "0" or (text.size > 0 and text[0] != '0' and text.bytes.all(byte => byte.is_digit()))
}

// A number as the client wrote it: a fraction, whose denominator is never 0, times 10 to the power
// `shift`. Converting long numbers to binary is slow, so that's left until the call is worked on.
pub data Operand { is_negative: Bool, numerator: Digits, denominator: Digits, shift: Shift = 0 }

pub fn Operand.is_zero(self) -> Bool {
  claim result == (meaning.top(self) == 0)

  proof only_zero_is_zero(@numerator)
  @numerator == "0"
}

// Returns 1 divided by this number.
fn Operand.inverted(self) -> Operand fails rpc.Error {
  if @is_zero() { fail division_by_zero() }
  Operand { ..self, numerator: @denominator, denominator: @numerator, shift: -@shift }
}

fn Operand.negated(self) -> Operand { Operand { ..self, is_negative: not @is_negative } }

// An exponent or the like. It's far above any that could give an answer within the size limit.
const max_count = 1_000_000_000_000_000

pub type Count = Int where 0 <= it <= max_count
pub type Shift = Int where -max_count <= it <= max_count

// A subtraction is a sum, a division is a product, and a negative exponent inverts its base.
// A plain call, whose operands are all written out, has a case of its own, which is quicker.
pub type Call =
  | add(Operand, Operand)
  | multiply(Operand, Operand)
  | power(base: Operand, exponent: Count)
  | factorial(Count)
  | root(radicand: Operand, degree: Degree, places: Count)
  | formula(Formula, exponent: Count)
  | formula_root(radicand: Formula, degree: Degree, places: Count)

pub fn read_call(request: rpc.Request) -> Call fails rpc.Error {
  claim if succeeds {
    asked.is_well_formed(request) and meaning.right_answer(result) == asked.right_answer(request)
  }

  // Only a param or a member that's left over can get such a request refused.
  claim if asked.is_well_formed(request) and asked.right_answer(request) is not none {
    succeeds or require_only failed _
  }

  var operands_left: Size = max_operands
  match request.method {
    "power" => {
      (base, exponent) = read_power(request, max_depth - 1, edit operands_left)
      match take base {
        :written(operand) => :power(operand.value, exponent)
        formula => :formula(formula, exponent)
      }
    }
    "root" => read_root(request, edit operands_left)
    else => plain_if_possible(read_formula(request, max_depth - 1, edit operands_left))
  }
}

fn plain_if_possible(take formula: Formula) -> Call {
  claim meaning.right_answer(result) == meaning.ratio_power(meaning.value(old formula), 1)

  match formula {
    :terms(operator, [:written(a), :written(b)]) => {
      proof ratios.total_of_two(operator, meaning.ratio(a.value), meaning.ratio(b.value))
      if operator is :add { :add(a.value, b.value) } else { :multiply(a.value, b.value) }
    }
    :factorial(n) => :factorial(n)
    else => :formula(formula, 1)
  }
}

// Returns the id that a `cancel` names.
pub fn read_cancel(request: rpc.Request) -> rpc.Id fails rpc.Error {
  rpc.read_id(read_params(request, ["id"]).get("id"))
    else fail invalid_params("id must be a string, a number or null")
}

fn read_root(request: rpc.Request, edit operands_left: Size) -> Call fails rpc.Error {
  params = read_params(request, ["radicand", "degree", "places"])
  radicand = read_operand(params.get("radicand"), :radicand, max_depth - 1, edit operands_left)
  degree = if params.has("degree") { params.count("degree", 1) } else { 2 }
  places = if params.has("places") { params.count("places", 0) } else { 0 }
  match take radicand {
    :written(operand) => {
      if operand.is_negative and not operand.is_zero() and degree % 2 == 0 { fail no_even_root() }
      :root(operand.value, degree, places)
    }
    formula => :formula_root(formula, degree, places)
  }
}

// A request's params, which may have been given by position or by name.
type Params { given: json.Node, names: [Str] }

fn read_params(request: rpc.Request, names: [Str]) -> Params fails rpc.Error {
  require_only(request.params, names, request.method)
  Params { given: request.params, names }
}

// Fails if anything is left over, by position or by name.
fn require_only(given: json.Node, names: [Str], subject: Str) fails rpc.Error {
  has_extra = match given.value() {
    :list(items) => items.count() > names.size
    :object(members) => members.any(member => not names.has(member.name))
    else => false
  }

  if has_extra {
    fail invalid_params("{subject} takes only: {names.join(", ")}")
  }
}

fn Params.get(self, name: Str) -> json.Node {
  if @given.value() is not :list(_) { return @given.at(name) }
  @given.item(@names.find(name) else panic("the method has no param of this name"))
}

fn Params.has(self, name: Str) -> Bool { @get(name).value() is not :missing }

// Returns the text of a JSON number or string, exactly as the client wrote it.
fn number_text<Name: Shown>(given: json.Node, name: Name) -> Str fails rpc.Error {
  match given.value() {
    :number(text) | :text(text) => text
    :missing => fail invalid_params("{name} is missing")
    else => fail invalid_params("{name} must be a number or a string")
  }
}

fn read_written(given: json.Node, name: Position) -> Operand fails rpc.Error {
  spec text = asked.characters(given.value())
  claim succeeds == asked.is_number(text)
  claim if succeeds { meaning.ratio(result) == asked.number(text) }

  written = number_text(given, name)
  operand = parse_operand(written) else return read_decimal(written, name)
  proof only_zero_is_zero(operand.denominator)
  if operand.denominator == "0" { fail undefined("the denominator of {name} is zero") }
  operand
}

fn Params.count(self, name: Str, least: Int) -> Int fails rpc.Error {
  if number_text(@get(name), name).to_int() is some(count) and least <= count <= max_count {
    return count
  }

  fail invalid_params("{name} must be a whole number from {least} to {max_count}")
}

// Returns none unless it's a whole number or a fraction.
fn parse_operand(text: Str) -> Operand? {
  claim (result is not none) == asked.is_fraction(text)
  claim if result is some(operand) {
    meaning.top(operand) == asked.top(text) and meaning.bottom(operand) == asked.bottom(text)
  }

  (numerator, denominator) = (text.strip_prefix("-") else text).cut('/')
  Operand {
    is_negative: text.starts_with("-"),
    numerator: try parse_digits(numerator),
    denominator: try parse_digits(denominator else "1"),
  }
}

fn parse_digits(text: Str) -> Digits? {
  claim (result is not none) == asked.is_numeral(text)
  claim if result is some(digits) { value_of_digits(digits, 10) == value_of_digits(text, 10) }

  if text.is_empty() { return none }
  proof zeros_are_ignored(text, min(text.bytes.skip(0, "0"), text.size - 1))
  Digits.of(text[min(text.bytes.skip(0, "0"), text.size - 1)..])
}

pub fn division_by_zero() -> rpc.Error { undefined("division by zero") }

pub fn no_even_root() -> rpc.Error { undefined("a negative number has no even root") }

fn undefined(detail: Str) -> rpc.Error { rpc.Error { kind: :undefined, detail } }

fn invalid_params(detail: Str) -> rpc.Error { rpc.Error { kind: :invalid_params, detail } }

// Lemmas

proof fn zeros_are_ignored(text: [u8], zeros: Int) {
  decreases text.size
  require 0 <= zeros <= text.size, every i in 0..zeros { text[i] == '0' }
  claim value_of_digits(text[zeros..], 10) == value_of_digits(text, 10)

  if text.size > 0 {
    zeros_are_ignored(text[..text.size - 1], min(zeros, text.size - 1))
  }
}

proof fn only_zero_is_zero(digits: Digits) {
  claim (digits == "0") == (value_of_digits(digits, 10) == 0)
}
