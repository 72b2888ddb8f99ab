// The calls that a client can make, and how they're read from a request.
import json
import ./rpc

pub type Digits = Text where not it.is_empty() and it.bytes.all(byte => byte.is_digit())

// A number as the client wrote it. Converting a long one to binary is slow, so that's left until
// the call is worked on.
pub data Operand { is_negative: Bool, digits: Digits }

pub fn Operand.negated(self) -> Operand { Operand { ..self, is_negative: not @is_negative } }

// An exponent or the like. It's far above any that could give an answer within the size limit.
const max_count = 1_000_000_000_000_000

pub type Count = Int where 0 <= it <= max_count

pub type Call =
  | add(Operand, Operand)
  | subtract(Operand, Operand)
  | multiply(Operand, Operand)
  | power(base: Operand, exponent: Count)
  | factorial(Count)

pub fn read_call(request: rpc.Request) -> Call fails rpc.Error {
  match request.method {
    "add" => read_pair(request, (a, b) => :add(a, b))
    "subtract" => read_pair(request, (a, b) => :subtract(a, b))
    "multiply" => read_pair(request, (a, b) => :multiply(a, b))
    "power" => {
      params = read_params(request, ["base", "exponent"])
      :power(params.operand("base"), params.count("exponent", 0))
    }
    "factorial" => :factorial(read_params(request, ["n"]).count("n", 0))
    else => fail rpc.Error { kind: :method_not_found, detail: "there is no such method" }
  }
}

fn read_pair(request: rpc.Request, make: fn(Operand, Operand) -> Call) -> Call fails rpc.Error {
  params = read_params(request, ["a", "b"])
  make(params.operand("a"), params.operand("b"))
}

// A request's params, which may have been given by position or by name.
type Params { given: json.Node, names: [Str] }

fn read_params(request: rpc.Request, names: [Str]) -> Params fails rpc.Error {
  has_extra = match request.params.value() {
    :list(items) => items.count() > names.size
    :object(members) => members.any(member => not names.has(member.name))
    else => false
  }

  if has_extra {
    fail invalid_params("{request.method} takes only: {names.join(", ")}")
  }

  Params { given: request.params, names }
}

fn Params.get(self, name: Str) -> json.Node {
  if @given.value() is not :list(_) { return @given.at(name) }
  @given.item(@names.find(name) else panic("the method has no param of this name"))
}

// Returns the text of a JSON number or string, exactly as the client wrote it.
fn Params.number_text(self, name: Str) -> Str fails rpc.Error {
  match @get(name).value() {
    :number(text) | :text(text) => text
    :missing => fail invalid_params("{name} is missing")
    else => fail invalid_params("{name} must be a number or a string")
  }
}

fn Params.operand(self, name: Str) -> Operand fails rpc.Error {
  parse_operand(@number_text(name)) else fail invalid_params("{name} must be a whole number")
}

fn Params.count(self, name: Str, least: Int) -> Int fails rpc.Error {
  if @number_text(name).to_int() is some(count) and least <= count <= max_count { return count }
  fail invalid_params("{name} must be a whole number from {least} to {max_count}")
}

fn parse_operand(text: Str) -> Operand? {
  Operand { is_negative: text.starts_with("-"), digits: try Digits.of(text.trim_prefix("-")) }
}

fn invalid_params(detail: Str) -> rpc.Error { rpc.Error { kind: :invalid_params, detail } }
