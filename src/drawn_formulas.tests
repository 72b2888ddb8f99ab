// Draws formulas, and works them out one plain call at a time, as a model for the other tests.
import big { Integer }
import ./call_helpers { answer_to, call }
import ./rpc
import ./wire { f, list }
import ./work { Answer }

type Tiny = Int where -3 <= it <= 3
type Divisor = Int where 1 <= it <= 12
type Zeros = Int where 0 <= it <= 30
type Exponent = Int where -12 <= it <= 12
type Factors = Int where 0 <= it <= 40

pub type Pairing = add | subtract | multiply | divide

// The numbers are few, so that parts often cancel or come close to it.
pub type Drawn =
  | whole(Tiny)
  | fraction(Tiny, Divisor)
  | decimal(Tiny, after_point: Zeros, exponent: Exponent)
  | near_power_of_ten(Zeros, offset: Tiny)
  | pair(Pairing, Drawn, Drawn)
  | nearly_canceled(Drawn, rest: Drawn)
  | power(Drawn, Tiny)
  | factorial(Factors)
  | sum(List<Drawn>)
  | product(List<Drawn>)

// A formula's numbers can grow exponentially with its depth, so only its top is kept.
pub fn Drawn.pruned(self, levels: Size = 4) -> Drawn {
  if self is :whole(_)
      | :fraction(_, _)
      | :decimal(_, _, _)
      | :near_power_of_ten(_, _)
      | :factorial(_) {
    return self
  }

  if levels == 0 { return :fraction(-2, 7) }
  below = levels - 1
  match self {
    :pair(method, a, b) => :pair(method, a.pruned(below), b.pruned(below))
    :nearly_canceled(a, rest) => :nearly_canceled(a.pruned(below), rest.pruned(below))
    :power(base, exponent) => :power(base.pruned(below), exponent)
    :sum(terms) => :sum(terms.first_items(4).map(term => term.pruned(below)))
    :product(terms) => :product(terms.first_items(4).map(term => term.pruned(below)))
    else => self
  }
}

// Returns it as an operand in JSON.
pub fn Drawn.written(self) -> Text {
  match self {
    :whole(n) => "{n}"
    :fraction(top, bottom) => "\"{top}/{bottom}\""
    :decimal(whole, after_point, exponent) => "{whole}.{after_point}e{exponent}"
    :near_power_of_ten(zeros, offset) => "{Integer.from_int(10).pow(zeros).add_int(offset)}"
    :pair(method, a, b) => f(method.name, [a.written(), b.written()])
    :nearly_canceled(a, rest) =>
      f("subtract", [f("add", [a.written(), rest.written()]), a.written()])
    :power(base, exponent) => f("power", [base.written(), "{exponent}"])
    :factorial(n) => f("factorial", ["{n}"])
    :sum(terms) => f("sum", [list(terms.map(term => term.written()))])
    :product(terms) => f("product", [list(terms.map(term => term.written()))])
  }
}

// Returns its result as an operand in JSON, or none if any of its calls is undefined.
pub fn Drawn.one_at_a_time(self) -> Text? {
  match self {
    :whole(_) | :fraction(_, _) | :near_power_of_ten(_, _) => @written()
    :decimal(_, _, _) => result_of("add", [@written(), "0"])
    :pair(method, a, b) => result_of(method.name, [try a.one_at_a_time(), try b.one_at_a_time()])
    :nearly_canceled(a, rest) => Drawn.pair(:subtract, :pair(:add, a, rest), a).one_at_a_time()
    :power(base, exponent) => result_of("power", [try base.one_at_a_time(), "{exponent}"])
    :factorial(n) => result_of("factorial", ["{n}"])
    :sum(terms) => fold("add", "0", terms)
    :product(terms) => fold("multiply", "1", terms)
  }
}

fn fold(method: Str, start: Str, terms: [Drawn]) -> Text? {
  var so_far = Text(start)
  for term in terms {
    so_far = try result_of(method, [so_far, try term.one_at_a_time()])
  }

  so_far
}

fn result_of(method: Str, params: [Text]) -> Text? {
  "\"{(try plain_answer(method, params)).digits}\""
}

// Returns none if it's undefined.
pub fn plain_answer(method: Str, params: [Text]) -> Answer? {
  plain = call(method, list(params)) catch rpc.Error { kind: :undefined, .. } { return none }
  answer_to(plain)
}
