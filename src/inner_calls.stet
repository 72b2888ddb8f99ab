// Reads a call whose operands may be calls too.
//
// `levels` is how many more calls may nest inside the one that's being read, and `operands_left` is
// how many more operands the whole formula may have.
part of calls

// This counts the outer call.
pub const max_depth = 100

const max_operands = 100_000

const inner_methods: [Str] = [
  "add", "subtract", "multiply", "divide", "power", "factorial", "sum", "product",
]

fn read_formula(request: rpc.Request, levels: Size, edit operands_left: Size) -> Formula
    fails rpc.Error {
  spec count = asked.operand_count(request, levels)
  claim if succeeds {
    asked.is_formula(request, levels)
      and meaning.value(result) == asked.value(request, levels)
      and operands_left == old operands_left - count
  }

  claim if asked.is_formula(request, levels)
      and asked.value(request, levels).bottom != 0
      and count <= old operands_left {
    succeeds or require_only failed _
  }

  match request.method {
    "add" => {
      // allow(may-not-terminate): `levels` is lower inside each inner call.
      (a, b) = read_pair(request, levels, edit operands_left)
      pair(:add, a, b)
    }
    "subtract" => {
      (a, b) = read_pair(request, levels, edit operands_left)
      pair(:add, a, negated(b))
    }
    "multiply" => {
      (a, b) = read_pair(request, levels, edit operands_left)
      pair(:multiply, a, b)
    }
    "divide" => {
      (a, b) = read_pair(request, levels, edit operands_left)
      pair(:multiply, a, inverted(b))
    }
    "power" => {
      (base, exponent) = read_power(request, levels, edit operands_left)
      :power(Box.of(Power { base, exponent }))
    }
    "factorial" => :factorial(read_params(request, ["n"]).count("n", 0))
    "sum" => :terms(:add, read_terms(request, levels, edit operands_left))
    "product" => :terms(:multiply, read_terms(request, levels, edit operands_left))
    else => fail rpc.Error { kind: :method_not_found, detail: "there is no such method" }
  }
}

fn read_pair(request: rpc.Request, levels: Size, edit operands_left: Size) -> (Formula, Formula)
    fails rpc.Error {
  params = read_params(request, ["a", "b"])
  a = read_operand(params.get("a"), :a, levels, edit operands_left)
  (a, read_operand(params.get("b"), :b, levels, edit operands_left))
}

fn read_power(request: rpc.Request, levels: Size, edit operands_left: Size) -> (Formula, Count)
    fails rpc.Error {
  params = read_params(request, ["base", "exponent"])
  base = read_operand(params.get("base"), :base, levels, edit operands_left)
  exponent = params.count("exponent", -max_count)
  if exponent < 0 { (inverted(base), -exponent) } else { (base, exponent) }
}

fn read_terms(request: rpc.Request, levels: Size, edit operands_left: Size) -> Box<List<Formula>>
    fails rpc.Error {
  spec nodes = asked.terms(request)
  spec count = nodes.sum(term => asked.counts_as(term, levels))
  spec is_list = asked.node(request, 0, "terms").value() is :list(_)
  claim if succeeds {
    is_list
      and (every term in nodes { asked.is_operand(term, levels) })
      and result.map(term => meaning.value(term)) == nodes.map(term => asked.operand(term, levels))
      and operands_left == old operands_left - count
  }

  claim if is_list and count <= old operands_left and every term in nodes {
    asked.is_operand(term, levels) and asked.operand(term, levels).bottom != 0
  } {
    succeeds or require_only failed _
  }

  given = read_params(request, ["terms"]).get("terms")
  :list(items) = given.value() else fail invalid_params("terms must be a list of operands")
  var terms = List<Formula>()
  size = items.count()
  terms.reserve(min(size, operands_left))
  var rest = copy items
  while terms.size < size and rest.next() is some(item) {
    invariant terms.size <= nodes.size
      and identical(nodes[terms.size..], asked.next_items(rest, size - terms.size))
    invariant every i, term in terms {
      asked.is_operand(nodes[i], levels) and meaning.value(term) == asked.operand(nodes[i], levels)
    }

    invariant operands_left
      == old operands_left - nodes[..terms.size].sum(term => asked.counts_as(term, levels))

    terms.push(read_operand(item, :term(terms.size), levels, edit operands_left))
  }

  Box.of(terms)
}

fn read_operand(
  given: json.Node,
  position: Position,
  levels: Size,
  edit operands_left: Size,
) -> Formula fails rpc.Error {
  spec count = asked.counts_as(given, levels)
  claim if succeeds {
    asked.is_operand(given, levels)
      and meaning.value(result) == asked.operand(given, levels)
      and operands_left == old operands_left - count
  }

  claim if asked.is_operand(given, levels)
      and asked.operand(given, levels).bottom != 0
      and count <= old operands_left {
    succeeds or require_only failed _
  }

  if operands_left == 0 {
    fail invalid_params("a formula may have at most {max_operands} operands")
  }

  operands_left -= 1
  if given.value() is not :object(_) {
    operand = read_written(given, position)
    if may_be_packed(position, levels) and as_small(operand) is some(small) { return small }
    return :written(Box.of(operand))
  }

  left_before = operands_left
  formula = read_inner_call(given, levels, edit operands_left) catch e {
    fail e.inside("{position}")
  }

  :inner(Box.of(InnerCall { position, operand_count: left_before - operands_left, formula }))
}

// A formula may have very many operands, so a short one is packed into its 16 bytes. The outer
// call's `a`, `b`, `base` or `radicand` stays `:written`, since read_call only makes a plain call
// out of those. A plain call is quicker, and is estimated differently.
fn may_be_packed(position: Position, levels: Size) -> Bool {
  is_in_inner_call = levels != max_depth - 1
  is_in_inner_call or position is :term(_)
}

fn read_inner_call(given: json.Node, levels: Size, edit operands_left: Size) -> Formula
    fails rpc.Error {
  if levels == 0 {
    fail invalid_params("calls may nest at most {max_depth} deep")
  }

  require_only(given, ["method", "params"], "an inner call")
  method = given.at("method").as_text() else fail invalid_params("method must be a string")
  if not inner_methods.has(method) {
    fail invalid_params("an inner method must be one of {inner_methods.join(", ")}")
  }

  request = rpc.Request { id: none, method, params: given.at("params") }
  read_formula(request, levels - 1, edit operands_left)
}

// Returns none if it's too long.
fn as_small(operand: Operand) -> Formula? {
  claim if result is some(small) { meaning.value(small) == meaning.ratio(operand) }

  unsigned = try operand.numerator.to_int()
  numerator = if operand.is_negative { -unsigned } else { unsigned }
  denominator = try u32.of(try operand.denominator.to_int())
  if operand.shift == 0 { return :small(numerator, denominator) }
  if denominator == 1 { :small_decimal(numerator, try i32.of(operand.shift)) } else { none }
}

fn pair(operator: Operator, take a: Formula, take b: Formula) -> Formula {
  claim meaning.value(result)
    == ratios.combined(operator, meaning.value(old a), meaning.value(old b))

  :terms(operator, Box.of([a, b]))
}

fn negated(take formula: Formula) -> Formula {
  if formula is :written(operand) { :written(Box.of(operand.negated())) } else { :negated(formula) }
}

// A zero that's written out is refused now. One that has to be worked out is found by the work.
fn inverted(take formula: Formula) -> Formula fails rpc.Error {
  if formula is :written(operand) {
    :written(Box.of(operand.inverted()))
  } else {
    :inverted(formula)
  }
}
