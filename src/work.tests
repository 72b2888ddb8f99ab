import ./examples { call }

fn answer(method: Str, params: Str) -> Text { plan(call(method, params)).finish() }

expect answer("subtract", "[3, 10]") == "-7"
expect answer("subtract", "[-3, -3]") == "0"
expect answer("multiply", "[-4294967296, 4294967296]") == "-18446744073709551616"
expect answer("multiply", "[-5, 0]") == "0"
expect answer("power", "[2, 100]") == "1267650600228229401496703205376"
expect answer("power", "[-3, 3]") == "-27"
expect answer("power", "[0, 0]") == "1"
expect answer("power", "[-1, 999999999999999]") == "-1"
expect answer("factorial", "[0]") == "1"
expect answer("factorial", "[25]") == "15511210043330985984000000"

test "the answer is the same wherever the work is paused" (budgets: [u16]) {
  for (method, params) in [("factorial", "[900]"), ("power", "[-7, 3001]")] {
    var work = plan(call(method, params))
    for budget in budgets { work.advance(F64(budget)) }
    expect work.finish() == answer(method, params)
  }
}
