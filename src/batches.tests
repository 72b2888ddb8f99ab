// Batches as a client sees them.
import json
import ./actions
import ./session_helpers { full_replies, replies, run_turns, said, session_with }
import ./wire { batch, medium_call, request, short_call }

test "a batch gets one array, with nothing for its notifications" {
  notification = `{"jsonrpc":"2.0","method":"add","params":[1,2]}`
  line = batch([request(1, "add", "[1, 2]"), notification, request(2, "add", "[3, 4]")])
  expect replies(line) == [`[1 = "3", 2 = "7"]`]
  expect replies(batch([notification, notification])) == []
  expect replies("[1, []]") == ["[null error -32600, null error -32600]"]
}

test "a batch has 1 to 1000 requests" {
  expect replies("[]") == ["null error -32600"]
  expect replies(batch(List.filled(1000, request(1, "add", "[1, 2]"))))[0].count(`"3"`) == 1000
  expect replies(batch(List.filled(1001, request(1, "add", "[1, 2]")))) == ["null error -32600"]
}

test "a batch waits for its slowest call and keeps its order, and other lines pass it" {
  var session = session_with([batch([medium_call(1), "7", short_call(3)]), short_call(4)])
  expect said(edit session) == []
  run_turns(edit session)
  expect said(edit session)
    == ["4 = 15000 digits", "[1 = 80000 digits, null error -32600, 3 = 15000 digits]"]
}

test "one bad call in a batch doesn't spoil the others" {
  (bad, expected) = each(
    (`{"foo":"boo"}`, "null error -32600"),
    (request(2, "add", `{"a": 1, "a": 1, "b": 1}`), "2 error -32600"),
    (request(2, "factorial", "[1000000000]"), "2 error 2"),
    (request(2, "divide", "[1, 0]"), "2 error 1"),
    (request(2, "foobar", "[]"), "2 error -32601"),
    (request(2, `\ud800`, "[]"), "2 error -32601"),
    (request(2, "add", "[1e9999999, 1]"), "2 error 2"),
    (request(2, "factorial", "[1e99999]"), "2 error -32602"),
    (request(2, "add", "[1, {"[".repeat(20_000)}{"]".repeat(20_000)}]"), "2 error -32602"),
  )

  line = batch([request(1, "add", "[1, 2]"), bad, request(3, "add", "[3, 4]")])
  expect replies(line) == ["[1 = \"3\", {expected}, 3 = \"7\"]"]
}

// What a batch may hold. A `code` of none is a good call's, and `#` stands for its id.
table Sample       | code: Int? | members: Str {
  sum              | none       | `"id":#,"method":"subtract","params":["1/2","1/3"]`
  root             | none       | `"id":#,"method":"root","params":{"radicand":2,"places":9}`
  quick_if_alone   | none       | `"id":#,"method":"factorial","params":[900]`
  job              | none       | `"id":#,"method":"power","params":["-2/3",-25001]`
  formula          | none       | `"id":#,"method":"add","params":[1,{"method":"sum","params":[[2]]}]`
  formula_job      | none       | `"id":#,"method":"sum","params":[[{"method":"factorial","params":[900]}]]`
  decimals         | none       | `"id":#,"method":"add","params":[0.1,"2e-3"]`
  idle_cancel      | none       | `"id":#,"method":"cancel","params":["nothing"]`
  no_method        | -32600     | `"id":#`
  bad_method       | -32600     | `"id":#,"method":7`
  bad_id           | -32600     | `"id":[#],"method":"add","params":[1,2]`
  bad_params       | -32600     | `"id":#,"method":"add","params":"1,2"`
  repeated_name    | -32600     | `"id":#,"method":"cancel","params":{"id":#,"id":#}`
  unknown_method   | -32601     | `"id":#,"method":"rpc.\ud800"`
  missing_param    | -32602     | `"id":#,"method":"add","params":[1]`
  extra_param      | -32602     | `"id":#,"method":"cancel","params":[#,#]`
  bad_operand      | -32602     | `"id":#,"method":"add","params":[1e99999,"1/-2"]`
  bad_count        | -32602     | `"id":#,"method":"factorial","params":[-1]`
  bad_target       | -32602     | `"id":#,"method":"cancel","params":[[#]]`
  bad_inner_call   | -32602     | `"id":#,"method":"add","params":[1,{"method":"cancel","params":[#]}]`
  zero_divisor     | 1          | `"id":#,"method":"divide","params":[1,0]`
  zero_below       | 1          | `"id":#,"method":"add","params":[1,"1/0"]`
  even_root        | 1          | `"id":#,"method":"root","params":[-4]`
  zero_worked_out  | 1          | `"id":#,"method":"divide","params":[1,{"method":"sum","params":[[]]}]`
  negative_at_last | 1          | `"id":#,"method":"root","params":[{"method":"power","params":[-7,30001]}]`
  inner_too_large  | 2          | `"id":#,"method":"power","params":[{"method":"factorial","params":[9000000]},0]`
  too_large        | 2          | `"id":#,"method":"factorial","params":[1000000000000000]`
  endless_decimal  | 2          | `"id":#,"method":"add","params":[1,1e99999999999999999999]`
  too_large_midway | 2          | `"id":#,"method":"root","params":[2,1000000,5]`
}

fn Sample.written(self, id: Int) -> Text {
  `{"jsonrpc":"2.0",` + @members.replace("#", "{id}") + "}"
}

test "each sample is as good or as bad as it says" {
  sample = each(Sample.all)
  [reply] = replies(sample.written(1)) else panic("it has one reply")
  expect if sample.code is some(code) {
    reply.ends_with(" error {code}")
  } else {
    reply[..3] == "1 ="
  }
}

type Id = Int where 0 <= it <= 2  // There are few, so that calls often share one.

type Item =
  | sample(Sample, Id)
  | notification(Sample)
  | wrong_version(Sample, Id)
  | any_value(json.Sample)
  | any_params(json.Sample, Id)

fn Item.written(self) -> Text {
  match self {
    :sample(sample, id) => sample.written(id)
    :notification(sample) => sample.written(0).replace(`"id":0,"method"`, `"method"`)
    :wrong_version(sample, id) => sample.written(id).replace("2.0", "1.0")
    :any_value(value) => json.encode(value.tree())
    :any_params(value, id) => request(id, "add", json.encode(value.tree()))
  }
}

fn check_batch(messages: [Text]) {
  // On its own line, an array would be a batch.
  alone =
    messages.flat_map(message => full_replies(if message.starts_with("[") { "0" } else { message }))
  expected: List<Text> = if alone.is_empty() { [] } else { [batch(alone)] }
  expect full_replies(batch(messages)) == expected
}

test "each call in a batch gets the very reply that it would get alone" (items: [Item; 12]) {
  set_time_limit(120s)
  check_batch(items.map(item => item.written()))
}

test "every kind of bad call leaves the good calls around it alone, though they share its id" {
  bad = each(Sample.all.filter(sample => sample.code is not none))
  good = Sample.all.filter(sample => sample.code is none).map(sample => sample.written(1))
  check_batch(good + [bad.written(1)] + good)
}

test "a batch's quick calls can be worked out a few at a time, and its replies are the same" {
  line = batch(Sample.all.map(sample => sample.written(1)))
  var asked = actions.read_line(line, 1_000_000), turns = 0
  while asked.quick_cost_left() > 0 {
    asked.work_out_quick_calls(1)
    turns += 1
  }

  var session = session_with([])
  session.act_on(asked)
  run_turns(edit session)
  expect said(edit session) == replies(line)

  // Those are the first two samples, `formula`, `decimals` and `zero_worked_out`.
  expect turns == 5
}
