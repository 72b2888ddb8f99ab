// Messages and their ids as a client sees them.
import ./session_helpers { full_replies, replies }
import ./wire { request }

test "an id comes back as it was sent" {
  id = each(`"a\"b"`, `"1"`, "-1.50", "123456789012345678901234567890", "null")
  line = `{"jsonrpc":"2.0","method":"add","params":[1,2],"id":` + id + "}"
  expect replies(line) == ["{id} = \"3\""]
}

test "a notification or a blank line gets no reply" {
  expect replies(`{"jsonrpc":"2.0","method":"add","params":[1,2]}`) == []
  expect replies(`{"jsonrpc":"2.0","method":"unknown"}`) == []
  expect replies(" ") == []
}

test "a malformed message gets the standard's error" {
  expect replies(`{"jsonrpc":"2.0","method":"foobar,"params":"bar","baz]`) == ["null error -32700"]
  expect replies(`{"jsonrpc":"2.0","method":1,"params":"bar"}`) == ["null error -32600"]
  expect replies(`{"jsonrpc":"2.0","method":"add","id":[1]}`) == ["null error -32600"]
  expect replies(`{"jsonrpc":"2.0","method":"add","id":true}`) == ["null error -32600"]
  expect replies(`{"jsonrpc":"1.0","method":"add","id":4}`) == ["4 error -32600"]
  expect replies(request(4, "add", "null")) == ["4 error -32600"]
  expect replies(request(4, "foobar", "[]")) == ["4 error -32601"]
}

test "an error has the standard's members, and says what was wrong" {
  expect full_replies(request(1, "divide", "[1, 0]")) == [
    `{"jsonrpc":"2.0","id":1,"error":{"code":1,"message":"Undefined result","data":"division by zero"}}`,
  ]
}
