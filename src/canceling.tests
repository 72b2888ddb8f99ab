import ./session_helpers { full_replies, receive, replies, run_turns, said, session_with }
import ./wire { batch, long_call, medium_call, request, short_call }

test "a cancel answers the call at once, and its running slice is dropped" {
  var session = session_with([short_call(1), medium_call(2)])
  [slice] = session.next_slices() else panic("one job gets the turn")
  receive(edit session, request(3, "cancel", `{"id": 1}`))
  expect said(edit session) == ["1 error 3", "3 = true"]

  receive(edit session, long_call(1))  // The old slice mustn't be taken for this call's.
  session.finish_slice(slice.run())
  run_turns(edit session)
  expect said(edit session) == ["2 = 80000 digits", "1 = 166714 digits"]
}

test "canceling a call leaves those that share its turn alone" {
  var session = session_with([short_call(1), short_call(2), short_call(3)])
  slices = session.next_slices()
  expect slices.size == 3

  receive(edit session, request(4, "cancel", "[2]"))
  for slice in slices { session.finish_slice(slice.run()) }
  expect said(edit session) == ["2 error 3", "4 = true", "1 = 15000 digits", "3 = 15000 digits"]
}

test "a cancel of another id, or of a call that's been answered, changes nothing" {
  var session = session_with([short_call(1), request(2, "add", "[1, 2]")])
  receive(edit session, request(3, "cancel", each(`["1"]`, "[2]", "[3]", "[null]")))
  receive(edit session, request(4, "cancel", each("[]", "[[1]]")))
  run_turns(edit session)
  expect said(edit session) == [`2 = "3"`, "3 = false", "4 error -32602", "1 = 15000 digits"]
}

test "a cancel can be a notification, and stops every call with that id" {
  cancel = `{"jsonrpc":"2.0","method":"cancel","params":[1]}`
  var session = session_with([long_call(1), long_call(1), cancel])
  expect said(edit session) == ["1 error 3", "1 error 3"]
}

test "a cancel with no id acts in its place in a batch, and is left out of the array" {
  cancel = `{"jsonrpc":"2.0","method":"cancel","params":[1]}`
  expect replies(batch([cancel, long_call(1), cancel, short_call(1)]))
    == ["[1 error 3, 1 = 15000 digits]"]

  var session = session_with([long_call(1), batch([cancel])])
  expect said(edit session) == ["1 error 3"] and session.outbox.is_empty()
}

test "canceling a call in a batch leaves the rest of it alone" {
  line = batch([long_call(1), request(2, "cancel", "[1]"), short_call(3)])
  expect replies(line) == ["[1 error 3, 2 = true, 3 = 15000 digits]"]
}

test "a cancel of id 1 leaves a call with id 1.0 alone" {
  other = request(1, "power", "[10, 14999]").replace(`"id":1`, `"id":1.0`)
  line = batch([request(1, "factorial", "[200000]"), other, request(2, "cancel", "[1]")])
  expect replies(line) == ["[1 error 3, 1.0 = 15000 digits, 2 = true]"]
  expect full_replies(line)[0].contains("\"id\":1.0,\"result\":\"1{"0".repeat(14_999)}\"")
}
