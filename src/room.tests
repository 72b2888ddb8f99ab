import ./call_helpers { random_digits }
import ./session_helpers { full_replies, receive, run_turns, said, session_with }
import ./wire { batch, f, list, request, short_call }

test "a connection with too many jobs refuses another, but not a quick call or a cancel" {
  (job, room) = each(
    (short_call(1), 1000),
    (request(1, "factorial", "[205022]"), 68),
    (request(1, "power", `["10/9", 999999]`), 34),
  )
  var session = session_with(List.filled(room, job))
  expect said(edit session) == []

  receive(edit session, batch([job, request(2, "add", "[1, 2]")]))
  expect said(edit session) == [`[1 error -32001, 2 = "3"]`]

  receive(edit session, request(3, "cancel", "[1]"))
  receive(edit session, job)
  expect said(edit session) == List<Text>.filled(room, "1 error 3") + ["3 = true"]
}

test "a formula is charged for its terms, and for the inner results that it holds" {
  set_time_limit(120s)
  huge = f("power", ["10", "3999998"])
  (job, room) = each(
    (request(1, "sum", "[{list(List.filled(10_000, f("factorial", ["1"])))}]"), 53),
    (request(1, "power", list([f("subtract", [huge, huge]), "0"])), 8),
  )

  var session = session_with(List.filled(room, job))
  expect said(edit session) == []
  receive(edit session, job)
  expect said(edit session) == ["1 error -32001"]
}

test "a decimal term takes room for its characters, and not for the zeros that it stands for" {
  (term, most_each) = each(("1e30", 17), ("1.5", 19), ("7e999", 30), ("{"7".repeat(20)}e999", 160))
  session = session_with([request(1, "sum", "[{list(List.filled(1000, term))}]")])
  expect session.jobs[0].held_size <= 1000 * most_each
}

test "a formula that needs all of the room is let in alone" {
  set_time_limit(120s)
  line = request(1, "sum", "[{list(List.filled(33_000, f("factorial", ["1"])))}]")
  var session = new(10)
  for _ in 0..2 { receive(edit session, line) }
  receive(edit session, request(2, "add", "[1, 2]"))
  run_turns(edit session)
  expect said(edit session) == ["1 error -32001", `2 = "3"`, `1 = "33000"`]
}

type PartSize = Int where 1 <= it <= 2000

test "a job is charged for the room that its operands take, and that its answer will" (
  sizes: [PartSize; 4],
) {
  set_time_limit(120s)
  a = "\"{random_digits(sizes[0] + 2000, 1)}/{random_digits(sizes[1], 2)}\""
  b = "\"{random_digits(sizes[2], 3)}/{random_digits(sizes[3], 4)}\""
  lines = [
    request(1, "add", "[{a}, {b}]"),
    request(1, "divide", "[{a}, {b}]"),
    request(1, "power", "[{a}, -3]"),
    request(1, "root", "[{a}, 2, {sizes[2]}]"),
    request(1, "root", "[{b}, 1, 4000]"),
  ]

  framing = 100  // The JSON around the numbers.
  for line in lines {
    var session = session_with([batch([line])])
    charged = session.jobs.first()?.held_size else {
      expect said(edit session)[0].starts_with("[1 = ")  // It was quick, so it takes no room.
      continue
    }

    expect line.size <= charged + framing
    expect full_replies(line)[0].size <= charged + framing
  }
}

test "replies that wait in a batch use up the connection's room" {
  long_id = `{"jsonrpc":"2.0","method":"unknown","id":` + "1".repeat(3 << 20) + "}"
  var session = new(15_000)
  receive(edit session, batch([short_call(1), long_id]))
  receive(edit session, batch([short_call(2), long_id]))
  receive(edit session, short_call(3))
  expect said(edit session) == ["3 error -32001"]
}

test "a job's id uses up room too, and so does an answer that waits in a batch" {
  with_long_id = short_call(1).replace(`"id":1`, `"id":` + "1".repeat(1 << 20))
  with_answers = batch([short_call(1)] + List.filled(999, request(2, "power", "[10, 1000]")))
  var session = new(15_000)
  line = each(with_long_id, with_answers)
  for _ in 0..4 { receive(edit session, line) }
  expect said(edit session) == []

  receive(edit session, line)
  receive(edit session, line)
  expect said(edit session).last()?.contains("1 error -32001") == true
}

test "a waiting batch is charged for the text of its errors, and not for its notifications" {
  notification = `{"jsonrpc":"2.0","method":"add","params":[1,2]}`
  bad = request(2, "add", "[1, {f("unknown", [])}]")
  silent = session_with([batch([short_call(1)] + List.filled(999, notification))])
  expect silent.outbox.size_held_outside(:own_line) == 0

  with_error = session_with([batch([short_call(1), bad])])
  expect with_error.outbox.size_held_outside(:own_line) >= full_replies(bad)[0].size
}

test "a bad call's reply doesn't take the room that a good call in its batch needs" {
  long_id = `{"jsonrpc":"2.0","method":"unknown","id":` + "1".repeat(1 << 20) + "}"
  var session = new(15_000)
  for _ in 0..4 { receive(edit session, batch([short_call(1), long_id])) }

  receive(edit session, batch([long_id, short_call(2)]))
  run_turns(edit session)
  expect said(edit session).last()?.ends_with(" error -32601, 2 = 15000 digits]") == true
}
