import ./examples { random_digits }
import ./session_helpers { full_replies, output, receive, replies, run_turns, said, session_with }
import ./wire { all_summaries, batch, f, list, long_call, medium_call, request, short_call }

test "a cancel with no id acts in its place in a batch, and is left out of the array" {
  cancel = `{"jsonrpc":"2.0","method":"cancel","params":[1]}`
  expect replies(batch([cancel, long_call(1), cancel, short_call(1)]))
    == ["[1 error 3, 1 = 15000 digits]"]

  var session = session_with([long_call(1), batch([cancel])])
  expect said(edit session) == ["1 error 3"] and session.outbox.is_empty()
}

test "a quick call is answered at once, even while a slice is running" {
  var session = session_with([long_call(1)])
  [slice] = session.next_slices() else panic("one job gets the turn")
  receive(edit session, request(2, "add", "[1, 2]"))
  expect said(edit session) == [`2 = "3"`]

  session.finish_slice(slice.run())
  run_turns(edit session)
  expect said(edit session) == ["1 = 166714 digits"]
}

test "shorter jobs pass longer ones" {
  var session = session_with([long_call(1), medium_call(2), short_call(3)])
  run_turns(edit session)
  expect said(edit session) == ["3 = 15000 digits", "2 = 80000 digits", "1 = 166714 digits"]
}

test "a job that's nearly done goes before a shorter one that has more left" {
  var session = session_with([long_call(1)])
  run_turns(edit session, 4)
  expect said(edit session) == []

  // This is about half as much work in all.
  receive(edit session, request(2, "power", "[10, 99999]"))
  run_turns(edit session)
  expect said(edit session) == ["1 = 166714 digits", "2 = 100000 digits"]
}

test "a short call passes a huge one that has outrun its estimate" {
  var session = session_with([request(1, "factorial", "[100000]")])
  while session.jobs[0].calculation.spent() < session.jobs[0].calculation.estimate.cost {
    run_turns(edit session, 1)
  }

  receive(edit session, short_call(2))
  run_turns(edit session)
  expect said(edit session) == ["2 = 15000 digits", "1 = 456574 digits"]
}

test "a short call gets one of the next two turns, at every point in a huge call's work" {
  set_time_limit(120s)
  (method, params) = each(
    ("factorial", "[100000]"),
    ("power", `["7/3", 300000]`),
    ("root", "[3, 2, 160000]"),
    ("root", "[2, 40, 9999]"),
  )

  var session = session_with([request(1, method, params)])
  while session.has_jobs() {
    var with_short_call = copy session
    receive(edit with_short_call, short_call(2))
    run_turns(edit with_short_call, 2)
    expect said(edit with_short_call).has("2 = 15000 digits")
    run_turns(edit session, 1)
  }
}

test "a product passes a fraction of the same numbers, which takes longer to reduce" {
  params = "[{random_digits(20_000, 1)}, {random_digits(20_000, 2)}]"
  var session = session_with([request(1, "divide", params), request(2, "multiply", params)])
  run_turns(edit session)
  expect said(edit session).map(line => line[..3]) == ["2 =", "1 ="]
}

// These powers of ten are estimated at 0.09, 0.13, 0.95 and 1.06 ms.
test "a call is quick up to 1 ms on its own line, and up to 0.1 ms in a batch" {
  (exponent, is_quick_alone, is_quick_in_batch) =
    each((1500, true, true), (2000, true, false), (11_000, true, false), (12_000, false, false))

  line = request(1, "power", "[10, {exponent}]")
  expect session_with([line]).has_jobs() == not is_quick_alone
  expect session_with([batch([line])]).has_jobs() == not is_quick_in_batch
}

test "a quick call passes a full batch of calls that would each be quick alone" {
  full = batch(List.filled(1000, request(1, "power", "[10, 5000]")))
  var session = session_with([full, request(2, "add", "[1, 2]")])
  expect said(edit session) == [`2 = "3"`]
}

test "a batch of short sums overtakes a huge factorial" {
  sum = request(2, "add", "[{"9".repeat(1500)}, {"9".repeat(1500)}]")
  var session = session_with([long_call(1), batch(List.filled(60, sum))])
  run_turns(edit session)
  expect said(edit session).map(line => line[..4]) == ["[2 =", "1 = "]
}

type ShortExponent = Int where 2000 <= it <= 16_000
type Copies = Int where 1 <= it <= 25

test "short calls wait for less than a slice of a long one for each slice's worth of their own" (
  groups: [(ShortExponent, Copies, Bool); 3],
) {
  set_time_limit(120s)
  var session = session_with([request(1, "factorial", "[205022]")])
  for (exponent, copies, is_batch) in groups {
    lines = List.filled(copies, request(2, "power", "[10, {exponent}]"))
    for line in if is_batch { [batch(lines)] } else { lines } { receive(edit session, line) }
  }

  own_cost = session.jobs[1..].sum(job => job.cost_left())
  var slices_waited = 0
  while session.jobs.size > 1 {
    before = session.jobs[0].cost_left()
    run_turns(edit session, 1)
    if session.jobs[0].cost_left() != before { slices_waited += 1 }
  }

  expect slices_waited * 5_000_000 <= own_cost
}

test "an endless stream of shorter jobs doesn't hold a long one back" {
  var session = session_with([long_call(1)])
  for _ in 0..40 {
    receive(edit session, short_call(2))
    run_turns(edit session, 1)
  }

  expect said(edit session).has("1 = 166714 digits")
}

test "a slice that's stopped fails only its own call" {
  var session = session_with([batch([medium_call(1), short_call(2)])])
  expect session.next_slices().size == 1
  expect session.next_slices().is_empty()
  session.finish_slice(:stopped)
  run_turns(edit session)
  expect said(edit session) == ["[1 = 80000 digits, 2 error -32603]"]
}

test "progress rises toward 100, and then the answer comes" {
  var session = session_with([each(long_call(1), batch([long_call(1)]))])
  run_turns(edit session)
  var lines = all_summaries(output(edit session))
  expect lines.pop()?.contains("1 = 166714 digits") == true
  expect lines.size >= 4

  var last = 0
  for line in lines {
    percent = line.trim_prefix("1 at ").trim_suffix("%").to_int() else panic("not a notice")
    expect last + 5 <= percent < 100
    last = percent
  }

  expect last > 75
}

test "a notice has the id of the job that's being worked on" {
  var session = session_with([long_call(1), request(2, "factorial", "[30000]")])
  run_turns(edit session, 1)
  expect all_summaries(output(edit session)).map(line => line[..4]) == ["2 at"]
}

test "a repeated notice is the oldest job's last one, and there's none after its answer" {
  var session = session_with([long_call(1), long_call(2)])
  session.repeat_progress()
  expect all_summaries(output(edit session)) == ["1 at 0%"]

  run_turns(edit session, 2)
  session.repeat_progress()
  notices = all_summaries(output(edit session))
  expect notices.size >= 2 and notices.last() == notices.get(notices.size - 2)

  run_turns(edit session)
  session.repeat_progress()
  expect all_summaries(output(edit session)).last() == "2 = 166714 digits"
}

test "a cancel answers the call at once, and its running slice is dropped" {
  var session = session_with([short_call(1), medium_call(2)])
  [slice] = session.next_slices() else panic("one job gets the turn")
  receive(edit session, request(3, "cancel", `{"id": 1}`))
  expect said(edit session) == ["1 error 3", "3 = true"]

  receive(edit session, long_call(1))  // The old slice mustn't be taken for this call's.
  session.finish_slice(slice.run())
  run_turns(edit session)
  expect said(edit session) == ["2 = 80000 digits", "1 = 166714 digits"]
}

test "canceling a call leaves those that share its turn alone" {
  var session = session_with([short_call(1), short_call(2), short_call(3)])
  slices = session.next_slices()
  expect slices.size == 3

  receive(edit session, request(4, "cancel", "[2]"))
  for slice in slices { session.finish_slice(slice.run()) }
  expect said(edit session) == ["2 error 3", "4 = true", "1 = 15000 digits", "3 = 15000 digits"]
}

test "a cancel of another id, or of a call that's been answered, changes nothing" {
  var session = session_with([short_call(1), request(2, "add", "[1, 2]")])
  receive(edit session, request(3, "cancel", each(`["1"]`, "[2]", "[3]", "[null]")))
  receive(edit session, request(4, "cancel", each("[]", "[[1]]")))
  run_turns(edit session)
  expect said(edit session) == [`2 = "3"`, "3 = false", "4 error -32602", "1 = 15000 digits"]
}

test "a cancel can be a notification, and stops every call with that id" {
  cancel = `{"jsonrpc":"2.0","method":"cancel","params":[1]}`
  var session = session_with([long_call(1), long_call(1), cancel])
  expect said(edit session) == ["1 error 3", "1 error 3"]
}

test "canceling a call in a batch leaves the rest of it alone" {
  line = batch([long_call(1), request(2, "cancel", "[1]"), short_call(3)])
  expect replies(line) == ["[1 error 3, 2 = true, 3 = 15000 digits]"]
}

test "a cancel of id 1 leaves a call with id 1.0 alone" {
  other = request(1, "power", "[10, 14999]").replace(`"id":1`, `"id":1.0`)
  line = batch([request(1, "factorial", "[200000]"), other, request(2, "cancel", "[1]")])
  expect replies(line) == ["[1 error 3, 1.0 = 15000 digits, 2 = true]"]
  expect full_replies(line)[0].contains("\"id\":1.0,\"result\":\"1{"0".repeat(14_999)}\"")
}

test "a connection with too many jobs refuses another, but not a quick call or a cancel" {
  (job, room) = each(
    (short_call(1), 1000),
    (request(1, "factorial", "[205022]"), 68),
    (request(1, "power", `["10/9", 999999]`), 34),
  )
  var session = session_with(List.filled(room, job))
  expect said(edit session) == []

  receive(edit session, batch([job, request(2, "add", "[1, 2]")]))
  expect said(edit session) == [`[1 error -32001, 2 = "3"]`]

  receive(edit session, request(3, "cancel", "[1]"))
  receive(edit session, job)
  expect said(edit session) == List<Text>.filled(room, "1 error 3") + ["3 = true"]
}

test "a formula is charged for its terms, and for the inner results that it holds" {
  set_time_limit(120s)
  huge = f("power", ["10", "3999998"])
  (job, room) = each(
    (request(1, "sum", "[{list(List.filled(10_000, f("factorial", ["1"])))}]"), 53),
    (request(1, "power", list([f("subtract", [huge, huge]), "0"])), 8),
  )

  var session = session_with(List.filled(room, job))
  expect said(edit session) == []
  receive(edit session, job)
  expect said(edit session) == ["1 error -32001"]
}

test "a decimal term takes room for its characters, and not for the zeros that it stands for" {
  (term, most_each) = each(("1e30", 17), ("1.5", 19), ("7e999", 30), ("{"7".repeat(20)}e999", 160))
  session = session_with([request(1, "sum", "[{list(List.filled(1000, term))}]")])
  expect session.jobs[0].held_size <= 1000 * most_each
}

test "a formula that needs all of the room is let in alone" {
  set_time_limit(120s)
  line = request(1, "sum", "[{list(List.filled(33_000, f("factorial", ["1"])))}]")
  var session = new(10)
  for _ in 0..2 { receive(edit session, line) }
  receive(edit session, request(2, "add", "[1, 2]"))
  run_turns(edit session)
  expect said(edit session) == ["1 error -32001", `2 = "3"`, `1 = "33000"`]
}

type PartSize = Int where 1 <= it <= 2000

test "a job is charged for the room that its operands take, and that its answer will" (
  sizes: [PartSize; 4],
) {
  set_time_limit(120s)
  a = "\"{random_digits(sizes[0] + 2000, 1)}/{random_digits(sizes[1], 2)}\""
  b = "\"{random_digits(sizes[2], 3)}/{random_digits(sizes[3], 4)}\""
  lines = [
    request(1, "add", "[{a}, {b}]"),
    request(1, "divide", "[{a}, {b}]"),
    request(1, "power", "[{a}, -3]"),
    request(1, "root", "[{a}, 2, {sizes[2]}]"),
    request(1, "root", "[{b}, 1, 4000]"),
  ]

  framing = 100  // The JSON around the numbers.
  for line in lines {
    var session = session_with([batch([line])])
    charged = session.jobs.first()?.held_size else {
      expect said(edit session)[0].starts_with("[1 = ")  // It was quick, so it takes no room.
      continue
    }

    expect line.size <= charged + framing
    expect full_replies(line)[0].size <= charged + framing
  }
}

test "replies that wait in a batch use up the connection's room" {
  long_id = `{"jsonrpc":"2.0","method":"unknown","id":` + "1".repeat(3 << 20) + "}"
  var session = new(15_000)
  receive(edit session, batch([short_call(1), long_id]))
  receive(edit session, batch([short_call(2), long_id]))
  receive(edit session, short_call(3))
  expect said(edit session) == ["3 error -32001"]
}

test "a job's id uses up room too, and so does an answer that waits in a batch" {
  with_long_id = short_call(1).replace(`"id":1`, `"id":` + "1".repeat(1 << 20))
  with_answers = batch([short_call(1)] + List.filled(999, request(2, "power", "[10, 1000]")))
  var session = new(15_000)
  line = each(with_long_id, with_answers)
  for _ in 0..4 { receive(edit session, line) }
  expect said(edit session) == []

  receive(edit session, line)
  receive(edit session, line)
  expect said(edit session).last()?.contains("1 error -32001") == true
}

test "a waiting batch is charged for the text of its errors, and not for its notifications" {
  notification = `{"jsonrpc":"2.0","method":"add","params":[1,2]}`
  bad = request(2, "add", "[1, {f("unknown", [])}]")
  silent = session_with([batch([short_call(1)] + List.filled(999, notification))])
  expect silent.outbox.size_held_outside(:own_line) == 0

  with_error = session_with([batch([short_call(1), bad])])
  expect with_error.outbox.size_held_outside(:own_line) >= full_replies(bad)[0].size
}

test "a bad call's reply doesn't take the room that a good call in its batch needs" {
  long_id = `{"jsonrpc":"2.0","method":"unknown","id":` + "1".repeat(1 << 20) + "}"
  var session = new(15_000)
  for _ in 0..4 { receive(edit session, batch([short_call(1), long_id])) }

  receive(edit session, batch([long_id, short_call(2)]))
  run_turns(edit session)
  expect said(edit session).last()?.ends_with(" error -32601, 2 = 15000 digits]") == true
}

// What can happen to a session. There are few ids, so that they often collide.
type SmallId = Int where 0 <= it <= 2

type Message =
  | quick(SmallId)
  | short_job(SmallId)
  | job(SmallId)
  | bad(SmallId)
  | formula(SmallId)
  | undefined_formula(SmallId)
  | cancel(SmallId, target: SmallId)

type Event = single(Message) | several(Message, List<Message>) | start | finish | stop

// Returns its id and its text. A call's answer has as many digits as its id determines.
fn Message.written(self) -> (Int, Text) {
  match self {
    :quick(id) => (id, request(id, "power", "[10, {599 + id}]"))
    :short_job(id) => (id, request(id, "power", "[10, {11_999 + id}]"))
    :job(id) => (id, request(id, "power", "[10, {41_999 + id}]"))
    :bad(id) => (id, request(id, "divide", "[1, 0]"))
    :formula(id) => (id, request(id, "multiply", "[10, {f("power", ["10", "{41_998 + id}"])}]"))
    :undefined_formula(id) => (id, request(id, "root", "[{f("power", ["-10", "41999"])}]"))
    :cancel(id, target) => (id, request(id, "cancel", "[{target}]"))
  }
}

// Counts the answers off against the calls that are `waiting` under each id.
fn check_output(output: Str, edit waiting: [Int; 3]) {
  for line in all_summaries(output) {
    for part in line.trim_prefix("[").trim_suffix("]").split_text(", ") {
      id = part[..1].to_int() else panic("an unknown id")
      expect waiting[id] > 0
      if part.ends_with("%") { continue }
      waiting[id] -= 1
      if part.ends_with("digits") {
        expect [600, 12_000, 42_000].any(size => part == "{id} = {size + id} digits")
      }
    }
  }
}

test "every call gets one answer and no notice after it, whatever the order of events" (
  events: [Event; 10],
) {
  set_time_limit(120s)
  var session = new(1_000_000), waiting = [0; 3], running = List<Slice>()
  for event in events {
    match event {
      :single(message) => {
        (id, text) = message.written()
        waiting[id] += 1
        receive(edit session, text)
      }
      :several(first, rest) => {
        messages = ([first] + rest.first_items(3)).map(message => message.written())
        for (id, _) in messages { waiting[id] += 1 }
        receive(edit session, batch(messages.map(((_, text)) => text)))
      }
      :start => running.append(session.next_slices())
      :finish => if not running.is_empty() { session.finish_slice(running.remove(0).run()) }
      :stop => if not running.is_empty() {
        _ = running.remove(0)
        session.finish_slice(:stopped)
      }
    }

    check_output(output(edit session), edit waiting)
  }

  for slice in running { session.finish_slice(slice.run()) }
  run_turns(edit session)
  check_output(output(edit session), edit waiting)
  expect waiting == [0, 0, 0]
  expect session.outbox.is_empty()
}

test "a sum of 5000-digit numbers is still quick" {
  var session = session_with([request(1, "add", "[{"9".repeat(5000)}, {"9".repeat(5000)}]")])
  expect said(edit session) == ["1 = 5001 digits"]
}
