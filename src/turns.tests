import ./call_helpers { random_digits }
import ./session_helpers { receive, run_turns, said, session_with }
import ./wire { batch, long_call, medium_call, request, short_call }

test "shorter jobs pass longer ones" {
  var session = session_with([long_call(1), medium_call(2), short_call(3)])
  run_turns(edit session)
  expect said(edit session) == ["3 = 15000 digits", "2 = 80000 digits", "1 = 166714 digits"]
}

test "a job that's nearly done goes before a shorter one that has more left" {
  var session = session_with([long_call(1)])
  run_turns(edit session, 4)
  expect said(edit session) == []

  // This is about half as much work in all.
  receive(edit session, request(2, "power", "[10, 99999]"))
  run_turns(edit session)
  expect said(edit session) == ["1 = 166714 digits", "2 = 100000 digits"]
}

test "a short call passes a huge one that has outrun its estimate" {
  var session = session_with([request(1, "factorial", "[100000]")])
  while session.jobs[0].calculation.spent() < session.jobs[0].calculation.estimate.cost {
    run_turns(edit session, 1)
  }

  receive(edit session, short_call(2))
  run_turns(edit session)
  expect said(edit session) == ["2 = 15000 digits", "1 = 456574 digits"]
}

test "a short call gets one of the next two turns, at every point in a huge call's work" {
  set_time_limit(120s)
  (method, params) = each(
    ("factorial", "[100000]"),
    ("power", `["7/3", 300000]`),
    ("root", "[3, 2, 160000]"),
    ("root", "[2, 40, 9999]"),
  )

  var session = session_with([request(1, method, params)])
  while session.has_jobs() {
    var with_short_call = copy session
    receive(edit with_short_call, short_call(2))
    run_turns(edit with_short_call, 2)
    expect said(edit with_short_call).has("2 = 15000 digits")
    run_turns(edit session, 1)
  }
}

test "a product passes a fraction of the same numbers, which takes longer to reduce" {
  params = "[{random_digits(20_000, 1)}, {random_digits(20_000, 2)}]"
  var session = session_with([request(1, "divide", params), request(2, "multiply", params)])
  run_turns(edit session)
  expect said(edit session).map(line => line[..3]) == ["2 =", "1 ="]
}

test "a batch of short sums overtakes a huge factorial" {
  sum = request(2, "add", "[{"9".repeat(1500)}, {"9".repeat(1500)}]")
  var session = session_with([long_call(1), batch(List.filled(60, sum))])
  run_turns(edit session)
  expect said(edit session).map(line => line[..4]) == ["[2 =", "1 = "]
}

type ShortExponent = Int where 2000 <= it <= 16_000
type Copies = Int where 1 <= it <= 25

test "short calls wait for less than a slice of a long one for each slice's worth of their own" (
  groups: [(ShortExponent, Copies, Bool); 3],
) {
  set_time_limit(120s)
  var session = session_with([request(1, "factorial", "[205022]")])
  for (exponent, copies, is_batch) in groups {
    lines = List.filled(copies, request(2, "power", "[10, {exponent}]"))
    for line in if is_batch { [batch(lines)] } else { lines } { receive(edit session, line) }
  }

  own_cost = session.jobs[1..].sum(job => job.cost_left())
  var slices_waited = 0
  while session.jobs.size > 1 {
    before = session.jobs[0].cost_left()
    run_turns(edit session, 1)
    if session.jobs[0].cost_left() != before { slices_waited += 1 }
  }

  expect slices_waited * 5_000_000 <= own_cost
}

test "an endless stream of shorter jobs doesn't hold a long one back" {
  var session = session_with([long_call(1)])
  for _ in 0..40 {
    receive(edit session, short_call(2))
    run_turns(edit session, 1)
  }

  expect said(edit session).has("1 = 166714 digits")
}

test "a slice that's stopped fails only its own call" {
  var session = session_with([batch([medium_call(1), short_call(2)])])
  expect session.next_slices().size == 1
  expect session.next_slices().is_empty()
  session.finish_slice(:stopped)
  run_turns(edit session)
  expect said(edit session) == ["[1 = 80000 digits, 2 error -32603]"]
}
