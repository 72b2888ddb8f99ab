import ./session_helpers { receive, run_turns, said, session_with }
import ./wire { batch, long_call, request }

test "a quick call is answered at once, even while a slice is running" {
  var session = session_with([long_call(1)])
  [slice] = session.next_slices() else panic("one job gets the turn")
  receive(edit session, request(2, "add", "[1, 2]"))
  expect said(edit session) == [`2 = "3"`]

  session.finish_slice(slice.run())
  run_turns(edit session)
  expect said(edit session) == ["1 = 166714 digits"]
}

// These powers of ten are estimated at 0.09, 0.13, 0.95 and 1.06 ms.
test "a call is quick up to 1 ms on its own line, and up to 0.1 ms in a batch" {
  (exponent, is_quick_alone, is_quick_in_batch) =
    each((1500, true, true), (2000, true, false), (11_000, true, false), (12_000, false, false))

  line = request(1, "power", "[10, {exponent}]")
  expect session_with([line]).has_jobs() == not is_quick_alone
  expect session_with([batch([line])]).has_jobs() == not is_quick_in_batch
}

test "a quick call passes a full batch of calls that would each be quick alone" {
  full = batch(List.filled(1000, request(1, "power", "[10, 5000]")))
  var session = session_with([full, request(2, "add", "[1, 2]")])
  expect said(edit session) == [`2 = "3"`]
}

test "a sum of 5000-digit numbers is still quick" {
  var session = session_with([request(1, "add", "[{"9".repeat(5000)}, {"9".repeat(5000)}]")])
  expect said(edit session) == ["1 = 5001 digits"]
}
