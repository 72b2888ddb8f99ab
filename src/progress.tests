import ./session_helpers { output, run_turns, session_with }
import ./wire { all_summaries, batch, long_call, request }

test "progress rises toward 100, and then the answer comes" {
  var session = session_with([each(long_call(1), batch([long_call(1)]))])
  run_turns(edit session)
  var lines = all_summaries(output(edit session))
  expect lines.pop()?.contains("1 = 166714 digits") == true
  expect lines.size >= 4

  var last = 0
  for line in lines {
    percent = line.trim_prefix("1 at ").trim_suffix("%").to_int() else panic("not a notice")
    expect last + 5 <= percent < 100
    last = percent
  }

  expect last > 75
}

test "a notice has the id of the job that's being worked on" {
  var session = session_with([long_call(1), request(2, "factorial", "[30000]")])
  run_turns(edit session, 1)
  expect all_summaries(output(edit session)).map(line => line[..4]) == ["2 at"]
}

test "a repeated notice is the oldest job's last one, and there's none after its answer" {
  var session = session_with([long_call(1), long_call(2)])
  session.repeat_progress()
  expect all_summaries(output(edit session)) == ["1 at 0%"]

  run_turns(edit session, 2)
  session.repeat_progress()
  notices = all_summaries(output(edit session))
  expect notices.size >= 2 and notices.last() == notices.get(notices.size - 2)

  run_turns(edit session)
  session.repeat_progress()
  expect all_summaries(output(edit session)).last() == "2 = 166714 digits"
}
