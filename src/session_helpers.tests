// Helpers that take lines through a session, with no socket, for the other tests.
import json
import ./actions
import ./estimates { MaxDigits }
import ./messages
import ./session { Session }
import ./wire { outer, summaries }

// Does what intake.stet does, without its waits, and then acts on the line.
pub fn receive(edit client: Session, line: [u8]) {
  var asked = actions.read_line(line, client.max_digits)
  asked.work_out_quick_calls()
  client.act_on(asked)
}

pub fn session_with(lines: [Text], max_digits: MaxDigits = 1_000_000) -> Session {
  var client = session.new(max_digits)
  for line in lines { receive(edit client, line) }
  client
}

// Runs this many turns, or else all that there's work for.
pub fn run_turns(edit client: Session, turns: Int = Int.max_value()) {
  for _ in 0..turns {
    slices = client.next_slices()
    if slices.is_empty() { return }
    for slice in slices { client.finish_slice(slice.run()) }
  }
}

// Returns what the session has to send by now, and forgets it.
pub fn output(edit client: Session) -> Text {
  var text = ""
  messages.write(client.take_output(), piece => text.add(piece))
  text
}

// The same, as a summary of each reply.
pub fn said(edit client: Session) -> List<Text> { summaries(output(edit client)) }

// Returns all that a new session sends for one line.
pub fn output_for(line: Str, max_digits: MaxDigits = 1_000_000) -> Text {
  var client = session_with([line], max_digits)
  run_turns(edit client)
  output(edit client)
}

// The same, as a summary of each reply.
pub fn replies(line: Str) -> List<Text> { summaries(output_for(line)) }

// The same, as the whole text of each reply.
pub fn full_replies(line: Str) -> List<Text> {
  output_for(line)
    .lines()
    .filter_map(reply => if reply.contains(`"percent"`) { none } else { Text(reply) })
}

// Returns the result, or the error's code and any path, such as `-32602 at b.terms[2]`.
pub fn outcome(call: Str, max_digits: MaxDigits = 1_000_000) -> Text {
  lines = output_for(outer(1, call), max_digits)
  reply = json.parse(lines.lines().last() else panic("there's a reply"))
  if reply.root().get("result") is some(value) { return value.as_text() else value.json() }

  code = reply.at("error").at("code").int()
  explanation = reply.at("error").at("data").text()
  first_word = explanation.cut(' ').0
  if first_word.strip_suffix(":") is some(path) { "{code} at {path}" } else { "{code}" }
}
