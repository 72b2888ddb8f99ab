// Helpers that take a line through a session, for the other tests.
import json
import ./actions
import ./estimates { MaxDigits }
import ./messages
import ./session { Session }
import ./wire { outer }

pub fn receive(edit client: Session, line: [u8]) {
  var asked = actions.read_line(line, client.max_digits)
  asked.work_out_quick_calls()
  client.act_on(asked)
}

// Does all of the session's work, and returns what it says.
pub fn output(take client: Session) -> Text {
  while client.has_jobs() {
    for slice in client.next_slices() { client.finish_slice(slice.run()) }
  }

  var text = ""
  messages.write(client.take_output(), piece => text.add(piece))
  text
}

pub fn output_for(line: Str, max_digits: MaxDigits = 1_000_000) -> Text {
  var client = session.new(max_digits)
  receive(edit client, line)
  output(client)
}

// Returns the result, or the error's code and any path, such as `-32602 at b.terms[2]`.
pub fn outcome(call: Str, max_digits: MaxDigits = 1_000_000) -> Text {
  lines = output_for(outer(1, call), max_digits)
  reply = json.parse(lines.lines().last() else panic("there's a reply"))
  if reply.root().get("result") is some(value) { return value.as_text() else value.json() }

  code = reply.at("error").at("code").int()
  explanation = reply.at("error").at("data").text()
  first_word = explanation.cut(' ').0
  if first_word.strip_suffix(":") is some(path) { "{code} at {path}" } else { "{code}" }
}
