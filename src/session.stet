// The rules of one connection. Lines come in and lines go out, and nothing here waits or touches a
// socket, so a test can put the events in any order.
import json
import ./calls
import ./estimates { MaxDigits }
import ./rpc
import ./work

const max_batch_size = 1000

pub type Session { max_digits: MaxDigits, output: Text = "" }

pub fn new(max_digits: MaxDigits) -> Session { Session { max_digits } }

// Returns the lines that are ready for the client, and forgets them.
pub fn Session.take_output(edit self) -> Text { replace(edit @output, "") }

fn Session.send(edit self, message: Str) { @output.add("{message}\n") }

// Answers a line that holds no request that could be read.
pub fn Session.reject_line(edit self, error: rpc.Error) {
  @send(rpc.error_reply(rpc.unknown_id, error))
}

pub fn Session.receive(edit self, line: [u8]) {
  if line.trim().is_empty() { return }
  document = rpc.parse(line) catch e { return @reject_line(e) }
  if document.root().as_list() is some(messages) { return @receive_batch(messages) }
  if @reply_to(document.root()) is some(reply) { @send(reply) }
}

fn Session.receive_batch(edit self, messages: json.Items) {
  if not (1 <= messages.count() <= max_batch_size) {
    return @reject_line(rpc.invalid_request("a batch must have 1 to {max_batch_size} requests"))
  }

  replies = messages.filter_map(message => @reply_to(message))
  if not replies.is_empty() { @send(rpc.batch_reply(replies)) }
}

fn Session.reply_to(self, message: json.Node) -> Text? {
  request = rpc.read_request(message) catch e {
    return rpc.error_reply(rpc.read_id(message.at("id")) else rpc.unknown_id, e)
  }

  // Arithmetic changes nothing, so there's no point in doing it for a notification.
  id = try request.id
  call = calls.read_call(request) catch e { return rpc.error_reply(id, e) }
  estimates.estimate(call).check(@max_digits) catch e { return rpc.error_reply(id, e) }
  rpc.result_reply(id, result_json(work.plan(call).finish()))
}

// Numbers are sent as strings, because many JSON readers round a long number.
fn result_json(answer: work.Answer) -> Text {
  is_exact = answer.is_exact else return json.quote(answer.digits)
  json.object().put("root", answer.digits).put("exact", is_exact).finish()
}
