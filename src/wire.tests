// Helpers that write requests and summarize replies, for the other tests.
import json

// `params` is JSON text.
pub fn request(id: Int, method: Str, params: Str) -> Text {
  "\{\"jsonrpc\":\"2.0\",\"id\":{id},\"method\":\"{method}\",\"params\":{params}}"
}

// An inner call, with its params by position.
pub fn f(method: Str, params: [Text]) -> Text {
  "\{\"method\":\"{method}\",\"params\":{list(params)}}"
}

// Makes a request of what `f` wrote.
pub fn outer(id: Int, call: Str) -> Text { "\{\"jsonrpc\":\"2.0\",\"id\":{id},{call[1..]}" }

pub fn list(items: [Text]) -> Text { "[{items.join(",")}]" }

pub fn batch(requests: [Text]) -> Text { list(requests) }

// None of these is quick. A long call takes several turns, and a medium one a few.
pub fn long_call(id: Int) -> Text { request(id, "factorial", "[40000]") }
pub fn medium_call(id: Int) -> Text { request(id, "power", "[10, 79999]") }

// This has one turn to itself, and several short calls share one.
pub fn one_turn_call(id: Int) -> Text { request(id, "power", "[10, 49999]") }
pub fn short_call(id: Int) -> Text { request(id, "power", "[10, 14999]") }

// Returns a few words for each line of the server's, such as `1 = "5"`, `2 error -32601` or
// `3 at 40%`.
pub fn all_summaries(output: Str) -> List<Text> {
  output.lines().map(line => summary(json.parse(line).root()))
}

// The same, without the progress notices.
pub fn summaries(output: Str) -> List<Text> {
  all_summaries(output).filter(line => not line.ends_with("%"))
}

fn summary(message: json.Node) -> Text {
  if message.as_list() is some(items) { return "[{items.map(item => summary(item)).join(", ")}]" }

  expect message.at("jsonrpc").text() == "2.0"
  if message.get("params") is some(params) {
    expect message.at("method").text() == "progress" and message.get("id") is none
    return "{params.at("id").json()} at {params.at("percent").int()}%"
  }

  id = message.get("id") else panic("a reply has no id")
  if message.get("result") is some(value) { return "{id.json()} = {shortened(value.json())}" }
  "{id.json()} error {message.at("error").at("code").int()}"
}

fn shortened(value: Str) -> Text {
  if value.size <= 500 { value } else { "{value.size - 2} digits" }
}
