// The messages of JSON-RPC 2.0. This module knows nothing about arithmetic.
import json

// A request's id, as JSON text, so that a number of any length goes back as it came.
pub type Id = Text

// The id in a reply to a message whose own id couldn't be read.
pub const unknown_id = "null"

pub table ErrorKind | code: Int | message: Str {
  parse_error       | -32700    | "Parse error"
  invalid_request   | -32600    | "Invalid Request"
  method_not_found  | -32601    | "Method not found"
  invalid_params    | -32602    | "Invalid params"
  internal_error    | -32603    | "Internal error"
  full              | -32000    | "Too many connections"
  busy              | -32001    | "Too much work waiting"
  shutting_down     | -32002    | "Shutting down"
  undefined         | 1         | "Undefined result"
  too_large         | 2         | "Result too large"
  canceled          | 3         | "Canceled"
}

// Why a call has no result. `detail` is a sentence for the person who wrote the client.
// `path` leads to the param that's at fault, and is empty if that's the call itself.
pub data Error { kind: ErrorKind, detail: Text, path: Text = "" }

// Returns the same error as it's seen from outside the named param.
pub fn Error.inside(take self, param: Str) -> Error {
  Error { ..self, path: if @path.is_empty() { param } else { "{param}.{@path}" } }
}

// A request with no id is a notification, which is never answered.
pub data Request { id: Id?, method: Str, params: json.Node }

// A repeated name or deep nesting is a fault of one request, so it mustn't fail a whole batch here.
// What's nested beyond `max_depth` is left unread.
pub fn parse(line: [u8], max_depth: Size) -> json.Doc fails Error {
  options = json.Options { max_depth, allow_duplicates: true, keep_deeper_raw: true }
  json.parse_with(line, options) catch e { fail Error { kind: :parse_error, detail: "{e}" } }
}

// Returns none unless the value is one that an id may be.
pub fn read_id(value: json.Node) -> Id? {
  if value.value() is :text(_) | :number(_) | :null { value.json() } else { none }
}

pub fn read_request(message: json.Node) -> Request fails Error {
  if message.value() is not :object(_) { fail invalid_request("a request must be an object") }
  if message.has_duplicate_names() { fail invalid_request("a name is repeated") }
  if message.at("jsonrpc").as_text() != "2.0" { fail invalid_request(`jsonrpc must be "2.0"`) }
  method = message.at("method").as_text() else fail invalid_request("method must be a string")

  params = message.at("params")
  if params.value() is not :missing | :list(_) | :object(_) {
    fail invalid_request("params must be an array or an object")
  }

  given_id = message.get("id") else return Request { id: none, method, params }
  id = read_id(given_id) else fail invalid_request("id must be a string, a number or null")
  Request { id, method, params }
}

pub fn invalid_request(detail: Str) -> Error { Error { kind: :invalid_request, detail } }

// `value` is JSON text.
pub fn result_reply(id: Str, value: Str) -> Text {
  json.object().put("jsonrpc", "2.0").raw("id", id).raw("result", value).finish()
}

pub fn error_reply(id: Str, error: Error) -> Text {
  explanation = if error.path.is_empty() { error.detail } else { "{error.path}: {error.detail}" }
  body = json.object()
    .put("code", error.kind.code)
    .put("message", error.kind.message)
    .put("data", explanation)
  json.object().put("jsonrpc", "2.0").raw("id", id).object("error", body).finish()
}

pub fn notification(method: Str, take params: json.Writer) -> Text {
  json.object().put("jsonrpc", "2.0").put("method", method).object("params", params).finish()
}
