// Decides what to do about each message in a line.
//
// The decision depends on that message alone and can't fail, which is why one bad call in a batch
// doesn't spoil the others.
part quick_calls

import json
import ./calculation { Calculation, Solved }
import ./calls
import ./cost { Cost }
import ./estimates { MaxDigits }
import ./rpc

const max_batch_size = 1000

// A call takes up to three levels: itself, its params and its terms. A batch takes one more, and so
// does a call that's too deep, which has to be read to be refused as one.
const max_json_depth = 3 * calls.max_depth + 2

pub type Action = respond(Response) | heed(Notification)

// What's done about a message that gets exactly one reply.
pub type Response =
  | refuse(rpc.Id, rpc.Error)
  | cancel(id: rpc.Id, target: rpc.Id)
  | calculate(Calculation)
  | answer(Solved)  // A quick call becomes this once it's been worked out.

// What's done about a message that gets none.
pub type Notification = ignore | cancel(target: rpc.Id)

pub spec fn Response.id(self) -> rpc.Id {
  match self {
    :refuse(id, _) | :cancel(id, _) => id
    :calculate(calculation) => calculation.id
    :answer(solved) => solved.id
  }
}

// The id that it has to be answered under, if any.
pub spec fn Action.id(self) -> rpc.Id? {
  if self is :respond(response) { response.id() } else { none }
}

// The id whose calls it cancels, if any.
pub spec fn Action.target(self) -> rpc.Id? {
  match self {
    :respond(:cancel(_, target)) | :heed(:cancel(target)) => target
    else => none
  }
}

pub type Line = single(Action) | batch(List<Action>)

pub spec fn Line.actions(self) -> [Action] {
  match self {
    :single(action) => [action]
    :batch(actions) => actions
  }
}

pub fn Line.size(self) -> Size {
  if self is :batch(actions) { actions.size } else { 1 }
}

pub fn read_line(line: [u8], max_digits: MaxDigits) -> Line {
  claim if not line.trim().is_empty() and rpc.parse(line, max_json_depth) returns document {
    if document.root().as_list() is some(items) {
      if 1 <= items.list().size <= 1000 {
        result is :batch(actions)
          and identical(actions, items.list().map(item => decide(item, max_digits)))
      }
    } else {
      result is :single(action) and identical(action, decide(document.root(), max_digits))
    }
  }

  if line.trim().is_empty() { return :single(:heed(:ignore)) }
  document = rpc.parse(line, max_json_depth) catch e { return unreadable(e) }
  items = document.root().as_list() else return :single(decide(document.root(), max_digits))
  if not (1 <= items.count() <= max_batch_size) {
    return unreadable(rpc.invalid_request("a batch must have 1 to {max_batch_size} requests"))
  }

  :batch(items.list().map(item => decide(item, max_digits)))
}

// A line that holds no request that could be read.
pub fn unreadable(take error: rpc.Error) -> Line {
  :single(:respond(:refuse(rpc.unknown_id, error)))
}

fn decide(message: json.Node, max_digits: MaxDigits) -> Action {
  claim if rpc.read_request(message) fails error {
    result is :respond(:refuse(id, given))
      and id == (rpc.read_id(message.at("id")) else "null")
      and given == error
  }

  claim if rpc.read_request(message) returns request {
    result.id() == request.id
      and if request.method == "cancel" and calls.read_cancel(request) returns target {
        result.target() == target
      } else if request.method != "cancel"
          and request.id is some(id)
          and Calculation(id, request, max_digits) returns planned {
            result is :respond(:calculate(given)) and identical(given, planned)
          } else {
            result is :respond(:refuse(_, _)) | :heed(:ignore)
          }
  }

  claim if rpc.read_request(message) returns request and result is :respond(:refuse(id, given)) {
    if request.method == "cancel" {
      calls.read_cancel(request) fails error and given == error
    } else {
      Calculation(id, request, max_digits) fails error and given == error
    }
  }

  request = rpc.read_request(message) catch e {
    return :respond(:refuse(rpc.read_id(message.at("id")) else rpc.unknown_id, e))
  }

  id = request.id else return :heed(notification(request))
  :respond(response(id, request, max_digits) catch e { :refuse(id, e) })
}

fn response(id: Str, request: rpc.Request, max_digits: MaxDigits) -> Response fails rpc.Error {
  if request.method == "cancel" { return :cancel(id, calls.read_cancel(request)) }
  :calculate(Calculation(id, request, max_digits))
}

fn notification(request: rpc.Request) -> Notification {
  // Arithmetic changes nothing, so there's no point in doing it for a notification.
  if request.method != "cancel" { return :ignore }
  :cancel(calls.read_cancel(request) catch _ { return :ignore })
}
