// Decides what to do about each message in a line.
//
// The decision depends on that message alone and can't fail, which is why one bad call in a batch
// doesn't spoil the others.
import json
import ./calculation { Calculation }
import ./calls
import ./cost { Cost }
import ./estimates { MaxDigits }
import ./rpc

const max_batch_size = 1000

// The most that a call may cost and still be answered as it's received. Its connection waits for
// that, so it's less in a batch, which is received all at once.
pub const max_quick_cost_alone: Cost = 1e6
pub const max_quick_cost_in_batch: Cost = 100e3

// A call takes up to three levels: itself, its params and its terms. A batch takes one more, and so
// does a call that's too deep, which has to be read to be refused as one.
const max_json_depth = 3 * calls.max_depth + 2

pub type Action =
  | ignore
  | refuse(rpc.Id, rpc.Error)
  | cancel(id: rpc.Id?, target: rpc.Id)
  | calculate(Calculation)

// The id that it has to be answered under, if any.
pub spec fn Action.id(self) -> rpc.Id? {
  match self {
    :ignore => none
    :refuse(id, _) => id
    :cancel(id, _) => id
    :calculate(calculation) => calculation.id
  }
}

pub fn Action.is_answered(self) -> Bool {
  claim result == (@id() is not none)

  self is not :ignore | :cancel(none, _)
}

pub type Line = single(Action) | batch(List<Action>)

pub spec fn Line.actions(self) -> [Action] {
  match self {
    :single(action) => [action]
    :batch(actions) => actions
  }
}

pub fn Line.size(self) -> Size {
  if self is :batch(actions) { actions.size } else { 1 }
}

// The estimated cost of its quick calls that haven't been worked out yet.
pub fn Line.quick_cost_left(self) -> Int {
  match self {
    :single(action) => action.quick_cost_left(max_quick_cost_alone)
    :batch(actions) => actions.sum(action => action.quick_cost_left(max_quick_cost_in_batch))
  }
}

fn Action.quick_cost_left(self, max_quick_cost: Cost) -> Int {
  :calculate(calculation) = self else return 0
  if calculation.estimate.cost > max_quick_cost or calculation.is_finished() { return 0 }
  calculation.estimate.cost.to_int() else panic("it's no more than a quick call's")
}

// Works out a batch's quick calls until they've cost `budget`, so that acting on it takes less.
pub fn Line.work_on_quick_calls(edit self, budget: Int) {
  claim @asks_the_same_as(old self)

  :batch(actions) = edit self else return
  var spent = 0
  for edit action in actions {
    if spent >= budget { return }
    left = action.quick_cost_left(max_quick_cost_in_batch)
    if left > 0 and edit action is :calculate(calculation) { calculation.advance(F64.infinity()) }
    spent += left
  }
}

// They differ only in how far their calls have been worked out.
pub spec fn Line.asks_the_same_as(self, other: Line) -> Bool {
  (self is :batch(_)) == (other is :batch(_))
    and @actions().size == other.actions().size
    and every i, action in @actions() { action.asks_the_same_as(other.actions()[i]) }
}

spec fn Action.asks_the_same_as(self, other: Action) -> Bool {
  if self is :calculate(a) and other is :calculate(b) {
    a.id == b.id and a.goal() == b.goal() and identical(a.estimate, b.estimate)
  } else {
    identical(self, other)
  }
}

pub fn read_line(line: [u8], max_digits: MaxDigits) -> Line {
  claim if not line.trim().is_empty() and rpc.parse(line, max_json_depth) returns document {
    if document.root().as_list() is some(items) {
      if 1 <= items.list().size <= 1000 {
        result is :batch(actions)
          and identical(actions, items.list().map(item => decide(item, max_digits)))
      }
    } else {
      result is :single(action) and identical(action, decide(document.root(), max_digits))
    }
  }

  if line.trim().is_empty() { return :single(:ignore) }
  document = rpc.parse(line, max_json_depth) catch e { return unreadable(e) }
  items = document.root().as_list() else return :single(decide(document.root(), max_digits))
  if not (1 <= items.count() <= max_batch_size) {
    return unreadable(rpc.invalid_request("a batch must have 1 to {max_batch_size} requests"))
  }

  :batch(items.list().map(item => decide(item, max_digits)))
}

// A line that holds no request that could be read.
pub fn unreadable(take error: rpc.Error) -> Line { :single(:refuse(rpc.unknown_id, error)) }

fn decide(message: json.Node, max_digits: MaxDigits) -> Action {
  claim if rpc.read_request(message) fails error {
    result is :refuse(id, given)
      and id == (rpc.read_id(message.at("id")) else "null")
      and given == error
  }

  claim if rpc.read_request(message) returns request {
    result.id() == request.id
      and if request.method == "cancel" and calls.read_cancel(request) returns target {
        result is :cancel(_, given) and given == target
      } else if request.method != "cancel"
          and request.id is some(id)
          and Calculation(id, request, max_digits) returns planned {
            result is :calculate(given) and identical(given, planned)
          } else {
            result is :refuse(_, _) | :ignore
          }
  }

  claim if rpc.read_request(message) returns request and result is :refuse(id, given) {
    if request.method == "cancel" {
      calls.read_cancel(request) fails error and given == error
    } else {
      Calculation(id, request, max_digits) fails error and given == error
    }
  }

  request = rpc.read_request(message) catch e {
    return :refuse(rpc.read_id(message.at("id")) else rpc.unknown_id, e)
  }

  action_for(request, max_digits) catch e { :refuse(request.id else return :ignore, e) }
}

fn action_for(request: rpc.Request, max_digits: MaxDigits) -> Action fails rpc.Error {
  if request.method == "cancel" { return :cancel(request.id, calls.read_cancel(request)) }

  // Arithmetic changes nothing, so there's no point in doing it for a notification.
  id = request.id else return :ignore
  :calculate(Calculation(id, request, max_digits))
}
