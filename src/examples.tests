// Helpers that build calls, for the other tests.
import json
import ./calls { Call }
import ./rpc
import ./wire { request }

// `params` is JSON text.
pub fn call(method: Str, params: Str) -> Call {
  document = json.parse(request(1, method, params))
  calls.read_call(rpc.read_request(document.root()))
}
