// Helpers that read a call and work it out, with no session, for the other tests.
import json
import random
import ./calls { Call }
import ./rpc
import ./wire { request }
import ./work { Answer }

// `params` is JSON text.
pub fn call(method: Str, params: Str) -> Call {
  document = json.parse(request(1, method, params))
  calls.read_call(rpc.read_request(document.root()))
}

pub fn answer_to(example: Call) -> Answer {
  :answer(answer) = work.plan(example).finish() else panic("it's undefined")
  answer
}

// Digits with no pattern, so that a fraction of two such numbers takes all of Euclid's rounds.
pub fn random_digits(size: Size, seed: u64) -> Text {
  var rng = random.new(seed), digits = "1"
  for _ in 1..size { digits.add_int(rng.below(10)) }
  digits
}
