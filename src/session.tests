// What holds of a session whatever happens to it. Each of its parts has tests of its own.
import ./session_helpers { output, receive, run_turns }
import ./wire { all_summaries, batch, f, request }

// What can happen to a session. There are few ids, so that they often collide.
type SmallId = Int where 0 <= it <= 2

type Message =
  | quick(SmallId)
  | short_job(SmallId)
  | job(SmallId)
  | bad(SmallId)
  | formula(SmallId)
  | undefined_formula(SmallId)
  | cancel(SmallId, target: SmallId)

type Event = single(Message) | several(Message, List<Message>) | start | finish | stop

// Returns its id and its text. A call's answer has as many digits as its id determines.
fn Message.written(self) -> (Int, Text) {
  match self {
    :quick(id) => (id, request(id, "power", "[10, {599 + id}]"))
    :short_job(id) => (id, request(id, "power", "[10, {11_999 + id}]"))
    :job(id) => (id, request(id, "power", "[10, {41_999 + id}]"))
    :bad(id) => (id, request(id, "divide", "[1, 0]"))
    :formula(id) => (id, request(id, "multiply", "[10, {f("power", ["10", "{41_998 + id}"])}]"))
    :undefined_formula(id) => (id, request(id, "root", "[{f("power", ["-10", "41999"])}]"))
    :cancel(id, target) => (id, request(id, "cancel", "[{target}]"))
  }
}

// Counts the answers off against the calls that are `waiting` under each id.
fn check_output(output: Str, edit waiting: [Int; 3]) {
  for line in all_summaries(output) {
    for part in line.trim_prefix("[").trim_suffix("]").split_text(", ") {
      id = part[..1].to_int() else panic("an unknown id")
      expect waiting[id] > 0
      if part.ends_with("%") { continue }
      waiting[id] -= 1
      if part.ends_with("digits") {
        expect [600, 12_000, 42_000].any(size => part == "{id} = {size + id} digits")
      }
    }
  }
}

test "every call gets one answer and no notice after it, whatever the order of events" (
  events: [Event; 10],
) {
  set_time_limit(120s)
  var session = new(1_000_000), waiting = [0; 3], running = List<Slice>()
  for event in events {
    match event {
      :single(message) => {
        (id, text) = message.written()
        waiting[id] += 1
        receive(edit session, text)
      }
      :several(first, rest) => {
        messages = ([first] + rest.first_items(3)).map(message => message.written())
        for (id, _) in messages { waiting[id] += 1 }
        receive(edit session, batch(messages.map(((_, text)) => text)))
      }
      :start => running.append(session.next_slices())
      :finish => if not running.is_empty() { session.finish_slice(running.remove(0).run()) }
      :stop => if not running.is_empty() {
        _ = running.remove(0)
        session.finish_slice(:stopped)
      }
    }

    check_output(output(edit session), edit waiting)
  }

  for slice in running { session.finish_slice(slice.run()) }
  run_turns(edit session)
  check_output(output(edit session), edit waiting)
  expect waiting == [0, 0, 0]
  expect session.outbox.is_empty()
}
