// What the server says to a client, and how that's written as JSON.
import json
import ./calculation { Solved }
import ./rpc
import ./work { Answer }

const piece_size = 64 << 10

pub type Reply =
  | solved(Solved)
  | has_stopped_any(rpc.Id, Bool)  // The result of a cancel.
  | error(rpc.Id, rpc.Error)

// Each of these is one line.
pub type Message = single(Reply) | batch(List<Reply>) | progress(rpc.Id, percent: Int)

pub fn Reply.id(self) -> Str {
  match self {
    :solved(solved) => solved.id
    :has_stopped_any(id, _) | :error(id, _) => id
  }
}

// About how many bytes it takes up.
pub fn Reply.size(self) -> Size {
  claim result >= 100

  contents = match self {
    :solved(solved) => match solved.finding {
      :answer(answer) => answer.digits.size
      :undefined(error) => error.detail.size + error.path.size
    }
    :has_stopped_any(_, _) => 0
    :error(_, error) => error.detail.size + error.path.size
  }

  100 + @id().size + contents
}

// Writes a line for each message. It's sent in pieces, since a batch's answers may take up all of
// a connection's room, which leaves none for a copy of them.
pub fn write<E>(messages: [Message], send: fn(Str) fails E) fails E {
  var piece = ""
  for message in messages {
    match message {
      :single(reply) => piece.add(reply.json())
      :batch(replies) => {
        piece.add("[")
        for position, reply in replies {
          if position > 0 { piece.add(",") }
          piece.add(reply.json())
          if piece.size >= piece_size { send(replace(edit piece, "")) }
        }

        piece.add("]")
      }
      :progress(id, percent) => {
        piece.add(rpc.notification("progress", json.object().raw("id", id).put("percent", percent)))
      }
    }

    piece.add("\n")
    if piece.size >= piece_size { send(replace(edit piece, "")) }
  }

  if not piece.is_empty() { send(piece) }
}

fn Reply.json(self) -> Text {
  match self {
    :solved(solved) => match solved.finding {
      :answer(answer) => rpc.result_reply(solved.id, result_json(answer))
      :undefined(error) => rpc.error_reply(solved.id, error)
    }
    :has_stopped_any(id, has_stopped_any) => rpc.result_reply(id, json.encode(has_stopped_any))
    :error(id, error) => rpc.error_reply(id, error)
  }
}

// Numbers are sent as strings, because many JSON readers round a long number.
fn result_json(answer: Answer) -> Text {
  is_exact = answer.is_exact else return json.quote(answer.digits)
  json.object().put("root", answer.digits).put("exact", is_exact).finish()
}
