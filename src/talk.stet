// Carries lines between each connection and its Session, and slices between that and its worker.
import net
import tasks
import server/listener
import ./estimates { MaxDigits }
import ./rpc
import ./session { Outcome, Session, Slice }
import ./worker { Desk }

const idle_timeout = 60s

// There's room for two fractions whose parts are all at the size limit.
fn max_line_size(max_digits: MaxDigits) -> Size { 4 * max_digits + (1 << 20) }

// Returns false if it couldn't listen. `run_slice` is a parameter so that a test can make it slow.
pub fn serve(
  address: net.Address,
  max_digits: MaxDigits,
  run_slice: concurrent fn(Slice) -> Outcome,
) -> Bool {
  options = listener.Options {
    idle_timeout,
    shutdown_timeout: 4s,
    files_per_connection: 0,
    memory_per_connection: 8 * max_line_size(max_digits),
  }

  listener.serve(
    address.host,
    address.port,
    options,
    port => Console.line("listening on {address.line_with_port(port)}"),
    connection => {
      changed = tasks.Notify.new()
      with Desk = worker.Trays(changed) {
        tasks.cancel_when(
          () => converse(edit connection, changed, max_digits),
          () => worker.run_slices(changed, run_slice),
        )
      }
    },
    send_goodbye,
  )
}

fn converse(edit connection: listener.Connection, changed: tasks.Notify, max_digits: MaxDigits) {
  var state = session.new(max_digits)
  max_size = max_line_size(max_digits)
  loop {
    pass_on(edit connection, edit state, max_size)
    line = next_line(edit connection, state, changed, max_size) else continue
    state.receive(line)
  }
}

// Trades slices with the worker, and sends the client all that's ready.
fn pass_on(edit connection: listener.Connection, edit state: Session, max_size: Size) {
  if Desk.take_outcome() is some(outcome) { state.finish_slice(outcome) }
  if state.next_slice() is some(slice) { Desk.put_slice(slice) }

  // A client may write many calls before it reads any answer.
  output = state.take_output()
  if not output.is_empty() { connection.send_while_reading(output, max_size) }
}

// Returns none if a slice ends first.
fn next_line(
  edit connection: listener.Connection,
  state: Session,
  changed: tasks.Notify,
  max_size: Size,
) -> List<u8>? {
  if not state.has_jobs() {
    connection.idle_timeout = idle_timeout
    connection.mark_idle()
    return connection.read_line(max_size)
  }

  connection.idle_timeout = forever  // A client that's waiting for an answer isn't idle.
  connection.read_line_or(max_size, changed, () => Desk.has_outcome())
}

// The listener calls this whenever a connection ends, unless `converse` returned normally.
fn send_goodbye(socket: net.Conn, reason: listener.EndReason) {
  match reason {
    :full => {
      error = rpc.Error { kind: :full, detail: "try again later" }
      _ = Net.write(socket, "{rpc.error_reply(rpc.unknown_id, error)}\n")
    }
    :draining | :idle | :too_long | :stopped(_) | :closed | :aborted => {}
  }
}
