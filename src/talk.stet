// Carries lines between one connection and its Session.
import net
import server/listener
import ./estimates { MaxDigits }
import ./rpc
import ./session

// There's room for two fractions whose parts are all at the size limit.
fn max_line_size(max_digits: MaxDigits) -> Size { 4 * max_digits + (1 << 20) }

pub const options: listener.Options = listener.Options {
  shutdown_timeout: 4s,
  files_per_connection: 0,
}

pub fn handle_connection(edit connection: listener.Connection, max_digits: MaxDigits) {
  var state = session.new(max_digits)
  loop {
    connection.send(state.take_output())
    if state.next_slice() is some(slice) {
      state.finish_slice(slice.run())
      if not connection.buffered().has('\n') { continue }
    }

    connection.mark_idle()
    state.receive(connection.read_line(max_line_size(max_digits)))
  }
}

// The listener calls this whenever a connection ends, unless handle_connection returned normally.
pub fn send_goodbye(socket: net.Conn, reason: listener.EndReason) {
  match reason {
    :full => {
      error = rpc.Error { kind: :full, detail: "try again later" }
      _ = Net.write(socket, "{rpc.error_reply(rpc.unknown_id, error)}\n")
    }
    :draining | :idle | :too_long | :stopped(_) | :closed | :aborted => {}
  }
}
