// Carries lines between each connection and its Session, and slices between that and its worker.
import net
import runtime
import tasks
import server/listener
import ./capacity { max_line_size }
import ./estimates { MaxDigits }
import ./intake
import ./intake_queue { Intake }
import ./messages
import ./rpc
import ./session { Session }
import ./shutdown
import ./slices { Outcome, Slice }
import ./worker { Desk }

const idle_timeout = 60s

// A client that reads nothing for this long while answers are waiting is disconnected. Without the
// limit, one that's stuck writing would keep its place and its memory for good.
const write_timeout = 60s

// It takes two writes to find that a client has gone, and so twice this long.
const max_silence_after_close = 1s

// Returns false if it couldn't listen. `run_turn` is a parameter so that a test can make it slow.
pub fn serve(
  address: net.Address,
  max_digits: MaxDigits,
  run_turn: concurrent fn([Slice]) -> List<Outcome>,
) -> Bool {
  max_connections =
    runtime.read(:memory_limit).map(memory => capacity.max_connections(memory, max_digits))
  if max_connections == 0 {
    Log.line("there's no memory for a connection, so add some or lower --max-digits")
  }

  options = listener.Options {
    max_connections,  // Without it, the listener lets in one or two however little memory there is.
    queues_new_callers: false,  // A new client's call may be quick, so it waits only for a permit.
    idle_timeout,
    write_timeout,
    shutdown_timeout: 4s,
    files_per_connection: 0,
    // The listener fits these into half of the memory, and not three quarters.
    memory_per_connection: capacity.memory_per_connection(max_digits) * 2 / 3,
  }

  with Intake = intake_queue.Queue() {
    listener.serve(
      address.host,
      address.port,
      options,
      port => Console.line("listening on {address.line_with_port(port)}"),
      connection => {
        changed = tasks.Notify.new()
        with Desk = worker.Trays(changed) {
          tasks.cancel_when(
            () => converse(edit connection, changed, max_digits),
            () => {
              _ = tasks.all(() => worker.run_turns(changed, run_turn), shutdown.announce_to_desk)
            },
          )
        }
      },
      send_goodbye,
      background: intake_queue.grant_permits,
    )
  }
}

type Conversation {
  session: Session,
  changed: tasks.Notify,
  max_line_size: Size,
  is_in_overlong_line: Bool = false,  // It's been refused, and the rest of it is to be dropped.
}
  claim @session.has_no_stranded_batch()

fn converse(edit connection: listener.Connection, changed: tasks.Notify, max_digits: MaxDigits) {
  var conversation = Conversation {
    session: session.new(max_digits),
    changed,
    max_line_size: max_line_size(max_digits),
  }

  loop {
    _ = conversation.pass_on(edit connection)
    conversation.listen(edit connection) catch :closed { break }
  }

  conversation.end_line(connection.buffered())
  conversation.finish(edit connection)
}

// The client may have closed only its sending side, so it still gets its answers. Only a write can
// show that it's gone, by failing, so it's never left in silence for long.
fn Conversation.finish(edit self, edit connection: listener.Connection) {
  var notice_due = Clock.monotonic() + max_silence_after_close
  loop {
    has_sent = @pass_on(edit connection)
    if not @session.has_jobs() { return }
    if has_sent { notice_due = Clock.monotonic() + max_silence_after_close }

    has_news = @changed.wait_until(notice_due - Clock.monotonic(), () => Desk.has_news())
    if not has_news and tasks.is_canceled() { fail listener.EndReason.aborted }
    if Clock.monotonic() >= notice_due { @session.repeat_progress() }
  }
}

// Trades slices with the worker, and sends the client all that's ready. Returns whether there
// was anything.
fn Conversation.pass_on(edit self, edit connection: listener.Connection) -> Bool {
  for outcome in Desk.take_outcomes() { @session.finish_slice(outcome) }
  if Desk.is_shutting_down() {
    @session.fail_all_jobs(rpc.Error { kind: :shutting_down, detail: "the call wasn't finished" })
  }

  slices = @session.next_slices()
  if not slices.is_empty() { Desk.put_slices(slices) }

  // A client may write many calls before it reads any answer.
  output = @session.take_output()
  messages.write(output, piece => connection.send_while_reading(piece, @max_line_size))
  not output.is_empty()
}

// Waits until a line arrives, a turn ends or a shutdown begins.
fn Conversation.listen(edit self, edit connection: listener.Connection) {
  line = @next_line(edit connection) catch :too_long {
    return @drop_overlong_input(edit connection)
  }

  @end_line(line else return)
}

// Drops only what has arrived. Waiting here for the line's end would hold up the other calls.
fn Conversation.drop_overlong_input(edit self, edit connection: listener.Connection) {
  if not @is_in_overlong_line {
    @session.reject_line(rpc.invalid_request("a line may have at most {@max_line_size} bytes"))
  }

  @is_in_overlong_line = true
  connection.skip(connection.buffered().find_or_end('\n'))
}

fn Conversation.end_line(edit self, line: [u8]) {
  if not @is_in_overlong_line { @receive(line) }
  @is_in_overlong_line = false
}

fn Conversation.receive(edit self, line: [u8]) {
  if line.is_empty() { return }
  if Desk.is_shutting_down() { return @turn_away(line) }
  @session.act_on(intake.take_in(line, @session.max_digits) catch _ { return @turn_away(line) })
}

// There may be far more lines than could be read in the time that a shutdown has.
fn Conversation.turn_away(edit self, line: [u8]) {
  if line.trim().is_empty() { return }
  @session.reject_line(rpc.Error { kind: :shutting_down, detail: "the line wasn't read" })
}

fn Conversation.next_line(self, edit connection: listener.Connection) -> List<u8>? {
  if not @session.has_jobs() {
    connection.idle_timeout = idle_timeout
    connection.mark_idle()
    return connection.read_line(@max_line_size)
  }

  connection.idle_timeout = forever  // A client that's waiting for an answer isn't idle.
  connection.read_line_or(@max_line_size, @changed, () => Desk.has_news())
}

// The listener calls this whenever a connection ends, unless `converse` returned normally.
fn send_goodbye(socket: net.Conn, reason: listener.EndReason) {
  match reason {
    :full => {
      error = rpc.Error { kind: :full, detail: "try again later" }
      _ = Net.write(socket, "{rpc.error_reply(rpc.unknown_id, error)}\n")
    }
    :draining | :idle | :too_long | :stopped(_) | :closed | :aborted => {}
  }
}
