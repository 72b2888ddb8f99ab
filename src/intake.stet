// Gets a line ready for its session: reads it, and works out its quick calls. Each piece of that
// work waits for a permit from the queue that all of the connections share.
import tasks
import ./actions { Line }
import ./estimates { MaxDigits }
import ./intake_queue { wait_for_permit }
import ./rpc
import ./schedule { turn_cost }
import ./shutdown { Interrupted }

// A line of up to this size is read without a pause, which takes up to about 25 ms.
pub const short_line_size = 256 << 10

// About the most that these take, in the units of cost.stet. Acting includes writing the replies.
const reading_per_byte = 100
const acting_per_byte = 3
const acting_per_message = 3000

// Returns once the caller may act on the line.
pub fn take_in(line: [u8], max_digits: MaxDigits) -> Line fails Interrupted {
  require not line.is_empty()
  claim if succeeds and line.size <= short_line_size {
    result.comes_from(actions.read_line(line, max_digits))
  }

  claim if succeeds { result.has_only_long_calls_left() }

  var asked = read(line, max_digits)
  while asked.quick_cost_left() > turn_cost {
    wait_for_permit(turn_cost)
    asked.work_out_quick_calls(turn_cost)
  }

  acting = acting_per_byte * line.size + acting_per_message * asked.size()
  wait_for_permit(acting + asked.quick_cost_left())
  asked.work_out_quick_calls()
  asked
}

fn read(line: [u8], max_digits: MaxDigits) -> Line fails Interrupted {
  if line.size <= short_line_size {
    wait_for_permit(reading_per_byte * line.size)
    return actions.read_line(line, max_digits)
  }

  wait_for_permit(turn_cost)  // Once the reading has begun, the runtime decides when it runs.
  shutdown.interruptible(() => read_yielding(line, max_digits))
}

// Lets the other connections run meanwhile. It stays on this thread, because on a helper thread a
// quick call in the line would wait for other connections' slices.
fn read_yielding(line: [u8], max_digits: MaxDigits) -> Line fails Interrupted {
  tasks.isolated_yielding(
    tasks.Limits {},
    forever,
    () => actions.read_line(line, max_digits),
  ) catch tasks.StopReport(report) {
    if tasks.is_canceled() or report.reason is :shutdown { fail Interrupted {} }
    Log.line("reading a line was stopped: {report}")
    actions.unreadable(rpc.Error { kind: :internal_error, detail: "the line couldn't be read" })
  }
}
