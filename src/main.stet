// big-number-calls --listen HOST:PORT [--max-digits N]
//
// A JSON-RPC 2.0 server for exact arithmetic on big numbers. README.md describes its calls.

import cli
import net
import tasks
import ./calculation { Calculation }
import ./estimates { MaxDigits }
import ./talk
import ./work
import ./worker

// All work is held by a Calculation, which only a call that's passed the size check can become.
claim never uses work.plan except [Calculation.new]

data Options is cli.Cli {
  listen: net.Address,                // where clients connect
  max_digits: MaxDigits = 1_000_000,  // the most digits that a number in an answer may have
}

// The exit code is 2 for a bad option, and 1 for any other failure.
fn main() {
  options = cli.read<Options>("big-number-calls")
  if not talk.serve(options.listen, options.max_digits, worker.run_on_helper_thread) {
    tasks.quit(1)
  }
}
