// big-number-calls --listen HOST:PORT [--max-digits N]
//
// A JSON-RPC 2.0 server for exact arithmetic on big numbers. README.md describes its calls.

import cli
import net
import tasks
import server/listener
import ./estimates { MaxDigits }
import ./talk

data Options is cli.Cli {
  listen: net.Address,                // where clients connect
  max_digits: MaxDigits = 1_000_000,  // the most digits that a number in an answer may have
}

// The exit code is 2 for a bad option, and 1 for any other failure.
fn main() {
  Options { listen: address, max_digits } = cli.read<Options>("big-number-calls")
  has_listened = listener.serve(
    address.host,
    address.port,
    talk.options,
    port => Console.line("listening on {address.line_with_port(port)}"),
    connection => talk.handle_connection(edit connection, max_digits),
    talk.send_goodbye,
  )
  if not has_listened { tasks.quit(1) }
}
