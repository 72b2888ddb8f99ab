// How much memory a connection may need, and so how many of them the server lets in.
import ./estimates { MaxDigits }
import ./session

// There's room for two fractions whose parts are all at the size limit.
pub fn max_line_size(max_digits: MaxDigits) -> Size { 4 * max_digits + (1 << 20) }

// The most memory that each byte of a line was measured to take. The worst line is a batch of sums
// of one-digit terms.
const buffer_factor = 4  // The input buffer takes three as it grows, and a line is copied out.
const json_factor = 12
const formula_factor = 12

// A connection whose room is full may still read the longest line. Its formulas are held twice for
// a moment, as they're copied out of the task that read them.
pub fn memory_per_connection(max_digits: MaxDigits) -> Int {
  session.max_held_size(max_digits)
    + (buffer_factor + json_factor + 2 * formula_factor) * max_line_size(max_digits)
}

// The runtime begins to stop tasks once three quarters of the memory is in use.
pub fn max_connections(memory: Size, max_digits: MaxDigits) -> Int {
  spec needed = memory_per_connection(max_digits)
  claim result * needed <= 3 * memory / 4 < (result + 1) * needed

  3 * memory / 4 / memory_per_connection(max_digits)
}

expect max_connections(180 << 20, 1_000_000) == 0
expect max_connections(343 << 20, 1_000_000) == 0
expect max_connections(344 << 20, 1_000_000) == 1
expect max_connections(4 << 30, 1_000_000) == 11
