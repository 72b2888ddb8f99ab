// What the operations on big numbers cost, in nanoseconds on an ordinary core. Sizes are in decimal
// digits. The constants were measured, and only their proportions decide which call goes first.
//
// These are floats because a refused call's size can be far beyond any integer type. They never
// affect an answer's digits.
import big { Nat }

pub type Cost = F64

// Every step has to find its place and allocate, however small its numbers are.
pub const overhead: Cost = 200.0

pub fn digits(number: Nat) -> F64 { F64(number.bit_length()) * 0.30103 }

pub fn add(a: F64, b: F64) -> Cost { overhead + 0.1 * max(a, b) }

pub fn multiply(a: F64, b: F64) -> Cost { overhead + 0.65 * max(a, b) * min(a, b).pow(0.22) }

pub fn divide(quotient: F64, divisor: F64) -> Cost { 5.0 * multiply(quotient, divisor) }

// Cutting the last `low` digits off a number, which leaves `high`.
pub fn split(low: F64, high: F64) -> Cost { power(low) + divide(high, low) }

// Converting from decimal.
pub fn read(size: F64) -> Cost { 2.5 * multiply(size, size) }

// Converting to decimal.
pub fn print(size: F64) -> Cost { 16.0 * multiply(size, size) }

// A power whose result has this size.
pub fn power(size: F64) -> Cost { multiply(size, size) }

// A factorial whose result has this size.
pub fn factorial(size: F64) -> Cost { 3.0 * multiply(size, size) }

// One step toward a common divisor, which takes `removed` digits off numbers of this size.
pub fn gcd_step(size: F64, removed: F64) -> Cost { 4.0 * multiply(size, removed) + 500.0 * removed }

// One of Newton's steps toward a root of a number of this size.
pub fn root_step(size: F64, degree: F64) -> Cost {
  rest = size - size / degree
  power(rest) + divide(size / degree, rest)
}

// All the steps toward a common divisor. The first is a division that evens out the sizes.
pub fn gcd(a: F64, b: F64) -> Cost {
  size = min(a, b)
  steps = max(size / 20_000.0, 1.0)
  divide(max(a, b) - size, size) + steps * gcd_step(0.6 * size, size / steps)
}

// All the steps toward a root. Its first bits, as many as the degree has, are found one at a time.
pub fn root(size: F64, degree: F64) -> Cost {
  bits = max(size * 3.33 / degree, 1.0)
  slow_bits = min(bits, degree.log2() + 2.0)
  (4.0 + slow_bits * slow_bits / bits) * root_step(size, degree)
}
