// A calculation on whole numbers that can be paused. It's a tree, and each step rewrites one node
// into something with the same value, until only a number is left.
import big { Integer, Nat, power }
import ./calls { Digits }
import ./cost { Cost }

// A run of this many factors is multiplied out in one step.
const short_run = 32

pub type Expression =
  | number(Integer)
  | written(is_negative: Bool, digits: Digits)
  | sum(Expression, Expression)
  | product(Expression, Expression)
  | square(Expression)
  | quotient(dividend: Nat, divisor: Nat)  // It's rounded down.
  | power(base: Expression, exponent: Size)
  | factors(after: Size, count: Size)  // (after + 1) * (after + 2) * … * (after + count)

pub spec fn Expression.value(self) -> Int {
  match self {
    :number(number) => number.value()
    :written(is_negative, digits) => signed(is_negative, value_of_digits(digits, 10))
    :sum(left, right) => left.value() + right.value()
    :product(left, right) => left.value() * right.value()
    :square(inner) => inner.value() * inner.value()
    :quotient(dividend, divisor) => {
      if divisor.value() == 0 { 0 } else { dividend.value() / divisor.value() }
    }
    :power(base, exponent) => power(base.value(), exponent)
    :factors(after, count) => product_of_run(after, count)
  }
}

pub spec fn signed(is_negative: Bool, size: Int) -> Int {
  if is_negative { -size } else { size }
}

pub spec fn product_of_run(after: Int, count: Int) -> Int {
  if count <= 0 { 1 } else { product_of_run(after, count - 1) * (after + count) }
}

proof fn runs_join(after: Int, first: Int, second: Int) {
  require first >= 0, second >= 0
  claim product_of_run(after, first + second)
    == product_of_run(after, first) * product_of_run(after + first, second)

  if second > 0 { runs_join(after, first, second - 1) }
}

proof fn powers_of_zero_and_units(base: Int, exponent: Int) {
  require -1 <= base <= 1, exponent >= 1
  claim power(base, exponent) == if exponent % 2 == 0 { max(base, -base) } else { base }

  if exponent > 1 { powers_of_zero_and_units(base, exponent - 1) }
}

// Does at most one operation on big numbers, and returns what that cost.
pub fn Expression.step(edit self) -> Cost {
  claim @value() == (old self).value()

  (next, spent) = match edit self {
    :number(_) => return 0.0
    :written(is_negative, digits) => (read(is_negative, digits), cost.read(F64(digits.size)))
    :sum(left, right) => {
      :number(a) = left else return left.step()
      :number(b) = right else return right.step()
      (Expression.number(a.add(b)), cost.add(size(a), size(b)))
    }
    :product(left, right) => {
      :number(a) = left else return left.step()
      :number(b) = right else return right.step()
      (Expression.number(a.mul(b)), cost.multiply(size(a), size(b)))
    }
    :square(inner) => {
      :number(a) = inner else return inner.step()
      (Expression.number(a.mul(a)), cost.multiply(size(a), size(a)))
    }
    :quotient(dividend, divisor) => divide(dividend, divisor)
    :power(base, exponent) => {
      :number(a) = base else return base.step()
      (split_power(a, exponent), cost.overhead)
    }
    :factors(after, count) => (split_factors(after, count), 5.0 * cost.overhead)
  }

  self = next
  spent
}

fn size(number: Integer) -> F64 { cost.digits(number.magnitude) }

fn read(is_negative: Bool, digits: Digits) -> Expression {
  claim result.value() == signed(is_negative, value_of_digits(digits, 10))

  magnitude = Nat.parse_decimal(digits, digits.size) else panic("Digits has only digits")
  :number(Integer.from_sign_and_magnitude(is_negative, magnitude))
}

fn divide(dividend: Nat, divisor: Nat) -> (Expression, Cost) {
  quotient = (dividend.div_rem(divisor) else panic("a divisor is never zero")).quotient
  spent = cost.divide(cost.digits(quotient), cost.digits(divisor))
  (:number(quotient.to_integer()), spent)
}

fn split_power(base: Integer, exponent: Size) -> Expression {
  claim result.value() == power(base.value(), exponent)

  if exponent == 0 { return :number(Integer.from_int(1)) }
  if exponent == 1 { return :number(base) }

  // The size limit doesn't bound the exponent of 0, 1 or -1, so halving it could take many steps.
  if base.magnitude.compare(Nat.from_u64(1)) <= 0 {
    proof powers_of_zero_and_units(base.value(), exponent)
    return :number(if exponent % 2 == 0 { base.abs() } else { base })
  }

  proof big.exponents_add(base.value(), exponent / 2, exponent / 2)
  even_part = Expression.square(:power(:number(base), exponent / 2))
  if exponent % 2 == 0 { even_part } else { :product(even_part, :number(base)) }
}

// Halving the run keeps the two sides of each product about the same size, which is much faster
// than multiplying by one small factor at a time.
fn split_factors(after: Size, count: Size) -> Expression {
  claim result.value() == product_of_run(after, count)

  if count > short_run {
    half = count / 2
    proof runs_join(after, half, count - half)
    return :product(:factors(after, half), :factors(after + half, count - half))
  }

  var product = Integer.from_int(1)
  for i in 0..count { product = product.mul_int(after + i + 1) }

  :number(product)
}
