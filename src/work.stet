// Works out the answer to a call.
import big { Integer, Nat }
import ./calls { Call, Operand }

pub fn answer(call: Call) -> Text {
  match call {
    :add(a, b) => integer(a).add(integer(b)).decimal()
  }
}

fn integer(operand: Operand) -> Integer {
  magnitude = Nat.parse_decimal(operand.digits, operand.digits.size) else panic("not digits")
  Integer.from_sign_and_magnitude(operand.is_negative, magnitude)
}
