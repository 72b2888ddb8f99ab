// Reads an operand such as "19.99" or "6.02e23".
//
// Its power of ten is left to the work, since a few characters can stand for millions of zeros.
part of calls

fn read_decimal(text: Str, name: Position) -> Operand fails rpc.Error {
  claim succeeds == (asked.is_decimal(text) and asked.has_shift_in_range(text))
  claim if succeeds { meaning.ratio(result) == asked.decimal_value(text) }
  claim if fails error {
    error.kind == if asked.is_decimal(text) { :too_large } else { :invalid_params }
  }

  unsigned = text.strip_prefix("-") else text
  (mantissa, exponent) = unsigned.cut(if unsigned.has('E') { 'E' } else { 'e' })
  (whole, places) = mantissa.cut('.')
  if not (is_numeral(whole) and is_numeral(places else "0") and is_exponent(exponent else "0")) {
    fail invalid_params(
      "{name} must be a whole number, a decimal such as \"19.99\" or a fraction such as \"-2/3\""
    )
  }

  numerator = parse_digits(whole + (places else "")) else panic("both parts have only digits")
  proof only_zero_is_zero(numerator)
  shift: Shift? = if numerator == "0" { 0 } else { shift_for(exponent else "0", places else "") }
  Operand {
    is_negative: text.starts_with("-"),
    numerator,
    denominator: "1",
    shift: shift
      else fail rpc.Error { kind: :too_large, detail: "{name} has over {max_count} digits" },
  }
}

// Returns none if it's far beyond any size limit.
fn shift_for(exponent: Str, places: Str) -> Shift? {
  Shift.of(try (try exponent.to_int()).checked_sub(places.size))
}

fn is_exponent(text: Str) -> Bool {
  is_numeral(text.strip_prefix("-") else text.strip_prefix("+") else text)
}

fn is_numeral(text: Str) -> Bool { text.size > 0 and text.bytes.all(byte => byte.is_digit()) }
