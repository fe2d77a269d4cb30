// What a written number stands for, in exact arithmetic. None of this runs.
part of amount

// `number` times 10^shift, to the nearest whole number. A half is rounded up.
spec fn shifted(number: Int, shift: Int) -> Int {
  if shift >= 0 { number * pow10(shift) } else { (number + 5 * pow10(-shift - 1)) / pow10(-shift) }
}

spec fn are_digits(bytes: [u8]) -> Bool {
  every byte in bytes { '0' <= byte <= '9' }
}

// The value of digits that may have a point among them, times 10^shift.
spec fn mantissa_value(mantissa: [u8], shift: Int) -> Int? {
  point = mantissa.find_or_end('.')
  fraction = mantissa[min(point + 1, mantissa.size)..]
  digits = mantissa[..point] + fraction
  if digits.size == 0 or not are_digits(digits) { return none }
  shifted(value_of_digits(digits, 10), shift - fraction.size)
}

// The value of a number that has no sign and may have an exponent, as a count of 10^-places.
spec fn magnitude_of(bytes: [u8], places: Int) -> Int? {
  at = bytes.find_where(byte => byte is 'e' | 'E') else return mantissa_value(bytes, places)
  exponent = try parsed_int(bytes[at + 1..])
  if -999 <= exponent <= 999 { mantissa_value(bytes[..at], places + exponent) } else { none }
}

spec fn within(exact: Int?, low: Int, high: Int) -> Int? {
  if exact is some(number) and low <= number <= high { number } else { none }
}

// The value of a number that may have a sign, in millionths.
pub spec fn written_number(bytes: [u8]) -> Int? {
  opaque
  unsigned = if bytes.starts_with("-") or bytes.starts_with("+") { bytes[1..] } else { bytes }
  magnitude = try magnitude_of(unsigned, 6)
  if bytes.starts_with("-") { -magnitude } else { magnitude }
}

// The same, if it's within ±10^20.
pub spec fn written_amount(bytes: [u8]) -> Int? {
  opaque
  within(written_number(bytes), -pow10(26), pow10(26))
}

// The value of a rate, to 18 places, if it's over 0 and at most 1.
pub spec fn written_rate(bytes: [u8]) -> Int? {
  opaque
  within(magnitude_of(bytes, 18), 1, pow10(18))
}
