// What a written number stands for, in exact arithmetic. None of this runs.
part of amount

// `number` times 10^shift, to the nearest whole number. A half is rounded up.
spec fn shifted(number: Int, shift: Int) -> Int {
  if shift >= 0 { number * pow10(shift) } else { (number + 5 * pow10(-shift - 1)) / pow10(-shift) }
}

spec fn are_digits(bytes: [u8]) -> Bool {
  every byte in bytes { '0' <= byte <= '9' }
}

// The value of digits that may have a point among them, times 10^shift.
spec fn mantissa_value(mantissa: [u8], shift: Int) -> Int? {
  point = mantissa.find_or_end('.')
  fraction = mantissa[min(point + 1, mantissa.size)..]
  digits = mantissa[..point] + fraction
  if digits.size == 0 or not are_digits(digits) { return none }
  shifted(value_of_digits(digits, 10), shift - fraction.size)
}

// The value of a number that has no sign and may have an exponent, as a count of 10^-places.
spec fn magnitude_of(bytes: [u8], places: Int) -> Int? {
  at = bytes.find_where(byte => byte is 'e' | 'E') else return mantissa_value(bytes, places)
  exponent = try parsed_int(bytes[at + 1..])
  if -999 <= exponent <= 999 { mantissa_value(bytes[..at], places + exponent) } else { none }
}

// The value of a number that may have a sign, in millionths.
spec fn millionths_of(bytes: [u8]) -> Int? {
  if bytes.starts_with("-") { return -(try magnitude_of(bytes[1..], 6)) }
  magnitude_of(if bytes.starts_with("+") { bytes[1..] } else { bytes }, 6)
}

// Whether `read` is the exact value if that's from `low` to `high`, and otherwise none.
spec fn is_within(read: Int?, exact: Int?, low: Int, high: Int) -> Bool {
  if exact is some(number) and low <= number <= high { read == number } else { read is none }
}
