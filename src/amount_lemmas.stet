// The terms and lemmas behind the proof of parse_magnitude.
part of amount

// The state of its loop once it has read these digits.
spec fn has_read(digits: [u8], places_at_start: Int, places_left: Int, units: Int) -> Bool {
  are_digits(digits)
    and places_left == places_at_start - digits.size
    and units == shifted(value_of_digits(digits, 10), min(places_left, 0))
    and units >= 0
}

// What one more digit does to a number that's rounded at a fixed place.
proof fn one_more_digit(number: Int, digit: Int, shift: Int) {
  require number >= 0 and 0 <= digit <= 9

  spec longer = shifted(10 * number + digit, shift - 1)
  claim if shift > 0 {
    longer >= shifted(number, shift) and longer >= 10 * number + digit
  }

  claim if shift == 0 { longer == number + Int(digit >= 5) }
  claim if shift < 0 { longer == shifted(number, shift) }
}

// The digits that are still to come can only add to the value, so the parser may give up as soon as
// it's too large.
proof fn rest_only_adds(digits: [u8], done: Int, shift: Int) {
  require 0 <= done <= digits.size and are_digits(digits)
  decreases digits.size - done
  claim shifted(value_of_digits(digits[..done], 10), shift)
    <= shifted(value_of_digits(digits, 10), shift - (digits.size - done))

  if done < digits.size {
    one_more_digit(value_of_digits(digits[..done], 10), digit_of(digits[done]), shift)
    rest_only_adds(digits, done + 1, shift - 1)
  }
}

// Both of those, for one turn of the loop.
proof fn next_digit(digits: [u8], done: Int, shift: Int) {
  require 0 <= done < digits.size and digit_of(digits[done]) < 10

  spec number = value_of_digits(digits[..done], 10)
  spec digit = digit_of(digits[done])
  spec longer = shifted(value_of_digits(digits[..done + 1], 10), shift - 1)
  claim value_of_digits(digits[..done + 1], 10) == 10 * number + digit
  claim if shift > 0 { longer >= 10 * number + digit }
  claim if shift == 0 { longer == number + Int(digit >= 5) }
  claim if shift < 0 { longer == shifted(number, shift) }
  claim if are_digits(digits) {
    longer <= shifted(value_of_digits(digits, 10), shift - (digits.size - done))
  }

  one_more_digit(number, digit, shift)
  if are_digits(digits) { rest_only_adds(digits, done + 1, shift - 1) }
}
