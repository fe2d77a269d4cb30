// The terms and lemmas behind the proofs of parse_magnitude, scale and text.
part of amount

// The state of parse_magnitude's loop once it has read these digits.
spec fn has_read(digits: [u8], places_at_start: Int, places_left: Int, units: Int) -> Bool {
  are_digits(digits)
    and places_left == places_at_start - digits.size
    and units == shifted(value_of_digits(digits, 10), min(places_left, 0))
    and units >= 0
}

// What one more digit does to a number that's rounded at a fixed place.
proof fn one_more_digit(number: Int, digit: Int, shift: Int) {
  require number >= 0 and 0 <= digit <= 9

  spec longer = shifted(10 * number + digit, shift - 1)
  claim if shift > 0 {
    longer >= shifted(number, shift) and longer >= 10 * number + digit
  }

  claim if shift == 0 { longer == number + Int(digit >= 5) }
  claim if shift < 0 { longer == shifted(number, shift) }
}

// The digits that are still to come can only add to the value, so the parser may give up as soon as
// it's too large.
proof fn rest_only_adds(digits: [u8], done: Int, shift: Int) {
  require 0 <= done <= digits.size and are_digits(digits)
  decreases digits.size - done
  claim shifted(value_of_digits(digits[..done], 10), shift)
    <= shifted(value_of_digits(digits, 10), shift - (digits.size - done))

  if done < digits.size {
    one_more_digit(value_of_digits(digits[..done], 10), digit_of(digits[done]), shift)
    rest_only_adds(digits, done + 1, shift - 1)
  }
}

// Both of those, for one turn of the loop.
proof fn next_digit(digits: [u8], done: Int, shift: Int) {
  require 0 <= done < digits.size and digit_of(digits[done]) < 10

  spec number = value_of_digits(digits[..done], 10)
  spec digit = digit_of(digits[done])
  spec longer = shifted(value_of_digits(digits[..done + 1], 10), shift - 1)
  claim value_of_digits(digits[..done + 1], 10) == 10 * number + digit
  claim if shift > 0 { longer >= 10 * number + digit }
  claim if shift == 0 { longer == number + Int(digit >= 5) }
  claim if shift < 0 { longer == shifted(number, shift) }
  claim if are_digits(digits) {
    longer <= shifted(value_of_digits(digits, 10), shift - (digits.size - done))
  }

  one_more_digit(number, digit, shift)
  if are_digits(digits) { rest_only_adds(digits, done + 1, shift - 1) }
}

proof fn digits_join(a: [u8], b: [u8]) {
  decreases b.size
  claim value_of_digits(a + b, 10)
    == value_of_digits(a, 10) * pow10(b.size) + value_of_digits(b, 10)

  if b.size > 0 { digits_join(a, b[..b.size - 1]) }
}

proof fn sign_reads_back(sign: [u8], mantissa: [u8], magnitude: Int) {
  require sign == "" or sign == "-"
  require mantissa.size > 0 and every byte in mantissa { byte is '0'..='9' | '.' }
  require mantissa_value(mantissa, 6) == magnitude and magnitude >= 0
  claim written_number(sign + mantissa) == if sign == "-" { -magnitude } else { magnitude }
}

proof fn whole_reads_back(sign: [u8], whole: Int) {
  require sign == "" or sign == "-", whole >= 0
  claim written_number(sign + decimal(whole)) == (if sign == "-" { -whole } else { whole }) * one

  decimal_back(whole)
  sign_reads_back(sign, decimal(whole), whole * one)
}

proof fn fraction_reads_back(sign: [u8], whole: Int, fraction: Int, places: Int) {
  require sign == "" or sign == "-", whole >= 0
  require 1 <= places <= 6 and 0 <= fraction < pow10(places)

  spec magnitude = whole * one + fraction * pow10(6 - places)
  spec mantissa = decimal(whole) + ['.'] + zero_padded(fraction, places)
  claim written_number(sign + mantissa) == if sign == "-" { -magnitude } else { magnitude }

  number_reads_back(fraction, places)
  prove zero_padded(fraction, places).size == places by { cases places }
  digits_join(decimal(whole), zero_padded(fraction, places))

  // Read as one number and shifted to six places, the digits give the magnitude.
  prove mantissa_value(mantissa, 6) == (whole * pow10(places) + fraction) * pow10(6 - places)
  prove (whole * pow10(places) + fraction) * pow10(6 - places) == magnitude

  // The digits have the right value, so all that's left is the sign.
  sign_reads_back(sign, mantissa, magnitude)
}

// Why rounding can't take an estimate past the limit. Without this, `scale` takes a long search.
proof fn quotient_fits(product: Int, rate: Rate) {
  claim if 0 <= product <= max_amount * rate {
    product / rate < max_amount or product / rate == max_amount and product % rate == 0
  }
}
