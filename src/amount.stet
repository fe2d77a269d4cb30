// Exact decimal numbers. In floating point, 0.7 sampled at 0.1 would add 6.999999999999999.
part amount_terms, amount_lemmas

const amount_places = 6
const rate_places = 18

pub const one: i128 = 1_000_000
pub const max_amount: i128 = 100_000_000_000_000_000_000 * one  // 10^20 holds any 64-bit count.

// A number, in millionths.
pub type Amount = i128 where -max_amount <= it <= max_amount

// Amounts added up, in millionths. There's room for far more of them than a name can have series.
pub type Sum = i128 where -max_sum <= it <= max_sum
const max_sum = max_amount * 1_000_000_000_000

// The fraction of events that were sampled, in parts of `full_rate`.
pub type Rate = Int where 1 <= it <= full_rate
pub const full_rate = 1_000_000_000_000_000_000

// Clients print floats in their language's own way, such as `1e-05`. No float needs more than this.
type Exponent = Int where -999 <= it <= 999

fn split_exponent(bytes: [u8]) -> ([u8], Exponent)? {
  at = bytes.find_where(byte => byte is 'e' | 'E') else return (bytes, 0)
  (bytes[..at], try Exponent.of(try bytes[at + 1..].to_int()))
}

// Reads a number that has no sign, as a count of 10^-places. A half is rounded up.
fn parse_magnitude(bytes: [u8], places: u8) -> Amount? {
  claim result == within(magnitude_of(bytes, places), 0, max_amount)

  (mantissa, exponent) = try split_exponent(bytes)
  (whole, after_point) = mantissa.cut('.')
  fraction = after_point else mantissa[..0]
  if whole.is_empty() and fraction.is_empty() { return none }

  // How many more digits there are down to the last place. The one after that decides the rounding.
  var places_left = whole.size + exponent + places, units: Amount = 0
  spec digits = whole + fraction
  spec var done = 0
  for which, part in [whole, fraction] {
    invariant done == [0, whole.size, digits.size][which]
    invariant has_read(digits[..done], whole.size + exponent + places, places_left, units)

    for at, byte in part {
      invariant done == which * whole.size + at
      invariant has_read(digits[..done], whole.size + exponent + places, places_left, units)

      digit = try byte.to_digit(10)
      proof next_digit(digits, done, places_left)
      spec done += 1
      if places_left > 0 { units = try Amount.of(units * 10 + digit) }
      if places_left == 0 and digit >= 5 { units = try Amount.of(units + 1) }
      places_left -= 1
    }
  }

  while places_left > 0 and units != 0 {
    invariant units >= 0 and magnitude_of(bytes, places) == units * pow10(places_left)

    units = try Amount.of(units * 10)
    places_left -= 1
  }

  units
}

// Returns none if it isn't a number, or is too large.
pub fn parse(bytes: [u8]) -> Amount? {
  claim result == written_amount(bytes)

  if bytes.strip_prefix("-") is some(rest) { return -(try parse_magnitude(rest, amount_places)) }
  parse_magnitude(bytes.strip_prefix("+") else bytes, amount_places)
}

pub fn parse_rate(bytes: [u8]) -> Rate? {
  claim result == written_rate(bytes)

  Rate.of(try parse_magnitude(bytes, rate_places))
}

// Whether `estimate` is `value` divided by the rate, to the nearest millionth.
pub spec fn is_scaled(estimate: Int, value: Int, rate: Int) -> Bool {
  -rate <= 2 * (estimate * rate - value * full_rate) <= rate
}

// Estimates the whole from the part that was sampled, to the nearest millionth. Returns none if
// that's too large.
pub fn scale(value: Amount, rate: Rate) -> Amount? {
  claim if result is some(estimate) { is_scaled(estimate, value, rate) }
  claim if -max_amount * rate <= value * full_rate <= max_amount * rate { result is not none }

  // Rounding can't take the estimate past the limit.
  proof quotient_fits(value.abs() * full_rate, rate)
  Amount.of(try value.mul_div(full_rate, rate, :half_even))
}

// A value that's sampled at one in n stands for exactly n times as much.
pub proof fn one_in_n_is_exact(estimate: Amount, value: Amount, rate: Rate, n: Size) {
  require n * rate == full_rate and is_scaled(estimate, value, rate)
  claim estimate == n * value
}

// Writes a plain decimal, with no trailing zeros.
pub fn text(value: Sum) -> Text {
  claim written_number(result.bytes) == value

  sign = if value < 0 { "-" } else { "" }
  whole = value.abs() / one
  var fraction = Int(value.abs() % one), places = amount_places
  proof whole_reads_back(sign.bytes, whole)
  if fraction == 0 { return "{sign}{whole}" }
  while fraction % 10 == 0 {
    invariant fraction * pow10(6 - places) == value.abs() % one

    fraction /= 10
    places -= 1
  }

  proof fraction_reads_back(sign.bytes, whole, fraction, places)
  "{sign}{whole}.{fraction.zero_pad(places)}"
}
