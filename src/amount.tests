fn reprinted(number: Str) -> Text? { parse(number).map(value => text(value)) }

fn scaled(number: Str, rate: Str) -> Text? {
  text(try scale(try parse(number), try parse_rate(rate)))
}

test "a number may be written as any client would" {
  expect parse(each("1.5", "+1.5", "01.500", "15e-1", "0.015E+2", ".15e1")) == 1_500_000
  expect parse(each("-20", "-20.", "-2e1")) == -20_000_000
  expect parse(each("0", "-0", "0e999", "1e-999")) == 0
}

test "text that isn't a plain decimal, with or without an exponent, isn't a number" {
  expect parse(each("", "-", ".", "e5", "1e", "1e1.5", "1.2.3", "--1", "+-1", "-+1")) is none
  expect parse(each("nan", "inf", "0x10", "1_000", "1,5", " 1", "1 ", "0.12345678x")) is none
}

test "a number is rounded to the nearest millionth" {
  expect reprinted("12.345678901234") == "12.345679"
  expect reprinted("0.00000049") == "0"
  expect reprinted(each("0.0000005", "5e-7")) == "0.000001"
  expect reprinted("5e-8") == "0"
  expect reprinted("-0.9999995") == "-1"
}

test "a number is exact up to 10^20" {
  expect reprinted("18446744073709551615.000001") == "18446744073709551615.000001"
  expect reprinted("-1e20") == "-100000000000000000000"
  expect parse(each("100000000000000000000.000001", "-1e21", "1e999", "1e1000")) is none
}

test "a printed number reads back" (value: Amount) { expect parse(text(value)) == value }

type Shift = Int where -6 <= it <= 6

test "an exponent moves the point" (digits: u32, shift: Shift) {
  expect parse("{digits}e{shift}") == i128(digits) * 10.pow(shift + 6)
}

test "a rate is over 0, and at most 1" {
  expect parse_rate(each("1", "1.0")) == full_rate
  expect parse_rate("1e-18") == 1
  expect parse_rate(each("", "0", "-0.1", "1.000001", "10", "1e-19", "nan")) is none
}

test "a sampled value is divided by its rate" {
  expect scaled("3", "0.1") == "30"
  expect scaled("0.7", "0.1") == "7"
  expect scaled("-2", "1e-05") == "-200000"
  expect scaled("1", "0.3333333333333333") == "3"
  expect scaled("2", "0.3") == "6.666667"
  expect scaled("1e19", "0.1") == "100000000000000000000"
  expect scaled("1e20", each("0.5", "1e-18")) is none
}
