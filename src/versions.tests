import ./helpers { definition }

fn shown(typed: Str) -> Text {
  :input(number) = definition(typed) else panic("this names no figure")
  "{number}"
}

test shown {
  "1 / 3 * 3"              => "1"
  "0.1 + 0.2 - 0.3"        => "5.55111512313e-17"
  "-0"                     => "0"
  "1000000000005"          => "1000000000000"
  "1000000000015"          => "1000000000020"
  "-999999999999.5"        => "-1000000000000"
  "1.234567890123e20"      => "123456789012000000000"
  "1.234567890123e21"      => "1.23456789012e+21"
  "1.7976931348623157e308" => "1.79769313486e+308"
  "5e-324"                 => "5e-324"
}

// The nearest float to this is the tie, 9996491812235000.
expect shown("9996491812234999") == "9996491812240000"

test "each speed from 10 to 25 knots is the same number in both forms" {
  for tenths in 100..=250 {
    expect definition("{tenths / 10}.{tenths % 10} * 0.5144") == definition("{tenths * 5144}e-5")
  }
}

test "any number is rounded to 12 digits nearby, and what's shown reads back the same" (bits: u64) {
  number = F64.from_bits(bits *% 0x9e3779b97f4a7c15)  // This spreads them over every size.
  if not number.is_finite() { return }

  rounded = round_entered(number)
  some((digits, _)) = rounded.decimal_digits() else panic("it's finite")
  expect digits.abs() < 1_000_000_000_000
  expect (rounded - number).abs() <= number.abs() * 5.001e-12 + 5e-324
  expect definition("{rounded}") == :input(rounded)
}

type TwelveDigits = Int where 100_000_000_000 <= it <= 999_999_999_999
type Exponent = Int where -300 <= it <= 290

// The noise stops at the 15th digit, which is the last that a float always holds.
test "a number of 12 digits keeps them all, so its id stays, and loses any noise" (
  digits: TwelveDigits,
  exponent: Exponent,
) {
  typed = "{digits}{each(".0", ".499")}e{exponent}"
  expect definition(typed) == :input(F64.from_decimal(digits, exponent))
  expect definition("{digits}.501e{exponent}") == :input(F64.from_decimal(digits + 1, exponent))
}
