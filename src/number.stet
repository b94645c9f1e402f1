// Exact decimal numbers. With floats, 0.1 and 0.3 wouldn't tie as "around 0.2". std's Decimal has
// only 18 digits in all, too few for both a price and a distance as a mapping program exports it.

part proofs/number

const places = 20
const whole_digits = 17
pub const largest: i128 = 9_999_999_999_999_999_999_999_999_999_999_999_999

// A count of units of 10^-20. The difference of any two fits in an i128.
pub type Number = i128 where -largest <= it <= largest

pub table Problem | message: Str {
  not_a_number    | "isn't a plain number, such as 1250000 or -0.75"
  too_large       | "has more than 17 digits before the decimal point"
  too_precise     | "has more than 20 decimal places"
}

fn is_digits(text: Str) -> Bool {
  not text.is_empty() and text.bytes.all(byte => byte.is_digit())
}

// Returns whether the text begins with a minus sign, and what follows any sign.
pub fn split_sign(text: Str) -> (Bool, Str) {
  if text.strip_prefix("-") is some(rest) { (true, rest) } else { (false, text.trim_prefix("+")) }
}

// Whether `units` is exactly `value` times 10 to the power `shift`, which may be negative.
spec fn is_scaled(units: Int, value: Int, shift: Int) -> Bool {
  if shift >= 0 { units == value * pow10(shift) } else { units * pow10(-shift) == value }
}

// Whether the text stands for exactly this many units of 10^-20.
spec fn spells(text: [u8], units: Int) -> Bool {
  (mantissa, exponent_text) = text.cut('e')
  (whole, fraction) = mantissa.cut('.')
  decimals = fraction else ""
  parsed_int(whole + decimals) is some(value)
    and parsed_int(exponent_text else "0") is some(exponent)
    and is_scaled(units, value, 20 - decimals.size + exponent)
}

// Multiplies some digits, which aren't all zeros, by 10 to the power `shift`.
fn scale(digits: [u8], shift: i128) -> Number {
  proved require every digit in digits { '0' <= digit <= '9' }
  proved require any digit in digits { digit != '0' }
  claim if succeeds { is_scaled(result, value_of_digits(digits, 10), shift) }

  first = digits.find_where(byte => byte != '0') else panic("a digit isn't 0")
  last = digits.find_last_where(byte => byte != '0') else panic("a digit isn't 0")
  zeros = shift + (digits.size - 1 - last)
  if zeros + (last + 1 - first) > whole_digits + places { fail Problem.too_large }
  if zeros < 0 { fail Problem.too_precise }

  var significant: i128 = 0
  for at in 0..last + 1 {
    invariant significant == value_of_digits(digits[..at], 10)

    significant = significant * 10 + (digits[at] - '0')
  }

  var units = significant
  for done in 0..Int(zeros) {
    invariant units == significant * pow10(done)

    units *= 10
  }

  proof trailing_zeros_scale(digits, last + 1)
  proof scales_add(significant, digits.size - 1 - last, shift)
  units
}

// Reads a number such as 40, -0.75, .5 or 1.2E+06. One that doesn't fit is refused, not rounded.
pub fn parse(text: Str) -> Number {
  claim if succeeds { spells(text.lower_ascii(), result) }

  lower = text.lower_ascii()
  (mantissa, exponent_text) = lower.cut('e')
  (is_fraction, exponent_digits) = split_sign(exponent_text else "0")
  (whole, fraction) = mantissa.cut('.')
  (is_negative, whole_part) = split_sign(whole)
  decimals = fraction else ""
  digits = "{whole_part}{decimals}"
  if not is_digits(digits) or not is_digits(exponent_digits) { fail Problem.not_a_number }

  spec signed = whole + decimals
  prove parsed_int(signed)
    == if is_negative { -value_of_digits(digits, 10) } else { value_of_digits(digits, 10) }
  proof trailing_zeros_scale(digits, 0)
  if digits.bytes.all(byte => byte == '0') { return 0 }
  exponent = exponent_digits.to_int()
    else fail if is_fraction { Problem.too_precise } else { Problem.too_large }

  units =
    scale(digits, i128(places - decimals.size) + if is_fraction { -exponent } else { exponent })
  if is_negative { -units } else { units }
}

// Writes a number exactly, as a plain decimal with no needless zeros.
pub fn plain_text(value: Number) -> Text {
  digits = "{value.abs()}".pad_start(places + 1, '0')
  point = digits.size - places
  sign = if value < 0 { "-" } else { "" }
  "{sign}{digits[..point]}.{digits[point..]}".without_trailing_zeros()
}
