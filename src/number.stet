// Exact decimal numbers. With floats, 0.1 and 0.3 wouldn't tie as "around 0.2". std's Decimal has
// only 18 digits in all, too few for both a price and a distance as a mapping program exports it.

const places = 20
const whole_digits = 17
pub const largest: i128 = 9_999_999_999_999_999_999_999_999_999_999_999_999

// A count of units of 10^-20. The difference of any two fits in an i128.
pub type Number = i128 where -largest <= it <= largest

pub table Problem | message: Str {
  not_a_number    | "isn't a plain number, such as 1250000 or -0.75"
  too_large       | "has more than 17 digits before the decimal point"
  too_precise     | "has more than 20 decimal places"
}

fn is_digits(text: Str) -> Bool {
  not text.is_empty() and text.bytes.all(byte => byte.is_digit())
}

// Returns whether the text begins with a minus sign, and what follows any sign.
fn split_sign(text: Str) -> (Bool, Str) {
  if text.strip_prefix("-") is some(rest) { (true, rest) } else { (false, text.trim_prefix("+")) }
}

// Reads a number such as 40, -0.75, .5 or 1.2E+06. One that doesn't fit is refused, not rounded.
pub fn parse(text: Str) -> Number {
  lower = text.lower_ascii()
  (is_negative, unsigned) = split_sign(lower)
  (mantissa, exponent_text) = unsigned.cut('e')
  (is_fraction, exponent_digits) = split_sign(exponent_text else "0")
  (whole, fraction) = mantissa.cut('.')
  digits = "{whole}{fraction else ""}"
  if not is_digits(digits) or not is_digits(exponent_digits) { fail Problem.not_a_number }

  first = digits.bytes.find_where(byte => byte != '0') else return 0
  last = digits.bytes.find_last_where(byte => byte != '0') else panic("a digit isn't 0")
  exponent = exponent_digits.to_int()
    else fail if is_fraction { Problem.too_precise } else { Problem.too_large }

  // The count of units has this many digits, from the first that isn't 0.
  size = i128(whole.size - first + places) + if is_fraction { -exponent } else { exponent }
  if size > whole_digits + places { fail Problem.too_large }
  if size <= last - first { fail Problem.too_precise }

  var units: i128 = 0
  for digit in digits[first..last + 1].pad_end(Int(size), '0').bytes {
    units = units * 10 + (digit - '0')
  }

  if is_negative { -units } else { units }
}
