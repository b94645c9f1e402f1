const one: i128 = 100_000_000_000_000_000_000

test "a number is the same however it's spelled" {
  expect parse(each("40", "+40", "040", "40.", "40.000", "4e1", "0.04E+03", "4000e-2")) == 40 * one
  expect parse(each("-0.75", "-.75", "-75e-2")) == -one / 4 * 3
  expect parse(each("0", "-0", ".0", "0e99999999999999999999")) == 0
}

test "other text is refused" {
  expect parse(
    each("", "-", ".", "e5", "1e", "1e+", "1e1.5", "1.2.3", "--1", "-+1", "1 000", ".-5", "-e1")
  ) fails :not_a_number
  expect parse(each("1,250", "$5", "5%", "NaN", "inf", "0x10", "٤")) fails :not_a_number
}

test "the ends of the range are exact, and nothing past them is rounded" {
  expect parse("99999999999999999.99999999999999999999") == largest
  expect parse("-99999999999999999.99999999999999999999") == -largest
  expect parse(each("1e-20", "0.0000000000000000000100")) == 1
  expect parse(
    each("1e17", "-100000000000000000", "1e9223372036854775807", "1e99999999999999999999")
  ) fails :too_large
  expect parse(
    each("1e-21", "1.000000000000000000001", "1e-99999999999999999999")
  ) fails :too_precise
}

type Millionths = Decimal(6)

test "agrees with std's decimals" (value: Millionths) {
  expect parse(value.text()) == i128(value.units) * (one / 1_000_000)
}

test "a number is refused only if one of its digits is out of range" {
  digits: Text = each("7", "105", "1".repeat(37), "1".repeat(38))
  power = each(-45..25)

  // The last digit that isn't 0 counts 10^power.
  text =
    each("{digits}e{power}", "00{digits}00e{power - 2}", "0.0{digits}e{power + digits.size + 1}")
  if digits.size + power > 17 {
    expect parse(text) fails :too_large
  } else if power < -20 {
    expect parse(text) fails :too_precise
  } else {
    expect "{parse(text)}" == digits + "0".repeat(power + 20)
  }
}

test "no text panics" (text: Text) {
  _ = parse(text) catch _ {}
}

test "a number is written with no exponent or needless zeros" {
  expect ["0.80", "-2.0", "2e6", "-0", "+.5", "-1e-20", "100.001"].map(
    text => plain_text(parse(text))
  ) == ["0.8", "-2", "2000000", "0", "0.5", "-0.00000000000000000001", "100.001"]
  expect plain_text(-largest) == "-99999999999999999.99999999999999999999"
}

test "a number that's written reads back the same" (value: Number) {
  expect parse(plain_text(value)) == value
}
