// Why moving the decimal point loses nothing.
part of number

proof fn trailing_zeros_scale(digits: [u8], end: Int) {
  require 0 <= end <= digits.size
  claim if every at in end..digits.size { digits[at] == '0' } {
    value_of_digits(digits, 10) == value_of_digits(digits[..end], 10) * pow10(digits.size - end)
  }

  decreases digits.size

  if end < digits.size { trailing_zeros_scale(digits[..digits.size - 1], end) }
}

proof fn scales_add(value: Int, zeros: Int, shift: Int) {
  require zeros >= 0, shift + zeros >= 0
  claim is_scaled(value * pow10(shift + zeros), value * pow10(zeros), shift)
}
