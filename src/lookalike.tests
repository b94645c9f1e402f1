fn resembles(cell: Str, value: Str) -> Bool {
  not warnings(Label("zone"), [cell], [Label(value)]).is_empty()
}

// Every character of any script that combines with the one before it.
fn combining_chars() -> List<Char> {
  ends = unicode.category_ranges("M") else panic("that's a category")
  var chars = List<Char>()
  for at in 0..ends.size by 2 {
    for code in ends[at]..=ends[at + 1] { chars.push(Char.of(u32(code)) else panic("it's a Char")) }
  }

  chars
}

test "every accent and vowel sign is part of the letter before it" {
  word = each("AE", "कम", "Ọyọ\u{301}")
  for sign in combining_chars().filter(char => not unicode.is_default_ignorable(char)) {
    signed = "{word}{sign}"
    expect (signed, resembles(signed, word)) == (signed, false)
    expect (signed, resembles("{word}/X", signed)) == (signed, false)
    expect (signed, resembles("{signed}x", signed)) == (signed, false)
    expect (signed, resembles("{signed}/X", signed)) == (signed, true)
  }
}

test "a sign with no letter before it only separates words" {
  for sign in combining_chars() {
    for cell in ["{sign}M2", "X {sign}M2", "M2/{sign}", "M2{sign}"] {
      expect (cell, resembles(cell, "M2")) == (cell, true)
    }
  }
}

test "a character that can't be seen never hides a lookalike" {
  for unseen in combining_chars().filter(char => unicode.is_default_ignorable(char)) {
    expect (unseen, resembles("AE{unseen}", "AE")) == (unseen, true)
  }
}
