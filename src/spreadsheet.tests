test "commas and a mark don't change the figure" {
  (cell, plain, mark) = each(
    ("$1,250,000", "1250000", Mark.dollar),
    ("-$500", "-500", Mark.dollar),
    ("+€2,999.99", "2999.99", Mark.euro),
    ("£.5", "0.5", Mark.pound),
    ("$1.2E+06", "1200000", Mark.dollar),
    ("4.5%", "4.5", Mark.percent),
    ("-1,000.%", "-1000", Mark.percent),
    ("999,000e-3", "999", Mark.unmarked),
    ("040", "40", Mark.unmarked),
  )
  expect parse(cell) == number.parse(plain)
  expect mark_of(cell) == mark
}

test "a comma that isn't between thousands is refused" {
  expect parse(
    each("1,25", "0,750", "01,000", "1,2500", "1234,567", ",500", "1,", "1,,000", "1,00,000")
  ) fails :not_a_number
  expect parse(
    each("1.250,000", "1,25.0", "1,00e1", "1e1,000", "-,500", "$,500", "1, 000")
  ) fails :not_a_number
}

test "a mark that's out of place or unknown is refused" {
  expect parse(
    each("$ 5", "($500)", "$5%", "40 acres", "$-5", "$+5", "5$", "5€", "%5", "5 %", "$$5", "5%%")
  ) fails :not_a_number
  expect parse(
    each("$", "%", "-£", "$.", "€£5", "¥5", "5‰", "$5é", "−$5", "$5\u{a0}000", "US$5")
  ) fails :not_a_number
}

test "commas and a mark don't count toward the limit of digits" {
  expect parse("-€99,999,999,999,999,999.99999999999999999999") == -number.largest
  expect parse("$100,000,000,000,000,000") fails :too_large
  expect parse("0.000000000000000000001%") fails :too_precise
}

// Every way of formatting a plain number.
fn formats_of(plain: Str) -> List<Text> {
  start = Int(plain.starts_with("-") or plain.starts_with("+"))
  end = plain.bytes.skip(start, ascii_set("0123456789"))
  var amounts: List<Text> = [plain[start..]]
  if plain[start..end].to_int() is some(whole) and plain[start] != '0' {
    amounts.push("{whole.with_commas()}{plain[end..]}")
  }

  amounts.flat_map(
    amount => ["{amount}", "${amount}", "€{amount}", "£{amount}", "{amount}%"].map(
      marked => "{plain[..start]}{marked}"
    )
  )
}

test "a cell is accepted exactly if it's a format of a plain number" {
  pieces: List<Text> = ["", "1", "0", "25", "750", ",", ",000", ".", "e", "-", "$", "€", "%"]
  var cells: List<Text> = [""]
  for _ in 0..4 {
    cells = cells.flat_map(cell => pieces.map(piece => cell + piece))
  }

  for cell in cells {
    plain = cell.replace(",", "").replace("$", "").replace("€", "").replace("%", "")
    value: Number? = number.parse(plain) catch _ { none }
    found: Number? = parse(cell) catch _ { none }
    expect (cell, found)
      == (cell, if value is not none and formats_of(plain).has(cell) { value } else { none })
  }
}

test "a figure that's written with a mark reads back the same" (figure: Number, mark: Mark) {
  cell = mark.on(figure)
  expect (parse(cell), mark_of(cell)) == (figure, mark)
}

test "no cell panics" (cell: Text) {
  _ = parse(cell) catch _ {}
}
