// A figure in the sites file. It's a number as a spreadsheet shows it, such as $1,250,000 or 4.5%.
import ./number { Number }

pub table Mark | symbol: Str {
  unmarked     | ""
  dollar       | "$"
  euro         | "€"
  pound        | "£"
  percent      | "%"
}

const digits_and_commas = ascii_set("0123456789,")

// Returns a cell's mark, and what follows its sign once that mark is taken off.
fn split_mark(cell: Str) -> (Mark, Str) {
  (_, unsigned) = number.split_sign(cell)
  for mark in [Mark.dollar, Mark.euro, Mark.pound] {
    if unsigned.strip_prefix(mark.symbol) is some(amount) { return (mark, amount) }
  }

  if unsigned.strip_suffix("%") is some(amount) {
    (:percent, amount)
  } else {
    (:unmarked, unsigned)
  }
}

pub fn mark_of(cell: Str) -> Mark { split_mark(cell).0 }

// Writes a figure as a cell that has this mark, and no commas.
pub fn Mark.on(self, figure: Number) -> Text {
  sign = if figure < 0 { "-" } else { "" }
  amount = number.plain_text(figure.abs())
  if self is :percent { "{sign}{amount}%" } else { "{sign}{@symbol}{amount}" }
}

// Whether a byte could be part of a mark or a comma. A plain number has nothing outside ASCII.
fn is_formatting(byte: u8) -> Bool { byte is ',' | '$' | '%' or byte >= 128 }

// Whether the digits before the point have no commas, or have one between each of their thousands.
fn is_grouped(whole: Str) -> Bool {
  if not whole.has(',') { return true }
  groups = whole.split(',').list()
  1 <= groups[0].size <= 3
    and not groups[0].starts_with("0")
    and groups[1..].all(group => group.size == 3)
}

// Whether the only formatting is one mark and the commas between thousands, each in its place.
fn is_well_formatted(cell: Str) -> Bool {
  (_, amount) = split_mark(cell)
  end = amount.bytes.skip(0, digits_and_commas)
  (end > 0 or amount.starts_with("."))
    and is_grouped(amount[..end])
    and not amount.bytes[end..].any(byte => is_formatting(byte))
}

// The cell as it would be without its mark and commas.
pub fn unformatted(cell: Str) -> Text {
  claim result.bytes == cell.bytes.filter(byte => byte < 128 and byte is not ',' | '$' | '%')

  cell.bytes.filter(byte => not is_formatting(byte)).into_text() else panic("the rest is ASCII")
}

pub fn parse(cell: Str) -> Number {
  if not cell.bytes.any(byte => is_formatting(byte)) { return number.parse(cell) }
  if not is_well_formatted(cell) { fail number.Problem.not_a_number }
  number.parse(unformatted(cell))
}

// A figure is the plain number that's left without its mark and commas, and that's a figure too.
pub proof fn formatting_is_ignored(cell: Str) {
  claim if parse(cell) returns figure and unformatted(cell) returns plain {
    not plain.is_empty() and number.parse(plain) == figure and parse(plain) == figure
  }
}

pub fn is_figure(cell: Str) -> Bool {
  _ = parse(cell) catch number.Problem(_) { return false }
  true
}
