// Splits the sites file into its header and its rows, with each cell trimmed and no blank rows.
import csv
import system
import unicode
import ./bom
import ./goal { Label }
import ./header { Header }

pub data Row { line: Int, cells: List<Text> }
pub data Sheet { header_line: Int, header: Header, rows: List<Row> }

// A mistake in the file, and the line where its row begins.
pub data Problem { line: Int, message: Text }

// As RFC 4180 defines it, except that LF also ends a line, and that rows may differ in length.
spec fn is_valid_csv(text: Str) -> Bool {
  csv.is_table(csv.without_bom(bom.skip(text), true), ',', system.no_limit)
}

// Returns every row of the file, whatever its length. A named reader would stop at the first row of
// the wrong length, even a blank one, and would refuse any repeated column.
fn read_rows(text: Str) -> List<Row> {
  claim succeeds == is_valid_csv(text)

  spec records = csv.table_of(csv.without_bom(bom.skip(text), true), ',')
  claim if succeeds {
    result.size == records.size and every at, row in result { row.cells == records[at] }
  }

  var reader = csv.reader(bom.skip(text), ','), rows = List<Row>()
  while reader.next() { rows.push(Row { line: reader.line, cells: reader.row }) }
  rows
}

fn Row.trimmed(self) -> Row {
  claim result.cells.size == @cells.size
  claim every at, cell in @cells { result.cells[at] == unicode.trim(cell) }

  Row { line: @line, cells: @cells.map(cell => Text(unicode.trim(cell))) }
}

// Trims every cell, and drops the rows that have nothing left.
fn without_blanks(take rows: List<Row>) -> List<Row> {
  claim result
    == (old rows).map(row => row.trimmed()).filter(row => any cell in row.cells { cell != "" })

  for edit row in rows { row = row.trimmed() }
  rows.retain(row => row.cells.any(cell => not cell.is_empty()))
  rows
}

spec fn is_header(header: [Label], first: Row?) -> Bool {
  row = first else return header.is_empty()
  header.size == row.cells.size and every at, name in row.cells {
    header[at].text == name and header[at].key == unicode.name_key(name)
  }
}

pub fn read_sheet(text: Str) -> Sheet {
  // Valid CSV is never refused here, whatever its cells hold.
  claim succeeds == is_valid_csv(text)

  // Blank rows count for nothing, wherever they are. The first of the others is the header, and the
  // rest are all kept.
  claim if succeeds and read_rows(text) returns all {
    filled = without_blanks(all)
    result.rows == filled[min(1, filled.size)..] and is_header(result.header.names, filled.first())
  }

  var rows = without_blanks(read_rows(text))
  if rows.is_empty() { return Sheet { header_line: 1, header: Header([]), rows } }
  first = rows.remove(0)
  Sheet { header_line: first.line, header: Header(first.cells), rows }
}

// A file that was joined on may begin with byte order marks and then a quote, which isn't valid CSV
// in the middle of another. This reads the text with such byte order marks taken out. It's none
// unless that makes it valid, with a second header on the given line.
pub fn read_joined_at(text: Str, line_number: Int) -> Sheet? {
  lines = text.split('\n')
    .map(line => if bom.skip(line).starts_with("\"") { bom.skip(line) } else { line })
  sheet = read_sheet(lines.join("\n")) catch csv.ParseError(_) { return none }
  row = try sheet.rows.first_where(row => row.line == line_number)
  if sheet.header.is_repeated_by(row.cells) { sheet } else { none }
}

// Whether two files have the same header and the same rows, in any order.
pub spec fn have_same_rows(one: Str, other: Str) -> Bool {
  read_sheet(one) returns a
    and read_sheet(other) returns b
    and a.header == b.header
    and is_permutation(a.rows.map(row => row.cells), b.rows.map(row => row.cells))
}
