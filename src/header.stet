// The row that names the columns, and how to tell that a later row repeats it.
import unicode
import ./bom
import ./goal { Label }

// `keys` is what a second header is recognized by.
pub type Header { pub readonly names: List<Label>, keys: List<Text> }
  claim @keys == @names.map(name => key_after_boms(name.text))

// Each file that was joined on may have brought byte order marks with it.
fn key_after_boms(name: Str) -> Text {
  unicode.name_key(unicode.split_prefix_where(name, char => bom.is_bom(char) or char.is_space()).1)
}

pub fn Header.new(cells: [Text]) -> Header {
  names = cells.map(name => Label(name))
  keys = names.map(name => key_after_boms(name.text))
  Header { names, keys }
}

// Whether a row has just the header's names, in any order.
pub spec fn is_second_header(header: Header, row: [Text]) -> Bool {
  is_permutation(
    row.map(cell => key_after_boms(cell)),
    header.names.map(name => key_after_boms(name.text)),
  )
}

pub fn Header.is_repeated_by(self, row: [Text]) -> Bool {
  claim result == is_second_header(self, row)

  // The first test is only for speed. It nearly always stops at the first cell.
  row.all(cell => @keys.has(key_after_boms(cell)))
    and row.map(cell => key_after_boms(cell)).sorted() == @keys.sorted()
}
