// Byte order marks. A file gains one each time that a script saves it again and adds its own, or
// that a file with nothing else is joined on, so there may be any number in a row.
import unicode

pub fn is_bom(char: Char) -> Bool { char == '\u{feff}' }

// Returns what follows those at the start of a text.
pub fn skip(text: Str) -> Str { unicode.split_prefix_where(text, is_bom).1 }
