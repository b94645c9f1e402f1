// Warns of cells such as `AE/X`, which may have been meant to match a listed value such as `AE`.
import unicode
import ./goal { Label }

// An accent that was typed as a character of its own is joined to its letter first.
fn words(text: Str) -> List<Text> {
  unicode
    .split_where(unicode.nfc(text), char => not (unicode.is_letter(char) or unicode.is_digit(char)))
    .filter(word => not word.is_empty())
    .map(word => unicode.name_key(word))
}

// Whether there are some wanted words, and `found` has them next to each other and in order.
spec fn is_run_in(wanted: [Text], found: [Text]) -> Bool {
  not wanted.is_empty() and any at in 0..found.size {
    at + wanted.size <= found.size and found[at..at + wanted.size] == wanted
  }
}

fn warning(column: Label, cell: Str, label: Label) -> Text {
  "{column.text} `{cell}` resembles `{label.text}`, but doesn't match it"
}

// Whether `told` has a warning for each of a line's values that the cell resembles.
pub spec fn is_warned_of(column: Label, cell: Str, listed: [Label], told: [Text]) -> Bool {
  goal.is_among(listed, unicode.name_key(cell)) or every label in listed {
    if is_run_in(words(label.text), words(cell)) { told.has(warning(column, cell, label)) }
  }
}
