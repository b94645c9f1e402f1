// Warns of cells such as `AE/X`, which may have been meant to match a listed value such as `AE`.
import unicode
import ./goal { Label }

// An accent, a vowel sign or the like. One that can't be seen, such as a variation selector,
// mustn't make a different word, or a cell that looks just like a value would get no warning.
fn is_sign(char: Char) -> Bool {
  unicode.category(char) is :nonspacing_mark | :spacing_mark | :enclosing_mark
    and not unicode.is_default_ignorable(char)
}

// The runs of letters and digits. A sign is part of the letter before it.
fn words(text: Str) -> List<Text> {
  var spaced = "", is_in_letter = false
  for char in text.chars {
    is_in_letter = unicode.is_letter(char) or (is_in_letter and is_sign(char))
    spaced.push_char(if is_in_letter or unicode.is_digit(char) { char } else { ' ' })
  }

  spaced.words().map(word => unicode.name_key(word))
}

// Whether there are some wanted words, and `found` has them next to each other and in order.
spec fn is_run_in(wanted: [Text], found: [Text]) -> Bool {
  not wanted.is_empty() and any at in 0..found.size {
    at + wanted.size <= found.size and found[at..at + wanted.size] == wanted
  }
}

fn warning(column: Label, cell: Str, label: Label) -> Text {
  "{column.text} `{cell}` resembles `{label.text}`, but doesn't match it"
}

// Whether `told` has a warning for each of a line's values that the cell resembles.
pub spec fn is_warned_of(column: Label, cell: Str, listed: [Label], told: [Text]) -> Bool {
  goal.is_among(listed, unicode.name_key(cell)) or every label in listed {
    if is_run_in(words(label.text), words(cell)) { told.has(warning(column, cell, label)) }
  }
}

fn has_run(found: [Text], wanted: [Text]) -> Bool {
  claim result == is_run_in(wanted, found)

  if wanted.is_empty() { return false }
  for at in 0..found.size {
    if found[at..].starts_with(wanted) { return true }
  }

  false
}

// Takes the cells of a column, and the values that one line lists for it. The warnings are sorted,
// so that the order of the cells doesn't show.
pub fn warnings(column: Label, cells: [Text], listed: [Label]) -> List<Text> {
  claim every cell in cells { is_warned_of(column, cell, listed, result) }

  wanted = listed.map(label => words(label.text))
  var told = List<Text>()
  distinct = Set.of(cells).keys()
  for next, cell in distinct {
    invariant every done in 0..next { is_warned_of(column, distinct[done], listed, told) }

    if goal.lists(listed, Label(cell)) { continue }
    found = words(cell)
    for at, label in listed {
      invariant every done in 0..next { is_warned_of(column, distinct[done], listed, told) }
      invariant every done in 0..at {
        if is_run_in(wanted[done], found) { told.has(warning(column, cell, listed[done])) }
      }

      if has_run(found, wanted[at]) { told.push(warning(column, cell, label)) }
    }
  }

  told.sorted()
}
