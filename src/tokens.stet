// Splits a wishes file into words, quoted text and punctuation, for the parser to step through.
import scan
import unicode
import ./bom

// These are names or values only if they're quoted. Otherwise a line that's cut short would quietly
// take the word after it for its missing value.
const reserved: List<Text> = [
  "require", "wish", "prefer", "identify", "and", "then", "over", "others", "not", "lowest",
  "highest", "blanks",
]

type Kind = word | quoted | punctuation

// `written` is the token as it's spelled in the file, and `text` is that without any quotes.
type Token { kind: Kind, text: Text, written: Text, offset: Size }

pub type Tokens { source: Text, items: List<Token>, pub readonly at: Size = 0 }

fn is_punctuation(char: Char) -> Bool { char is '(' | ')' | ',' | ':' }

fn is_line_break(char: Char) -> Bool { char is '\n'..='\r' | '\u{85}' | '\u{2028}' | '\u{2029}' }

// Reads what follows an opening quote. As in a CSV file, two quotes stand for one.
fn read_quoted(edit input: scan.Scanner, start: Size) -> Text {
  var text = ""
  loop {
    text += input.eat_chars_while(char => char != '"' and not is_line_break(char))
    if not input.eat("\"") { fail input.error_at(start, "this quote isn't closed") }
    if not input.eat("\"") { break }
    text += "\""
  }

  if unicode.trim(text).is_empty() { fail input.error_at(start, "these quotes are empty") }
  unicode.trim(text)
}

// Skips what follows a `#`. A digit there is probably part of a name, as in `Lot #4`.
fn skip_comment(edit input: scan.Scanner, start: Size) {
  if input.peek() is some(next) and next.is_digit() {
    fail input.error_at(
      start,
      "this `#` has a digit after it. "
        + "Put the name in quotes, or a space after the `#` if it begins a comment",
    )
  }

  _ = input.eat_chars_while(char => not is_line_break(char))
}

pub fn Tokens.new(file: Str) -> Tokens {
  source = bom.skip(file)
  var input = scan.new(source), items = List<Token>()
  while input.peek() is some(next) {
    offset = input.offset()
    if next.is_space() {
      _ = input.eat_chars_while(char => char.is_space())
    } else if input.eat("#") {
      skip_comment(edit input, offset)
    } else if input.eat("\"") {
      text = read_quoted(edit input, offset)
      items.push(Token { kind: :quoted, text, written: input.text_since(offset), offset })
    } else if is_punctuation(next) {
      _ = input.next()
      items.push(Token { kind: :punctuation, text: "{next}", written: "{next}", offset })
    } else {
      // A # inside a word, as in Lot#4, doesn't begin a comment.
      text =
        input.eat_chars_while(char => not (char.is_space() or is_punctuation(char) or char == '"'))
      items.push(Token { kind: :word, text, written: text, offset })
    }
  }

  Tokens { source, items }
}

pub fn Tokens.is_at_end(self) -> Bool { @at == @items.size }

// Consumes the phrase's keywords or punctuation, if they all come next.
pub fn Tokens.eat(edit self, phrase: Str) -> Bool {
  words = phrase.words().list()
  if @items[@at..].first_items(words.size).map(token => token.written[..]) != words { return false }
  @at += words.size
  true
}

pub fn Tokens.need(edit self, phrase: Str) {
  if not @eat(phrase) { fail @expected("`{phrase}`") }
}

// Consumes a name, a number or a value. `what` describes it, in case there's none.
pub fn Tokens.text(edit self, what: Str) -> Text {
  token = @items.get(@at) else fail @expected(what)
  if token.kind is :punctuation { fail @expected(what) }
  if token.kind is :word and reserved.has(token.text) {
    fail @error(
      @at,
      "expected {what}, but found the keyword `{token.text}` (quote it if you mean it as one)",
    )
  }

  @at += 1
  token.text
}

// Returns the tokens from an earlier position to this one, on one line.
pub fn Tokens.written_since(self, start: Size) -> Text {
  var line = ""
  for token in @items[start..@at] {
    if not line.is_empty() and token.kind is not :punctuation { line += " " }
    line += token.written
  }

  line
}

pub fn Tokens.error(self, at: Size, message: Str) -> scan.ParseError {
  scan.new(@source).error_at(@items.get(at)?.offset else @source.trim_end().size, message)
}

pub fn Tokens.expected(self, what: Str) -> scan.ParseError {
  found = if @items.get(@at) is some(token) { "`{token.written}`" } else { "the end of the file" }
  @error(@at, "expected {what}, but found {found}")
}
