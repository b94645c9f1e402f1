fn texts(source: Str) -> List<Text> { Tokens(source).items.map(token => token.text) }

test "spaces, comments and a byte-order mark are dropped" {
  expect texts("\u{feff}a:(M-1,\u{a0}-2.5) # not this\r\nLot#4")
    == ["a", ":", "(", "M-1", ",", "-2.5", ")", "Lot#4"]
}

test "a file may begin with any number of byte order marks" (boms: u8) {
  expect texts("{"\u{feff}".repeat(boms)}# a comment\nwish") == ["wish"]
}

test "quotes hold anything but a line break" {
  expect texts(`"Size (acres)" "12"" main, #2"`) == ["Size (acres)", `12" main, #2`]
  expect Tokens("a\n b \"c\nd\"") fails scan.ParseError { line: 2, column: 4, .. }
  expect Tokens(`" "`) fails scan.ParseError { message: "these quotes are empty", .. }
}

// Tries every character after a `#`, and every kind of thing that a comment can follow.
test "what follows a `#` is dropped only if it can't be a name's number" {
  before = each("", "a ", "a\t", "a\u{a0}", "Lot#4 ", "a,", "a:", "(", "(a)", `"Lot #4"`)
  for next in List.filled_by(128, code => Char(u8(code))) + ['²', '٤', '４'] {
    source = "first # 1\n{before}#{next}\nlast"
    if "0123456789".contains("{next}") {
      expect Tokens(source) fails scan.ParseError { line: 2, .. }
    } else {
      expect texts(source) == ["first"] + texts(before) + ["last"]
    }

    // Inside a word, quotes or a comment, it's a character like any other.
    if next.is_digit() {
      expect texts(`a#N "#N" ##N # #N`.replace("N", "{next}")) == ["a#{next}", "#{next}"]
    }
  }
}

type Piece = word | space | hash | quote | comma | line_break

// Returns the tokens of a file that's made of these pieces, or none if it's refused.
fn read_pieces(pieces: [Piece], line_break: Str) -> List<Text>? {
  source = pieces.map(piece => Text(match piece {
    :word => "a"
    :space => " "
    :hash => "#"
    :quote => "\""
    :comma => ","
    :line_break => line_break
  }))

  texts(source.join("")) catch _ { return none }
}

// These are all the line breaks that Unicode has, besides LF.
test "a file means the same whatever its line breaks" (pieces: List<Piece>) {
  line_break = each("\r\n", "\r", "\u{b}", "\u{c}", "\u{85}", "\u{2028}", "\u{2029}")
  expect read_pieces(pieces, line_break) == read_pieces(pieces, "\n")
}

test "a phrase is consumed whole or not at all" {
  var tokens = Tokens("at most 5 , 6")
  expect not tokens.eat("at least")
  expect tokens.eat("at most")
  expect tokens.text("a number") == "5"
  tokens.need(",")
  expect not tokens.eat("6 7")
  expect tokens.written_since(0) == "at most 5,"
}

test "a keyword is a value only in quotes" {
  var tokens = Tokens(`"over" over`)
  expect not tokens.eat("over")
  expect tokens.text("a value") == "over"
  expect tokens.text("a value") fails scan.ParseError { column: 8, .. }
}

test "no text panics" (source: Text) {
  _ = Tokens(source) catch _ {}
}
