import random
import ./candidates { cheap, load }

test "a value that no site has gets one warning" {
  found = load(
    "require zone is not R1, EA wish z: zone is M-2 over M1 over EA, others prefer z",
    "site,zone\nA,M2\nB,m1\nC,R1\n",
  )
  expect found.warnings == ["no site has `EA` as its zone", "no site has `M-2` as its zone"]
}

test "a typo is warned of wherever it is, and an ineligible site's value isn't one" {
  found = load(
    "require zone is M2, M1, MZ wish z: zone is M2 over M1, R1, M0 prefer z",
    "site,zone\nA,M2\nB,m1\nC,R1\n",
  )
  expect found.warnings == ["no site has `MZ` as its zone", "no site has `M0` as its zone"]
}

test "a value is looked for in its own column" {
  found = load(
    "require a is not X require b is not X wish c: c is X wish d: d is X prefer c and d",
    "site,d,c,b,a\nA,Y,X,Y,X\n",
  )
  expect found.warnings == ["no site has `X` as its b", "no site has `X` as its d"]
}

// Each word has three spellings, which differ only in case or in how an accent was typed.
const common_words: List<List<Text>> = [
  ["AE", "ae", "Ae"],
  ["AE2", "ae2", "aE2"],
  ["AÉ", "aé", "ae\u{301}"],
  ["Зона", "ЗОНА", "зона"],
  ["2", "2", "2"],
]

// These have accents and vowel signs that no one character holds together with their letter.
const signed_words: List<List<Text>> = [
  ["Ọyọ", "ỌYỌ", "o\u{323}yo\u{323}"],
  ["Ọyọ\u{301}", "ỌYỌ\u{301}", "ọyó\u{323}"],
  ["कम", "कम", "कम"],
  ["कमी", "कमी", "कमी"],
  ["कमाल", "कमाल", "कमाल"],
]

const separators: List<Text> = ["/", " ", "  ", ", ", "_", "\u{a0}", "\u{200b}", " \u{2013} "]

// Writes out words, which are given as digits that are their positions in `spellings`.
fn spelled(edit rng: random.Rng, spellings: [List<Text>], words: Str) -> Text {
  parts = words.bytes.map(digit => spellings[Int(digit - '0')][rng.below(3)])
  parts.join(separators[rng.below(separators.size)])
}

fn draw_words(edit rng: random.Rng, spellings: [List<Text>], most: Int) -> Text {
  List.filled_by(rng.below(most + 1), _ => "{rng.below(spellings.size)}").join("")
}

test "a cell is warned of exactly if it has a value's words in a row" (seed: u32) {
  var rng = random.new(seed)
  spellings = each(common_words, signed_words)
  wanted = draw_words(edit rng, spellings, 2)

  // The parentheses keep the value from matching any cell.
  value = "({spelled(edit rng, spellings, wanted)})"
  var sites = "site,price,zone\n", expected = Set.of(["no site has `{value}` as its zone"])
  for number in 0..40 {
    words = draw_words(edit rng, spellings, 4)
    cell = spelled(edit rng, spellings, words)
    sites += "{number},1,\"{cell}\"\n"
    if not wanted.is_empty() and words.contains(wanted) {
      expected.add("zone `{cell}` resembles `{value}`, but doesn't match it")
    }
  }

  wishes = each(
    "require zone is \"{value}\" {cheap}",
    "require zone is not \"{value}\" {cheap}",
    "require price above 1 wish z: zone is \"{value}\" prefer z",
    "wish z: zone is not \"{value}\" blanks last prefer z",
    "require zone is not \"{value}\" wish z: zone is others over \"{value}\" prefer z",
  )
  expect load(wishes, sites).warnings.sorted() == expected.keys().sorted()
}

test "a cell is warned of for each value, unless that line lists it, and never for `others`" {
  found = load(
    "require zone is not AE, X wish z: zone is VE over \"AE/X\" over others prefer z",
    "site,zone\nA,VE\nB,X\nC,AE/X\nD,AE\nE,all others\n",
  )
  expect found.warnings == [
    "zone `AE/X` resembles `AE`, but doesn't match it",
    "zone `AE/X` resembles `X`, but doesn't match it",
  ]
}
