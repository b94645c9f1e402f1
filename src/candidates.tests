import random

pub const cheap = "wish cost: lowest price prefer cost"

pub fn load(wishes: Str, sites: Str) -> Candidates { read(sites, brief.parse(wishes)) }

pub fn problems(wishes: Str, sites: Str) -> List<Text> {
  plan = brief.parse(wishes)
  _ = read(sites, plan) catch e { return e.problems.map(each => "{each.line}: {each.message}") }
  []
}

test "another column can name the sites" {
  expect load("identify sites by id {cheap}", "price,id\n5,A\n").eligible[0].name == "A"
}

test "an ineligible site has every requirement that it misses, and its wishes aren't read" {
  found = load(
    "require acres at least 10\nrequire flood is not AE,VE\n{cheap}",
    "site,acres,flood,price\nC,,VE,?\nA,10,X,1\nB,11,ae,\n",
  )
  expect found.eligible.map(site => site.name) == ["A"]
  expect found.excluded == [
    Excluded { name: "B", unmet: [Unmet { requirement: "flood is not AE, VE", cell: "ae" }] },
    Excluded {
      name: "C",
      unmet: [
        Unmet { requirement: "acres at least 10", cell: "" },
        Unmet { requirement: "flood is not AE, VE", cell: "VE" },
      ],
    },
  ]
}

test "`blanks last` puts a blank behind the worst figure" {
  found = load(
    "wish w: x around -99999999999999999.99999999999999999999 blanks last prefer w",
    "site,x\nA,\nB,99999999999999999.99999999999999999999\n",
  )
  expect found.eligible[0].standings[0] > found.eligible[1].standings[0]
}

test "every bad row is reported" {
  expect problems(
    "require acres above 0 wish z: zone is M2 over M1 prefer z",
    "site,acres,zone\n\"A\",1,\nB,1,R1\nC,TBD,M1\n,1,M1\nb,1,M2\n",
  )
    == [
      "2: A: zone is blank. Fill it in, or end the wish `z` with `blanks last`",
      "3: B: zone is `R1`. Add that or `others` to the wish `z`",
      "4: C: acres is `TBD`, which isn't a plain number, such as 1250000 or -0.75",
      "5: this site has no name",
      "6: `b` is already on line 3",
    ]
}

test "a row of the wrong length doesn't hide the other bad rows" {
  expect problems(cheap, "site,price\nA,x\nB,1,000\nC\n,2\n") == [
    "2: A: price is `x`, which isn't a plain number, such as 1250000 or -0.75",
    "3: a row has a different number of cells than the header",
    "4: a row has a different number of cells than the header",
    "5: this site has no name",
  ]
}

test "a file of the wrong shape is refused" {
  expect problems(cheap, "") == ["1: expected a row of column names"]
  expect problems(cheap, "site;price\n")
    == ["1: no column is named `price`. The columns are `site;price`"]
  expect problems("identify sites by site {cheap}", "site,price,site\n")
    == ["1: more than one column is named `site`"]
  expect problems(cheap, "site,price,{each("price", "Price")}\n")
    == ["1: more than one column is named `price`"]
  expect problems(cheap, "site,price\nA,1\nB,1,000\n")[0].starts_with("3: ")
}

test "a mistake in the header is reported on the header's line" {
  expect problems(cheap, "\n\nsite,cost\n")
    == ["3: no column is named `price`. The columns are `site`, `cost`"]
}

test "every kind of mistake is reported on the line where its row begins" (gaps: [u8; 4]) {
  good: List<Text> = ["site,price,note", "A,1,\"two\nlines\"", "B,2,", "C,3,"]
  (bad_at, bad) = each(
    (0, "site,cost,note"),
    (0, "site,price,price"),
    (0, "site,pri\"ce,note"),
    (1, "A,x,\"two\nlines\""),
    (2, ",2,"),
    (2, "B,2"),
    (3, "a,3,"),
    (3, "C,,"),
    (3, "C,\"3,"),
  )

  var sites = "", bad_line = 0
  for at, row in good {
    for blank in 0..Int(gaps[at]) % 4 { sites += ["\n", ",,\r\n", " \n"][blank] }
    if at == bad_at { bad_line = sites.count("\n") + 1 }
    sites += if at == bad_at { "{bad}\n" } else { "{row}\n" }
  }

  expect problems(cheap, sites).map(problem => problem.cut(':').0.to_int()) == [bad_line]
}

test "a column that nothing reads may be repeated" {
  found =
    load(cheap, "site,price,{each("note,note", "note,Note", " , ", ",", "site,site")}\nA,1,x,y\n")
  expect found.eligible.map(site => "{site.name}={site.cells[0]}") == ["A=1"]
}

test "a value that no site has gets one warning" {
  found = load(
    "require zone is not R1, EA wish z: zone is M-2 over M1 over EA, others prefer z",
    "site,zone\nA,M2\nB,m1\nC,R1\n",
  )
  expect found.warnings == ["no site has `EA` as its zone", "no site has `M-2` as its zone"]
}

test "a typo is warned of wherever it is, and an ineligible site's value isn't one" {
  found = load(
    "require zone is M2, M1, MZ wish z: zone is M2 over M1, R1, M0 prefer z",
    "site,zone\nA,M2\nB,m1\nC,R1\n",
  )
  expect found.warnings == ["no site has `MZ` as its zone", "no site has `M0` as its zone"]
}

test "a value is looked for in its own column" {
  found = load(
    "require a is not X require b is not X wish c: c is X wish d: d is X prefer c and d",
    "site,d,c,b,a\nA,Y,X,Y,X\n",
  )
  expect found.warnings == ["no site has `X` as its b", "no site has `X` as its d"]
}

// Each word has three spellings, which differ only in case or in how an accent was typed.
const common_words: List<List<Text>> = [
  ["AE", "ae", "Ae"],
  ["AE2", "ae2", "aE2"],
  ["AÉ", "aé", "ae\u{301}"],
  ["Зона", "ЗОНА", "зона"],
  ["2", "2", "2"],
]

// These have accents and vowel signs that no one character holds together with their letter.
const signed_words: List<List<Text>> = [
  ["Ọyọ", "ỌYỌ", "o\u{323}yo\u{323}"],
  ["Ọyọ\u{301}", "ỌYỌ\u{301}", "ọyó\u{323}"],
  ["कम", "कम", "कम"],
  ["कमी", "कमी", "कमी"],
  ["कमाल", "कमाल", "कमाल"],
]

const separators: List<Text> = ["/", " ", "  ", ", ", "_", "\u{a0}", "\u{200b}", " \u{2013} "]

// Writes out words, which are given as digits that are their positions in `spellings`.
fn spelled(edit rng: random.Rng, spellings: [List<Text>], words: Str) -> Text {
  parts = words.bytes.map(digit => spellings[Int(digit - '0')][rng.below(3)])
  parts.join(separators[rng.below(separators.size)])
}

fn draw_words(edit rng: random.Rng, spellings: [List<Text>], most: Int) -> Text {
  List.filled_by(rng.below(most + 1), _ => "{rng.below(spellings.size)}").join("")
}

test "a cell is warned of exactly if it has a value's words in a row" (seed: u32) {
  var rng = random.new(seed)
  spellings = each(common_words, signed_words)
  wanted = draw_words(edit rng, spellings, 2)

  // The parentheses keep the value from matching any cell.
  value = "({spelled(edit rng, spellings, wanted)})"
  var sites = "site,price,zone\n", expected = Set.of(["no site has `{value}` as its zone"])
  for number in 0..40 {
    words = draw_words(edit rng, spellings, 4)
    cell = spelled(edit rng, spellings, words)
    sites += "{number},1,\"{cell}\"\n"
    if not wanted.is_empty() and words.contains(wanted) {
      expected.add("zone `{cell}` resembles `{value}`, but doesn't match it")
    }
  }

  wishes = each(
    "require zone is \"{value}\" {cheap}",
    "require zone is not \"{value}\" {cheap}",
    "require price above 1 wish z: zone is \"{value}\" prefer z",
    "wish z: zone is not \"{value}\" blanks last prefer z",
    "require zone is not \"{value}\" wish z: zone is others over \"{value}\" prefer z",
  )
  expect load(wishes, sites).warnings.sorted() == expected.keys().sorted()
}

test "a cell is warned of for each value, unless that line lists it, and never for `others`" {
  found = load(
    "require zone is not AE, X wish z: zone is VE over \"AE/X\" over others prefer z",
    "site,zone\nA,VE\nB,X\nC,AE/X\nD,AE\nE,all others\n",
  )
  expect found.warnings == [
    "zone `AE/X` resembles `AE`, but doesn't match it",
    "zone `AE/X` resembles `X`, but doesn't match it",
  ]
}

const advice = "Give all its figures the same mark, or none"

test "any two figures in a column have to have the same mark" {
  one = each("5", "$5", "€5", "£5", "5%")
  other = each("5", "$5", "€5", "£5", "5%")
  wishes = each(cheap, "require price above 9 wish s: site is A prefer s")
  expect problems(wishes, "site,price\nA,{one}\nB,{other}\n")
    == if one == other {
      []
    } else {
      ["3: price is `{other}` here, but `{one}` on line 2. {advice}"]
    }
}

test "a column with mixed marks is one mistake, after those in rows" {
  expect problems(
    "require slope below 9 wish w: lowest price blanks last prefer w",
    "site,Price,slope\nA,,1%\nB,€1,2%\nC,$2,0.03\nD,$3,4\nE,4,5%\nF,£,6%\n",
  )
    == [
      "7: F: price is `£`, which isn't a plain number, such as 1250000 or -0.75",
      "4: Price is `$2` here, but `€1` on line 3. {advice}",
      "4: slope is `0.03` here, but `1%` on line 2. {advice}",
    ]
}

test "a cell that isn't a figure, or may have shifted, has no mark to differ by" {
  wishes = "require acres above 0 {cheap}"
  expect problems(wishes, "site,price,acres\nA,TBD,1\nB,$1,000,2\nC\nD,€4,4\nE,€5,x%\n") == [
    "2: A: price is `TBD`, which isn't a plain number, such as 1250000 or -0.75",
    "3: a row has a different number of cells than the header",
    "4: a row has a different number of cells than the header",
    "6: E: acres is `x%`, which isn't a plain number, such as 1250000 or -0.75",
  ]
}

test "marks count only in cells that are checked as figures" {
  sites = "site,zone,price,note\nA,R1,€1,1%\nB,M1,$2,2\nC,M1,$3,$3\n"
  expect problems("require zone is M1 require price is not X {cheap}", sites) == []
  expect problems("require note is not X wish n: note is 2 prefer n", sites) == []

  // A requirement checks the cell of a site that has already missed another.
  expect problems("require zone is M1 require price above 0 {cheap}", sites)
    == ["3: price is `$2` here, but `€1` on line 2. {advice}"]
}
