import random
import ./candidates { Candidates, cheap, load, problems }
import ./screening { BadSites }

fn some_boms(edit rng: random.Rng) -> Text { "\u{feff}".repeat(rng.below(4)) }

// Writes a header as another program might, with the names in any order and any case.
fn header_line(edit rng: random.Rng, take names: List<Text>) -> Text {
  rng.shuffle(edit names)
  cells = names.map(name => {
    cell = some_boms(edit rng) + name
    [cell, cell.upper_ascii(), " {cell} ", "\"{cell}\""][rng.below(4)]
  })

  "{some_boms(edit rng)}{cells.join(",")}{["\n", "\r\n"][rng.below(2)]}"
}

test "each header of files that were joined is one mistake, on its line" (seed: u32) {
  wishes = each(
    cheap,
    "wish z: zone is not R1 prefer z",
    "require zone is M1 {cheap}",
    "identify sites by zone {cheap}",
  )

  var rng = random.new(seed), expected = List<Text>()
  var sites = "{["", "\n"][rng.below(2)]}{some_boms(edit rng)}site,price,zone,note,note,\n"
  for file in 0..rng.between(1, 4) {
    // The first site has a column's name, which a header mustn't be reported for taking.
    sites += if file == 0 { "Site,1,Zone,\"two\nlines\",,\n" } else { "S{file},1,M{file},,,\n\n" }
    expected.push("{sites.count("\n") + 1}: this row repeats the header")
    sites += header_line(edit rng, ["site", "price", "zone", "note", "note", ""])
  }

  // Nor does a header hide another bad row.
  expected.push("{sites.count("\n") + 1}: this site has no name")
  expect problems(wishes, sites + ",1,,,,\n") == expected
}

test "a second header adds its own message, and changes no other" (seed: u32) {
  var rng = random.new(seed)

  // The columns' names are also cells that a site may have.
  pool: List<Text> = ["2026", "7", "$5", "€5", "5%", "A", "B"]
  names = rng.sample(pool, 3)
  wishes = each(
    "wish w: lowest {names[1]} wish v: highest {names[2]} blanks last prefer w and v",
    "require {names[1]} above 5 wish w: lowest {names[2]} prefer w",
    "require {names[1]} is not A require {names[2]} below 9 wish w: lowest {names[0]} prefer w",
  )

  // One file has blank lines where the other has second headers.
  var without = "{names.join(",")}\n", joined = copy without, added = List<Text>()
  for line in 2..rng.between(3, 9) {
    cells = List.filled_by(3, _ => pool[rng.below(pool.size)])
    if rng.below(3) == 0 or cells.sorted() == names.sorted() {
      without += "\n"
      joined += header_line(edit rng, names)
      added.push("{line}: this row repeats the header")
    } else {
      without += "{cells.join(",")}\n"
      joined += "{cells.join(",")}\n"
    }
  }

  found = problems(wishes, joined)
  expect found.filter(problem => added.has(problem)) == added
  expect found.filter(problem => not added.has(problem)) == problems(wishes, without)
}

test "a row with only some of the header's names is a site" {
  row = each("site,zone,x", "site,site,site", "zone,site,site", "sites,zone,zone", "site,zone,")
  found = load("identify sites by site wish s: site is not A prefer s", "site,zone,zone\n{row}\n")
  expect found.sites.eligible.size == 1
}

// What comes of a file, if `boms` are put in at one position.
fn outcome_with(sites: Str, at: Size, boms: Size) -> (Candidates?, List<Text>) {
  with_boms = "{sites[..at]}{"\u{feff}".repeat(boms)}{sites[at..]}"
  wishes = "identify sites by site {cheap}"
  (load(wishes, with_boms) catch BadSites(_) { none }, problems(wishes, with_boms))
}

test "wherever one byte order mark is overlooked, any number are" {
  header = each("site,price", "\"site\",\"price\"", " price , site")
  sites = each("{header}\n1,2\n", "\n{header}\n1,2\n", "site,price\r\n1,x\r\n{header}\r\n")
  for at in 0..=sites.size {
    plain = outcome_with(sites, at, 0)
    if outcome_with(sites, at, 1) == plain {
      for boms in [2, 3, 100] { expect (at, outcome_with(sites, at, boms)) == (at, plain) }
    }
  }
}

test "a byte order mark before a quote is overlooked only in a header" {
  expect problems(cheap, "site,price\nA,x\n\u{feff}\"B\",1\nsite,price\n")
    == ["3: an unquoted cell contains a quote"]
}
