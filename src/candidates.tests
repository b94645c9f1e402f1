pub const cheap = "wish cost: lowest price prefer cost"

pub fn load(wishes: Str, sites: Str) -> Candidates { read(sites, brief.parse(wishes)) }

pub fn problems(wishes: Str, sites: Str) -> List<Text> {
  plan = brief.parse(wishes)
  _ = read(sites, plan) catch e { return e.problems.map(each => "{each.line}: {each.message}") }
  []
}

test "every bad row is reported" {
  expect problems(
    "require acres above 0 wish z: zone is M2 over M1 prefer z",
    "site,acres,zone\n\"A\",1,\nB,1,R1\nC,TBD,M1\n,1,M1\nb,1,M2\n",
  )
    == [
      "2: A: zone is blank. Fill it in, or end the wish `z` with `blanks last`",
      "3: B: zone is `R1`. Add that or `others` to the wish `z`",
      "4: C: acres is `TBD`, which isn't a plain number, such as 1250000 or -0.75",
      "5: this site has no name",
      "6: `b` is already on line 3",
    ]
}

test "a row of the wrong length doesn't hide the other bad rows" {
  expect problems(cheap, "site,price\nA,x\nB,1,000\nC\n,2\n") == [
    "2: A: price is `x`, which isn't a plain number, such as 1250000 or -0.75",
    "3: a row has a different number of cells than the header",
    "4: a row has a different number of cells than the header",
    "5: this site has no name",
  ]
}

test "every kind of mistake is reported on the line where its row begins" (gaps: [u8; 4]) {
  good: List<Text> = ["site,price,note", "A,1,\"two\nlines\"", "B,2,", "C,3,"]
  (bad_at, bad) = each(
    (0, "site,cost,note"),
    (0, "site,price,price"),
    (0, "site,pri\"ce,note"),
    (1, "A,x,\"two\nlines\""),
    (2, ",2,"),
    (2, "B,2"),
    (3, "a,3,"),
    (3, "C,,"),
    (3, "C,\"3,"),
  )

  var sites = "", bad_line = 0
  for at, row in good {
    for blank in 0..Int(gaps[at]) % 4 { sites += ["\n", ",,\r\n", " \n"][blank] }
    if at == bad_at { bad_line = sites.count("\n") + 1 }
    sites += if at == bad_at { "{bad}\n" } else { "{row}\n" }
  }

  expect problems(cheap, sites).map(problem => problem.cut(':').0.to_int()) == [bad_line]
}
