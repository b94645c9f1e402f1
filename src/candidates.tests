pub const cheap = "wish cost: lowest price prefer cost"

pub fn load(wishes: Str, sites: Str) -> Candidates { read(sites, brief.parse(wishes)) }

pub fn problems(wishes: Str, sites: Str) -> List<Text> {
  plan = brief.parse(wishes)
  _ = read(sites, plan) catch e { return e.problems.map(each => "{each.line}: {each.message}") }
  []
}

test "every bad row is reported" {
  expect problems(
    "require acres above 0 wish z: zone is M2 over M1 prefer z",
    "site,acres,zone\n\"A\",1,\nB,1,R1\nC,TBD,M1\n,1,M1\nb,1,M2\n",
  )
    == [
      "2: A: zone is blank. Fill it in, or end the wish `z` with `blanks last`",
      "3: B: zone is `R1`. Add that or `others` to the wish `z`",
      "4: C: acres is `TBD`, which isn't a plain number, such as 1250000 or -0.75",
      "5: this site has no name",
      "6: `b` is already on line 3",
    ]
}

test "a row of the wrong length doesn't hide the other bad rows" {
  expect problems(cheap, "site,price\nA,x\nB,1,000\nC\n,2\n") == [
    "2: A: price is `x`, which isn't a plain number, such as 1250000 or -0.75",
    "3: a row has a different number of cells than the header",
    "4: a row has a different number of cells than the header",
    "5: this site has no name",
  ]
}

test "every kind of mistake is reported on the line where its row begins" (gaps: [u8; 4]) {
  good: List<Text> = ["site,price,note", "A,1,\"two\nlines\"", "B,2,", "C,3,"]
  (bad_at, bad) = each(
    (0, "site,cost,note"),
    (0, "site,price,price"),
    (0, "site,pri\"ce,note"),
    (1, "A,x,\"two\nlines\""),
    (2, ",2,"),
    (2, "B,2"),
    (3, "a,3,"),
    (3, "C,,"),
    (3, "C,\"3,"),
  )

  var sites = "", bad_line = 0
  for at, row in good {
    for blank in 0..Int(gaps[at]) % 4 { sites += ["\n", ",,\r\n", " \n"][blank] }
    if at == bad_at { bad_line = sites.count("\n") + 1 }
    sites += if at == bad_at { "{bad}\n" } else { "{row}\n" }
  }

  expect problems(cheap, sites).map(problem => problem.cut(':').0.to_int()) == [bad_line]
}

const advice = "Give all its figures the same mark, or none"

test "any two figures in a column have to have the same mark" {
  one = each("5", "$5", "€5", "£5", "5%")
  other = each("5", "$5", "€5", "£5", "5%")
  wishes = each(cheap, "require price above 9 wish s: site is A prefer s")
  expect problems(wishes, "site,price\nA,{one}\nB,{other}\n")
    == if one == other {
      []
    } else {
      ["3: price is `{other}` here, but `{one}` on line 2. {advice}"]
    }
}

test "a column with mixed marks is one mistake, after those in rows" {
  expect problems(
    "require slope below 9 wish w: lowest price blanks last prefer w",
    "site,Price,slope\nA,,1%\nB,€1,2%\nC,$2,0.03\nD,$3,4\nE,4,5%\nF,£,6%\n",
  )
    == [
      "7: F: price is `£`, which isn't a plain number, such as 1250000 or -0.75",
      "4: Price is `$2` here, but `€1` on line 3. {advice}",
      "4: slope is `0.03` here, but `1%` on line 2. {advice}",
    ]
}

test "a cell that isn't a figure, or may have shifted, has no mark to differ by" {
  wishes = "require acres above 0 {cheap}"
  expect problems(wishes, "site,price,acres\nA,TBD,1\nB,$1,000,2\nC\nD,€4,4\nE,€5,x%\n") == [
    "2: A: price is `TBD`, which isn't a plain number, such as 1250000 or -0.75",
    "3: a row has a different number of cells than the header",
    "4: a row has a different number of cells than the header",
    "6: E: acres is `x%`, which isn't a plain number, such as 1250000 or -0.75",
  ]
}

test "marks count only in cells that are checked as figures" {
  sites = "site,zone,price,note\nA,R1,€1,1%\nB,M1,$2,2\nC,M1,$3,$3\n"
  expect problems("require zone is M1 require price is not X {cheap}", sites) == []
  expect problems("require note is not X wish n: note is 2 prefer n", sites) == []

  // A requirement checks the cell of a site that has already missed another.
  expect problems("require zone is M1 require price above 0 {cheap}", sites)
    == ["3: price is `$2` here, but `€1` on line 2. {advice}"]
}
