import ./candidates { cheap, problems }

const advice = "Give all its figures the same mark, or none"

test "any two figures in a column have to have the same mark" {
  one = each("5", "$5", "€5", "£5", "5%")
  other = each("5", "$5", "€5", "£5", "5%")
  wishes = each(cheap, "require price above 9 wish s: site is A prefer s")
  expect problems(wishes, "site,price\nA,{one}\nB,{other}\n")
    == if one == other {
      []
    } else {
      ["3: price is `{other}` here, but `{one}` on line 2. {advice}"]
    }
}

test "a column with mixed marks is one mistake, after those in rows" {
  expect problems(
    "require slope below 9 wish w: lowest price blanks last prefer w",
    "site,Price,slope\nA,,1%\nB,€1,2%\nC,$2,0.03\nD,$3,4\nE,4,5%\nF,£,6%\n",
  )
    == [
      "7: F: price is `£`, which isn't a plain number, such as 1250000 or -0.75",
      "4: Price is `$2` here, but `€1` on line 3. {advice}",
      "4: slope is `0.03` here, but `1%` on line 2. {advice}",
    ]
}

test "a cell that isn't a figure, or may have shifted, has no mark to differ by" {
  wishes = "require acres above 0 {cheap}"
  expect problems(wishes, "site,price,acres\nA,TBD,1\nB,$1,000,2\nC\nD,€4,4\nE,€5,x%\n") == [
    "2: A: price is `TBD`, which isn't a plain number, such as 1250000 or -0.75",
    "3: a row has a different number of cells than the header",
    "4: a row has a different number of cells than the header",
    "6: E: acres is `x%`, which isn't a plain number, such as 1250000 or -0.75",
  ]
}

test "marks count only in cells that are checked as figures" {
  sites = "site,zone,price,note\nA,R1,€1,1%\nB,M1,$2,2\nC,M1,$3,$3\n"
  expect problems("require zone is M1 require price is not X {cheap}", sites) == []
  expect problems("require note is not X wish n: note is 2 prefer n", sites) == []

  // A requirement checks the cell of a site that has already missed another.
  expect problems("require zone is M1 require price above 0 {cheap}", sites)
    == ["3: price is `$2` here, but `€1` on line 2. {advice}"]
}
