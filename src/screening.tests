import ./candidates { cheap, problems }

test "every bad row is reported" {
  expect problems(
    "require acres above 0 wish z: zone is M2 over M1 prefer z",
    "site,acres,zone\n\"A\",1,\nB,1,R1\nC,TBD,M1\n,1,M1\nb,1,M2\n",
  )
    == [
      "2: A: zone is blank. Fill it in, or end the wish `z` with `blanks last`",
      "3: B: zone is `R1`. Add that or `others` to the wish `z`",
      "4: C: acres is `TBD`, which isn't a plain number, such as 1250000 or -0.75",
      "5: this site has no name",
      "6: `b` is already on line 3",
    ]
}

test "a row of the wrong length doesn't hide the other bad rows" {
  expect problems(cheap, "site,price\nA,x\nB,1,000\nC\n,2\n") == [
    "2: A: price is `x`, which isn't a plain number, such as 1250000 or -0.75",
    "3: a row has a different number of cells than the header",
    "4: a row has a different number of cells than the header",
    "5: this site has no name",
  ]
}
