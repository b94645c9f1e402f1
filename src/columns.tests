import ./candidates { cheap, load, problems }

test "another column can name the sites" {
  expect load("identify sites by id {cheap}", "price,id\n5,A\n").sites.eligible[0].name == "A"
}

test "a column that nothing reads may be repeated" {
  found =
    load(cheap, "site,price,{each("note,note", "note,Note", " , ", ",", "site,site")}\nA,1,x,y\n")
  expect found.sites.eligible.map(site => "{site.name}={site.cells[0]}") == ["A=1"]
}

test "a file of the wrong shape is refused" {
  expect problems(cheap, "") == ["1: expected a row of column names"]
  expect problems(cheap, "site;price\n")
    == ["1: no column is named `price`. The columns are `site;price`"]
  expect problems("identify sites by site {cheap}", "site,price,site\n")
    == ["1: more than one column is named `site`"]
  expect problems(cheap, "site,price,{each("price", "Price")}\n")
    == ["1: more than one column is named `price`"]
  expect problems(cheap, "site,price\nA,1\nB,1,000\n")[0].starts_with("3: ")
}

test "a mistake in the header is reported on the header's line" {
  expect problems(cheap, "\n\nsite,cost\n")
    == ["3: no column is named `price`. The columns are `site`, `cost`"]
}
