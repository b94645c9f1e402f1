import ./candidates { cheap, load, problems }

test "a spreadsheet's export is read as it is" {
  found = load(cheap, "\u{feff}Site, PRICE\r\n\"Mill, east\", 5 \r\n,\r\n\r\nYard,2\r\n")
  expect found.sites.eligible.map(site => "{site.name}={site.cells[0]}")
    == ["Mill, east=5", "Yard=2"]
}

test "a no-break space is a space" {
  found =
    load("wish w: lowest price blanks last prefer w", "site,price\nA\u{a0},\u{a0}5\nB,\u{a0}\n")
  expect found.sites.eligible.map(site => "{site.name}={site.cells[0]}") == ["A=5", "B="]
}

test "a blank row is skipped, however many cells it has" {
  found = load(cheap, "site,price,note\nA,1,\n{each("  ", ",", ", ,", ",,,,")}\nB,2,\n")
  expect found.sites.eligible.map(site => site.name) == ["A", "B"]
}

test "a blank row above the header is skipped too" {
  found = load(cheap, "{each("", "  ", ",", ",,,,")}\nsite,price\nA,1\n")
  expect found.sites.eligible.map(site => site.name) == ["A"]
}

test "a misplaced quote stops the reading" {
  expect problems(cheap, "site,price\nA,x\nB,1\"\nC,x\n")
    == ["3: an unquoted cell contains a quote"]
}

test "a damaged file never panics" (position: u16, byte: Ascii?) {
  var sites = copy "site,price\n\"A\",1e2\nB,-.5\n".bytes
  at = Int(position) % sites.size
  if byte is some(new) { sites[at] = new } else { sites.truncate(at) }
  _ = problems(cheap, sites.utf8_lossy())
}
