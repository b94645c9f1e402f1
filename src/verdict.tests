import ./candidates { cheap, load }

test "an ineligible site has every requirement that it misses, and its wishes aren't read" {
  found = load(
    "require acres at least 10\nrequire flood is not AE,VE\n{cheap}",
    "site,acres,flood,price\nC,,VE,?\nA,10,X,1\nB,11,ae,\n",
  )
  expect found.sites.eligible.map(site => site.name) == ["A"]
  expect found.sites.excluded == [
    Excluded { name: "B", unmet: [Unmet { requirement: "flood is not AE, VE", cell: "ae" }] },
    Excluded {
      name: "C",
      unmet: [
        Unmet { requirement: "acres at least 10", cell: "" },
        Unmet { requirement: "flood is not AE, VE", cell: "VE" },
      ],
    },
  ]
}

test "`blanks last` puts a blank behind the worst figure" {
  found = load(
    "wish w: x around -99999999999999999.99999999999999999999 blanks last prefer w",
    "site,x\nA,\nB,99999999999999999.99999999999999999999\n",
  )
  expect found.sites.eligible[0].standings[0] > found.sites.eligible[1].standings[0]
}
