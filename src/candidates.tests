// The tests of each step, such as sheet.tests and marks.tests, read whole files with these helpers.
pub const cheap = "wish cost: lowest price prefer cost"

pub fn load(wishes: Str, sites: Str) -> Candidates { read(sites, brief.parse(wishes)) }

pub fn problems(wishes: Str, sites: Str) -> List<Text> {
  plan = brief.parse(wishes)
  _ = read(sites, plan) catch e { return e.problems.map(each => "{each.line}: {each.message}") }
  []
}

test "every kind of mistake is reported on the line where its row begins" (gaps: [u8; 4]) {
  good: List<Text> = ["site,price,note", "A,1,\"two\nlines\"", "B,2,", "C,3,"]
  (bad_at, bad) = each(
    (0, "site,cost,note"),
    (0, "site,price,price"),
    (0, "site,pri\"ce,note"),
    (1, "A,x,\"two\nlines\""),
    (2, ",2,"),
    (2, "B,2"),
    (3, "a,3,"),
    (3, "C,,"),
    (3, "C,\"3,"),
  )

  var sites = "", bad_line = 0
  for at, row in good {
    for blank in 0..Int(gaps[at]) % 4 { sites += ["\n", ",,\r\n", " \n"][blank] }
    if at == bad_at { bad_line = sites.count("\n") + 1 }
    sites += if at == bad_at { "{bad}\n" } else { "{row}\n" }
  }

  expect problems(cheap, sites).map(problem => problem.cut(':').0.to_int()) == [bad_line]
}
