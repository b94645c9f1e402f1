const three = "wish a: lowest x\nwish b: highest y\nwish c: z around 3\n"

fn problem(source: Str) -> Text {
  _ = parse(source) catch e { return "{e.line}:{e.column}: {e.message}" }
  "none"
}

fn goal_of(words: Str) -> Goal { parse("wish w: {words} prefer w").wishes[0].goal }

fn condition_of(words: Str) -> Condition {
  parse("require x {words} wish w: lowest x prefer w").requirements[0].condition
}

fn span(low: Str, high: Str) -> Span { Span { low: number.parse(low), high: number.parse(high) } }

test "`and` binds more tightly than `then`" {
  expect parse("{three}prefer a and b then c").preference
    == :ranked(:equal(:wish(0), :wish(1)), :wish(2))
  expect parse("{three}prefer c then a and b").describe() == "c then (a and b)"
  expect parse("{three}prefer (c then a)\n  and b").describe() == "(c then a) and b"
  expect parse("{three}prefer ((c then a) then b) then a").describe() == "c then a then b then a"
}

test "each kind of wish" {
  expect goal_of("lowest x") == :figure(:lowest, goal.exact)
  expect goal_of("highest x in steps of 1e-19") == :figure(:highest, 10)
  expect goal_of("x around 40") == :figure(:near(span("40", "40")), goal.exact)
  expect goal_of("x between -1 and 2") == :figure(:near(span("-1", "2")), goal.exact)
  expect goal_of("x at least 0")
    == :figure(:near(Span { low: 0, high: number.largest }), goal.exact)
  expect goal_of("x at most 0")
    == :figure(:near(Span { low: -number.largest, high: 0 }), goal.exact)
  expect goal_of("x is A over B, C")
    == :label(Tiers([[Label("A")], [Label("B"), Label("C")]], others: none))
  expect goal_of("x is A over others over B")
    == :label(Tiers([[Label("A")], [], [Label("B")]], others: 1))
  expect goal_of("x is A") == :label(Tiers([[Label("A")]], others: 1))
  expect goal_of("x is not A") == :label(Tiers([[], [Label("A")]], others: 0))
  expect parse("wish w: x is A over B blanks last prefer w").wishes[0].blanks_last
}

test "each kind of requirement" {
  expect condition_of("between 1 and 2") == :within(span("1", "2"))
  expect condition_of("above 0") == :above(0)
  expect condition_of("below 0") == :below(0)
  expect condition_of(`is A, "not"`) == :one_of([Label("A"), Label("not")])
  expect condition_of("is not A") == :none_of([Label("A")])
}

test "a mistake in the prefer line" {
  expect problem(three) == "3:19: expected a `prefer` line, but found the end of the file"
  expect problem("{three}prefer a and c") == "2:1: the wish `b` isn't in the `prefer` line"
  expect problem("{three}prefer a and d") == "4:14: no wish above this line is named `d`"
  expect problem("{three}prefer (a b)") == "4:11: expected `and`, `then` or `)`, but found `b`"
  expect problem("{three}prefer a prefer b") == "4:10: there's already a `prefer` line"
  expect problem("{three}prefer {"(".repeat(5000)}") == "4:1: the parentheses are nested too deeply"
}

test "parentheses nest fewer than 1,000 deep" {
  expect problem("{three}prefer {"(".repeat(999)}a and b then c{")".repeat(999)}") == "none"
  expect problem("{three}prefer {"(".repeat(1000)}a and b then c{")".repeat(1000)}")
    == "4:1: the parentheses are nested too deeply"
}

test "keywords and the names of wishes have to match exactly" {
  expect problem("{three}prefer A") == "4:8: no wish above this line is named `A`"
  expect problem("{three}Prefer a").starts_with("4:1: expected the next")
}

test "a comment doesn't swallow the next line" {
  source = "# No floods.\u{2028}require flood is not AE\n{three}prefer a and b and c"
  expect parse(source).requirements.map(requirement => requirement.written) == ["flood is not AE"]
}

test "there's at most one `identify` line" {
  expect problem("identify sites by a\nidentify sites by b")
    == "2:1: there's already an `identify` line"
}

test "a mistake in a wish or a requirement" {
  expect problem("{three}wish a: lowest y") == "4:1: there's already a wish named `a`"
  expect problem("wish w: x is A over a") == "1:21: `a` is listed twice"
  expect problem("wish w: x is others over others") == "1:26: `others` is listed twice"
  expect problem("wish w: x is A, others prefer w") == "1:24: expected `over`, but found `prefer`"
  expect problem("wish w: lowest x in steps of 0") == "1:30: a step has to be above 0"
  expect problem("require x between 2 and 1") == "1:11: put the smaller number first"
  expect problem("require x at most 1,000") == "1:19: write numbers without commas"
  expect problem("require x below $5").starts_with("1:17: `$5` isn't a plain number")
  expect problem("require x is\nwish w: lowest x").starts_with("2:1: expected a value")
  expect problem("require x is Light Industrial").starts_with("1:20: expected the next")
}

test "a damaged file never panics" (position: u16, length: u8, repeats: Bool) {
  source = "identify sites by n require x is not A , B require y between 1 and 2 wish a : x is A "
    + "over others blanks last wish b : y around 2 in steps of 1 prefer ( a then b ) and a"
  words = source.words().list()
  start = Int(position) % words.size
  end = min(start + Int(length) % 4, words.size)
  damaged = if repeats { words[..end] + words[start..] } else { words[..start] + words[end..] }
  _ = problem(damaged.join(" "))
}
