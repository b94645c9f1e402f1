# unbeaten

Compares candidate sites without scores or weights. You write wishes, and combine them as equals or
in priority order. `unbeaten` lists the sites that nothing beats, then the next layer, and so on.
For every loser it names a better site and the wishes that decided.

Build it with `stet build`, which writes tmp/main, and give it a wishes file and a CSV file (or `-`
for standard input):

    tmp/main example/warehouse.wishes example/sites.csv

That wishes file says:

    require acres at least 15
    require flood_zone is not AE

    wish zoning:  zoning is M2 over M1, MX over others
    wish highway: lowest highway_miles
    wish size:    acres around 40
    wish price:   lowest price blanks last

    prefer zoning then (highway and size) then price

The report begins like this. In each "vs", the loser's figure comes first.

    Preference: zoning then (highway and size) then price

    Layer 1 (unbeaten)
      Depot Flats: zoning M2, highway 0.8, size 48, price 2100000
      Quarry East: zoning M2, highway 3.5, size 40, price 1250000

    Layer 2
      Airport South: zoning M2, highway 0.8, size 32, price 2350000
        loses to Depot Flats on price (2350000 vs 2100000)

    Layer 3
      Mill Road: zoning M2, highway 2.1, size 55, price 1400000
        loses to Airport South on highway (2.1 vs 0.8), size (55 vs 32)
        is better at a lower priority: price (1400000 vs 2350000)

It ends with the sites that aren't eligible, and what each one misses. The exit code is 0 for a
report, 1 for a mistake in either file, and 2 for a wrong command line or a file that can't be read.

## The wishes file

Each wish is `wish NAME:` and then one of these.

| Wish | The better site has |
|-|-|
| `lowest price`, `highest acres` | the lower or the higher figure |
| `acres around 40` | the figure nearer 40, on either side |
| `acres between 30 and 50`, `acres at least 30`, `acres at most 50` | the figure nearer that range. All those inside it tie |
| `zoning is M2 over M1, MX over others` | the earlier value. Those joined by commas tie, and `others` is every value that isn't listed |
| `sewer is yes`, `soil is not clay, peat` | one of those values, or none of them |

A wish about a figure can go on with `in steps of 0.5`. That rounds the figure, or its distance from
the target, down to whole steps, so that sites in the same step tie and the next priority gets a
say. Any wish can end with `blanks last`. Without that, a blank cell is an error.

One `prefer` line, below the wishes, combines all of them:

- `a and b` are equally important. A site wins if it's better on one and at least ties on the other.
  If each site is better on one, that's a tradeoff, and neither wins.
- `a then b` are strictly ranked. `b` counts only between sites that tie on `a`, and so doesn't
  settle a tradeoff inside `a`.
- Parentheses group them. Without any, `a and b then c` means `(a and b) then c`.

A site is eligible if it meets every `require COLUMN …` line. Those take `at least N`, `at most N`,
`between N and N`, `above N`, `below N`, `is A, B` or `is not A, B`.

The CSV file's first row names its columns. The first column names the sites, unless you write
`identify sites by COLUMN`. Put double quotes around a name or a value that has spaces, commas, colons
or parentheses, as in `lowest "Price (USD)"`. `#` begins a comment.

## What's proved, and what's tested

These are proved for any preference and any number of sites, given where each site stands on each
wish:

- The top layer is exactly the sites that nothing beats, and each later layer is exactly those that
  nothing beats once the layers above are taken away.
- Each site that's ranked is in exactly one layer, and in the same one whatever the input's order.
- Among equals, a gain never cancels a loss. A lower priority only breaks ties.
- Each loser has a winner from the layer just above, which does beat it. There's at least one
  deciding wish, the loser is worse on each of them, and no reason is left out: it would go on losing
  however it improved, short of changing on those wishes or on one where the two tie.

It's also proved that a wish about a figure puts the better number ahead, and that steps can only
turn that into a tie.

The rest is only tested: reading the two files and their numbers, deciding who's eligible, ordering
values such as zoning classes and blanks, writing the report, and that the same winner is named in
any input order. One test compares the report with a separate, plain version's, on random files.

With five equal wishes and random figures, 10,000 sites take about a second, 30,000 about ten, and
100,000 over two minutes. The time grows with the number of tradeoffs in a layer.
