# unbeaten

`unbeaten` is a command that helps a team choose among candidate sites without scores or weights.
You write wishes, such as being nearer the highway, and combine them as equals or in priority order.
It lists the sites that nothing beats, then the next layer, and so on. For every loser, it names a
better site and the wishes that decided.

## Running it

It takes a wishes file, and a CSV file with a row for each site. Here is example/warehouse.wishes:

    # A site that misses any of these isn't ranked.
    require acres at least 15
    require flood_zone is not AE

    wish zoning:  zoning is M2 over M1, MX over others
    wish highway: lowest highway_miles
    wish size:    acres around 40
    wish price:   lowest price blanks last

    # Zoning comes first. Highway and size matter equally. Price only breaks ties.
    prefer zoning then (highway and size) then price

And here is example/sites.csv:

    site,zoning,highway_miles,acres,price,flood_zone
    Mill Road,M2,2.1,55,1400000,X
    Depot Flats,M2,0.8,48,2100000,X
    Orchard Gate,C3,0.2,40,950000,X
    River Bend,M2,0.4,41,1100000,AE
    Quarry East,M2,3.5,40,1250000,X
    Airport South,M2,0.8,32,2350000,X
    Kiln Lane,M1,0.5,38,,X
    Corner Lot,MX,0.1,6,400000,X

Build the command and run it, from the top of the project:

    stet build
    tmp/main example/warehouse.wishes example/sites.csv

It prints this report. In each "vs", the loser's cell comes first.

    Preference: zoning then (highway and size) then price

    Layer 1 (unbeaten)
      Depot Flats: zoning M2, highway 0.8, size 48, price 2100000
      Quarry East: zoning M2, highway 3.5, size 40, price 1250000

    Layer 2
      Airport South: zoning M2, highway 0.8, size 32, price 2350000
        loses to Depot Flats on price (2350000 vs 2100000)

    Layer 3
      Mill Road: zoning M2, highway 2.1, size 55, price 1400000
        loses to Airport South on highway (2.1 vs 0.8), size (55 vs 32)
        is better at a lower priority: price (1400000 vs 2350000)

    Layer 4
      Kiln Lane: zoning M1, highway 0.5, size 38, price blank
        loses to Mill Road on zoning (M1 vs M2)
        is better at a lower priority: highway (0.5 vs 2.1), size (38 vs 55)

    Layer 5
      Orchard Gate: zoning C3, highway 0.2, size 40, price 950000
        loses to Kiln Lane on zoning (C3 vs M1)
        is better at a lower priority: highway (0.2 vs 0.5), size (40 vs 38), price (950000 vs blank)

    Not eligible
      Corner Lot misses acres at least 15 (has 6)
      River Bend misses flood_zone is not AE (has AE)

The winner that's named is from the layer just above. If several there beat the loser, it's the best
on the wishes in the order of the `prefer` line, and then the first by name.

To read the sites from standard input, give `-` in place of their file. The exit code is 0 for a
report, 1 for a mistake in either file, and 2 for a wrong command line or a file that can't be read.

## The wishes file

Each wish is `wish NAME:` and then one of these.

| Wish | The better site has |
|-|-|
| `lowest price`, `highest acres` | the lower or the higher figure |
| `acres around 40` | the figure nearer 40, on either side, so 35 and 45 tie |
| `acres between 30 and 50`, `acres at least 30`, `acres at most 50` | the figure nearer that range. All those inside it tie |
| `zoning is M2 over M1, MX over others` | the earlier value. Those joined by commas tie, and `others` is every value that isn't listed |
| `sewer is yes`, `soil is not clay, peat` | one of those values, or none of them |

A wish about a figure can go on with `in steps of 0.5`. That rounds the figure, or its distance from
the target, down to whole steps, so that sites in the same step tie and the next priority gets a
say. Any wish can end with `blanks last`, which puts blank cells in a tie for last place. Without
that, a blank cell is a mistake. So is a value that an `over` list leaves out, unless it has
`others`.

One `prefer` line, below the wishes, combines all of them:

- `a and b` are equally important. A site wins if it's better on one and at least ties on the other.
  If each site is better on one, that's a tradeoff, and neither wins.
- `a then b` are strictly ranked. `b` counts only between sites that tie on `a`, and so doesn't
  settle a tradeoff inside `a`.
- Parentheses group them. Without any, `a and b then c` means `(a and b) then c`.

A site is eligible if it meets every `require COLUMN …` line. Those take `at least N`, `at most N`,
`between N and N`, `above N`, `below N`, `is A, B` or `is not A, B`. A blank cell meets none of
them, not even `is not`. An ineligible site isn't ranked, so its cells needn't suit the wishes.

Numbers in the wishes file are always plain, so `require slope at most 5` admits `5%`. `is` compares
the whole cell as text. So `4` isn't `4.0`, `price is not 1000` lets `$1,000` through, and
`is not AE` lets `AE/X` through, though with a warning (see "Warnings").

The names of sites and columns, and values, match whatever their case or the spaces around them. Put
double quotes around a name or a value that has spaces, commas, colons or parentheses, as in
`lowest "Price (USD)"`.

`#` begins a comment, unless it's in quotes or follows a word with no space, as in `Lot#4`. If one
that would begin a comment has a digit from 0 to 9 right after it, as in `lowest Bldg #2`, that's a
mistake. Put the name in quotes, or a space after the `#`. **In `Bldg #B`, it still begins a
comment,** so that wish would read the column `Bldg`.

## The sites file

The cells are separated by commas, and blank rows are skipped. The first row that isn't blank is the
header, which names the columns. The first column names the sites, unless the wishes file says
`identify sites by COLUMN`. A site's name can't be blank or repeated.

A later row that has just the header's names, in any order, is a mistake. If you join two files,
take out the second header, and check that the columns are in the same order. A header with other
names isn't recognized as one.

### Figures

A figure may be a plain number, such as `-0.75` or `1.2E+06`, or as a spreadsheet shows it, with:

- Commas between thousands, before the point, as in `1,250,000`. **A comma always means thousands,**
  and never a decimal point. So `1,250` is 1250, and `1,25` and `0,750` are refused. As ever in CSV,
  a cell with a comma needs double quotes around it.
- One mark: `$`, `€` or `£` in front, after any sign, as in `-$500`, or else `%` at the end.

Neither changes the figure, so `4.5%` is 4.5, and the report shows each cell as it's written.
Anything else is refused, such as `$ 5`, `($500)`, `$5%` or `40 acres`.

The figures in a column must all have the same mark, or all have none. Otherwise it's a mistake:

    unbeaten: sites.csv:3: slope is `0.08` here, but `12%` on line 2. Give all its figures the same mark, or none

Commas may come and go within a column. Blanks don't count, and nor does an ineligible site's cell
that only a wish reads as a figure.

## Warnings

A warning goes to standard error, and changes neither the report nor the exit code. You get one if a
`require` or a `wish` lists a value that no site has, since that may be a typo. You also get one for
a lookalike, which is a cell that only resembles a listed value, whether its site is eligible or not:

    unbeaten: warning: flood_zone `AE/X` resembles `AE`, but doesn't match it

A text's words are its runs of letters and digits, whatever their case. An accent or vowel sign is
part of the letter before it, in any script. A cell resembles a value if it matches none of that
line's values, but has all of that value's words, next to each other and in order. So `AE/X`,
`Zone AE` and `AE` with a zero-width space after it resemble `AE`, and `AE2` and `AÉ` don't. Nothing
resembles `others`, or a value that has no words. To settle a warning, correct the cell or list it
too, as in `is not AE, "AE/X"`.

**`N/A` and `unknown` still pass `is not AE` in silence.** If a column may be untidy, list the values
that you allow.

## Slips that pass without a warning

Each of these can put the wrong site on top, so check for them yourself.

- A point always begins the decimals, so `€950.000` is read as 950.
- A limit of `0.8` that's meant as 80% is 0.8, so `at least 0.8` admits `10%`. Write `80`.
- A `Total` row is ranked like any other site.
- Two stray quotes, such as ditto marks, can make one cell of all that's between them. The rows that
  it swallows are nowhere in the report.
- A file that's cut short in its last cell is read as it is, so `1250000` may become `12`.

## What it would take for one site to be unbeaten

Add `--site` and a site's name:

    tmp/main example/warehouse.wishes example/sites.csv --site "Mill Road"

That prints this in place of the report. If no site has that name, the exit code is 2.

    Preference: zoning then (highway and size) then price

    Layer 3
      Mill Road: zoning M2, highway 2.1, size 55, price 1400000
        loses to Depot Flats on highway (2.1 vs 0.8), size (55 vs 48)
        trades with Quarry East: better on highway (2.1 vs 3.5); worse on size (55 vs 40)

    Unbeaten if just one cell is set to
      zoning: nothing will do
      highway_miles: below 0.8
      acres: above 32 and below 48
      price: nothing will do
      flood_zone: nothing will do

An eligible site `loses to`, `trades with` or `ties with` each other site in Layer 1. Only the wishes
that counted are named, so not a tied one, or one ranked below a priority that isn't a tie. An
ineligible site is shown what it misses, and any wishes that can't judge its cells.

Then each column that a `require` or a `wish` reads gets every figure or value that would put the
site in Layer 1, with all else unchanged. For a site that's already there, that's the room that's
left, such as the price at which to walk away. Values are those that the wishes file lists, and then
`any unlisted value` if those would do. A blank is never offered. The column that names the sites,
or one that's read both as figures and as values, says `not worked out`.

Figures are offered as you'd type them in the cell, with the column's mark and no commas:
`at most $2350000`, `below -£500`, `exactly 4.5%` or `any figure in $`. The mark is that of the other
sites' figures that count (see "Figures"). If there are none, it's that of the site's own figure, if
it has one. A wish can't judge an ineligible site's figure if its mark isn't the other sites', so
no change to another cell can help that site.

The report prints a tab, another control character or a direction mark as U+FFFD, so that a file
can't send commands to your terminal. If an offered value has one inside it, copy that value from
the wishes file, and not from the offer.

A listed value isn't offered if it would make the row repeat the header. An offered figure or an
unlisted value may still do that, and the row is then refused.

## What's proved, and what's tested

The proofs hold for any sites file and any wishes. They begin once the wishes file has been parsed,
and end before the report is worded. What they leave out is under "Only tested", below.

**Which sites are ranked**

- Each row below the header that isn't blank ends up exactly once among the eligible sites or the
  ineligible ones, and nothing else does. It's eligible exactly when it meets every `require` line,
  and a blank cell meets none. An ineligible site's misses are exactly the lines that it fails.
- Each wish and each requirement reads the column that it names.
- A UTF-8 sites file is refused if any of these holds, and never otherwise:
  - It's empty, or isn't valid CSV.
  - A column that the wishes file names is missing or repeated.
  - A row repeats the header, has the wrong length, or has a blank or repeated name.
  - A requirement can't read a site's cell, or a wish can't judge an eligible site's.
  - Two figures that count in a column have different marks.
- If the file isn't refused, a warning is drawn up for each cell and each listed value that it
  resembles.

**Where a site stands on a wish**

- A figure that's accepted is read exactly, as the number that's left without its mark and commas.
- A figure with a mark or commas meets the same requirements on figures as it would without them,
  and stands in the same place on each wish about a figure.
- No wish compares two ranked sites' figures if their marks differ.
- Without steps, the better figure is ahead. With them, two figures tie exactly when they, or their
  distances from the target, round down to the same step. Otherwise the better one is ahead.
- An earlier value in an `over` list is ahead of a later one, and values joined by commas tie. That
  includes `others`. Without `others`, a value that isn't listed is refused.
- Under `blanks last`, a blank is behind every figure and every value. Otherwise it's refused.

**The layers and the losses**

- The top layer is exactly the eligible sites that nothing beats, and each later layer is exactly
  those that nothing beats once the layers above are taken away. Each eligible site is in one layer.
- Among equals, a gain never cancels a loss. A lower priority only breaks ties. A worse figure in
  the same step is a tie, and not a loss.
- Each loser has a winner from the layer just above, which does beat it. If several do, it's the
  best on the wishes in the order of the `prefer` line, and then the first by name.
- Each loss has at least one deciding wish, and the loser is worse on each of them. No reason is
  left out: to stop losing, it would have to change on one of those, or on a wish where the two tie.
- A loss has the line "is better at a lower priority" exactly when the loser is ahead on some wish.
  The wishes picked for it are exactly those, and each is ranked below a wish that decided.
- Reordering the rows never gets a file refused, and changes nothing in the report, not even which
  winner is named.

**One site, with `--site`**

- The row that's picked has the name that was asked for, and one is picked if any row has it.
- A rival's line says `ties with` exactly for a tie, and `loses to` exactly for a loss. Its wishes
  are just those that counted, once each. The site really is better on each "better" and worse on
  each of the others, and a trade has some of both.
- No wish judges the site by a figure whose mark differs from another eligible site's, whatever its
  cells are changed to.
- A figure is in an offered range exactly if it would do. That means that with it in the cell,
  written with the offer's mark, the site is eligible, every wish can judge it, and no rival beats
  it. The ranges are lowest first, and no two touch. In such a column, other text will never do.
- The offer's mark is that of every other site's figure that counts in that column.
- `any unlisted value` is offered exactly if such values would do.
- Every listed value is tried, and its other spellings fare alike.
- A column has an offer exactly if a `require` or a `wish` reads it. It's `not worked out` exactly
  if it names the sites, or is read both as figures and as values.

**Only tested**

Tests check each of these, but none is proved.

- The wishes file is parsed into what it says, such as the order of an `over` list and how `and` and
  `then` group.
- Names and values match whatever their case and the spaces around them. Byte order marks are
  overlooked at the start of a file and in a second header. The proofs take the libraries' word for
  what's valid CSV, and how it's split, text is trimmed and case is ignored.
- Only the forms under "Figures" are accepted, so `1,25` is refused and not read as 125.
- Each cell's mark is recognized. All that the proofs say about marks relies on that.
- A whole file with marks or commas has the same layers and losses as it would without them.
- A text is split into the right words, and the warnings are printed. No warning is wrong or
  repeated, or depends on the order of the rows. A value that no site has gets one.
- Making a change that `--site` offers, and rerunning, puts the site in Layer 1. The proofs judge
  one changed row against a list of rivals. They don't say that the list has all the other eligible
  sites, or that a rerun reads that same row.
- The listed values that are offered are those that would do, and wouldn't make the row repeat the
  header.
- If no other site's figure counts in a column, an offer has the mark of the site's own figure.
- Under `--site`, the order of the rows changes nothing.
- The printed text, with or without `--site`, has each site, loss, rival and offer, in order, with
  the right wishes' names and the right cells. That includes the ends of a range, such as `above 32`
  or `at least $32`, and the `can't be judged` line.
- The files are read and the answer is printed, with the right exit codes and error messages. For
  example, a second header gets just one message.

Two tests compare the command with a separate, plain version, on its whole report, its lookalikes
and which rows it refuses. They draw every kind of wish and requirement at random, with decimals,
negative figures, marks, commas, steps and blanks, for up to 23 sites. A third compares which columns
have mixed marks. A script runs files of up to 200,000 sites. Two more tests compare `--site` with
the plain version, and another reads the printed offers, puts their figures and values in the cell
and reruns, at and on either side of each end of a range.

It isn't proved that the program never panics, and the proofs are about runs that don't. Indexes and
arithmetic that the compiler can't prove safe are checked at run time, so a slip there would stop
the run with exit code 101 and not give a wrong answer.

## Speed

With five equal wishes and random figures, 10,000 sites take about a second, 30,000 up to ten, and
100,000 about two minutes. The time grows with the number of tradeoffs in a layer, so even three
wishes that pull against each other, such as size, distance and price, take 45 seconds for 100,000.
`--site` adds a fraction of a second for 10,000 sites, or about one if a column lists 3,000 values.

## Working on it

Run `stet prove --thorough` and `stet test --thorough --scripts` to check a change. NOTES.md has the
rules that must always hold. src/main.stet takes a run through these steps, whose modules are all in
src/.

| Step | Modules |
|-|-|
| Parse the wishes file | tokens, brief, and goal for a single wish or requirement |
| Read the sites file | candidates, which calls sheet, header and columns |
| Say what the wishes file asks of a column | reading |
| Check the rows | screening, which calls verdict for each row and marks for each column |
| Read a figure | spreadsheet, number |
| Draw up the warnings | warnings, lookalike |
| Find the layers, and why each site lost | preference, ranking, reasons |
| Work out what `--site` offers | entry, offers, ranges |
| Word the answer | report |

A module's tests are beside it, and its lemmas are in src/proofs/. src/end_to_end/ has the tests of
the whole command, in a file for each subject, and the scripts in test/ run the built program.
