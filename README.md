# unbeaten

Compares candidate sites without scores or weights. You write wishes, and combine them as equals or
in priority order. `unbeaten` lists the sites that nothing beats, then the next layer, and so on.
For every loser it names a better site and the wishes that decided.

Build it with `stet build`, which writes tmp/main, and give it a wishes file and a CSV file (or `-`
for standard input):

    tmp/main example/warehouse.wishes example/sites.csv

That wishes file says:

    require acres at least 15
    require flood_zone is not AE

    wish zoning:  zoning is M2 over M1, MX over others
    wish highway: lowest highway_miles
    wish size:    acres around 40
    wish price:   lowest price blanks last

    prefer zoning then (highway and size) then price

The report begins like this. In each "vs", the loser's figure comes first.

    Preference: zoning then (highway and size) then price

    Layer 1 (unbeaten)
      Depot Flats: zoning M2, highway 0.8, size 48, price 2100000
      Quarry East: zoning M2, highway 3.5, size 40, price 1250000

    Layer 2
      Airport South: zoning M2, highway 0.8, size 32, price 2350000
        loses to Depot Flats on price (2350000 vs 2100000)

    Layer 3
      Mill Road: zoning M2, highway 2.1, size 55, price 1400000
        loses to Airport South on highway (2.1 vs 0.8), size (55 vs 32)
        is better at a lower priority: price (1400000 vs 2350000)

It ends with the sites that aren't eligible, and what each one misses. The exit code is 0 for a
report, 1 for a mistake in either file, and 2 for a wrong command line or a file that can't be read.

## What it would take for one site to be unbeaten

    tmp/main example/warehouse.wishes example/sites.csv --site "Mill Road"

prints this in place of the report. If no site has that name, the exit code is 2.

    Preference: zoning then (highway and size) then price

    Layer 3
      Mill Road: zoning M2, highway 2.1, size 55, price 1400000
        loses to Depot Flats on highway (2.1 vs 0.8), size (55 vs 48)
        trades with Quarry East: better on highway (2.1 vs 3.5); worse on size (55 vs 40)

    Unbeaten if just one cell is set to
      zoning: nothing will do
      highway_miles: below 0.8
      acres: above 32 and below 48
      price: nothing will do
      flood_zone: nothing will do

An eligible site `loses to`, `trades with` or `ties with` each other site in Layer 1. Only the wishes
that counted are named, so not a tied one, or one ranked below a priority that isn't a tie. An
ineligible site is shown what it misses, and any wishes that can't judge its cells.

Then each column that a `require` or a `wish` reads gets every figure or value that would put the
site in Layer 1, with all else unchanged. For a site that's already there, that's the room that's
left, such as the price at which to walk away. Values are those that the wishes file lists, and then
`any unlisted value` if those would do. A blank is never offered. The column that names the sites,
or one that's read both as figures and as values, says `not worked out`.

Figures are offered as you'd type them in the cell, with the column's mark and no commas:
`at most $2350000`, `below -£500`, `exactly 4.5%` or `any figure in $`. The mark is that of the other
sites' figures that count (see "Figures in the sites file"). If there are none, it's that of the
site's own figure, if it has one. A wish can't judge an ineligible site's figure if its mark isn't
the other sites'.

A tab, another control character or a direction mark inside a listed value is printed as U+FFFD, so
that a file can't send commands to your terminal. Copy such a value from the wishes file, and not
from the offer.

A row that has just the header's names is still refused (see below), even if it got that way by an
unlisted value or a figure that was offered.

## The wishes file

Each wish is `wish NAME:` and then one of these.

| Wish | The better site has |
|-|-|
| `lowest price`, `highest acres` | the lower or the higher figure |
| `acres around 40` | the figure nearer 40, on either side |
| `acres between 30 and 50`, `acres at least 30`, `acres at most 50` | the figure nearer that range. All those inside it tie |
| `zoning is M2 over M1, MX over others` | the earlier value. Those joined by commas tie, and `others` is every value that isn't listed |
| `sewer is yes`, `soil is not clay, peat` | one of those values, or none of them |

A wish about a figure can go on with `in steps of 0.5`. That rounds the figure, or its distance from
the target, down to whole steps, so that sites in the same step tie and the next priority gets a
say. Any wish can end with `blanks last`. Without that, a blank cell is an error.

One `prefer` line, below the wishes, combines all of them:

- `a and b` are equally important. A site wins if it's better on one and at least ties on the other.
  If each site is better on one, that's a tradeoff, and neither wins.
- `a then b` are strictly ranked. `b` counts only between sites that tie on `a`, and so doesn't
  settle a tradeoff inside `a`.
- Parentheses group them. Without any, `a and b then c` means `(a and b) then c`.

A site is eligible if it meets every `require COLUMN …` line. Those take `at least N`, `at most N`,
`between N and N`, `above N`, `below N`, `is A, B` or `is not A, B`. `is` compares the whole cell, so
`is not AE` lets `AE/X` through, though with a warning (see below).

The CSV file's first row that isn't blank names its columns. The first column names the sites, unless
you write `identify sites by COLUMN`. Put double quotes around a name or a value that has spaces,
commas, colons or parentheses, as in `lowest "Price (USD)"`.

`#` begins a comment, unless it's in quotes or follows a word with no space, as in `Lot#4`. If one
that would begin a comment has a digit from 0 to 9 right after it, as in `lowest Bldg #2`, that's a
mistake. Put the name in quotes, or a space after the `#`. **In `Bldg #B`, it still begins a
comment,** so that wish would read the column `Bldg`.

A later row that has just the header's names, in any order, is a mistake. If you join two files,
take out the second header, and check that the columns are in the same order. A header with other
names isn't recognized as one.

## Figures in the sites file

A figure may be a plain number, such as `-0.75` or `1.2E+06`, or as a spreadsheet shows it, with:

- Commas between thousands, before the point, as in `1,250,000`. **A comma always means thousands,**
  and never a decimal point. So `1,250` is 1250, and `1,25` and `0,750` are refused. As ever in CSV,
  a cell with a comma needs double quotes around it.
- One mark: `$`, `€` or `£` in front, after any sign, as in `-$500`, or else `%` at the end.

Neither changes the figure, so `4.5%` is 4.5, and the report shows each cell as it's written.
Anything else is refused, such as `$ 5`, `($500)`, `$5%` or `40 acres`.

The figures in a column must all have the same mark, or all have none. Otherwise it's a mistake:

    unbeaten: sites.csv:3: slope is `0.08` here, but `12%` on line 2. Give all its figures the same mark, or none

Commas may come and go within a column. Blanks don't count, and nor does an ineligible site's cell
that only a wish reads as a figure.

Numbers in the wishes file are always plain, so `require slope at most 5` admits `5%`. `is` compares
text, so `price is not 1000` lets `$1,000` through.

## Lookalike values

If a cell only resembles a value that a `require` or a `wish` lists, standard error gets a line like
this, whether the site is eligible or not. The report and the exit code don't change.

    unbeaten: warning: flood_zone `AE/X` resembles `AE`, but doesn't match it

A text's words are its runs of letters and digits, whatever their case. An accent or vowel sign is
part of the letter before it, in any script. A cell resembles a value if it matches none of that
line's values, but has all of that value's words, next to each other and in order. So `AE/X`,
`Zone AE` and `AE` with a zero-width space after it resemble `AE`, and `AE2` and `AÉ` don't. Nothing
resembles `others`, or a value that has no words. To settle a warning, correct the cell or list it
too, as in `is not AE, "AE/X"`.

**`N/A` and `unknown` still pass `is not AE` in silence.** If a column may be untidy, list the values
that you allow.

## Slips that pass without a warning

Each of these can put the wrong site on top, so check for them yourself.

- A point always begins the decimals, so `€950.000` is read as 950.
- A limit of `0.8` that's meant as 80% is 0.8, so `at least 0.8` admits `10%`. Write `80`.
- A `Total` row is ranked like any other site.
- Two stray quotes, such as ditto marks, can make one cell of all that's between them. The rows that
  it swallows are nowhere in the report.
- A file that's cut short in its last cell is read as it is, so `1250000` may become `12`.

## What's proved, and what's tested

The proofs hold for any sites file and any wishes. They begin once the wishes file has been parsed,
and end before the report is worded. Whatever they say about marks relies on telling which mark a
cell has, and that is only tested.

**Which sites are ranked**

- Each row below the header that isn't blank ends up exactly once among the eligible sites or the
  ineligible ones, and nothing else does. It's eligible exactly when it meets every `require` line,
  and a blank cell meets none. An ineligible site's misses are exactly the lines that it fails.
- Each wish and each requirement reads the column that it names.
- A UTF-8 sites file is refused if any of these holds, and never otherwise:
  - It's empty, or isn't valid CSV.
  - A column that the wishes file names is missing or repeated.
  - A row repeats the header, has the wrong length, or has a blank or repeated name.
  - A requirement can't read a site's cell, or a wish can't judge an eligible site's.
  - Two figures that count in a column have different marks.
- If the file isn't refused, a warning is drawn up for each cell and each listed value that it
  resembles. Splitting a text into words, and printing the warnings, are only tested.

**Where a site stands on a wish**

- A figure that's accepted is read exactly, as the number that's left without its mark and commas.
  Which forms are accepted is only tested, such as that `1,25` is refused and not read as 125.
- A figure with a mark or commas meets the same requirements on figures as it would without them,
  and stands in the same place on each wish about a figure. That the whole file then has the same
  layers and losses is only tested.
- No wish compares two ranked sites' figures if their marks differ.
- Without steps, the better figure is ahead. With them, two figures tie exactly when they, or their
  distances from the target, round down to the same step. Otherwise the better one is ahead.
- An earlier value in an `over` list is ahead of a later one, and values joined by commas tie. That
  includes `others`. Without `others`, a value that isn't listed is refused.
- Under `blanks last`, a blank is behind every figure and every value. Otherwise it's refused.

**The layers and the losses**

- The top layer is exactly the eligible sites that nothing beats, and each later layer is exactly
  those that nothing beats once the layers above are taken away. Each eligible site is in one layer.
- Among equals, a gain never cancels a loss. A lower priority only breaks ties. A worse figure in
  the same step is a tie, and not a loss.
- Each loser has a winner from the layer just above, which does beat it. If several do, it's the
  best on the wishes in the order of the `prefer` line, and then the first by name.
- Each loss has at least one deciding wish, and the loser is worse on each of them. No reason is
  left out: to stop losing, it would have to change on one of those, or on a wish where the two tie.
- A loss has the line "is better at a lower priority" exactly when the loser is ahead on some wish.
  The wishes picked for it are exactly those, and each is ranked below a wish that decided.
- Reordering the rows never gets a file refused, and changes nothing in the report, not even which
  winner is named.

**One site, with `--site`**

- The row that's picked has the name that was asked for, and one is picked if any row has it.
- A rival's line says `ties with` exactly for a tie, and `loses to` exactly for a loss. Its wishes
  are just those that counted, once each. The site really is better on each "better" and worse on
  each of the others, and a trade has some of both.
- No wish judges the site by a figure whose mark differs from another eligible site's, whatever its
  cells are changed to.
- A figure is in an offered range exactly if it would do. That means that with it in the cell,
  written with the offer's mark, the site is eligible, every wish can judge it, and no rival beats
  it. The ranges are lowest first, and no two touch. In such a column, other text will never do.
- The offer's mark is that of every other site's figure that counts in that column. Which mark it
  has if there are none is only tested.
- `any unlisted value` is offered exactly if such values would do.
- Every listed value is tried, and its other spellings fare alike. It's only tested that the ones
  offered are those that would do, and wouldn't make the row repeat the header.
- A column has an offer exactly if a `require` or a `wish` reads it. It's `not worked out` exactly
  if it names the sites, or is read both as figures and as values.

**Only tested**

- That making a change that `--site` offers, and rerunning, puts the site in Layer 1. The proofs
  judge one changed row against a list of rivals. They don't say that the list has all the other
  eligible sites, or that a rerun reads that same row.
- Under `--site`, that the order of the rows changes nothing.
- That the wishes file is parsed into what it says, such as the order of an `over` list and how
  `and` and `then` group.
- That names and values match whatever their case and the spaces around them, and that byte order
  marks are overlooked at the start of a file and in a second header. The proofs take the libraries'
  word for what's valid CSV, and how it's split, text is trimmed and case is ignored.
- The printed text, with or without `--site`: that each site, loss, rival and offer is there, in
  order, with the right wishes' names and the right cells. That includes the ends of a range, such
  as `above 32` or `at least $32`, and the `can't be judged` line.
- That no warning is wrong or repeated, or depends on the order of the rows, and that a value that
  no site has gets one.
- Reading the files, printing, exit codes and error messages, such as that a second header gets
  just one.

Two tests compare the command with a separate, plain version, on its whole report, its lookalikes
and which rows it refuses. They draw every kind of wish and requirement at random, with decimals,
negative figures, marks, commas, steps and blanks, for up to 23 sites. A third compares which columns
have mixed marks. A script runs files of up to 200,000. Two more tests compare `--site` with the
plain version, and another reads the printed offers, puts their figures and values in the cell and
reruns, at and on either side of each end of a range.

It isn't proved that the program never panics, and the proofs are about runs that don't. Indexes and
arithmetic that the compiler can't prove safe are checked at run time, so a slip there would stop
the run with exit code 101 and not give a wrong answer.

With five equal wishes and random figures, 10,000 sites take about a second, 30,000 up to ten, and
100,000 about two minutes. The time grows with the number of tradeoffs in a layer, so even three
wishes that pull against each other, such as size, distance and price, take 45 seconds for 100,000.
`--site` adds a fraction of a second for 10,000 sites, or about one if a column lists 3,000 values.
