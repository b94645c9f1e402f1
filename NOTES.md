# Notes

## Rules that must always hold

1. No site in the top layer is beaten by another eligible site. Each later layer is exactly the
   sites that nothing beats once the layers above it are taken away.
2. Among equally important wishes, a gain on one never cancels a loss on another.
3. A lower priority counts only between sites that tie on everything ranked above it.
4. Each eligible site appears in exactly one layer, and a site that isn't eligible appears in none.
5. The order of the sites in the file never changes the answer or the warnings.
6. Every loser is shown a site that really beats it, and the wishes that really decided.
7. A figure is never guessed, and never rounded unless a wish asks for that.
8. A repeated header never appears in a report, and gets just one message.
9. A cell that resembles a listed value gets a warning, and the ranking is what it would be without.
10. With a value that `--site` offers in that cell, written as the offer writes it, a rerun has the
    site in Layer 1. With any other number or value, a blank aside, it doesn't. That goes for every
    column that's worked out. A listed value with a control character or a direction mark in it is
    offered with U+FFFD in that place, so for that one this holds as the wishes file spells it.
11. Each loss, trade and tie that `--site` shows is real, and so is each "better" and "worse".
12. If a file with marks or commas is ranked, it has the same layers and losses as it would without
    them.
13. Figures with different marks are never compared with each other, even by `--site`.

## Other rules

- The winner that's named is from the layer just above. If several there beat the loser, it's the
  best on the wishes in the order that the `prefer` line has them, and then the first by name.
- Figures that are equally far from a target tie, as 35 and 45 do for `around 40`.
- Sites in a layer, and ineligible ones, are listed by name, in byte order: `Lot 10` before `Lot 2`.
- A site's name can't be blank or repeated.
- Site names, column names and values match whatever their case or the spaces around them. Keywords
  and the names of wishes have to match exactly. `is` compares text, so `4` isn't `4.0`, and `1,000`
  isn't `1000`. Rule 12 is about the cells that are read only as figures.
- Case is ignored by Unicode's default rules, so the Turkish `IŞIK` isn't `Işık`. A line break in a
  name isn't a space, so a wishes file can't name a column that has one.
- A blank cell meets no requirement, not even `is not`. Blanks tie with each other under
  `blanks last`. A row that's all blank is skipped.
- A value that a wish with `over` doesn't list is an error, unless the wish has `others`.
- A value in the wishes file that no site has gets a warning, since it may be a typo.
- The letters and digits that make up a word are those of any script. An accented letter is the same
  however it was typed. An accent with no letter before it, as after a digit, only separates words,
  and so does an invisible character such as a variation selector.
- In quotes, `"others"` is a value like any other.
- A warning spells the cell as the sites file does, and the column and the value as the wishes file
  does. So `AE/X` and `ae/x` get a line each. The same line is printed only once.
- Warnings go by `require` line and then by wish. For each, the values that no site has come first,
  and then the lookalikes, in the byte order of their whole lines. A file that's refused gets no
  warnings. If they can't be written, the exit code doesn't change.
- A wish that the `prefer` line leaves out is an error. It may use a wish more than once.
- An ineligible site's cells are checked only for the requirements, and not for the wishes.
- If any row has an error, each such row is reported and nothing is ranked. That includes a row with
  too many or too few cells. If columns are missing or repeated, only the first is reported.
- A file that isn't valid CSV, as with a misplaced quote, is refused at its first such mistake.
- A row is a second header if it has each of the header's names as often as the header does, and
  nothing else. So in a file with one column, no site can have that column's name. Any number of
  byte order marks are overlooked before any of the names, even with spaces among them, and before
  the quote that begins such a row.
- Numbers are exact, with up to 17 digits before the point and 20 after it. They may have an
  exponent, even beside a mark or commas, as in `$1.2E+06`. Any other number is refused, and not
  rounded.
- A column with mixed marks gets one error, after those for rows. It names the first figure that's
  checked and the first that differs from it, and is on the line of the second. A second header, or
  a row of the wrong length, has no figures that count.
- Under `--site`, a wish can't judge a figure whose mark differs from the other sites' checked
  figures. Making that site eligible would get the file refused, so only that cell can help.
- A row that repeats the header is refused even if `--site` offered its cell, as part of a range or
  as `any unlisted value`. A listed value that would do that isn't offered.
- Both files are UTF-8, and may begin with any number of byte order marks. The CSV is separated by
  commas. In the report, control characters print as U+FFFD.
- If the report can't be written in full, as on a full disk, the exit code is 101. If its reader
  goes away, it's 141.
- Line breaks in a wishes file count as spaces, so a statement can run over several lines. Any of
  Unicode's line breaks ends a comment, and none may be inside quotes. An error's line counts only
  LF and CR LF.
- Parentheses nest fewer than 1,000 deep.
- If no site has the name that `--site` gives, the warnings are still printed, before the error.
- Under `--site`, a wish that the `prefer` line uses twice is named where it first counted, as it is
  in the report.
- If the wishes file spells a value in several ways, `--site` offers the first, going by `require`
  line and then by wish. It has no quotes around it.
- A range holds only the numbers that a cell may have. So an end at or past the largest of them is
  left out, ranges with no such number between them are one, and a range with just one is `exactly`.
- Ten thousand sites is the size that has to be quick. More are accepted, but may take minutes.
