# Notes

## Rules that must always hold

1. Each eligible site is in exactly one layer, and no other site is in any. Each layer is exactly
   the sites that nothing beats once the layers above it are taken away.
2. Among equally important wishes, a gain on one never cancels a loss on another.
3. A lower priority counts only between sites that tie on everything ranked above it.
4. The order of the sites in the file never changes the answer or the warnings.
5. Every loser is shown a site that beats it. Each loss, trade and tie that's shown is real, with or
   without `--site`, and so are the wishes that decided it and each "better" and "worse".
6. A figure is never guessed, and never rounded unless a wish asks for that.
7. If a file is ranked, marks and commas in the cells that are read only as figures change no layer
   or loss.
8. Figures with different marks are never compared with each other, even by `--site`.
9. A repeated header never appears in a report, and gets just one message.
10. A cell that resembles a listed value gets a warning, and the ranking is what it would be without.
11. With a value that `--site` offers in that cell, written as the offer writes it, a rerun has the
    site in Layer 1. With any other number or value, a blank aside, it doesn't. That goes for every
    column that's worked out. README.md gives the two exceptions: a value that's printed with U+FFFD
    in it, and a row that would repeat the header.

## Other rules

These are the ones that neither SPEC.md nor README.md gives.

**Both files**

- Both are UTF-8, and may begin with any number of byte order marks.
- Case is ignored by Unicode's default rules, so the Turkish `IŞIK` isn't `Işık`. A line break in a
  name isn't a space, so a wishes file can't name a column that has one.
- Numbers have up to 17 digits before the point and 20 after it, and any other is refused. They may
  have an exponent even beside a mark or commas, as in `$1.2E+06`.

**The wishes file**

- Keywords and the names of wishes have to match exactly. In quotes, `"others"` is a value like any
  other.
- The `prefer` line may use a wish more than once. A loss or a trade names it where it first counted.
- Line breaks count as spaces, so a statement can run over several lines. Any of Unicode's line
  breaks ends a comment, and none may be inside quotes. An error's line counts only LF and CR LF.
- Parentheses nest fewer than 1,000 deep.

**Mistakes in the sites file**

- A file that isn't valid CSV, as with a misplaced quote, is refused at its first such mistake. If
  columns are missing or repeated, only the first is reported. Otherwise every bad row is.
- A column with mixed marks gets one error, after those for rows. It names the first figure that
  counts and the first that differs from it, and is on the line of the second. A second header, or a
  row of the wrong length, has no figures that count.
- A second header has each of the header's names as often as the header does. So in a file with one
  column, no site can have that column's name. Any number of byte order marks are overlooked before
  any of the names, even with spaces among them, and before the quote that begins such a row.

**Warnings**

- The letters and digits that make up a word are those of any script. An accented letter is the same
  however it was typed. An accent with no letter before it, as after a digit, only separates words,
  and so does an invisible character such as a variation selector.
- A warning spells the cell as the sites file does, and the column and the value as the wishes file
  does. So `AE/X` and `ae/x` get a line each.
- Warnings go by `require` line and then by wish. For each, the values that no site has come first,
  and then the lookalikes, in the byte order of their whole lines.
- A file that's refused gets no warnings. If no site has the name that `--site` gives, they're still
  printed, before the error. If they can't be written, the exit code doesn't change.

**The report and the offers**

- Sites in a layer, and ineligible ones, are listed by name, in byte order: `Lot 10` before `Lot 2`.
- If the report can't be written in full, as on a full disk, the exit code is 101. If its reader
  goes away, it's 141.
- If the wishes file spells a value in several ways, `--site` offers the first, going by `require`
  line and then by wish. It has no quotes around it.
- A range holds only the numbers that a cell may have. So an end at or past the largest of them is
  left out, ranges with no such number between them are one, and a range with just one is `exactly`.
- Ten thousand sites is the size that has to be quick.
