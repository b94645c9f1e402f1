# Reviews

## 2027-01-09, at a7fe5a9

One minor bug, in the warnings. No wrong layer, loss or offer was found, and no panic.

### What was tried

- 6,000 random pairs of files against a model written for this review, with every kind of
  requirement, steps, blanks, marks, commas, nested and repeated wishes, and shuffled rows. Both
  refused the same files. For the 4,627 that were ranked, they agreed on the layers, losses and
  `--site` rivals, and on whether each of 1.1 million figures and values would do.
- About 70 odd figures, the largest figures and steps, and odd names, values and wishes files.
- Joined, empty, cut, linked and UTF-16 files, cells of several lines, a report piped back in, and a
  full disk.
- 10,000 sites with up to 30 equal wishes, 300 columns or 10,000 listed values. The slowest run took
  about 7 seconds.

### Bugs

1. **Minor: some accents split a word, which gives a false warning.** The ranking isn't affected.

       require area is not Ọyọ
       wish p: lowest price
       prefer p

       site,price,area
       A,1,Ọyọ́
       B,2,Ọyọ

   A's cell ends in U+1ECD U+0301. There should be no warning, since NOTES.md says that an accented
   letter is one letter even if it was typed as two characters, in any script. `Café` typed that way
   rightly doesn't resemble `Cafe`. But the program printed

       unbeaten: warning: area `Ọyọ́` resembles `Ọyọ`, but doesn't match it

   It says likewise that the Hindi words `कमी` and `कमाल` resemble `कम`.

### For the owner to decide

Each of these was seen, and may be as you want it. The first five can put the wrong site on top with
no warning.

1. **Should `is` overlook marks and commas?** (Open in NOTES.md.) `require price is not 1000` drops
   the site with `1000` and ranks the one with `1,000`. Without the comma both are dropped, so this
   is an exception to the ticket's "same layers and losses".
2. **Should a point that may mean thousands be warned of?** Euros are often exported that way. Under
   `lowest price`, `€950.000` is 950, and beats `€980`.
3. **Should a fraction as the limit on a `%` column be warned of?** `require usable at least 0.8`,
   meant as 80%, admits `10%`. That's the slip that the ticket refuses between two cells.
4. **Should a second header with a renamed column be refused?** (README.md says that it isn't.) Join
   files headed `site,flood` and `parcel,flood`, with only the wish `flood is not AE`. Layer 1 holds
   a site called `parcel`, and the real sites in AE lose to it.
5. **Should more spellings get a warning?** `A.E.`, `A E` and `N/A` pass `is not AE`, and `M1` passes
   `is not M-1`, as your rule for lookalikes allows. So does the Turkish `IŞIK` under `is not Işık`,
   though the two differ only in case.
6. **Should `--site` show the column's mark?** (Open in NOTES.md.) In a column of dollars it offers
   `at most 5`, and typing `5` gets the rerun refused. The error does say why.
7. **Should a long `require` line be shortened in the report?** Each ineligible site repeats all of
   it, so excluding 5,000 of 10,000 parcels by number gave a report of 348 MB.

NOTES.md says that control characters print as U+FFFD. That holds only for the report: a warning
prints a line break as `\x0a`, and a tab as it is.

## 2027-01-09, second review, at cd1a034

Two minor bugs, both about a second header. No wrong layer, loss or offer was found among real sites,
and no panic. The first review's bug and questions still stand.

### What was tried

This review looked where the first didn't, and read the earlier tickets too.

- 40,000 damaged copies of the example files. Each gave a report or an error, and never both.
- 3,000 random wishes files with quoted keywords and extreme figures, each laid out in two ways, with
  odd spaces, line breaks and comments. The layout changed nothing. For the 2,804 that were ranked,
  the printed `--site` offers were read back, and 44,518 reruns of the program all agreed with them.
- Odd `--site` names and command lines, slow pipes, closed streams, CR line ends, the lines of errors
  after cells of several lines, and parentheses 999 and 1,000 deep.
- Exports with a million blank rows (1 second, but 900 MB), 16,384 columns, or 20 KB of geometry in
  each row.
- 10,000 sites with 3,000 `require` lines (9 seconds). The slowest run took 29 seconds: `--site` with
  1,000 such lines, 30 columns of dollars and no eligible site.

### Bugs

1. **Minor: a second header after two byte order marks is ranked as a site.** Files get two marks if
   a script saves them again and adds its own, or if one that holds just a mark is joined in between.
   Below, `<BOM>` is U+FEFF.

       wish f: flood is not AE
       prefer f

       <BOM><BOM>site,flood
       A,AE
       <BOM><BOM>site,flood
       B,AE

   Line 3 is line 1 byte for byte, so it should be refused with exit code 1. Rule 8 in NOTES.md says
   that a repeated header never appears in a report. But the exit code was 0, with no warning, and
   Layer 1 held only `site: f flood`, to which A and B both lost. The same happens if line 1 has one
   mark.

2. **Minor: a second header is taken for a figure if a column's name is a number,** such as a year.

       wish p: lowest 2026
       prefer p

       site,2026
       A,$500
       site,2026
       B,$400

   There should be one error. The ticket on second headers (b6a9b3c) says that its message "is the
   only one for that row", and both sites' figures are in dollars. But the program printed

       unbeaten: sites.csv:3: this row repeats the header
       unbeaten: sites.csv:3: 2026 is `2026` here, but `$500` on line 2. Give all its figures the same mark, or none

   If B has `€400`, the errors are the same, so the real mix isn't named until the next run.

### For the owner to decide

Each of these was seen, and may be as you want it. The first five can put the wrong site on top with
no warning.

1. **Should a cell that swallows whole rows be warned of?** In a file typed by hand, two stray quotes,
   such as ditto marks, make one cell of all that's between them. That's valid CSV. Here C is the
   cheapest, but it's nowhere in the report, and B is on top.

       site,price,owner
       A,5,Smith
       B,4,"
       C,1,"

2. **Should a `#` with no space after it begin a comment?** (README.md says that it does.)
   `lowest Bldg #2` ranks by the column `Bldg`, if there is one. `require lot is not 3,#4,` with `5` on
   the next line lets `#4` through.
3. **Should a site inside a range always be ahead of one outside it?** (README.md's rule for steps says
   no.) Under `acres at least 30 in steps of 10`, 21 acres ties with 30, and then wins on price.
4. **Should a last row with no line break be warned of?** A file cut short at `B,12`, of `B,1250000`,
   has B as the cheapest. Many whole files end that way too.
5. **Should a row named `Total` be warned of?** It's ranked, and beats every site on `highest acres`.
6. **Should a line break in a name match a space?** A spreadsheet's header `Price`, with `(USD)` on a
   second line of the cell, can't be named by any wishes file. It has to be changed in each export.
7. **Should a run fail if its warnings can't be written?** With standard error on a full disk, the
   warning for `AE/X` is lost and the exit code is 0.

NOTES.md says that lookalikes are in byte order. That's the order of the whole lines, and not of the
cells, so `AE/X1` comes before `AE/X`.

## Since then

The three bugs above are fixed. `--site` now shows the column's mark, and a `#` with a digit after it
is refused where it would begin a comment. The owner settled the other questions as they're built.
