# Reviews

## 2027-01-09, at a7fe5a9

One minor bug, in the warnings. No wrong layer, loss or offer was found, and no panic.

### What was tried

- 6,000 random pairs of files against a model written for this review, with every kind of
  requirement, steps, blanks, marks, commas, nested and repeated wishes, and shuffled rows. Both
  refused the same files. For the 4,627 that were ranked, they agreed on the layers, losses and
  `--site` rivals, and on whether each of 1.1 million figures and values would do.
- About 70 odd figures, the largest figures and steps, and odd names, values and wishes files.
- Joined, empty, cut, linked and UTF-16 files, cells of several lines, a report piped back in, and a
  full disk.
- 10,000 sites with up to 30 equal wishes, 300 columns or 10,000 listed values. The slowest run took
  about 7 seconds.

### Bugs

1. **Minor: some accents split a word, which gives a false warning.** The ranking isn't affected.

       require area is not Ọyọ
       wish p: lowest price
       prefer p

       site,price,area
       A,1,Ọyọ́
       B,2,Ọyọ

   A's cell ends in U+1ECD U+0301. There should be no warning, since NOTES.md says that an accented
   letter is one letter even if it was typed as two characters, in any script. `Café` typed that way
   rightly doesn't resemble `Cafe`. But the program printed

       unbeaten: warning: area `Ọyọ́` resembles `Ọyọ`, but doesn't match it

   It says likewise that the Hindi words `कमी` and `कमाल` resemble `कम`.

### For the owner to decide

Each of these was seen, and may be as you want it. The first five can put the wrong site on top with
no warning.

1. **Should `is` overlook marks and commas?** (Open in NOTES.md.) `require price is not 1000` drops
   the site with `1000` and ranks the one with `1,000`. Without the comma both are dropped, so this
   is an exception to the ticket's "same layers and losses".
2. **Should a point that may mean thousands be warned of?** Euros are often exported that way. Under
   `lowest price`, `€950.000` is 950, and beats `€980`.
3. **Should a fraction as the limit on a `%` column be warned of?** `require usable at least 0.8`,
   meant as 80%, admits `10%`. That's the slip that the ticket refuses between two cells.
4. **Should a second header with a renamed column be refused?** (README.md says that it isn't.) Join
   files headed `site,flood` and `parcel,flood`, with only the wish `flood is not AE`. Layer 1 holds
   a site called `parcel`, and the real sites in AE lose to it.
5. **Should more spellings get a warning?** `A.E.`, `A E` and `N/A` pass `is not AE`, and `M1` passes
   `is not M-1`, as your rule for lookalikes allows. So does the Turkish `IŞIK` under `is not Işık`,
   though the two differ only in case.
6. **Should `--site` show the column's mark?** (Open in NOTES.md.) In a column of dollars it offers
   `at most 5`, and typing `5` gets the rerun refused. The error does say why.
7. **Should a long `require` line be shortened in the report?** Each ineligible site repeats all of
   it, so excluding 5,000 of 10,000 parcels by number gave a report of 348 MB.

NOTES.md says that control characters print as U+FFFD. That holds only for the report: a warning
prints a line break as `\x0a`, and a tab as it is.
