#!/bin/sh
# Runs large files, whose layers are known, through the built program.
set -eu

printf 'wish x: lowest x\nwish y: lowest y\nprefer x and y\n' > wishes

# Takes the number of sites, awk expressions for site i's x and y, and the expected numbers of
# layers and losers. It also checks that reversing the rows changes nothing.
check() {
  awk "BEGIN { print \"site,x,y\"; for (i = 0; i < $1; i++) print i \",\" ($2) \",\" ($3) }" > sites
  awk "BEGIN { print \"site,x,y\"; for (i = $1 - 1; i >= 0; i--) print i \",\" ($2) \",\" ($3) }" > reversed
  "$PROGRAM" wishes sites > out
  "$PROGRAM" wishes reversed > out_reversed
  cmp out out_reversed

  found=$(awk '/^Layer/ { layers++ } /^  [0-9]/ { sites++ } /loses to/ { losers++ }
    END { print sites + 0, layers + 0, losers + 0 }' out)
  [ "$found" = "$1 $4 $5" ] || { echo "x = $2, y = $3: expected $1 $4 $5, but got $found"; exit 1; }
}

check 200000 i i 200000 199999                    # each site in a layer of its own
check 200000 'i % 2' 0 2 100000                   # nearly all ties
check 90000 'i % 300' 'int(i / 300)' 599 89999    # a grid, whose layers are its diagonals
check 10000 i '10000 - i' 1 0                     # all tradeoffs, which is the slowest case

# Every row is printed once, on the right side of "Not eligible".
printf 'require x above 0\nwish x: lowest x\nprefer x\n' > wishes
awk 'BEGIN { print "site,x"; for (i = 0; i < 100000; i++) print i "," i % 3 }' > sites
"$PROGRAM" wishes sites > out
awk '/^Not eligible/ { aside = 1 } /^  [0-9]/ { print $1 + 0, aside + 0 }' out | sort -n > found
awk 'BEGIN { for (i = 0; i < 100000; i++) print i, (i % 3 == 0) }' | cmp - found

# Marks and commas change nothing but how the cells are shown, and one slip in the last row is found.
printf 'require y at most 90\nwish x: lowest x\nwish y: lowest y\nprefer x then y\n' > wishes
awk 'BEGIN {
  print "site,x,y"
  for (i = 0; i < 200000; i++) printf "%d,\"$%d,%03d\",%d%%\n", i, 1 + i % 997, i % 991, i % 100
}' > sites
sed -E 's/"\$([0-9]+),([0-9]+)"/\1\2/; s/%//' sites > plain
"$PROGRAM" wishes sites > out
"$PROGRAM" wishes plain > expected
sed -E 's/\$([0-9]+),/\1/g; s/%//g' out | cmp - expected
"$PROGRAM" wishes sites --site 0 > out  # Its nearest rival is site 165502, at $1,005 and 2%.
[ "$(tail -n 2 out)" = "$(printf '  x: at most $1005\n  y: at most 90%%')" ]
echo 'Slip,$1,0.08' >> sites
if "$PROGRAM" wishes sites 2> err; then exit 1; fi
grep -qF 'sites:200002: y is `0.08` here, but `0%` on line 2' err

# 100,000 files that were joined get one message for each second header, and no other.
printf 'wish x: lowest 2026\nprefer x\n' > wishes
boms=$(printf '\357\273\277\357\273\277')
awk -v boms="$boms" 'BEGIN { for (i = 0; i < 100000; i++) print boms "\"site\",2026\n" i ",$5" }' > sites
if "$PROGRAM" wishes sites 2> err; then exit 1; fi
awk 'BEGIN { for (i = 3; i < 200000; i += 2) print "unbeaten: sites:" i ": this row repeats the header" }' | cmp - err

# Each lookalike gets one warning, however many there are.
printf 'require zone is not AE\nwish x: lowest x\nprefer x\n' > wishes
awk 'BEGIN { print "site,x,zone\nA,0,AE"; for (i = 0; i < 100000; i++) print i ",0,AE/" i % 50000 }' > sites
"$PROGRAM" wishes sites > out 2> err
awk 'BEGIN { for (i = 0; i < 50000; i++) print "AE/" i }' | sort > expected
cut -d '`' -f 2 err | sort | cmp - expected

# A long chain of wishes doesn't overflow the stack.
awk 'BEGIN {
  for (i = 0; i < 5000; i++) print "wish w" i ": lowest x"
  printf "prefer w0"
  for (i = 1; i < 5000; i++) printf " then w%d", i
}' > wishes
printf 'site,x\nA,2\nB,1\n' | "$PROGRAM" wishes - > out
grep -qF 'loses to B on w0 (2 vs 1)' out

# 10,000 rivals that all trade with the site, and of which each rules out one figure.
printf 'wish fit: x around 0\nwish room: highest x\nwish y: lowest y\nprefer fit and room and y\n' > wishes
awk 'BEGIN { print "site,x,y\nA,0,1"; for (i = 1; i <= 10000; i++) print i "," i ",0" }' > sites
"$PROGRAM" wishes sites --site A > out
[ "$(grep -c '^    trades with' out)" = 10000 ]
awk 'BEGIN {
  printf "  x: above -1 and below 1"
  for (i = 1; i < 10000; i++) printf ", or above %d and below %d", i, i + 1
  print ", or above 10000\n  y: any figure"
}' > expected
tail -n 2 out | cmp - expected
