# Notes

## Open questions

- **Does a lower priority settle a tradeoff above it?** SPEC.md doesn't say. Here it doesn't: in
  `(a and b) then c`, `c` counts only between sites that tie on both `a` and `b`. Otherwise `c` would
  cancel a loss on `a` or `b`, and three sites could beat each other in a circle, leaving no top layer.
- **What makes a site eligible?** SPEC.md doesn't say. Here it has to meet every `require` line.
- **Are 35 and 45 acres a tie for "around 40"?** Here they are, so the next priority decides.

## Rules that must always hold

1. No site in the top layer is beaten by another eligible site. Each later layer is exactly the
   sites that nothing beats once the layers above it are taken away.
2. Among equally important wishes, a gain on one never cancels a loss on another.
3. A lower priority counts only between sites that tie on everything ranked above it.
4. Each eligible site appears in exactly one layer, and a site that isn't eligible appears in none.
5. The order of the sites in the file never changes the answer.
6. Every loser is shown a site that really beats it, and the wishes that really decided.
7. A figure is never guessed, and never rounded unless a wish asks for that.
