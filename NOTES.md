# Notes

## Open questions about the spec
- **When shared cartons run short, which pieces get them?** The spec doesn't say. We count the
  pieces that are worth the most on the order, even if cheaper pieces would be more numerous.
- **Does a complete piece that nobody ordered count as shipped?** We show it as an extra piece,
  since the container really holds it, but give it no value and don't count it against the order.
- **Which cartons have a finish?** The catalog says so for each carton code. A blank finish is never
  taken to match everything, since it may only have been forgotten.
- **What if a carton is scanned off a container that it isn't in?** We leave it where it was last
  loaded, so that it stays on the corrected list, and ask the foreman to check.

## Rules that must always hold
1. A piece counts only when all of its cartons are in one container and their finishes match.
2. A carton, shared or not, completes only one piece.
3. Scanning a carton twice never adds stock, and a carton that was taken back off isn't counted.
4. Every loaded carton is on the corrected list exactly once, under the container that holds it.
5. The buyer is never counted as getting more pieces than were ordered.
6. Loading the cartons that are listed as missing really completes the pieces that they're listed
   for, and breaks up no ordered piece.
