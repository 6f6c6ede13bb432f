# Notes

## Open questions about the spec
- **Is there a metric?** The spec names none, so a summed pair never trades heights: `A^i B_i` and
  `A_i B^i` are different terms, and the trace `F^i_i` of an antisymmetric F isn't taken to be 0.
- **What does a swap do to an upper and a lower index?** Each keeps its height as it moves, so a
  symmetric S has `S^i_j = S_j^i`, which isn't `S^j_i`.
- **How small is a "small term"?** The spec gives no size, so none is refused or left half tidied.
  A large term just takes longer.

## Rules that must always hold
1. A sum is accepted only if no index is written twice at one height in a term, and every term has
   the same free indices at the same heights.
2. Renaming a summed index never captures a free one, or another summed one.
3. Coefficients stay exact, however large they get.
4. Each antisymmetric swap flips the sign once, and a symmetric swap never does.
5. What's printed has the same value as what I wrote, whether it's tidied or spelled out.
6. Terms that differ only in the names of summed indices, the order of factors and declared swaps
   are combined, and a term that equals its own negative disappears.
