# Notes

## Open questions about the spec
None.

## Rules that must always hold
1. A sum is accepted only if no index is written twice at one height in a term, and every term has
   the same free indices at the same heights. That goes for the sum in a bracket or a definition
   too. From outside, a bracket counts as just its free indices.
2. Renaming a summed index never captures a free one, or another summed one.
3. Coefficients stay exact, however large they get.
4. Each antisymmetric swap flips the sign once, and a symmetric swap never does.
5. What's printed has the same value as what I wrote, whether it's tidied or spelled out.
6. Terms that differ only in the names of summed indices, the order of factors and declared swaps
   are combined, and a term that equals its own negative disappears.
7. A sum has the same answer on one line as it has when broken before any of its signs and indented.
8. Any list of tidied sums that the program prints reads back as the same sums.
9. An answer is what I'd get by substituting and multiplying out by hand, with fresh letters for
   every private pair. Such a pair never joins up with an index outside it, or with another use of
   the same definition.
10. An answer doesn't depend on where a Kronecker delta stands in its term, or on which delta is
    taken out first.
11. Taking out a delta leaves a term's free indices, and their heights, as they were.
12. A line that starts with a sign, directly below a definition, is part of it or is refused.
13. Among indices, a run of Latin letters that consists wholly of Greek names is never read as Latin
    indices. One name is its letter, and several are refused.

## Other rules that a user would notice
- No tensor is taken for a metric, so a summed pair doesn't trade heights: `A^i B_i` and `A_i B^i`
  are different terms, and the trace `F^i_i` of an antisymmetric F isn't taken to be 0.
- An index keeps its height in a swap, so a symmetric S has `S^i_j = S_j^i`, which isn't `S^j_i`.
- No term is refused for its size, or left half tidied, however long it takes.
- `F_{xi}` has the one index ξ, and `F_{x i}` has two. The same goes for `pi`, `mu` and `nu`.
- A tensor is known by its name and its number of indices, so `R`, `R_{ij}` and `R^i_{jkl}` can be
  used together, and a declaration covers just one of them.
- A declaration holds for the whole input, wherever it's written, and for indices at any height.
- Declarations that share an index are merged. If one is symmetric and the other antisymmetric,
  they're refused, since only a zero tensor is both.
- Only swaps of two indices can be declared, so the Riemann tensor's exchange of pairs and its
  cyclic identity aren't used.
- The Kronecker delta is the declared name with one index up and one down. With both at one height
  it's an ordinary symmetric tensor, so `δ_{12}` isn't 0, and `δ_{ij}` may be defined.
- The trace `δ^i_i` stays in the tidied line, with or without `--dimension N`, and the lines below
  it have N.
- A ring of deltas, such as `δ^i_j δ^j_i`, comes to the trace `δ^i_i`.
- The first name that's declared `kronecker` is the delta, and each declaration of another is
  reported. The letters in a declaration have no say between Latin and Greek names.
- A line ends with LF, CR LF, CR or any other of Unicode's line endings.
- A term is checked even if its coefficient is 0, so `A^i + 0` is refused. So is `A^i + (0)`.
- A definition's sum is "just `0`" if it's one number that's zero, such as `0` or `0.0`. `(0)` and
  `0 x` are ordinary sums with no free indices.
- A definition draws on every definition that covers a tensor written in it, and on all that those
  draw on, even in a term that cancels. So `define a = b + 0 a` leads back to itself.
- Of two definitions that cover the same use, the later one is reported. Every definition on a
  circle is reported, but not one that only uses the circle.
- A definition's symmetry isn't checked while one that it draws on has a mistake, and a circle isn't
  reported while a definition on it has another mistake.
- An open bracket doesn't carry a statement on to the next line, and nor does a definition's `=`.
  Only a sign does.
- Only the first mistake that's found in a statement is reported, and a bracket is checked before
  the sum around it. After a mistake in the notation, the rest of that line is skipped, with any
  indented lines that start with a sign and continue its sum. The next line is read as a new
  statement, even below a line that ends with a sign, and the lines after it are then measured
  against its indent.
- A sign line that's refused for its indent is a sum of its own, and the statement above it is still
  checked. So each such `+` line is reported, but only the first of several `-` lines below a
  definition.
- Summed indices are renamed i, j, k and so on, or μ, ν, ρ and so on if every letter in the sum is
  Greek. Free letters are skipped, and primes are added when the letters run out.
- The letters in a sum's brackets count as its own. If it has none, the names are Greek if every
  letter of the definitions that it draws on is, on both sides of their `=`.
- Latin and Greek indices run over the same numbers.
- Terms and factors are sorted by name, with capitals first. Indices that may swap are sorted up
  before down, and then numbers before letters.
- With `--dimension`, a component outside the range is a mistake, even in a definition that isn't
  used, and a sum that tidies to 0 has no component lines.
- `1e3`, `A^iB`, `Δx` and a declaration that ends with `in ab cd` are refused, since each could be
  read in two ways.
- Latin indices that would spell one or more Greek names are printed with spaces, along with their
  neighbors at that height, as in `T_{α p i}`.
- No tensor in a sum is called `symmetric` or `antisymmetric`, in any mix of capitals, but a longer
  name such as `symmetric'` is allowed. No tensor at all is called `define` or `kronecker`.
