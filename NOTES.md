# Notes

## Open questions about the spec
None.

## Rules that must always hold
1. A sum is accepted only if no index is written twice at one height in a term, and every term has
   the same free indices at the same heights. That goes for the sum in a bracket or a definition
   too. From outside, a bracket counts as just its free indices.
2. No letter is captured. A summed index never joins up with a free one or another summed one, when
   it's renamed or when a bracket or a definition is put in, even in two uses of one definition.
3. Coefficients stay exact, however large they get.
4. Each antisymmetric swap flips the sign once, and a symmetric swap never does.
5. What's printed has the same value as what I wrote, whether it's tidied or spelled out. It's what
   I'd get by substituting and multiplying out by hand, with fresh letters for every private pair.
6. Terms that differ only in the names of summed indices, the order of factors and declared swaps
   are combined, and a term that equals its own negative disappears.
7. A sum has the same answer on one line as it has when broken before any of its signs and indented.
   Directly below a definition, a line that starts with a sign is part of it or is refused.
8. Any list of tidied sums that the program prints reads back as the same sums.
9. Taking out a Kronecker delta leaves a term's free indices, and their heights, as they were. The
   answer doesn't depend on where a delta stands in its term, or on which is taken out first.
10. Among indices, a run of Latin letters that consists wholly of Greek names is never read as Latin
    indices. One name is its letter, and several are refused.

## Other rules that a user would notice

### Notation
- A line ends with LF, CR LF, CR or any other of Unicode's line endings.
- `1e3`, `A^iB`, `Δx` and a declaration that ends with `in ab cd` are refused, since each could be
  read in two ways.
- No tensor in a sum is called `symmetric` or `antisymmetric`, in any mix of capitals, but a longer
  name such as `symmetric'` is allowed. No tensor at all is called `define` or `kronecker`.
- A term is checked even if its coefficient is 0, so `A^i + 0` is refused. So is `A^i + (0)`.

### Declarations
- A tensor is known by its name and its number of indices, so `R`, `R_{ij}` and `R^i_{jkl}` can be
  used together, and a declaration covers just one of them.
- A symmetry holds for the whole input, wherever it's declared, and for indices at any height. An
  index keeps its height in a swap, so a symmetric S has `S^i_j = S_j^i`, which isn't `S^j_i`.
- Declarations that share an index are merged. If one is symmetric and the other antisymmetric,
  they're refused, since only a zero tensor is both.
- Only swaps of two indices can be declared, so the Riemann tensor's exchange of pairs and its
  cyclic identity aren't used.
- The first name that's declared `kronecker` is the delta, and each declaration of another is
  reported. That name may still be defined with both indices at one height, as in `δ_{ij}`.

### Definitions
- A definition's sum is "just `0`" if it's one number that's zero, such as `0` or `0.0`. `(0)` and
  `0 x` are ordinary sums with no free indices.
- A definition draws on every definition that covers a tensor written in it, and on all that those
  draw on, even in a term that cancels. So `define a = b + 0 a` leads back to itself.
- Of two definitions that cover the same use, the later one is reported. Every definition on a
  circle is reported, but not one that only uses the circle.
- A definition's symmetry isn't checked while one that it draws on has a mistake, and a circle isn't
  reported while a definition on it has another mistake.

### Mistakes
- Only the first mistake that's found in a statement is reported, and a bracket is checked before
  the sum around it.
- After a mistake in the notation, the rest of that line is skipped, with any indented lines that
  start with a sign and continue its sum. The next line is read as a new statement, even below a
  line that ends with a sign, and the lines after it are then measured against its indent.
- A sign line that's refused for its indent is a sum of its own, and the statement above it is still
  checked. So each such `+` line is reported, but only the first of several `-` lines below a
  definition.
- With `--dimension`, a component outside the range is a mistake, even in a definition that isn't
  used.

### Answers
- Summed indices are renamed i, j, k and so on, or μ, ν, ρ and so on. Free letters are skipped, and
  primes are added when the letters run out. A declaration's letters have no say in the alphabet.
- Terms and factors are sorted by name, with capitals first. Indices that may swap are sorted up
  before down, and then numbers before letters.
- A ring of deltas, such as `δ^i_j δ^j_i`, comes to the trace `δ^i_i`.
- With `--dimension`, Latin and Greek indices run over the same numbers, and a sum that tidies to 0
  has no component lines.
