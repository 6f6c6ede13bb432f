# Reviews

## 2027-01-07, of 59e0eb2

No bug found.

### What I tried
- About 900 random inputs with brackets, definitions, symmetries and deltas. Each cancelled against
  a renamed and shuffled copy of itself. About 600 were small enough to work out in numbers with a
  model of my own, and their answers and `--dimension` lines all agreed. Four more didn't finish
  (see Memory, below).
- 20,000 products of up to twelve copies of one tensor, each written in six ways, with deltas put in
  at random. All six always had one answer. For 8,700 of them, trying every renaming agreed on which
  are zero.
- 60,000 scraps of notation. None made it panic, and the answers to those with no declaration read
  back unchanged.
- By hand: wrong `kronecker` declarations, deltas in definitions and with antisymmetric tensors,
  keywords in comments and names, line endings, bad bytes, bad options, a full disk, and piping the
  program into itself.
- Large exercises: a 30 by 30 determinant and 60 shuffled projectors take under a second. The
  generalized delta of 40,320 terms, summed with four Riemann tensors, takes 9 s.

### For the owner to decide
I don't count these as bugs: README.md or NOTES.md names the first six, and the last needs
contrived input. The likeliest to hurt come first.

1. **A `-` line that isn't indented silently starts a new sum,** even below a definition. These
   three lines print `-A^i q` and `m v^i`, and exit with 0, so `p` has lost a term:

       define p^i = m v^i
       - q A^i
       p^i

   Below a blank line, an indented `+` does the same. Should there be a warning?
2. **Some input is read as another expression, with no warning.** `x^2 - x x` isn't 0, `v^im` is
   `v^{im}`, LaTeX's `u^\mu\phi` is `u^{μφ}`, and `F_{xi} v^x` is `F_ξ v^x`, with nothing summed.
3. **The trace of the delta stays in the tidied sum.** With `kronecker δ^i_j` and `--dimension 3`,
   `δ^i_i v^j - 3 v^j` prints `-3 v^j + v^j δ^i_i`, above components that are all 0. This is the
   open question in NOTES.md.
4. **Spelling out takes N^k steps even when the answer is short.** With `kronecker δ^i_j` and
   `--dimension 10`, `δ^a_a δ^b_b δ^c_c δ^d_d δ^e_e δ^f_f δ^g_g δ^h_h` takes 104 s to print
   100000000. The option is the only way to get a number for a trace. Fourteen copies of
   `(u^i u_i)` take 134 s with `--dimension 3`, for 120 terms.
5. **Some terms that a textbook would simplify stay.** With `kronecker δ^i_j`, `δ_{12}` and
   `δ_{ij} v^j` stay, which matters for Cartesian exercises. So do `A^i B_i - A_i B^i`, the trace
   `F^i_i` of an antisymmetric F, and the Riemann tensor's `R_{abcd} - R_{cdab}`.
6. **Memory.** Four of my random inputs had nested brackets and definitions that stand for over a
   billion terms. I stopped three after a minute, and the other was killed with no message. Should
   there be a limit?
7. **Two terms are slower than README.md would suggest.** Just 38 copies of
   `T^{ai}_j`, in rings of 2, 2, 2, 2, 2, 3, 3, 3, 4, 4, 5 and 6, with every first index summed with
   one symmetric tensor, take 81 s. A chain of 60 projectors with a delta after each takes 0.4 s in
   order, but I stopped it after 20 s when the pairs were shuffled.

## 2027-01-07, second review, of e177c80

No bug found.

### What I tried
- 4,000 definitions with mixed heights and partial symmetries, of which 1,145 had to be refused.
  Each verdict agreed with swapping the indices by hand. Six uses of each accepted one, with swaps,
  components and summed pairs, cancelled against the substituted sum.
- 428 products shaped like regular graphs (Petersen, Paley, Shrikhande and others), where every
  factor ties. Five shuffles of each had one answer, which was 0 just when a search of my own found
  a symmetry that flips the sign.
- 3,000 inputs with 6,886 mistakes planted among good statements, with Greek text, indents and three
  kinds of line ending. Each mistake was reported once, at its line and column.
- A worksheet cut short at every byte, links, a link to itself, pipes as FILE, closed input and
  output, output appended to the input, and other ways to spell the options.
- About 100 inputs by hand, many as a student might paste them, and the time and memory of one
  product written in different ways.

### For the owner to decide
These add to the seven above. I don't count them as bugs: the first three follow rules that
README.md gives, and the last two need larger input than a student is likely to type.

1. **A determinant is slow to spell out.** This is the N^k gap above, but on a textbook line. With
   `antisymmetric ε_{abcde}` and `--dimension 5`, `ε_{abcde} ε^{ijklm} A^a_i A^b_j A^c_k A^d_l A^e_m`
   takes 66 s for 120 terms. I stopped the 6 by 6 one after three minutes, and at that rate it needs
   about four hours. `ε_{abcde} A^a_1 A^b_2 A^c_3 A^d_4 A^e_5` takes 0.03 s.
2. **More input is read as another expression, with no warning.**
   - Greek names with no space between them become Latin indices. `F_{murho}` has five, so
     `F_{murho} + F_{rhomu}` isn't 0 for an antisymmetric F. `g_{munu}` is refused only because it
     repeats u.
   - The covariant derivative `A_i;j` is two sums, and prints `A_i` and `j`.
   - With `--dimension 12`, `v^12` has the two components 1 and 2.
3. **A `-` line that looks indented can still start a new sum,** since a tab counts as one space. If
   `define p^i = m v^i` is indented by four spaces, and `- q A^i` below it by two tabs, `p` loses a
   term and the program exits with 0.
4. **With a metric, the order of the factors decides the time.** Take `symmetric g_{ij}`,
   `define p^i = u^i + v^i`, and sixteen copies of `g_{ab} p^a p^b`, each with its own letters. With
   each pair of p's side by side, it takes 0.5 s and 13 MB. With all the first p's before all the
   second ones, the same 153 terms take 99 s and 2.6 GB. README.md doesn't warn of this.
5. **Terms that do combine can fill memory too,** though README.md warns only of those that don't.
   Define D as the generalized delta of six indices (720 terms). Summing it with itself takes 1.5 GB
   for an answer of six terms. With seven indices, I stopped it at 6 GB, after 4 s. If f is ten
   copies of `(1+x+y+z+t)`, `f f` takes 2.4 GB, but the twenty brackets written out take 140 MB.
