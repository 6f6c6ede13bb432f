# Reviews

## 2027-01-07, of 59e0eb2

No bug found.

### What I tried
- About 900 random inputs with brackets, definitions, symmetries and deltas. Each cancelled against
  a renamed and shuffled copy of itself. About 600 were small enough to work out in numbers with a
  model of my own, and their answers and `--dimension` lines all agreed. Four more didn't finish
  (see Memory, below).
- 20,000 products of up to twelve copies of one tensor, each written in six ways, with deltas put in
  at random. All six always had one answer. For 8,700 of them, trying every renaming agreed on which
  are zero.
- 60,000 scraps of notation. None made it panic, and the answers to those with no declaration read
  back unchanged.
- By hand: wrong `kronecker` declarations, deltas in definitions and with antisymmetric tensors,
  keywords in comments and names, line endings, bad bytes, bad options, a full disk, and piping the
  program into itself.
- Large exercises: a 30 by 30 determinant and 60 shuffled projectors take under a second. The
  generalized delta of 40,320 terms, summed with four Riemann tensors, takes 9 s.

### For the owner to decide
I don't count these as bugs: README.md or NOTES.md names the first six, and the last needs
contrived input. The likeliest to hurt come first.

1. **A `-` line that isn't indented silently starts a new sum,** even below a definition. These
   three lines print `-A^i q` and `m v^i`, and exit with 0, so `p` has lost a term:

       define p^i = m v^i
       - q A^i
       p^i

   Below a blank line, an indented `+` does the same. Should there be a warning?
2. **Some input is read as another expression, with no warning.** `x^2 - x x` isn't 0, `v^im` is
   `v^{im}`, LaTeX's `u^\mu\phi` is `u^{μφ}`, and `F_{xi} v^x` is `F_ξ v^x`, with nothing summed.
3. **The trace of the delta stays in the tidied sum.** With `kronecker δ^i_j` and `--dimension 3`,
   `δ^i_i v^j - 3 v^j` prints `-3 v^j + v^j δ^i_i`, above components that are all 0. This is the
   open question in NOTES.md.
4. **Spelling out takes N^k steps even when the answer is short.** With `kronecker δ^i_j` and
   `--dimension 10`, `δ^a_a δ^b_b δ^c_c δ^d_d δ^e_e δ^f_f δ^g_g δ^h_h` takes 104 s to print
   100000000. The option is the only way to get a number for a trace. Fourteen copies of
   `(u^i u_i)` take 134 s with `--dimension 3`, for 120 terms.
5. **Some terms that a textbook would simplify stay.** With `kronecker δ^i_j`, `δ_{12}` and
   `δ_{ij} v^j` stay, which matters for Cartesian exercises. So do `A^i B_i - A_i B^i`, the trace
   `F^i_i` of an antisymmetric F, and the Riemann tensor's `R_{abcd} - R_{cdab}`.
6. **Memory.** Four of my random inputs had nested brackets and definitions that stand for over a
   billion terms. I stopped three after a minute, and the other was killed with no message. Should
   there be a limit?
7. **Two terms are slower than README.md would suggest.** Just 38 copies of
   `T^{ai}_j`, in rings of 2, 2, 2, 2, 2, 3, 3, 3, 4, 4, 5 and 6, with every first index summed with
   one symmetric tensor, take 81 s. A chain of 60 projectors with a delta after each takes 0.4 s in
   order, but I stopped it after 20 s when the pairs were shuffled.
