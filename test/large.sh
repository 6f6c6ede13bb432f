#!/bin/sh
# Runs long sums, large terms and large expansions through the built program, $PROGRAM.
set -eu

# Runs an awk program, in which name(n) is the nth index name.
generate() {
  awk '
    function name(n,  text) {
      text = sprintf("%c", 97 + n % 26)
      for (; n >= 26; n -= 26) text = text "\047"
      return text
    }
    BEGIN {'"$1"'}'
}

expect_equal() {
  [ "$2" = "$3" ] || { echo "$1: expected '$2', but got '$3'"; exit 1; }
}

# Prints the answers to the file in. It gives up after a minute, or after $1 seconds.
tidy() { timeout "${1:-60}" "$PROGRAM" in; }

# Prints the last component in dimension $1. It gives up after $2 seconds.
spell_out() { timeout "$2" "$PROGRAM" --dimension "$1" in | tail -n 1; }

# Prints the number of terms on each line that it reads.
count_terms() { awk '{ print gsub(/ [-+] /, "") + 1 }'; }

generate '
  print "antisymmetric F_ij"
  for (n = 0; n < 50000; n++) printf "+ 1/3 F_ab u^a v^b - 1/6 v^c F_cd u^d "
' > in
expect_equal '100,000 terms' '25000 F_{ij} u^i v^j' "$("$PROGRAM" in)"

# Finding a sum's indent mustn't take longer for a long line, or for a sum of many lines.
generate '
  for (n = 0; n < 100000; n++) printf " "
  for (n = 0; n < 100000; n++) printf "x;"
  printf "\n"
  for (n = 0; n < 100000; n++) printf "y;"
  print "z"
  for (n = 1; n < 100000; n++) print "# a comment\n  + z"
' > in
tidy > out
expect_equal 'a sum of 100,000 lines, after 200,000 sums' '100000 z' "$(tail -n 1 out)"

# A short coefficient of any form is quick to add to a long total. Each sum starts with a fraction
# of 20,000 digits, and later takes back all that it has added. Each takes a few seconds.
for form in '%d' '0.%d' '%d/7' '1/%d'; do
  generate '
    for (n = 0; n < 20000; n++) { top = top int(rand() * 10); bottom = bottom int(rand() * 10) }
    printf "x"
    for (pass = 0; pass < 2; pass++) {
      sign = pass ? "-" : "+"
      printf " %s 1%s/1%s x", sign, top, bottom
      for (n = 1; n <= 50000; n++) printf " %s '"$form"' x", sign, n
    }
  ' > in
  expect_equal "100,000 terms of the form $form, in a minute" x "$(tidy)"
done

generate '
  for (n = 0; n < 1000; n++) printf "M^%s_%s ", name(n), name((n + 1) % 1000)
  printf "- "
  for (n = 0; n < 1000; n++) printf "M^%s_%s ", name((n + 7) % 1000), name(n)
' > in
expect_equal 'a trace of 1,000 matrices, in two orders' 0 "$("$PROGRAM" in)"

generate '
  for (n = 0; n < 100; n++) { all = all " " name(n); vectors = vectors " v^" name(n) }
  print "symmetric S_{" all "}"
  print "S_{" all "}" vectors " -" vectors " S_{" all "}"
' > in
expect_equal '100 interchangeable factors' 0 "$("$PROGRAM" in)"

# Each of the 7! orders of the indices adds 1.
echo 'antisymmetric e_abcdefg; e^abcdefg e_abcdefg' | "$PROGRAM" --dimension 7 > out
expect_equal 'the square of an epsilon with seven indices' '  = 5040 e^{1234567} e_{1234567}' \
  "$(tail -n 1 out)"

echo 'A^i_j B^j_k' | "$PROGRAM" --dimension 50 > out
expect_equal 'a product of 50 by 50 matrices' 2501 "$(grep -c '' out)"

# Brackets and definitions. Each of these takes a few seconds at most.
generate 'for (n = 0; n < 30; n++) printf "(a + b)"' > in
expect_equal 'thirty copies of (a + b)' 31 "$(tidy | count_terms)"

generate 'print "define s = u^i v_i + T^i_i"; for (n = 0; n < 30; n++) printf "s "' > in
expect_equal 'thirty uses of a definition with private pairs' 31 "$(tidy | count_terms)"

# In the order that they're written, the first thirty of these would make 2^30 terms.
generate '
  for (n = 0; n < 30; n++) printf "(u^%s + v^%s)", name(n), name(n)
  for (n = 0; n < 30; n++) printf "(x w_%s + y w_%s)", name(n), name(n)
' > in
expect_equal 'sixty brackets that are summed in distant pairs' 961 "$(tidy | count_terms)"

generate 'for (n = 0; n < 100000; n++) printf "(x)"' > in
expect_equal '100,000 brackets in one term' 1 "$(tidy | count_terms)"

generate '
  print "antisymmetric F_ij; define F_ij = k_i A_j - k_j A_i;"
  for (n = 0; n < 25000; n++) printf "+ 1/3 F_ab u^a v^b - 1/6 v^c F_cd u^d "
' > in
expect_equal '50,000 uses' '-12500 A_i k_j u^i v^j + 12500 A_i k_j u^j v^i' "$(tidy)"

generate '
  for (n = 100000; n > 0; n--) printf "define x%d = x%d + 1\n", n, n - 1
  print "x100000"
' > in
expect_equal 'a chain of 100,000 definitions' '100000 + x0' "$(tidy)"

echo 'define x0 = x100000' >> in
expect_equal 'a circle of them' 100001 "$(tidy 2>&1 | grep -c itself)"

# Kronecker deltas. Each of these takes a few seconds at most.
generate '
  print "kronecker E^i_j"
  for (n = 0; n < 5000; n++) printf "E^%s_%s ", name(n * 7 % 5000), name(n * 7 % 5000 + 1)
  print "v^" name(5000)
' > in
expect_equal 'a chain of 5,000 deltas, out of order' 'v^a' "$(tidy)"

generate 'print "kronecker E^i_j"; for (n = 0; n < 100000; n++) printf "E^1_1 "' > in
expect_equal '100,000 deltas with numbers in one term' 1 "$(tidy)"

generate '
  print "kronecker E^i_j"
  for (n = 0; n < 50000; n++) printf "+ 1/3 E^i_a E^a_b v^b - 1/6 v^c E_c^i "
' > in
expect_equal '100,000 terms with deltas' '25000/3 v^i' "$(tidy)"

# Unless the deltas are taken out after each one, these would make 2^30 terms.
generate '
  print "kronecker E^i_j; define P^i_j = E^i_j - n^i n_j"
  for (n = 0; n < 30; n++) printf "P^%s_%s ", name(n), name(n + 1)
' > in
expect_equal 'a product of thirty projectors' 31 "$(tidy | count_terms)"

# Short answers that are spelled out from very many choices of numbers.
echo 'antisymmetric ε_{abcde}; ε_{abcde} ε^{ijklm} A^a_i A^b_j A^c_k A^d_l A^e_m' > in
expect_equal 'a 5 by 5 determinant' 120 "$(spell_out 5 10 | count_terms)"

echo 'antisymmetric ε_{abcdef}; ε_{abcdef} ε^{ijklmn} A^a_i A^b_j A^c_k A^d_l A^e_m A^f_n' > in
expect_equal 'a 6 by 6 determinant' 720 "$(spell_out 6 60 | count_terms)"

echo 'kronecker δ^i_j; δ^a_a δ^b_b δ^c_c δ^d_d δ^e_e δ^f_f δ^g_g δ^h_h' > in
expect_equal 'eight traces' '  = 100000000' "$(spell_out 10 10)"

generate 'for (n = 0; n < 14; n++) printf "(u^i u_i)"' > in
expect_equal 'fourteen copies of (u^i u_i)' 120 "$(spell_out 3 10 | count_terms)"

# The order of the factors mustn't decide the time.
generate '
  print "symmetric g_ij; define p^i = u^i + v^i"
  for (n = 0; n < 32; n += 2) printf "g_{%s %s} p^%s ", name(n), name(n + 1), name(n)
  for (n = 1; n < 32; n += 2) printf "p^%s ", name(n)
' > in
expect_equal 'sixteen squares, with their second vectors last' 153 "$(tidy 10 | count_terms)"

generate '
  print "kronecker E^i_j; define P^i_j = E^i_j - n^i n_j"
  for (step = 0; step < 60; step++) {
    n = step * 37 % 60 * 2
    printf "P^%s_%s E^%s_%s ", name(n), name(n + 1), name(n + 1), name(n + 2)
  }
' > in
expect_equal 'sixty projectors with deltas between, out of order' 61 "$(tidy 10 | count_terms)"

# Products of long sums. src/flattening.tests holds smaller ones to a limit on memory.
generate 'printf "define f = "; for (n = 0; n < 10; n++) printf "(1+x+y+z+t)"; print "; f f"' > in
expect_equal 'the square of a definition with 1,001 terms' 10626 "$(tidy | count_terms)"

# Each of the numbers below 720 picks one order of the lower indices.
generate '
  printf "kronecker E^i_j; define D^{abcdef}_{ijklmn} ="
  for (order = 0; order < 720; order++) {
    unused = "ijklmn"; rest = order; swaps = 0; term = ""
    for (n = 0; n < 6; n++) {
      at = rest % (6 - n); rest = int(rest / (6 - n)); swaps += at
      term = term " E^" name(n) "_" substr(unused, at + 1, 1)
      unused = substr(unused, 1, at) substr(unused, at + 2)
    }
    printf " %s%s", swaps % 2 ? "-" : "+", term
  }
  print "; D^{abcdef}_{ijklmn} D^{ijklmn}_{abcdef}"
' > in
expect_equal 'the generalized delta, summed with itself' 6 "$(tidy | count_terms)"
