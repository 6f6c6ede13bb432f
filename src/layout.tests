// Tests which lines make up one sum.
import ./helpers { answer, answers, mistakes }

const needs_indent =
  "to continue the sum above, indent this line further than that sum's first line"

test "an indented line that starts with a sign continues the sum above" {
  expect answer("A^i_j v^j\n  + w^i\n  - A^i_k v^k\n") == "w^i"

  input = "A^i_j v^j\n  + w^i  # the source\n# and back again\n\t- A^i_k v^k +\n2 w^i\n"
    + " - 1/2 w^i\n-w^i\n"
  expect answers(input) == ["5/2 w^i", "-w^i"]
}

test "a mistake in a continued sum is reported at its own line and column" {
  expect mistakes("A^i_j v^j\n  + w_i\n")
    == ["2:5: this term has the free index _i, but the first term has the free index ^i"]
  expect mistakes("a\n  + b\n  - 1/0") == ["3:7: can't divide by zero"]
}

test "two signs in a row are a mistake, on one line or two" {
  expect mistakes(each("a +\n  - b", "a\n +- b"))
    == ["2:3: expected a number or a tensor, but found '-'"]
}

test "without more indentation, a minus starts a new sum and a plus is a mistake" {
  expect answers(each("a\n- b", "  a\n\t\t- b", "  a\n- b")) == ["a", "-b"]
  expect mistakes("a\n+ b\n") == ["2:1: {needs_indent}"]
  expect mistakes(" a\n # why\n\t+ b") == ["3:2: {needs_indent}"]
}

test "either sign starts a sum at the top, or after a blank line, a semicolon or a declaration" {
  input = "  + a\n  - a\n\n    + b;\n      - b\nsymmetric g_ij\n  - c\n    - c\n"
  expect answers(input) == ["a", "-a", "b", "-b", "-2 c"]
}

test "indentation is compared with the line on which the sum began" {
  expect answers("a; b\n + c") == ["a", "b + c"]
  expect answers("a +\n    b\n + c") == ["a + b + c"]
  expect answers("a\n  + b; c\n  - d\n   - e") == ["a + b", "c", "-d - e"]
}

test "a mistake in the notation is the only one that's reported for its sum" {
  expect mistakes("1/0\n  + b\n  # why\n  + 1/0\n1/0").map(line => line[..4]) == ["1:3:", "5:3:"]
  expect mistakes("a\n  + F_\{i;j}\n  + b\n  + c")
    == ["2:9: expected an index or '}', but found ';'"]
}

test "the statements around a mistake are still checked" {
  above = each("1/0;", "1/0; symmetric g_ij # why", "symmetric g", "1/0\n")
  found = mistakes("{above}\n{each("+", "  +", "  -")} A_ii")
  expect found.size == 2 and found[1].contains("more than once")
  expect mistakes("A_ii\n+ b\n+ c\n  + d").map(line => line[..4]) == ["1:1:", "2:1:", "3:1:"]
}
