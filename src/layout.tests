// Tests which lines make up one sum.
import random { Rng }
import ./helpers { answer, answers, mistake_places, mistakes }
import ./samples

const needs_indent =
  "to continue the sum above, indent this line further than that sum's first line"

const needs_indent_or_blank = "to continue the definition above, indent this line further than its "
  + "first line, or put a blank line above to start a new sum"

test "an indented line that starts with a sign continues the sum above" {
  expect answer("A^i_j v^j\n  + w^i\n  - A^i_k v^k\n") == "w^i"

  input = "A^i_j v^j\n  + w^i  # the source\n# and back again\n\t- A^i_k v^k +\n2 w^i\n"
    + " - 1/2 w^i\n-w^i\n"
  expect answers(input) == ["5/2 w^i", "-w^i"]
}

test "a mistake in a continued sum is reported at its own line and column" {
  expect mistakes("A^i_j v^j\n  + w_i\n")
    == ["2:5: this term has the free index _i, but the first term has the free index ^i"]
  expect mistakes("a\n  + b\n  - 1/0") == ["3:7: can't divide by zero"]
}

test "two signs in a row are a mistake, on one line or two" {
  expect mistakes(each("a +\n  - b", "a\n +- b"))
    == ["2:3: expected a number or a tensor, but found '-'"]
}

test "without more indentation, a minus starts a new sum and a plus is a mistake" {
  expect answers(each("a\n- b", "  a\n\t\t- b", "  a\n- b")) == ["a", "-b"]
  expect mistakes("a\n+ b\n") == ["2:1: {needs_indent}"]
  expect mistakes(" a\n # why\n\t+ b") == ["3:2: {needs_indent}"]
}

test "directly below a definition, a minus without more indentation is a mistake" {
  expect mistakes("define p^i = m v^i\n- q A^i\np^i\n") == ["2:1: {needs_indent_or_blank}"]
  expect mistakes("    define p^i = m v^i\n# the field\n\t\t- q A^i\n    p^i\n")
    == ["3:3: {needs_indent_or_blank}"]
}

test "a minus is a mistake below a definition of several lines, or one that has a mistake" {
  definition = each("define p = a +\n\nb", "define p = a # b; c\n  - d", "define p = (a\n  - b)")
  expect mistakes("{definition}\n- e").map(line => line.cut(' ').1) == [needs_indent_or_blank]

  found = mistakes(each("define p = 1/0\n  + a", "1/0\n  + a; define p = b") + "\n- c\n- d")
  expect found.size == 2 and found[1] == "3:1: {needs_indent_or_blank}"
  expect mistakes("define p = 1/0; a\n- b").size == 1
  expect mistakes("x\ndefine p = 1/0\n  + a\n# the field\n- b\n")
    == ["2:14: can't divide by zero", "5:1: {needs_indent_or_blank}"]
}

test "a minus starts a new sum once something stands between it and a definition" {
  input = "define p^i = m v^i\n  - q A^i\n\n-p^i\n- 2 p^i\ndefine a = b;\n- a\n"
    + "define c = d; c\n- c\ndefine e = h\nsymmetric g_ij\n- e\n"
  expect answers(input) == ["A^i q - m v^i", "2 A^i q - 2 m v^i", "-b", "d", "-d", "-h"]
}

test "a minus starts a new sum below a name that only starts with a keyword" {
  input = "symmetric' + 2 symmetric'\ndefined\n- kronecker2\nw; DEFINE x = y\n  - z; x\n- x\n"
  expect answers(input) == ["3 symmetric'", "defined", "-kronecker2", "w", "y - z", "-y + z"]
}

test "either sign starts a sum at the top, or after a blank line, a semicolon or a declaration" {
  input = "  + a\n  - a\n\n    + b;\n      - b\nsymmetric g_ij\n  - c\n    - c\n"
  expect answers(input) == ["a", "-a", "b", "-b", "-2 c"]
}

test "either sign starts a sum below a kronecker declaration" {
  expect answers("kronecker δ^i_j\n{each("", "  ")}+ a\nkronecker δ^i_j\n  - b") == ["a", "-b"]
  expect mistake_places("kronecker δ\n  + A_ii") == ["1:11", "2:5"]
}

test "indentation is compared with the line on which the sum began" {
  expect answers("a; b\n + c") == ["a", "b + c"]
  expect answers("a +\n    b\n + c") == ["a + b + c"]
  expect answers("a\n  + b; c\n  - d\n   - e") == ["a + b", "c", "-d - e"]
}

test "a bracket goes on over lines as a sum does" {
  expect answer(each("x (-a +\n\nb)", "x (\n - a\n # why\n + b)", "0 +\n    x (-a\n + b)"))
    == "-a x + b x"
  expect mistakes(each("x (a\n  b)", "x (a\n- b)", "x (a\n\n  - b)", "x (a\n  )"))[0]
    == "1:3: this bracket is never closed"
  expect mistakes("x (1/0\n  + b)\nc") == ["1:6: can't divide by zero"]
}

test "a definition goes on over lines as a sum does" {
  expect answer(each("define x = -a +\nb", " define x =\n  - a\n# why\n  + b") + "\nx") == "-a + b"
  expect answers("define x = a\n\n- x") == ["-a"]
  expect mistakes("define x = a\n{each("+", "-")} b")[0].contains("indent")
  expect mistakes("define x =\n  a") == ["1:11: expected a sum, but found the end of the line"]
}

test "a mistake in the notation is the only one that's reported for its sum" {
  expect mistake_places("1/0\n  + b\n  # why\n  + 1/0\n1/0") == ["1:3", "5:3"]
  expect mistakes("a\n  + F_\{i;j}\n  + b\n  + c")
    == ["2:9: expected an index or '}', but found ';'"]
}

test "the statements around a mistake are still checked" {
  above = each("1/0;", "1/0; symmetric g_ij # why", "symmetric g", "1/0\n")
  found = mistakes("{above}\n{each("+", "  +", "  -")} A_ii")
  expect found.size == 2 and found[1].contains("more than once")
  expect mistake_places("A_ii\n+ b\n+ c\n  + d") == ["1:1", "2:1", "3:1"]
}

test "a sign that runs into a declaration ends its sum, but one that runs into 'define' doesn't" {
  first = each("x +", "define p = x +")
  found = mistakes("{first}\n{each("symmetric g_ij", " kronecker δ^i_j")}\n{each("+", "  +")} A_ii")
  expect found.size == 2 and found[1].contains("more than once")

  expect mistakes("x +\ndefine q = a\n  + A_ii\n- b").size == 1
  expect mistakes("define p = x +\ndefine q = a\n- b")[1] == "3:1: {needs_indent_or_blank}"
}

fn random_indent(edit rng: Rng, size: Int) -> Text {
  List.filled_by(size, _ => if rng.chance(0.5) { ' ' } else { '\t' }).map(char => "{char}").join("")
}

// Returns the terms of a valid sum, each with its sign.
fn random_terms(edit rng: Rng) -> List<Text> {
  supply = samples.random_supply(edit rng, [1, 12])
  free = supply.random_free(edit rng)
  List.filled_by(rng.between(1, 5), _ => {
    product = supply.random_product(edit rng, free, max_summed: 2)
    sign = if rng.chance(0.5) { "+" } else { "-" }
    "{sign} {rng.below(4)}/2{samples.product_text(edit rng, product)}"
  })
}

test "a sum has one answer, wherever it's broken before a sign and indented" (seed: u64) {
  var rng = random.new(seed)
  terms = random_terms(edit rng)
  indent = rng.below(3)
  var broken = random_indent(edit rng, indent) + terms[0]
  for term in terms[1..] {
    if rng.chance(0.7) {
      broken.add(["\n", " # a; b +\n", "\n# why\n", "\n  # why\n#\n"][rng.below(4)])
      broken.add(random_indent(edit rng, indent + rng.between(1, 3)))
    }

    broken.add(term)
  }

  expect answers(samples.declarations + broken) == [answer(samples.declarations + terms.join(" "))]
}

test "a list of answers reads back as the same sums" (seed: u64) {
  var rng = random.new(seed)
  sums = List.filled_by(rng.between(2, 6), _ => random_terms(edit rng).join(" "))
  printed = answers(samples.declarations + sums.join(";"))
  expect printed.size == sums.size
  expect answers(samples.declarations + printed.join("\n")) == printed
}

type Ending = nothing_open | in_sum | in_definition

// Each line's NAME becomes a name of its own.
table Line      | code: Str              | ending: Ending {
  unsigned      | "a"                    | :in_sum
  plus          | "+ b"                  | :in_sum
  minus         | "- c"                  | :in_sum
  two_sums      | "- d; e"               | :in_sum
  semicolon     | "+ f;"                 | :nothing_open
  declaration   | "symmetric g_ij"       | :nothing_open
  delta         | "Kronecker δ^i_j"      | :nothing_open
  declares_last | "h; symmetric g_ij"    | :nothing_open
  definition    | "define NAME = m"      | :in_definition
  defines_last  | "- n; DEFINE NAME = q" | :in_definition
  defines_first | "define NAME = r; s"   | :in_sum
  blank         | ""                     | :nothing_open
  comment       | "# + k; l"             | :nothing_open
}

type Indent = Int where 0 <= it <= 3

// The model puts the whole input on one line, with a semicolon wherever a statement starts. Each
// name is then used, so that a term that a definition has lost or gained shows in the answers.
test "lines are joined just as a plain model joins them" (lines: List<(Indent, Line)>) {
  var input = "", one_line = "", all_names = "", above = Ending.nothing_open, first_indent = 0
  for at, (indent, line) in lines {
    code = line.code.replace("NAME", "p{at}")
    input.add("{" ".repeat(indent)}{code}\n")
    if line == :comment { continue }

    (is_plus, is_minus) = (code.starts_with("+"), code.starts_with("-"))
    continues = (is_plus or is_minus) and above != :nothing_open and indent > first_indent
    if not continues and is_plus and above != :nothing_open {
      expect mistakes(input) == ["{at + 1}:{indent + 1}: {needs_indent}"]
      return
    }

    if not continues and is_minus and above == :in_definition {
      expect mistakes(input) == ["{at + 1}:{indent + 1}: {needs_indent_or_blank}"]
      return
    }

    one_line.add(if continues { " {code}" } else { "; {code}" })
    if not continues or code.contains(";") { (above, first_indent) = (line.ending, indent) }
    all_names.add("; p{at}")
    expect answers(input + all_names) == answers(one_line + all_names)
  }
}
