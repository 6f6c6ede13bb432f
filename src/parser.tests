import ./helpers { answer, answers, mistakes }
import ./printing

fn reread(text: Str) -> List<Text> {
  document = parse(text)
  expect document.mistakes == []
  document.sums.map(sum => printing.sum_text(sum.map(written => written.term)))
}

test "a sum has signs, coefficients and factors" {
  expect reread(`-2/4A^{i}B_j+3 * x*C^i_j - 7`) == [`-1/2 A^i B_j + 3 x C^i_j - 7`]
}

test "a statement ends at a semicolon or with its line, unless a sign carries it on" {
  expect reread("a; b;;\n\n# c; d\ne + # f\n\n  g\n- h") == ["a", "b", "e + g", "-h"]
  expect reread(each("", " \n", "# only a comment")) == []
}

test "Δx isn't taken for Δ times x" {
  expect parse(`Δx^i p_i - x^i Δp_i`).mistakes == [
    Mistake {
      offset: 2,
      message: "a name is one word or one Greek letter, so rename this tensor, or put a space here "
        + "if it's a product",
    },
  ]
}

// These are all the ways that a name can start or end.
const names: List<Text> = ["x", "Ric", "Δ", "delta", `\delta`, "x2", "δ2", "x'"]

test "two names are two tensors only if something stands between them" {
  (first, second) = (names[each(0..names.size)], names[each(0..names.size)])
  gap = each("", " ", "*", "^1 ", "^\{i}")
  document = parse(first + gap + second)
  is_product = document.sums.any(sum => sum[0].term.factors.size == 2)
  expect is_product == (gap != "")
}

const needs_braces = "put a space before the next tensor, or indices in braces"

test "a product without spaces isn't taken for one tensor" {
  expect mistakes("antisymmetric F_\{ij}\nF_\{ij}u^iu^j\n") == ["2:9: {needs_braces}"]
  expect mistakes(`A^i_jv^j`) == ["1:5: {needs_braces}"]
  expect mistakes(each(`A^IB_I`, `A^IB{}_I`, `v^1w^2`, `T^ij_k`)) == ["1:3: {needs_braces}"]
  expect mistakes(`symmetric T^ij_k in i j`) == ["1:13: {needs_braces}"]
}

test "indices need no braces if they're alone or come last" {
  input = """
    antisymmetric F_ij
    F_\{ij}u^\{i}u^\{j}
    T^\{ij}_k
    R^i_jkl
    T^mu_nu
    L^i'_j
    F_\{xi}
    F_\{x i} + F_\{i x}
    """

  expect answers(input) == ["0", `T^{ij}_k`, `R^i_{jkl}`, `T^μ_ν`, `L^i'_j`, `F_ξ`, "0"]
  expect answers(`u^{i}v_{i}; v^im`) == [`u^i v_i`, `v^{im}`]
}

// These are all the kinds of index.
const labels: List<Text> = ["i", "I", "μ", `\mu`, "i'", "1", "(12)"]

test "a product without a space is refused, or read as it is with one" {
  label = labels[each(0..labels.size)]
  first = "A" + each("^{label}", "^j_{label}", "^{label}{label}", "^\{{label}}", "^{label}\{}")
  second = names[each(0..names.size)] + each("^k", "_\{kl}", "\{}_k")
  if parse(first + second).mistakes.is_empty() {
    expect reread(first + second) == reread("{first} {second}")
  }
}

test "indices need braces just if there are several, and more follow" {
  count = each(1..=3)
  run = labels[each(0..labels.size)].repeat(count)
  has_braces = each(false, true)
  following = each("", "\{}", "^k", "_k", "\{}^k", "\{}_\{kl}")
  tensor = each("T^", "T^j_") + (if has_braces { "\{{run}}" } else { run }) + following
  is_refused = count > 1 and not has_braces and following.contains("k")
  expect parse(tensor).mistakes.map(mistake => mistake.message)
    == if is_refused { [needs_braces] } else { [] }
}

test "a bracket stands wherever a tensor can" {
  expect answer(each(`2*(a+b)*c`, `2 c * ( a + b )`, `(2)(a + b)c`, `(-c)(-2)(+a + b)`))
    == `2 a c + 2 b c`
}

test "a bracket takes no index or power" {
  expect mistakes("(a + b)" + each(`^2`, `_i`, `^{ij}`, `{}^i`))
    == ["1:8: a bracket can't have an index or a power"]
  expect mistakes("(a + b)" + each(`'`, `2`, `/2`, ` ^2`)).size == 1
}

test "an empty or unmatched bracket is refused" {
  expect mistakes(each(`a ()`, `a ( )`)) == ["1:3: this bracket is empty"]
  expect mistakes(each(`a (`, `a (b + (c)`, `a (b; c)`)) == ["1:3: this bracket is never closed"]
  expect mistakes(each(`(a))`, `a b)`, `   )`)) == ["1:4: this bracket was never opened"]
  expect mistakes(`(a + )`) == ["1:6: expected a number or a tensor, but found ')'"]
}

test "brackets nest up to 100 deep" {
  expect answer("{"(".repeat(100)}a{")".repeat(100)} {"(1)".repeat(200)}") == "a"
  depth = each(101, 100_000)
  expect mistakes("{"(".repeat(depth)}a{")".repeat(depth)}")
    == ["1:101: brackets can't be nested more than 100 deep"]
}

test "a malformed declaration of the delta is a mistake that says 'kronecker'" {
  expect mistakes("kronecker δ_\{ij}\na\n") == [
    "1:11: in a kronecker declaration, write the tensor with two different letters, one up and one "
      + "down, as in δ^i_j",
  ]

  wrong_indices = [`δ`, `δ^i`, `δ^ij`, `δ^i_i`, `δ^1_j`, `δ^i_2`, `δ^i_jk`, `δ^{ij}_{kl}`]
  unreadable = ["", `2`, `^i_j`, `δ^i_`, `δ^{i_j`, `δ^ij_k`, `δx^i_j`, `(δ^i_j)`, `define^i_j`]
  too_long = [`δ^i_j in i j`, `δ^i_j E^k_l`, `δ^i_j = 1`, `δ^i_j +`]
  for form in wrong_indices[..] + unreadable[..] + too_long[..] {
    found = mistakes("KRONECKER {form}\na")
    expect found.size == 1 and found[0].starts_with("1:") and found[0].contains("kronecker")
  }
}

test "each line's mistake is found" {
  expect parse("a +\n[b + c]\nd\ne / 2\nf * 2\ng -").mistakes == [
    Mistake { offset: 4, message: "expected a number or a tensor, but found '['" },
    Mistake { offset: 16, message: "expected a tensor, '+' or '-', but found '/'" },
    Mistake { offset: 24, message: "expected a tensor, but found '2'" },
    Mistake { offset: 29, message: "expected a number or a tensor, but found the end of the line" },
  ]
}

test "any text is parsed without a panic" (text: Text) { _ = parse(text) }
