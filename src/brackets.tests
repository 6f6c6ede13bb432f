// Tests how brackets are read, checked and multiplied out.
import ./helpers { answer, answers, mistake_places, mistakes }
import ./spaces { Space }

test "brackets are multiplied out and tidied" {
  input = """
    antisymmetric F_\{ij}
    2(A^i + B^i) C_i
    (a + b)(a - b)
    (u^i u_i) u^i
    (u^i v_i)(u^i v_i) - u^a u^b v_a v_b
    F_\{ij} (u^i + v^i) (u^j - v^j)
    -(a - 1/2 (b  # it goes on
      - (1/3) a))
    v^(12) (12)
    """

  expect answers(input) == [
    `2 A^i C_i + 2 B^i C_i`,
    `a a - b b`,
    `u^i u^j u_j`,
    `0`,
    `-2 F_{ij} u^i v^j`,
    `-7/6 a + 1/2 b`,
    `12 v^(12)`,
  ]
}

test "a bracket stands wherever a tensor can" {
  expect answer(each(`2*(a+b)*c`, `2 c * ( a + b )`, `(2)(a + b)c`, `(-c)(-2)(+a + b)`))
    == `2 a c + 2 b c`
}

test "a product's summed pairs don't meet a later bracket's free indices" {
  expect answer(`(u^a u_a + x)(y + z)(v^i + w^i) - (v^i + w^i)(z + y)(x + u^i u_i)`) == `0`
  expect answer(`(u^a + v^a)(u_a + v_a)(x^i + y^i) z_i - z_a (y^a + x^a)(u^i + v^i)(u_i + v_i)`)
    == `0`
}

test "a sum with brackets is spelled out, even if one of them cancels" {
  expect answers(`(u^i u_i) u^i; (u^i - u^i) x; u^i + (x - x) v^i`, Space.new(1, false))
    == [`u^i u^j u_j`, `  i=1: u^1 u^1 u_1`, `0`, `u^i`, `  i=1: u^1`]
  expect mistakes(`x (y + (v^3))`, Space.new(2, false))
    == ["1:9: this term has component 3, but indices run from 1 to 2"]
}

test "the sum in a bracket follows the index rules, even if it cancels" {
  expect mistakes(`C (A^i + B_i - B_i)`)
    == ["1:10: this term has the free index _i, but the first term has the free index ^i"]
  expect mistake_places(`0 (x + (u^i u^i))`) == ["1:9"]
}

test "from outside, a bracket counts as just its free indices" {
  found = mistakes(each(`(u^i - u^i) v^i`, `(u^i)(v^i)`, `(u^i) T^i_i`))
  expect found.size == 1 and found[0].starts_with("1:1: this term has i up")
  expect mistakes(each(`u^i + (0)`, `u^i + (T^i_i)`))
    == ["1:7: this term has no free indices, but the first term has the free index ^i"]
}

test "a bracket straight after a tensor is refused" {
  tensor = each(`φ`, `x2`, `x'`, `v^i`, `v^{i}`, `v^i{}`, `v^1`, `v^(12)`, `v^i(12)`, `T_ij`)
  bracket = each(`(x)`, `(2 x)`, `(1/2)`, `(1 + x)`, `((1))`)
  expect mistakes(tensor + bracket) == [
    "1:{tensor.char_count() + 1}: a tensor takes no arguments, so put a space before this bracket "
      + "if it's a product",
  ]

  expect mistakes("{tensor} {bracket}") == []
  expect mistakes(each(`m φ(x)`, `φ(12)`, `v^{i}(12)`))[0].contains("space")
}

test "a component's number is still in parentheses" {
  expect answers(`v^(12); v^i(12); v^{i (12)}; v^i (12)`)
    == [`v^(12)`, `v^{i(12)}`, `v^{i(12)}`, `12 v^i`]
  expect mistakes(`T_{i(jk)}`) == ["1:6: expected a component's number, but found 'j'"]
}

test "a bracket takes no index or power" {
  expect mistakes("(a + b)" + each(`^2`, `_i`, `^{ij}`, `{}^i`))
    == ["1:8: a bracket can't have an index or a power"]
  expect mistakes("(a + b)" + each(`'`, `2`, `/2`, ` ^2`)).size == 1
}

test "an empty or unmatched bracket is refused" {
  expect mistakes(each(`a ()`, `a ( )`)) == ["1:3: this bracket is empty"]
  expect mistakes(each(`a (`, `a (b + (c)`, `a (b; c)`)) == ["1:3: this bracket is never closed"]
  expect mistakes(each(`(a))`, `a b)`, `   )`)) == ["1:4: this bracket was never opened"]
  expect mistakes(`(a + )`) == ["1:6: expected a number or a tensor, but found ')'"]
}

test "brackets nest up to 100 deep" {
  expect answer("{"(".repeat(100)}a{")".repeat(100)} {"(1)".repeat(200)}") == "a"
  depth = each(101, 100_000)
  expect mistakes("{"(".repeat(depth)}a{")".repeat(depth)}")
    == ["1:101: brackets can't be nested more than 100 deep"]
}

test "a bracket goes on over lines as a sum does" {
  expect answer(each("x (-a +\n\nb)", "x (\n - a\n # why\n + b)", "0 +\n    x (-a\n + b)"))
    == "-a x + b x"
  expect mistakes(each("x (a\n  b)", "x (a\n- b)", "x (a\n\n  - b)", "x (a\n  )"))[0]
    == "1:3: this bracket is never closed"
  expect mistakes("x (1/0\n  + b)\nc") == ["1:6: can't divide by zero"]
}

test "terms are combined as a product is multiplied out" {
  terms = answer("(a + b)".repeat(30)).split('+').list()
  expect terms.size == 31
  expect terms.has(" 155117520 {"a ".repeat(15)}{"b ".repeat(15)}")
}
