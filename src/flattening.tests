import ./helpers { answer, answers }

test "brackets are multiplied out and tidied" {
  input = """
    antisymmetric F_\{ij}
    2(A^i + B^i) C_i
    (a + b)(a - b)
    (u^i u_i) u^i
    (u^i v_i)(u^i v_i) - u^a u^b v_a v_b
    F_\{ij} (u^i + v^i) (u^j - v^j)
    -(a - 1/2 (b  # it goes on
      - (1/3) a))
    v^(12) (12)
    """

  expect answers(input) == [
    `2 A^i C_i + 2 B^i C_i`,
    `a a - b b`,
    `u^i u^j u_j`,
    `0`,
    `-2 F_{ij} u^i v^j`,
    `-7/6 a + 1/2 b`,
    `12 v^(12)`,
  ]
}

test "a product's summed pairs don't meet a later bracket's free indices" {
  expect answer(`(u^a u_a + x)(y + z)(v^i + w^i) - (v^i + w^i)(z + y)(x + u^i u_i)`) == `0`
  expect answer(`(u^a + v^a)(u_a + v_a)(x^i + y^i) z_i - z_a (y^a + x^a)(u^i + v^i)(u_i + v_i)`)
    == `0`
}

test "terms are combined as a product is multiplied out" {
  terms = answer("(a + b)".repeat(30)).split('+').list()
  expect terms.size == 31
  expect terms.has(" 155117520 {"a ".repeat(15)}{"b ".repeat(15)}")
}
