import ./helpers { answer, answers }

test "the letters in brackets help to choose the alphabet, even if they cancel" {
  expect answer(`x (u^α v_α)`) == `u^μ v_μ x`
  expect answer(`u^α v_α (x + (T^a_a - T^a_a))`) == `u^i v_i x`
}

test "a sum with no letters takes its alphabet from all the definitions that it draws on" {
  defined = `define g = T^α_α; define l = T^a_a; define h = g + 0 l; define Z_i = 0; define c = 2; `
  expect answers(defined + `c g; g l; h; g + Z_1; l v^μ; g v^i`)
    == [`2 T^μ_μ`, `T^i_i T^j_j`, `T^i_i`, `T^i_i`, `T^ν_ν v^μ`, `T^j_j v^i`]
}

test "a sum's own letters outrank those of its definitions, and any Latin one makes it Latin" {
  input = """
    define s = T^α_α
    define t = T^a_a
    define h = s + 0 t
    s s
    s t
    h
    t v^μ
    u^α v_α (x + T^a_a - T^a_a)
    s s s s s s s s s s
    """

  expect answers(input) == [
    `T^μ_μ T^ν_ν`,
    `T^i_i T^j_j`,
    `T^i_i`,
    `T^ν_ν v^μ`,
    `u^i v_i x`,
    `T^μ_μ T^ν_ν T^ρ_ρ T^σ_σ T^τ_τ T^φ_φ T^χ_χ T^ψ_ψ T^ω_ω T^μ'_μ'`,
  ]
}

test "the letters of a delta that's taken out still decide the alphabet" {
  declared = "kronecker δ^i_j\n"
  expect answers(declared + `δ^a_μ T^μ_a; δ^α_β T^β_α; kronecker δ^μ_ν; δ^a_b T^b_a`)
    == [`T^i_i`, `T^μ_μ`, `T^i_i`]
  expect answer(declared + `define t = δ^a_α T^α_a; t`) == `T^i_i`
}
