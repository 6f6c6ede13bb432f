import random { Rng }
import scan
import ./helpers { answer, answers, mistakes }
import ./parser
import ./printing
import ./terms { Term }

// Reads a factor, and writes it back.
fn reread(text: Str) -> Text {
  var input = scan.new(text)
  factor = read_factor(edit input)
  expect input.is_at_end()
  printing.sum_text([Term { coefficient: Fraction.whole(1), factors: [factor] }])
}

fn coefficient(text: Str) -> Text {
  var input = scan.new(text)
  read_coefficient(edit input).magnitude_text()
}

test "indices can be written with or without braces" {
  expect reread(each(`R^i_jkl`, `R^{i}_{ j k l }`, `R^i{}_j_k_l`)) == `R^i_{jkl}`
  expect reread(`x2'^i''_{0j(12)}`) == `x2'^i''_{0j(12)}`
  expect reread(`T_{aB}^AB`) == `T_{aB}^{AB}`
}

test "a Greek letter has three spellings" {
  expect reread(each(`Γ_μν`, `Gamma_{mu nu}`, `\Gamma_{\mu\nu}`)) == `Γ_{μν}`
  expect reread(`T_{m u}`) == `T_{m u}`
}

test "each Greek letter is known by its own name" {
  expect reread(`T^{alpha beta gamma delta epsilon zeta}`) == `T^{αβγδεζ}`
  expect reread(`T^{eta theta iota kappa lambda mu}`) == `T^{ηθικλμ}`
  expect reread(`T^{nu xi omicron pi rho sigma}`) == `T^{νξοπρσ}`
  expect reread(`T^{tau upsilon phi chi psi omega}`) == `T^{τυφχψω}`
  expect reread(`T^{Delta Lambda Sigma Omega}`) == `T^{ΔΛΣΩ}`
}

test "a malformed factor is refused where it goes wrong" {
  expect reread(`A^`) fails Mistake {
    offset: 2,
    message: "expected an index, but found the end of the line",
  }

  expect reread(`A^{}`) fails Mistake { offset: 3, message: "expected an index, but found '}'" }
  expect reread(`A_{i,j}`) fails Mistake {
    offset: 4,
    message: "expected an index or '}', but found ','",
  }

  expect reread(`∂_i`) fails Mistake { offset: 0, message: "expected a tensor, but found U+2202" }
  expect reread(`\partial_i`) fails Mistake { offset: 0, message: `\partial isn't a Greek letter` }
  expect reread(`A_{(ij)}`) fails Mistake { offset: 4, .. }
  expect reread(`A_(12`) fails Mistake { offset: 5, .. }
  expect reread(each(`A^iB_i`, `A^μΓ_μ`, `A^iB`, `T^AB_{aB}`)) fails Mistake { offset: 2, .. }
  expect reread(`A^(99999999999999999999)`) fails Mistake { offset: 2, .. }
}

test "coefficients are whole numbers, decimals or fractions" {
  expect coefficient(each("0.75", "3/4", "1.5 / 2")) == "3/4"
  expect coefficient("2e") == "2"
  expect coefficient("1/x") fails Mistake { offset: 2, .. }
  expect coefficient("1/0") fails Mistake { offset: 2, message: "can't divide by zero" }
  expect coefficient(each("1e3", "1.5e-3", "1.", "1.2.3")) fails Mistake { offset: 0, .. }
}

test "a bracket straight after a tensor is refused" {
  tensor = each(`φ`, `x2`, `x'`, `v^i`, `v^{i}`, `v^i{}`, `v^1`, `v^(12)`, `v^i(12)`, `T_ij`)
  bracket = each(`(x)`, `(2 x)`, `(1/2)`, `(1 + x)`, `((1))`)
  expect mistakes(tensor + bracket) == [
    "1:{tensor.char_count() + 1}: a tensor takes no arguments, so put a space before this bracket "
      + "if it's a product",
  ]

  expect mistakes("{tensor} {bracket}") == []
  expect mistakes(each(`m φ(x)`, `φ(12)`, `v^{i}(12)`))[0].contains("space")
}

test "a component's number is still in parentheses" {
  expect answers(`v^(12); v^i(12); v^{i (12)}; v^i (12)`)
    == [`v^(12)`, `v^{i(12)}`, `v^{i(12)}`, `12 v^i`]
  expect mistakes(`T_{i(jk)}`) == ["1:6: expected a component's number, but found 'j'"]
}

fn needs_spaces(run: Str) -> Text {
  "'{run}' runs the names of Greek letters together, so put spaces between the names"
}

test "Greek names that run together are refused among indices" {
  expect mistakes("antisymmetric F_\{mu nu}\nF_\{murho} + F_\{rhomu}")
    == ["2:4: {needs_spaces("murho")}"]
  expect mistakes(each(`g_{munu}`, `g2_munu`, `g_{\munu}`)) == ["1:4: {needs_spaces("munu")}"]
}

test "Greek names that are kept apart, other runs of letters and tensors' names are accepted" {
  input = `antisymmetric F_{mu nu}; F_{mu rho} + F_{\rho\mu}; F_{mu'rho}; F_{muj}; murho x`
  expect answers(input) == ["0", `-F_{ρμ'}`, `F_{muj}`, `murho x`]
}

const small_names = """
  alpha beta gamma delta epsilon zeta eta theta iota kappa lambda mu
  nu xi omicron pi rho sigma tau upsilon phi chi psi omega
  """

// Returns from two to four different names, some with a capital.
fn random_names(edit rng: Rng) -> List<Text> {
  rng.sample(small_names.words().map(name => copy name), rng.between(2, 4)).map(name => {
    if rng.chance(0.2) { name[..1].upper_ascii() + name[1..] } else { copy name }
  })
}

// These are all the places where indices are written.
const places: List<Text> = [
  `T_RUN`,
  `T^{RUN}_k`,
  `x + (T_{k RUN 1})`,
  `T_{ςRUNς'}`,
  `T_1RUN`,
  `T_k'RUN`,
  `symmetric T_{RUN}`,
  `antisymmetric T_{ab} in RUN`,
  `kronecker E^k_RUN`,
  `define T_{RUN} = 0`,
  `define x = T^{RUN}_{RUN}`,
]

test "Greek names are read as their letters, or refused if any run together" (seed: u64) {
  var rng = random.new(seed)
  names = random_names(edit rng)
  prime = each("", "'")
  run = names.join("")
  for place in places {
    found = mistakes(place.replace("RUN", run + prime))
    expect found.size == 1 and found[0].ends_with(needs_spaces(run))
  }

  spaced = answer("T_\{{names.join(" ")}{prime}}")
  expect spaced == answer("T_\{\\{names.join(`\`)}{prime}}")
  expect spaced.char_count() == "T_\{}".size + names.size + prime.size
  expect answer(run + prime) == run + prime
}

test "a run that isn't wholly Greek names has an index for each letter" (seed: u64) {
  var rng = random.new(seed)
  var run = random_names(edit rng).join("")

  // No name has a j.
  run.insert(rng.below(run.size + 1), "j")
  expect parser.parse("T_\{{run}}").sums[0][0].term.factors[0].indices.size == run.size
}
