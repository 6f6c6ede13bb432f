// Tests Greek letters' names that are typed with nothing between them.
import random { Rng }
import ./helpers { answer, answers, mistakes }
import ./parser

fn needs_spaces(run: Str) -> Text {
  "'{run}' runs the names of Greek letters together, so put spaces between the names"
}

test "Greek names that run together are refused among indices" {
  expect mistakes("antisymmetric F_\{mu nu}\nF_\{murho} + F_\{rhomu}")
    == ["2:4: {needs_spaces("murho")}"]
  expect mistakes(each(`g_{munu}`, `g2_munu`, `g_{\munu}`)) == ["1:4: {needs_spaces("munu")}"]
}

test "any other run is read as before, and so is a tensor's name" {
  input = `antisymmetric F_{mu nu}; F_{mu rho} + F_{\rho\mu}; F_{mu'rho}; F_{muj}; murho x`
  expect answers(input) == ["0", `-F_{ρμ'}`, `F_{muj}`, `murho x`]
}

test "Latin indices that would spell such a run are printed with spaces" {
  expect answers(`T_{m u r h o}; T^{α n u p i'}`) == [`T_{m u r h o}`, `T^{α n u p i'}`]
}

const small_names = """
  alpha beta gamma delta epsilon zeta eta theta iota kappa lambda mu
  nu xi omicron pi rho sigma tau upsilon phi chi psi omega
  """

// Returns from two to four different names, some with a capital.
fn random_names(edit rng: Rng) -> List<Text> {
  rng.sample(small_names.words().map(name => copy name), rng.between(2, 4)).map(name => {
    if rng.chance(0.2) { name[..1].upper_ascii() + name[1..] } else { copy name }
  })
}

// These are all the places where indices are written.
const places: List<Text> = [
  `T_RUN`,
  `T^{RUN}_k`,
  `x + (T_{k RUN 1})`,
  `T_{ςRUNς'}`,
  `T_1RUN`,
  `T_k'RUN`,
  `symmetric T_{RUN}`,
  `antisymmetric T_{ab} in RUN`,
  `kronecker E^k_RUN`,
  `define T_{RUN} = 0`,
  `define x = T^{RUN}_{RUN}`,
]

test "Greek names are read as their letters, or refused if any run together" (seed: u64) {
  var rng = random.new(seed)
  names = random_names(edit rng)
  prime = each("", "'")
  run = names.join("")
  for place in places {
    found = mistakes(place.replace("RUN", run + prime))
    expect found.size == 1 and found[0].ends_with(needs_spaces(run))
  }

  spaced = answer("T_\{{names.join(" ")}{prime}}")
  expect spaced == answer("T_\{\\{names.join(`\`)}{prime}}")
  expect spaced.char_count() == "T_\{}".size + names.size + prime.size
  expect answer(run + prime) == run + prime
}

test "a run that isn't wholly Greek names has an index for each letter" (seed: u64) {
  var rng = random.new(seed)
  var run = random_names(edit rng).join("")

  // No name has a j.
  run.insert(rng.below(run.size + 1), "j")
  expect parser.parse("T_\{{run}}").sums[0][0].term.factors[0].indices.size == run.size
}
