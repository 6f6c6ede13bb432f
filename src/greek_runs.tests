// Tests Greek letters' names that are typed with nothing between them.
import ./helpers { answers, mistakes }

fn needs_spaces(run: Str) -> Text {
  "'{run}' runs the names of Greek letters together, so put spaces between the names"
}

test "Greek names that run together are refused among indices" {
  expect mistakes("antisymmetric F_\{mu nu}\nF_\{murho} + F_\{rhomu}")
    == ["2:4: {needs_spaces("murho")}"]
  expect mistakes(each(`g_{munu}`, `g2_munu`, `g_{\munu}`)) == ["1:4: {needs_spaces("munu")}"]
}

test "any other run is read as before, and so is a tensor's name" {
  input = `antisymmetric F_{mu nu}; F_{mu rho} + F_{\rho\mu}; F_{mu'rho}; F_{muj}; murho x`
  expect answers(input) == ["0", `-F_{ρμ'}`, `F_{muj}`, `murho x`]
}

test "Latin indices that would spell such a run are printed with spaces" {
  expect answers(`T_{m u r h o}; T^{α n u p i'}`) == [`T_{m u r h o}`, `T^{α n u p i'}`]
}
