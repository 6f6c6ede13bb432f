import ./helpers

// It has every part of the notation.
const valid_input = """
  antisymmetric R_\{abcd} in a b; symmetric g_ij # a comment
  -1.5/2 * R^\{\\mu nu}\{}_\{μ1} g_\{ν k'} +
    x2 v_k'_(1)
  define v_\{ab} = (u_a - 2 (w_a)) y_b
  kronecker δ^i_j; δ^i_j δ^j_1 v_i
  """

expect helpers.mistakes(valid_input) == []

test "damaged input is answered or refused, and never crashes" (edits: List<(u8, Char?)>) {
  var chars = valid_input.char_list()
  for (position, replacement) in edits.first_items(3) {
    at = Int(position) % chars.size
    if replacement is some(char) { chars[at] = char } else { _ = chars.remove(at) }
  }

  input = chars.map(char => "{char}").join("")
  plane = Space.new(2, false)
  if helpers.mistakes(input, plane).is_empty() { _ = helpers.answers(input, plane) }
}
