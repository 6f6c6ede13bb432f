import random
import ./helpers { answer, answer_within, answers }

test "brackets are multiplied out and tidied" {
  input = """
    antisymmetric F_\{ij}
    2(A^i + B^i) C_i
    (a + b)(a - b)
    (u^i u_i) u^i
    (u^i v_i)(u^i v_i) - u^a u^b v_a v_b
    F_\{ij} (u^i + v^i) (u^j - v^j)
    -(a - 1/2 (b  # it goes on
      - (1/3) a))
    v^(12) (12)
    """

  expect answers(input) == [
    `2 A^i C_i + 2 B^i C_i`,
    `a a - b b`,
    `u^i u^j u_j`,
    `0`,
    `-2 F_{ij} u^i v^j`,
    `-7/6 a + 1/2 b`,
    `12 v^(12)`,
  ]
}

test "a product's summed pairs don't meet a later bracket's free indices" {
  expect answer(`(u^a u_a + x)(y + z)(v^i + w^i) - (v^i + w^i)(z + y)(x + u^i u_i)`) == `0`
  expect answer(`(u^a + v^a)(u_a + v_a)(x^i + y^i) z_i - z_a (y^a + x^a)(u^i + v^i)(u_i + v_i)`)
    == `0`
}

test "terms are combined as a product is multiplied out" {
  terms = answer("(a + b)".repeat(30)).split('+').list()
  expect terms.size == 31
  expect terms.has(" 155117520 {"a ".repeat(15)}{"b ".repeat(15)}")
}

// Returns the generalized delta of these indices, which has a term for each order of the lower
// ones.
fn generalized_delta(upper: [Text], lower: [Text]) -> Text {
  first = upper.first() else return "1"
  terms = List.filled_by(lower.size, at => {
    rest = generalized_delta(upper[1..], lower[..at] + lower[at + 1..])
    "{if at % 2 == 0 { "+" } else { "-" }} δ^{first}_{lower[at]} ({rest})"
  })

  terms.join(" ")
}

test "the square of a long definition needs little more memory than its answer" {
  bracket = "(1+x+y+z+t)"
  expect answer_within(4096, "define f = {bracket.repeat(5)}; f f") == answer(bracket.repeat(10))

  delta = generalized_delta(["a", "b", "c", "d", "e"], ["i", "j", "k", "l", "m"])
  input = "kronecker δ^i_j; define D^\{abcde}_ijklm = {delta}; D^\{abcde}_ijklm D^\{ijklm}_abcde"
  falling = List.filled_by(5, at => "(δ^i_i - {at})").join("")
  expect answer_within(4096, input) == answer("kronecker δ^i_j; 120 {falling}")
}

// These are all the places where two long sums can meet: at the end of a product or before it, in a
// bracket, in a definition, and in each of many terms.
const meetings: List<Text> = [
  `f h`,
  `(F)(H)`,
  `f h (x + 1) - x f h`,
  `1/2 (2 (f h))`,
  `define d = f h; d`,
  `TERMS`,
]

test "terms that combine take little memory, wherever they come from" (seed: u64) {
  var rng = random.new(seed)
  brackets = List.filled_by(10, _ => "({rng.between(1, 3)} + x - y + {rng.between(1, 3)} z)")
  (f, h) = (brackets[..5].join(""), brackets[5..].join(""))
  terms = answer(h).replace(" + ", " f + ").replace(" - ", " f - ") + " f"
  meeting = meetings[rng.below(meetings.size)].replace("F", f).replace("H", h)
  input = "define f = {f}; define h = {h}; {meeting.replace("TERMS", terms)}"
  expect answer_within(2048, input) == answer(brackets.join(""))
}
