// Draws products that have a short answer and a vast number of ways to reach it. The program has to
// find the right answer in little time or memory.
import random { Rng }
import tasks
import ./helpers { answer, answers }
import ./samples { fresh_name, permutations }
import ./spaces { Space }

// Returns the one component of a sum that has no free indices.
fn spelled_out(input: Str, dimension: Int) -> Text {
  lines = answers(input, Space.new(dimension, from_zero: false))
  lines[lines.size - 1].trim_prefix("  = ")
}

test "pieces that share no letter are spelled out as the product of their answers" (seed: u64) {
  var rng = random.new(seed)
  declarations = samples.declarations_for(has_deltas: true)
  supply = samples.random_supply(edit rng, [1, 2], has_deltas: rng.chance(0.5))
  var pieces = List<Text>()
  for _ in 0..2 {
    pieces.push("1" + samples.product_text(edit rng, supply.random_product(edit rng, [], 2)))
  }

  pieces.grow_by(rng.between(0, 8), `u^i u_i`)
  pieces.grow_by(rng.between(20, 30), `δ^i_i`)
  rng.shuffle(edit pieces)

  written = pieces.map(piece => "({piece})").join("")
  one_by_one = pieces.map(piece => "({spelled_out(declarations + piece, 2)})").join("")
  expect spelled_out(declarations + written, 2) == answer(declarations + one_by_one)
}

// An antisymmetric tensor with a number in all but a few slots. Its letters can only take the
// numbers that are missing, and the model writes out each order of those.
data Epsilon { slots: List<Text>, letters: List<Text>, missing: List<Text> }

fn random_epsilon(edit rng: Rng, dimension: Int, take letters: List<Text>) -> Epsilon {
  var slots = List.filled_by(dimension, at => "{at + 1}")
  rng.shuffle(edit slots)
  missing = slots.split_off(dimension - letters.size)
  slots.extend(letters)
  rng.shuffle(edit slots)
  Epsilon { slots, letters, missing }
}

// Puts a number in for each letter, which is a word of the text.
fn with_numbers(text: Str, letters: [Text], numbers: [Text]) -> Text {
  text.words()
    .map(word => if letters.find(word) is some(at) { numbers[at] } else { copy word })
    .join(" ")
}

test "a term with antisymmetric tensors is the sum of its choices that aren't zero" (seed: u64) {
  var rng = random.new(seed)
  dimension = rng.between(7, 9)
  var letters = List.filled_by(9, at => fresh_name(at)), epsilons = List<Epsilon>()
  var term = "T^\{ {rng.sample(letters, letters.size).join(" ")} }"
  while not letters.is_empty() {
    own = letters.split_off(max(letters.size - rng.between(1, 3), 0))
    epsilons.push(random_epsilon(edit rng, dimension, own))
  }

  for epsilon in epsilons { term.add(" e_\{ {epsilon.slots.join(" ")} }") }

  var by_hand: List<Text> = [term]
  for Epsilon { letters: own, missing, .. } in epsilons {
    by_hand =
      by_hand.flat_map(text => permutations(missing).map(each => with_numbers(text, own, each)))
  }

  declaration = "antisymmetric e_{"abcdefghi"[..dimension]}\n"
  expect spelled_out(declaration + term, dimension) == answer(declaration + by_hand.join(" + "))
}

// The test fails if the answer takes more memory than this.
fn answer_within(kilobytes: Int, input: Str) -> Text {
  tasks.isolated(limits: tasks.Limits { memory: kilobytes * 1024 }, () => answer(input))
}

const vectors_and_projectors = """
  kronecker δ^i_j; symmetric g_ij
  define p^i = u^i + v^i; define w_i = g_ij p^j; define P^i_j = δ^i_j - n^i n_j

  """

// These are ways to write the square of p. Its two sums meet through plain tensors, or straight.
const squares: List<List<Text>> = [
  [`g_{A B}`, `p^A`, `p^B`],
  [`g_{A B}`, `(u^A + v^A)`, `(u^B + v^B)`],
  [`g_{A C}`, `δ^C_B`, `p^A`, `p^B`],
  [`δ^A_B`, `w_A`, `p^B`],
  [`w_A`, `p^A`],
]

test "a product of squares is multiplied out in little memory, in any order" (seed: u64) {
  var rng = random.new(seed)
  var factors = List<Text>()
  for at in 0..7 {
    (a, b, c) = (fresh_name(at, "a"), fresh_name(at, "b"), fresh_name(at, "c"))
    for factor in squares[rng.below(squares.size)] {
      factors.push(factor.replace("A", a).replace("B", b).replace("C", c))
    }
  }

  rng.shuffle(edit factors)
  expect answer_within(1024, vectors_and_projectors + factors.join(" "))
    == answer(vectors_and_projectors + `(g_ab p^a p^b)`.repeat(7))
}

test "a chain of projectors and deltas is multiplied out in little memory, in any order" (
  seed: u64,
) {
  var rng = random.new(seed)
  var names = List<Text>()
  for _ in 0..20 {
    names.push("P")
    names.grow_by(rng.between(1, 2), "δ")
  }

  var factors =
    List.filled_by(names.size, at => "{names[at]}^{fresh_name(at)}_{fresh_name(at + 1)}")
  rng.shuffle(edit factors)

  // The chain is δ + n n ((1 - n·n)^20 - 1) / n·n.
  (first, last) = (fresh_name(0), fresh_name(names.size))
  var expected = "δ^{first}_{last}", binomial = 1
  for power in 1..=20 {
    binomial = -binomial * (21 - power) / power
    sign = if binomial < 0 { "-" } else { "+" }
    expected.add(" {sign} {binomial.abs()} n^{first} n_{last} {"(n^i n_i)".repeat(power - 1)}")
  }

  expect answer_within(1024, vectors_and_projectors + factors.join(" "))
    == answer(vectors_and_projectors + expected)
}

// Returns the generalized delta of these indices, which has a term for each order of the lower
// ones.
fn generalized_delta(upper: [Text], lower: [Text]) -> Text {
  first = upper.first() else return "1"
  terms = List.filled_by(lower.size, at => {
    rest = generalized_delta(upper[1..], lower[..at] + lower[at + 1..])
    "{if at % 2 == 0 { "+" } else { "-" }} δ^{first}_{lower[at]} ({rest})"
  })

  terms.join(" ")
}

test "the square of a long definition needs little more memory than its answer" {
  bracket = "(1+x+y+z+t)"
  expect answer_within(4096, "define f = {bracket.repeat(5)}; f f") == answer(bracket.repeat(10))

  delta = generalized_delta(["a", "b", "c", "d", "e"], ["i", "j", "k", "l", "m"])
  input = "kronecker δ^i_j; define D^\{abcde}_ijklm = {delta}; D^\{abcde}_ijklm D^\{ijklm}_abcde"
  falling = List.filled_by(5, at => "(δ^i_i - {at})").join("")
  expect answer_within(4096, input) == answer("kronecker δ^i_j; 120 {falling}")
}

// These are all the places where two long sums can meet: at the end of a product or before it, in a
// bracket, in a definition, and in each of many terms.
const meetings: List<Text> = [
  `f h`,
  `(F)(H)`,
  `f h (x + 1) - x f h`,
  `1/2 (2 (f h))`,
  `define d = f h; d`,
  `TERMS`,
]

test "terms that combine take little memory, wherever they come from" (seed: u64) {
  var rng = random.new(seed)
  brackets = List.filled_by(10, _ => "({rng.between(1, 3)} + x - y + {rng.between(1, 3)} z)")
  (f, h) = (brackets[..5].join(""), brackets[5..].join(""))
  terms = answer(h).replace(" + ", " f + ").replace(" - ", " f - ") + " f"
  meeting = meetings[rng.below(meetings.size)].replace("F", f).replace("H", h)
  input = "define f = {f}; define h = {h}; {meeting.replace("TERMS", terms)}"
  expect answer_within(2048, input) == answer(brackets.join(""))
}
