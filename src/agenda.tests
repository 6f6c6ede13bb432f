// Draws products that have a short answer, but fill memory if their sums are taken in a bad order.
import random
import ./helpers { answer, answer_within }
import ./samples { fresh_name }

const vectors_and_projectors = """
  kronecker δ^i_j; symmetric g_ij
  define p^i = u^i + v^i; define w_i = g_ij p^j; define P^i_j = δ^i_j - n^i n_j

  """

// These are ways to write the square of p. Its two sums meet through plain tensors, or straight.
const squares: List<List<Text>> = [
  [`g_{A B}`, `p^A`, `p^B`],
  [`g_{A B}`, `(u^A + v^A)`, `(u^B + v^B)`],
  [`g_{A C}`, `δ^C_B`, `p^A`, `p^B`],
  [`δ^A_B`, `w_A`, `p^B`],
  [`w_A`, `p^A`],
]

test "a product of squares is multiplied out in little memory, in any order" (seed: u64) {
  var rng = random.new(seed)
  var factors = List<Text>()
  for at in 0..7 {
    (a, b, c) = (fresh_name(at, "a"), fresh_name(at, "b"), fresh_name(at, "c"))
    for factor in squares[rng.below(squares.size)] {
      factors.push(factor.replace("A", a).replace("B", b).replace("C", c))
    }
  }

  rng.shuffle(edit factors)
  expect answer_within(1024, vectors_and_projectors + factors.join(" "))
    == answer(vectors_and_projectors + `(g_ab p^a p^b)`.repeat(7))
}

test "a chain of projectors and deltas is multiplied out in little memory, in any order" (
  seed: u64,
) {
  var rng = random.new(seed)
  var names = List<Text>()
  for _ in 0..20 {
    names.push("P")
    names.grow_by(rng.between(1, 2), "δ")
  }

  var factors =
    List.filled_by(names.size, at => "{names[at]}^{fresh_name(at)}_{fresh_name(at + 1)}")
  rng.shuffle(edit factors)

  // The chain is δ + n n ((1 - n·n)^20 - 1) / n·n.
  (first, last) = (fresh_name(0), fresh_name(names.size))
  var expected = "δ^{first}_{last}", binomial = 1
  for power in 1..=20 {
    binomial = -binomial * (21 - power) / power
    sign = if binomial < 0 { "-" } else { "+" }
    expected.add(" {sign} {binomial.abs()} n^{first} n_{last} {"(n^i n_i)".repeat(power - 1)}")
  }

  expect answer_within(1024, vectors_and_projectors + factors.join(" "))
    == answer(vectors_and_projectors + expected)
}
