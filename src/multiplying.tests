import ./parser
import ./printing

fn bracket(text: Str) -> Operand {
  Operand.bracket(parser.parse(text).sums[0].map(written => written.term))
}

fn product_text(operands: [Operand]) -> Text { printing.sum_text(multiply(operands)) }

test "each term of one sum meets each term of the others" {
  expect product_text([bracket("a - 1/2 b"), bracket("3 x"), bracket("c + 2/3")])
    == "3 a x c + 2 a x - 3/2 b x c - b x"
  expect product_text([bracket("a + b"), Operand.bracket([])]) == "0"
  expect product_text([]) == "1"
}

test "free letters join up, and each operand's summed pairs get letters of their own" {
  expect product_text([bracket("u^i"), bracket("v_i + w_i")]) == "u^i v_i + u^i w_i"
  expect product_text([bracket("T^i_i"), bracket("T^i_i"), bracket("u^i'")])
    == "T^i''_i'' T^i'''_i''' u^i'"
}

test "labels are put in all at once, and never meet a private pair" {
  (i, j, k) = (Letter { base: 'i' }, Letter { base: 'j' }, Letter { base: 'k' })
  terms = bracket("A^i_k B^k_j").terms
  swapped = Map.of_pairs([(i, Label.letter(j)), (j, Label.letter(i))])
  expect product_text([Operand { terms, labels: swapped }]) == "A^j_k' B^k'_i"
  mixed = Map.of_pairs([(i, Label.letter(k)), (j, Label.component(2))])
  expect product_text([Operand { terms, labels: mixed }]) == "A^k_k' B^k'_2"
}
