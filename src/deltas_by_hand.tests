// Takes deltas out one at a time, in a random order. The program has to give what's left the same
// answer, with δ as an ordinary symmetric tensor, as it gives the term that was written.
import random { Rng }
import ./helpers
import ./samples { Mark, Supply, Tensor }

fn is_number(mark: Mark) -> Bool { mark.name.to_int() is not none }

// Returns none if the product is 0.
fn by_hand(edit rng: Rng, take product: List<Tensor>) -> List<Tensor>? {
  loop {
    var choices = List<(Size, Size)>()
    for at, tensor in product {
      if not samples.is_delta(tensor) { continue }

      summed = samples.summed_names(product)
      for slot, mark in tensor.marks {
        is_linked = summed.has(mark.name) and mark.name != tensor.marks[1 - slot].name
        if is_linked or tensor.marks.all(is_number) { choices.push((at, slot)) }
      }
    }

    (at, slot) = rng.choice(choices) else return product
    names = product.remove(at).marks.map(mark => mark.name)
    if names[slot].to_int() is not none and names[0] != names[1] { return none }
    product = samples.renamed(product, [names[slot]], [names[1 - slot]])
  }
}

// Routes some of a product's indices through deltas, which makes long chains and rings of them.
fn add_deltas(edit rng: Rng, edit product: List<Tensor>) {
  for number in 0..rng.below(8) {
    if product.is_empty() { return }

    edit marks = product[rng.below(product.size)].marks
    if marks.is_empty() { continue }

    edit mark = marks[rng.below(marks.size)]
    name = samples.fresh_name(number, "o")
    added = Tensor { name: "δ", marks: [mark, Mark { is_up: not mark.is_up, name }] }
    mark.name = name
    product.push(added)
  }
}

// Latin letters alone, since a delta that's taken out still has its say in the alphabet.
const supply = Supply {
  free: ["i", "j", "k", "a", "i'"],
  summed: ["a", "b", "c", "i", "j", "k", "l", "m", "n", "p", "j'"],
  components: [1, 12],
  has_deltas: true,
}

test "it doesn't matter where a delta stands, or which is taken out first" (seed: u64) {
  var rng = random.new(seed)
  var product = supply.random_product(edit rng, supply.random_free(edit rng), max_summed: 6)
  add_deltas(edit rng, edit product)
  expected =
    helpers.answer("{samples.declarations_for(true)}1{samples.product_text(edit rng, product)}")

  for _ in 0..4 {
    rng.shuffle(edit product)
    for edit tensor in product {
      if tensor.name == "δ" { rng.shuffle(edit tensor.marks) }
    }

    moved = samples.product_text(edit rng, product)
    expect helpers.answer("{samples.declarations_for(true)}1{moved}") == expected

    left =
      by_hand(edit rng, product).map(rest => "1{samples.product_text(edit rng, rest)}") else "0"
    expect helpers.answer("symmetric δ_ab; {samples.declarations}{left}") == expected
  }
}
