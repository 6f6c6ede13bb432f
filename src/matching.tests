// Checks that terms which are equal are found to be equal, and that zero terms are found too.
import random { Rng }
import ./helpers
import ./samples { Mark, Supply, Tensor }

fn term_text(edit rng: Rng, sign: Int, product: [Tensor]) -> Text {
  "{if sign < 0 { "-" } else { "+" }} 1{samples.product_text(edit rng, product)}"
}

fn tidied(sum: Str) -> Text { helpers.answer(samples.declarations + sum) }

// Renames, reorders and swaps at random, and returns the sign that this costs.
fn disguise(edit rng: Rng, edit product: List<Tensor>, free: [Mark], supply: Supply) -> Int {
  summed = samples.summed_names(product)
  product = samples.renamed(product, summed, supply.random_letters(edit rng, summed.size, free))
  rng.shuffle(edit product)

  var sign = 1
  for edit tensor in product {
    for (positions, swap_sign) in samples.kind_named(tensor.name).groups {
      for _ in 0..rng.below(4) {
        pair = rng.sample(positions, 2)
        tensor.marks.swap(pair[0], pair[1])
        sign *= swap_sign
      }
    }
  }

  sign
}

fn expect_disguises_to_match(edit rng: Rng, product: [Tensor], free: [Mark], supply: Supply) {
  original = term_text(edit rng, 1, product)
  expected = tidied(original)
  var disguised = copy product, sign = 1
  for _ in 0..3 {
    sign *= disguise(edit rng, edit disguised, free, supply)

    // The alphabet of an answer depends on its sum's, so two that differ have to share a sum.
    if samples.has_latin_letter(disguised) == samples.has_latin_letter(product) {
      expect tidied(term_text(edit rng, sign, disguised)) == expected
    } else {
      expect tidied("{original} {term_text(edit rng, -sign, disguised)}") == "0"
    }
  }
}

test "a term has one standard form, however it's written" (seed: u64) {
  var rng = random.new(seed)
  supply = samples.random_supply(edit rng, samples.random_components(edit rng))
  free = supply.random_free(edit rng)
  product = supply.random_product(edit rng, free, max_summed: 12)
  expect_disguises_to_match(edit rng, product, free, supply)
}

// Copies of one tensor, each with the same heights, can only be told apart by searching.
test "a term whose factors all look alike has one standard form" (seed: u64) {
  var rng = random.new(seed)
  kind = samples.kind_named(["Q", "R", "W", "F"][rng.below(4)])
  count = rng.between(2, 10)
  supply = samples.random_supply(edit rng, [])
  var uppers = supply.random_letters(edit rng, count * kind.rank / 2, [])
  var lowers = rng.sample(uppers, uppers.size)
  rng.shuffle(edit lowers)
  product = List.filled_by(count, _ => Tensor {
    name: kind.name,
    marks: List.filled_by(kind.rank, at => {
      is_up = at < kind.rank / 2
      name = if is_up { uppers.pop() } else { lowers.pop() }
      Mark { is_up, name: name else panic("there's a letter for each position") }
    }),
  })

  expect_disguises_to_match(edit rng, product, [], supply)
}

// Tries every renaming, and looks for two that give one product with opposite signs.
fn equals_its_negative(product: [Tensor]) -> Bool {
  summed = samples.summed_names(product)
  var signs = Map<List<Tensor>, Int>()
  for names in samples.permutations(summed) {
    var form = samples.renamed(product, summed, names), sign = 1
    for edit tensor in form { sign *= samples.sort_marks(edit tensor) }
    if signs.get_or_insert(form.sorted(), sign) == -sign { return true }
  }

  false
}

test "a term disappears exactly when it equals its own negative" (seed: u64) {
  var rng = random.new(seed)
  supply = samples.random_supply(edit rng, samples.random_components(edit rng))
  free = supply.random_free(edit rng)
  product = supply.random_product(edit rng, free, max_summed: 5)
  expect (tidied(term_text(edit rng, 1, product)) == "0") == equals_its_negative(product)
}
