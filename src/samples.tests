// Makes random terms for the model's tests, and writes them as input. It uses none of the program.
import random { Rng }

// `name` is a letter with any primes, or a component's number.
pub data Mark { is_up: Bool, name: Text }

Mark is Ordered

pub data Tensor { name: Text, marks: List<Mark> }

Tensor is Ordered

// Each group is a list of positions, and the sign of a swap among them.
pub data Kind { name: Text, rank: Size, groups: List<(List<Int>, Int)> = [] }

pub const kinds: List<Kind> = [
  Kind { name: "x", rank: 0 },
  Kind { name: "v", rank: 1 },
  Kind { name: "M", rank: 2 },
  Kind { name: "S", rank: 2, groups: [([0, 1], 1)] },
  Kind { name: "F", rank: 2, groups: [([0, 1], -1)] },
  Kind { name: "e", rank: 3, groups: [([0, 1, 2], -1)] },
  Kind { name: "G", rank: 3, groups: [([1, 2], 1)] },
  Kind { name: "R", rank: 4, groups: [([0, 1], -1), ([2, 3], -1)] },
  Kind { name: "W", rank: 4, groups: [([0, 2], 1), ([1, 3], -1)] },
  Kind { name: "Q", rank: 4, groups: [([0, 1, 2, 3], 1)] },
]

pub const declarations = """
  symmetric S_ab; antisymmetric F_ab; antisymmetric e_abc; symmetric G_abc in b c
  antisymmetric R_abcd in a b; antisymmetric R_abcd in c d
  symmetric W_abcd in a c; antisymmetric W_abcd in b d; symmetric Q_abcd

  """

// It's the Kronecker delta if it has one index up and one down.
pub const delta = Kind { name: "δ", rank: 2, groups: [([0, 1], 1)] }

pub fn declarations_for(has_deltas: Bool) -> Text {
  if has_deltas { "kronecker δ^a_b\n" + declarations } else { declarations }
}

pub fn is_delta(tensor: Tensor) -> Bool {
  tensor.name == delta.name and tensor.marks[0].is_up != tensor.marks[1].is_up
}

pub fn kind_named(name: Str) -> Kind {
  if name == delta.name { return delta }
  kinds.first_where(kind => kind.name == name) else panic("no such tensor")
}

// What a sum's indices are drawn from.
pub data Supply {
  free: List<Text>,
  summed: List<Text>,
  components: List<Int>,
  has_deltas: Bool = false,
}

// Free indices are often the letters that the program would like to use for summed ones. Some, such
// as p and i, spell a Greek letter when they're side by side.
const latin_free = "i j k a p i' j''"
const greek_free = "μ ν ρ α μ' ν''"
const latin_summed = "a b c i j k l m n p q r s t u v w x y z A B C D E F G H i' j' j'' a'"
const greek_summed = "α β γ δ ε η θ κ λ μ ν ξ π ρ σ ς τ φ χ ψ ω Γ Ω μ' ν' ν'' α'"

// Returns Latin letters, Greek ones or both.
pub fn random_supply(edit rng: Rng, components: [Int], has_deltas: Bool = false) -> Supply {
  (free, summed): (Text, Text) = match rng.below(3) {
    0 => (latin_free, latin_summed)
    1 => (greek_free, greek_summed)
    else => ("{latin_free} {greek_free}", "{latin_summed} {greek_summed}")
  }

  Supply {
    free: free.words().map(word => copy word),
    summed: summed.words().map(word => copy word),
    components,
    has_deltas,
  }
}

// Returns two or three numbers, so that they often repeat. Their order as text isn't their order.
pub fn random_components(edit rng: Rng) -> List<Int> {
  rng.sample([0, 1, 2, 9, 10, 12, 100, Int.max_value()], rng.between(2, 3))
}

pub fn Supply.random_free(self, edit rng: Rng, max_count: Size = 3) -> List<Mark> {
  rng.sample(@free, rng.below(max_count + 1)).map(name => Mark { is_up: rng.chance(0.5), name })
}

// Returns letters for summed indices.
pub fn Supply.random_letters(self, edit rng: Rng, count: Size, free: [Mark]) -> List<Text> {
  rng.sample(@summed.filter(letter => not free.any(mark => mark.name == letter)), count)
}

// Returns a product with these free indices, and at most `max_summed` summed ones. It draws on only
// two kinds of tensor and any deltas, so that they often repeat.
pub fn Supply.random_product(self, edit rng: Rng, free: [Mark], max_summed: Size) -> List<Tensor> {
  var marks = copy free
  for name in @random_letters(edit rng, rng.below(max_summed + 1), free) {
    marks.extend([Mark { is_up: true, name }, Mark { is_up: false, name }])
  }

  var palette = rng.sample(kinds, 2)
  if @has_deltas { palette.grow_by(4, delta) }

  var chosen = List<Kind>()
  while chosen.sum(kind => kind.rank) < marks.size { chosen.push(palette[rng.below(palette.size)]) }
  while marks.size < chosen.sum(kind => kind.rank) {
    number = @components[rng.below(@components.size)]
    marks.push(Mark { is_up: rng.chance(0.5), name: "{number}" })
  }

  rng.shuffle(edit marks)
  chosen.map(kind => Tensor { name: kind.name, marks: marks.split_off(marks.size - kind.rank) })
}

// Writes a product as input, in any of the ways that README.md allows.
pub fn product_text(edit rng: Rng, product: [Tensor]) -> Text {
  var text = ""
  for tensor in product {
    text.add(if rng.chance(0.2) { " * " } else { " " })
    text.add(tensor.name)
    for run in tensor.marks.chunks_by(mark => mark.is_up) {
      height = if run[0].is_up { "^" } else { "_" }
      names = run.map(mark => spelling(edit rng, mark.name))
      text.add(
        if rng.chance(0.5) { "{height}\{{names.join(" ")}}" } else { height + names.join(height) }
      )
      if rng.chance(0.1) { text.add("\{}") }
    }
  }

  text
}

fn spelling(edit rng: Rng, name: Str) -> Text {
  if name.to_int() is some(number) and (number > 9 or rng.chance(0.1)) { return "({name})" }

  var text = copy name
  for (letter, word) in [("α", "alpha"), ("μ", "mu"), ("ν", "nu"), ("ρ", "rho"), ("Γ", "Gamma")] {
    if rng.chance(0.5) {
      text = text.replace(letter, if rng.chance(0.5) { word } else { `\` + word })
    }
  }

  text
}

pub fn has_latin_letter(product: [Tensor]) -> Bool {
  product.any(tensor => tensor.marks.any(mark => mark.name[0].is_letter()))
}

pub fn summed_names(product: [Tensor]) -> List<Text> {
  marks = product.flat_map(tensor => tensor.marks)
  marks
    .filter(mark => mark.is_up and mark.name.to_int() is none)
    .filter(mark => marks.has(Mark { ..mark, is_up: false }))
    .map(mark => mark.name)
}

// Replaces each name in `from` with the one at the same position in `to`.
pub fn renamed(take product: List<Tensor>, from: [Text], to: [Text]) -> List<Tensor> {
  for edit tensor in product {
    for edit mark in tensor.marks {
      if from.find(mark.name) is some(at) { mark.name = to[at] }
    }
  }

  product
}

// Sorts each group by swapping neighbors. The sign is 0 if an antisymmetric group has a repeat.
pub fn sort_marks(edit tensor: Tensor) -> Int {
  var sign = 1
  for (positions, swap_sign) in kind_named(tensor.name).groups {
    for _ in positions {
      for at in 1..positions.size {
        (left, right) = (positions[at - 1], positions[at])
        if tensor.marks[left] == tensor.marks[right] and swap_sign == -1 { return 0 }
        if tensor.marks[left] > tensor.marks[right] {
          tensor.marks.swap(left, right)
          sign *= swap_sign
        }
      }
    }
  }

  sign
}

// Lists every order of some different names.
pub fn permutations(names: [Text]) -> List<List<Text>> {
  if names.is_empty() { return [[]] }
  names.flat_map(first => {
    permutations(names.filter(name => name != first)).map(rest => rest + [first])
  })
}

// Returns a different index name for each number. It goes through the letters, and then again with
// one more prime each time.
pub fn fresh_name(number: Int, letters: Str = "q") -> Text {
  "{Char(letters[number % letters.size])}" + "'".repeat(number / letters.size)
}
