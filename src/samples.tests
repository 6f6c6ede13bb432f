// Makes random terms for the model's tests, and writes them as input. It uses none of the program.
import random { Rng }

// `name` is a letter, or a digit for a component.
pub data Mark { is_up: Bool, name: Text }

Mark is Ordered

pub data Tensor { name: Text, marks: List<Mark> }

Tensor is Ordered

// Each group is a list of positions, and the sign of a swap among them.
pub data Kind { name: Text, rank: Size, groups: List<(List<Int>, Int)> = [] }

pub const kinds: List<Kind> = [
  Kind { name: "x", rank: 0 },
  Kind { name: "v", rank: 1 },
  Kind { name: "M", rank: 2 },
  Kind { name: "S", rank: 2, groups: [([0, 1], 1)] },
  Kind { name: "F", rank: 2, groups: [([0, 1], -1)] },
  Kind { name: "e", rank: 3, groups: [([0, 1, 2], -1)] },
  Kind { name: "G", rank: 3, groups: [([1, 2], 1)] },
  Kind { name: "R", rank: 4, groups: [([0, 1], -1), ([2, 3], -1)] },
  Kind { name: "W", rank: 4, groups: [([0, 2], 1), ([1, 3], -1)] },
  Kind { name: "Q", rank: 4, groups: [([0, 1, 2, 3], 1)] },
]

pub const declarations = """
  symmetric S_ab; antisymmetric F_ab; antisymmetric e_abc; symmetric G_abc in b c
  antisymmetric R_abcd in a b; antisymmetric R_abcd in c d
  symmetric W_abcd in a c; antisymmetric W_abcd in b d; symmetric Q_abcd

  """

pub fn kind_named(name: Str) -> Kind {
  kinds.first_where(kind => kind.name == name) else panic("no such tensor")
}

// Free indices are often the letters that the program would like to use for summed ones.
pub fn random_free(edit rng: Rng) -> List<Mark> {
  names: List<Text> = ["i", "j", "k", "a"]
  rng.sample(names, rng.below(3)).map(name => Mark { is_up: rng.chance(0.5), name })
}

// Returns letters for summed indices.
pub fn random_letters(edit rng: Rng, count: Size, free: [Mark]) -> List<Text> {
  letters = "abcijklmnpqrstuvwxyzABCDEFGH".char_list().map(letter => "{letter}")
  rng.sample(letters.filter(letter => not free.any(mark => mark.name == letter)), count)
}

// Returns a product with these free indices, and at most `max_summed` summed ones. It draws on only
// two kinds of tensor, so that they often repeat.
pub fn random_product(edit rng: Rng, free: [Mark], max_summed: Size) -> List<Tensor> {
  var marks = copy free
  for name in random_letters(edit rng, rng.below(max_summed + 1), free) {
    marks.extend([Mark { is_up: true, name }, Mark { is_up: false, name }])
  }

  palette = rng.sample(kinds, 2)
  var chosen = List<Kind>()
  while chosen.sum(kind => kind.rank) < marks.size { chosen.push(palette[rng.below(2)]) }
  while marks.size < chosen.sum(kind => kind.rank) {
    marks.push(Mark { is_up: rng.chance(0.5), name: "{rng.between(1, 2)}" })
  }

  rng.shuffle(edit marks)
  chosen.map(kind => Tensor { name: kind.name, marks: marks.split_off(marks.size - kind.rank) })
}

pub fn product_text(product: [Tensor]) -> Text {
  product
    .map(tensor => {
      marks = tensor.marks.map(mark => "{if mark.is_up { "^" } else { "_" }}{mark.name}")
      tensor.name + marks.join("")
    })
    .join(" ")
}

pub fn summed_names(product: [Tensor]) -> List<Text> {
  marks = product.flat_map(tensor => tensor.marks)
  marks
    .filter(mark => mark.is_up and mark.name.to_int() is none)
    .filter(mark => marks.has(Mark { ..mark, is_up: false }))
    .map(mark => mark.name)
}

// Replaces each name in `from` with the one at the same position in `to`.
pub fn renamed(take product: List<Tensor>, from: [Text], to: [Text]) -> List<Tensor> {
  for edit tensor in product {
    for edit mark in tensor.marks {
      if from.find(mark.name) is some(at) { mark.name = to[at] }
    }
  }

  product
}

// Sorts each group by swapping neighbors. The sign is 0 if an antisymmetric group has a repeat.
pub fn sort_marks(edit tensor: Tensor) -> Int {
  var sign = 1
  for (positions, swap_sign) in kind_named(tensor.name).groups {
    for _ in positions {
      for at in 1..positions.size {
        (left, right) = (positions[at - 1], positions[at])
        if tensor.marks[left] == tensor.marks[right] and swap_sign == -1 { return 0 }
        if tensor.marks[left] > tensor.marks[right] {
          tensor.marks.swap(left, right)
          sign *= swap_sign
        }
      }
    }
  }

  sign
}
