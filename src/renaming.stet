// Gives summed indices standard names, without capturing a free one.
import ./checking { CheckedSum }
import ./terms { Index, Letter }

// alphabets.stet chooses one for each answer.
pub type Alphabet = latin | greek

// This is for terms whose summed indices are never printed, since they'll be renamed again or there
// are none. Either alphabet would do, so long as terms that are compared have the same one.
pub const working_alphabet = Alphabet.latin

// Each is in alphabetical order, so that names are handed out in the order that they're sorted in.
const latin_names: List<Char> = "ijklmnpqrstuvwxyz".char_list()
const greek_names: List<Char> = "μνρστφχψω".char_list()

// What one sum's summed indices may be called.
pub data Names { free: Set<Letter>, alphabet: Alphabet }

// None of these indices' free letters will be handed out, or renamed.
pub spec fn Names.protect(self, indices: [Index]) -> Bool {
  every index in indices {
    if index.letter() is some(letter) and checking.is_free(indices, index) { @free.has(letter) }
  }
}

pub fn Names.for_sum(sum: CheckedSum, alphabet: Alphabet) -> Names {
  claim every letter: Letter {
    result.free.has(letter) == any index in sum.free { index.letter() == letter }
  }

  Names { free: Set.of(sum.free.filter_map(index => index.letter())), alphabet }
}

// When the alphabet runs out, it starts again with one more prime.
fn Names.candidate(self, position: Size) -> Letter {
  bases = if @alphabet == :greek { greek_names[..] } else { latin_names[..] }
  Letter { primes: position / bases.size, base: bases[position % bases.size] }
}

// New names for one term's summed indices.
pub type Renaming { pub readonly free: Set<Letter>, pub readonly new_names: Map<Letter, Letter> }
  claim every _, name in @new_names { not @free.has(name) }
  claim every a, a_name in @new_names {
    every b, b_name in @new_names { a == b or a_name != b_name }
  }

// Hands out the first names that aren't free to the summed indices, in the order given.
pub fn Renaming.new(summed: [Letter], names: Names) -> Renaming {
  claim result.free == names.free
  claim every letter: Letter { result.new_names.has(letter) == summed.has(letter) }

  var new_names = Map<Letter, Letter>(), taken = copy names.free, position = 0
  for letter in summed {
    invariant every free in names.free { taken.has(free) }
    invariant every _, given in new_names { taken.has(given) and not names.free.has(given) }

    while taken.has(names.candidate(position)) { position += 1 }
    name = names.candidate(position)
    taken.add(name)
    new_names[letter] = name
  }

  Renaming { free: names.free, new_names }
}

// An index is a component, is free, or has a new name.
pub spec fn Renaming.covers(self, index: Index) -> Bool {
  index.letter() is not some(letter) or @free.has(letter) or @new_names.has(letter)
}

pub spec fn Renaming.renamed(self, index: Index) -> Index {
  if index.letter() is some(letter)
      and not @free.has(letter)
      and @new_names.get(letter) is some(name) {
    Index { ..index, label: :letter(name) }
  } else {
    index
  }
}

pub fn Renaming.apply(self, index: Index) -> Index {
  claim @covers(index) and result == @renamed(index)
  claim result.height == index.height
  claim if index.letter() is not some(letter) or @free.has(letter) { result == index }

  letter = index.letter() else return index
  if @free.has(letter) { return index }

  name = @new_names.get(letter) else panic("an index is neither free nor summed")
  Index { ..index, label: :letter(name) }
}

// Two indices have the same name afterward exactly when they did before.
pub proof fn renaming_never_captures(renaming: Renaming, a: Index, b: Index) {
  claim if renaming.apply(a) returns new_a and renaming.apply(b) returns new_b {
    (new_a.label == new_b.label) == (a.label == b.label)
  }
}

// No free index is lost, captured or added, and no two summed pairs are given one letter.
pub proof fn renaming_keeps_free_indices(renaming: Renaming, names: Names, indices: [Index]) {
  require renaming.free == names.free, names.protect(indices)
  require every index in indices { renaming.covers(index) }

  spec renamed = indices.map(index => renaming.renamed(index))
  claim checking.keeps_free_indices(renamed, indices)

  // Indices share a name afterward exactly when they did before, so pairs stay pairs.
  prove every a in 0..indices.size {
    every b in 0..indices.size {
      (renamed[a].label == renamed[b].label) == (indices[a].label == indices[b].label)
    }
  }

  prove every at, index in indices {
    checking.is_free(renamed, renamed[at]) == checking.is_free(indices, index)
  }
}
