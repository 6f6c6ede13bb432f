import ./terms { Letter }

fn lower(letters: Str) -> List<Index> {
  letters.char_list().map(base => Index { height: :down, label: :letter(Letter { base }) })
}

test "the signs are those of the Levi-Civita symbol" {
  expect sorting_sign(lower(each("", "i", "ijk", "jki", "kij", "lkji"))) == :plus
  expect sorting_sign(lower(each("ji", "ikj", "jik", "kji", "jkli"))) == :minus
  expect sorting_sign(lower(each("ii", "iji", "kjji"))) == :zero
}

test "a letter that's up and down isn't a repeat" {
  down = lower("i")[0]
  expect sorting_sign([down.partner(), down]) == :plus
  expect sorting_sign([down, down.partner()]) == :minus
}
