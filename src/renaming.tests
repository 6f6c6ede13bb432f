import ./printing

fn letters(text: Str) -> List<Letter> { text.char_list().map(base => Letter { base }) }

fn renamed(summed: Str, free: Str, alphabet: Alphabet = :latin) -> Text {
  renaming = Renaming.new(letters(summed), Names { free: Set.of(letters(free)), alphabet })
  letters(summed)
    .map(letter => {
      printing.label_text(renaming.apply(Index { height: :up, label: :letter(letter) }).label)
    })
    .join("")
}

test "summed indices take the first names that aren't free" {
  expect renamed("cab", free: "") == "ijk"
  expect renamed("ji", free: "") == "ij"
  expect renamed("abj", free: "ik") == "jlm"
  expect renamed("αβ", free: "μ", alphabet: :greek) == "νρ"
}

test "names get primes when the alphabet runs out" {
  expect renamed("ABCDEFGHIJKLMNOPQR", free: "") == "ijklmnpqrstuvwxyzi'"
  expect renamed("αβγδεζηθικ", free: "", alphabet: :greek) == "μνρστφχψωμ'"
  expect renamed("abc", free: "ijklmnpqrstuvwxy") == "zi'j'"
}
