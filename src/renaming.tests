import ./printing

fn letters(text: Str) -> List<Letter> { text.char_list().map(base => Letter { base }) }

fn renamed(summed: Str, free: Str, is_greek: Bool = false) -> Text {
  renaming = Renaming.new(letters(summed), Names { free: Set.of(letters(free)), is_greek })
  letters(summed)
    .map(letter => {
      printing.label_text(renaming.apply(Index { height: :up, label: :letter(letter) }).label)
    })
    .join("")
}

test "summed indices take the first names that aren't free" {
  expect renamed("cab", free: "") == "ijk"
  expect renamed("ji", free: "") == "ij"
  expect renamed("abj", free: "ik") == "jlm"
  expect renamed("αβ", free: "μ", is_greek: true) == "νρ"
}

test "names get primes when the alphabet runs out" {
  expect renamed("ABCDEFGHIJKLMNOPQR", free: "") == "ijklmnpqrstuvwxyzi'"
  expect renamed("αβγδεζηθικ", free: "", is_greek: true) == "μνρστφχψωμ'"
  expect renamed("abc", free: "ijklmnpqrstuvwxy") == "zi'j'"
}
