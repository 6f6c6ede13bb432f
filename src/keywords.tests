import ./helpers { answer, answers, mistakes }

// `statement` is a use of the keyword that prints `printed`.
table Reserved  | statement: Str      | printed: Str | reason: Str {
  symmetric     | "WORD T_ij; T_ba"   | `T_{ab}`     | "a declaration, and can't be in a sum"
  antisymmetric | "WORD T_ij; T_ba"   | `-T_{ab}`    | "a declaration, and can't be in a sum"
  kronecker     | "WORD E^i_j; E^1_1" | "1"          | "a kronecker declaration, and can't name a tensor"
  define        | "WORD x=2y; x"      | "2 y"        | "a definition, and can't name a tensor"
}

// Each bit of `capitals` says whether one letter is a capital.
fn with_capitals(word: Str, capitals: u16) -> Text {
  var mixed = ""
  for at in 0..word.size {
    letter = word[at..at + 1]
    mixed.add(if (capitals >> at) & 1 == 1 { letter.upper_ascii() } else { copy letter })
  }

  mixed
}

// Tries a word in small letters, in capitals, with a first capital, and in a random mix.
fn each_spelling(word: Str, capitals: u16) -> Text {
  with_capitals(word, each(0, 0xffff, 1, capitals))
}

test "a keyword means the same in any mix of capitals, wherever it stands" (capitals: u16) {
  reserved = each(Reserved.all)
  (plain, word) = (reserved.name, each_spelling(reserved.name, capitals))
  expect answer(reserved.statement.replace("WORD", word)) == reserved.printed

  // Each of these has a mistake. The last has the word in the part of a line that's skipped.
  for input in ["WORD", "WORD_i", "2 WORD", "x + WORD^i", "x\n  - y WORD", "?; WORD T_ij\n+ A_ii"] {
    found = mistakes(input.replace("WORD", word)).map(line => line.replace(word, plain))
    expect not found.is_empty() and found == mistakes(input.replace("WORD", plain))
  }
}

test "no tensor in a sum or a definition is named by a keyword" (capitals: u16) {
  reserved = each(Reserved.all)
  word = each_spelling(reserved.name, capitals)
  refusal = "'{word}' starts {reserved.reason}"
  for input in ["x +       WORD", "define    WORD = 1", "x        (WORD^i)"] {
    expect mistakes(input.replace("WORD", word)) == ["1:11: {refusal}"]
  }

  expect mistakes("x +\n{word} g_ij") == ["2:1: {refusal}"]
}

test "a declaration can't be about 'define' or 'kronecker', but may be about the others" (
  capitals: u16,
) {
  reserved = each(Reserved.all)
  word = each_spelling(reserved.name, capitals)
  if reserved is :symmetric | :antisymmetric {
    expect mistakes("symmetric {word}_ij; kronecker {word}^i_j") == []
  } else {
    refusal = "'{word}' starts {reserved.reason}"
    expect mistakes("symmetric {word}_ij") == ["1:11: {refusal}"]
    expect mistakes("kronecker {word}^i_j") == ["1:11: in a kronecker declaration, {refusal}"]
  }
}

test "a name that only starts with a keyword is a tensor's, wherever it stands" (capitals: u16) {
  word = each_spelling(each(Reserved.all).name, capitals)
  for suffix in ["'", "2", "s", "d", "al"] {
    name = word + suffix
    expect answers("{name} + 2 {name}; {name}\n  + 2 {name}") == ["3 {name}", "3 {name}"]
    expect answer("{name} T_ij").contains(name)
    expect answer("{word}' {word}2 {name} - {name} {word}2 {word}'") == "0"
  }
}

test "a declaration's first word may have capitals, but names, indices and 'in' keep their case" {
  input = "Antisymmetric F_ij\nSYMMETRIC g_ij\nF_ij + F_ji + g_ij - g_ji\nf_ij + f_ji\n"
  expect answers(input) == ["0", `f_{ij} + f_{ji}`]
  expect mistakes(`Symmetric T_ijk IN i j`)
    == ["1:17: expected 'in' or the end of the line, but found 'I'"]
  expect mistakes(`Symmetric T_ijk in I J`)
    == ["1:17: after 'in', list two or more of the tensor's indices, once each"]
}
