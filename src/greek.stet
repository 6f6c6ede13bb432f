// The Greek alphabet, and the names that its letters are typed by.
import unicode

const small_letters = "αβγδεζηθικλμνξοπρστυφχψω"

const small_names = """
  alpha beta gamma delta epsilon zeta eta theta iota kappa lambda mu
  nu xi omicron pi rho sigma tau upsilon phi chi psi omega
  """

const letters_by_name: Map<Text, Char> = name_the_letters()

fn name_the_letters() -> Map<Text, Char> {
  var named = Map<Text, Char>()
  letters = small_letters.char_list()
  for at, name in small_names.words().list() {
    named[name] = letters[at]
    named["{name[..1].upper_ascii()}{name[1..]}"] = unicode.upper_char(letters[at])
  }

  named
}

// Returns μ for "mu", and Γ for "Gamma".
pub fn letter_named(name: Str) -> Char? { letters_by_name.get(name) }

// Returns how many names a word of Latin letters consists of, or 0 if any of it is something else.
// No name starts with another, so there's only one way to split it.
pub fn count_names(word: [u8]) -> Size {
  var count: Size = 0, start = 0
  for end in 1..=word.size {
    if end - start > "omicron".size { return 0 }
    if word[start..end].utf8() is some(name) and letters_by_name.has(name) {
      count += 1
      start = end
    }
  }

  if start == word.size { count } else { 0 }
}

pub fn is_letter(letter: Char) -> Bool { letter is 'α'..='ω' | 'Α'..='Ρ' | 'Σ'..='Ω' }

test "letters are found by name" {
  expect letter_named("alpha") == 'α' and letter_named("omega") == 'ω'
  expect letter_named("sigma") == 'σ' and letter_named("Gamma") == 'Γ'
  expect letter_named(each("", "MU", "munu")) is none
  expect letters_by_name.size == 48 and letters_by_name.values().all(is_letter)
}

test "every name is counted, alone and in a run" {
  for first, _ in letters_by_name {
    expect count_names(first) == 1 and count_names("{first}m") == 0
    for second, _ in letters_by_name { expect count_names(first + second) == 2 }
  }
}
