// The words that start a declaration or a definition. They may be written in any mix of capitals.
import scan { Scanner }

// What a word is made of, where a keyword may stand.
pub const word_bytes = ascii_set_where(byte => byte.is_letter() or byte.is_digit() or byte == '\'')

// `refusal` says why a tensor can't have the word as its name. A sum or a definition can't use any
// of them, but a declaration may be about a tensor whose name `is_declarable`.
pub table Keyword | is_declarable: Bool | refusal: Str {
  symmetric       | true                | "starts a declaration, and can't be in a sum"
  antisymmetric   | true                | "starts a declaration, and can't be in a sum"
  kronecker       | false               | "starts a kronecker declaration, and can't name a tensor"
  define          | false               | "starts a definition, and can't name a tensor"
}

const shortest =
  Keyword.all.map(keyword => keyword.name.size).min() else panic("there are keywords")

pub fn named(word: Str) -> Keyword? {
  // This is asked of every tensor's name, and most of those are short.
  if word.size < shortest { return none }
  Keyword.all.first_where(keyword => word.bytes.equals_no_case_ascii(keyword.name))
}

// Reads nothing unless the whole of the next word is a keyword, which symmetric' isn't.
pub fn eat(edit input: Scanner) -> Keyword? {
  var ahead = input
  keyword = try named(ahead.eat_while(word_bytes))
  input = ahead
  keyword
}
