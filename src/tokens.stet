// Reads what a term is written with: numbers, tensors and their indices.
import scan { Scanner }
import ./fractions { Fraction }
import ./greek
import ./mistakes { Mistake }
import ./terms { Component, Factor, Height, Index, Label, Letter }

pub const spaces = ascii_set(" \t")
const digits = ascii_set("0123456789")
const digits_and_point = ascii_set("0123456789.")
const digits_and_prime = ascii_set("0123456789'")
const latin_letters = ascii_set_where(byte => byte.is_letter())

// Skips spaces and a comment, but not the end of the line.
pub fn skip_spaces(edit input: Scanner) {
  input.skip_while(spaces)
  if input.eat("#") { _ = input.eat_until('\n') }
}

// Describes what comes next, and what should have.
pub fn unexpected(input: Scanner, expected: Str) -> Mistake {
  found: Text = match input.peek() {
    none | some('\n') => "the end of the line"
    some(char) if char is ' '..='~' or greek.is_letter(char) => "'{char}'"
    some(char) => "U+{Int(char).hex(4).upper_ascii()}"
  }

  Mistake { offset: input.offset(), message: "expected {expected}, but found {found}" }
}

pub fn is_at_digit(input: Scanner) -> Bool { input.peek() is some('0'..='9') }

pub fn is_at_letter(input: Scanner) -> Bool {
  next = input.peek() else return false
  next is 'a'..='z' | 'A'..='Z' | '\\' or greek.is_letter(next)
}

// Reads a coefficient, such as 3, 0.25 or 2/3.
pub fn read_coefficient(edit input: Scanner) -> Fraction {
  numerator = read_decimal(edit input)
  skip_spaces(edit input)
  if not input.eat("/") { return numerator }

  skip_spaces(edit input)
  offset = input.offset()
  denominator = read_decimal(edit input)
  numerator.divided_by(denominator) else fail Mistake { offset, message: "can't divide by zero" }
}

fn read_decimal(edit input: Scanner) -> Fraction {
  claim if succeeds {
    result.is_worth_decimal((old input.rest).bytes[..old input.rest.size - input.rest.size])
  }

  if not is_at_digit(input) { fail unexpected(input, "a number") }

  offset = input.offset()
  number = Fraction.parse_decimal(input.eat_while(digits_and_point))
  if number is some(exact) and not is_at_exponent(input) { return exact }
  fail Mistake { offset, message: "write a number in one of the forms 3, 0.25 and 2/3" }
}

// Without this test, 1e-3 would be read as the sum e - 3.
fn is_at_exponent(input: Scanner) -> Bool {
  input.rest.bytes is ['e' | 'E', '0'..='9', ..] | ['e' | 'E', '+' | '-', '0'..='9', ..]
}

// Reads a tensor and its indices, such as R^i_{jkl}.
pub fn read_factor(edit input: Scanner) -> Factor {
  if not is_at_letter(input) { fail unexpected(input, "a tensor") }

  name = read_name(edit input)
  var indices = List<Index>()
  while read_height(edit input) is some(height) {
    labels = if input.eat("\{") { read_braced(edit input) } else { read_bare(edit input) }
    for label in labels { indices.push(Index { height, label }) }
  }

  // φ(x) may be a function of x, or a product.
  if input.peek() == '(' {
    fail Mistake {
      offset: input.offset(),
      message: "a tensor takes no arguments, so put a space before this bracket if it's a product",
    }
  }

  Factor { name, indices }
}

// Reads the ^ or _ that starts more indices, if there is one.
fn read_height(edit input: Scanner) -> Height? {
  _ = input.eat("\{}")  // LaTeX staggers indices with this, as in A^i{}_j.
  height = try Height.all.first_where(height => input.rest.starts_with(height.mark))
  _ = input.eat(height.mark)
  height
}

pub fn is_at_height(input: Scanner) -> Bool {
  var ahead = copy input
  read_height(edit ahead) is not none
}

fn read_name(edit input: Scanner) -> Text {
  name = read_letters(edit input) + input.eat_while(digits_and_prime)
  if not is_at_letter(input) { return name }

  // Δx may be one quantity, as dx is, or a product.
  fail Mistake {
    offset: input.offset(),
    message: "a name is one word or one Greek letter, so rename this tensor, or put a space here "
      + "if it's a product",
  }
}

fn read_braced(edit input: Scanner) -> List<Label> {
  labels = read_label_runs(edit input).flat_map(run => run)
  if not input.eat("}") { fail unexpected(input, "an index or '}'") }
  labels
}

// Reads one or more runs of indices, with spaces between the runs.
pub fn read_label_runs(edit input: Scanner) -> List<List<Label>> {
  var runs = List<List<Label>>()
  skip_spaces(edit input)
  while runs.is_empty() or is_at_label(input) {
    runs.push(read_labels(edit input))
    skip_spaces(edit input)
  }

  runs
}

fn read_bare(edit input: Scanner) -> List<Label> {
  offset = input.offset()
  labels = read_labels(edit input)

  // The v in u^iv_i may be a second tensor or a second index, and so may the B in A^iB.
  runs_into_indices = labels.size > 1 and is_at_height(input)
  runs_into_capital = labels[1..].any(is_capital) and not is_capital(labels[0])
  if runs_into_indices or runs_into_capital {
    fail Mistake { offset, message: "put a space before the next tensor, or indices in braces" }
  }

  labels
}

fn is_capital(label: Label) -> Bool {
  label is :letter(letter) and letter.base is 'A'..='Z' | 'Α'..='Ω'
}

fn is_at_label(input: Scanner) -> Bool {
  is_at_letter(input) or is_at_digit(input) or input.peek() == '('
}

// In v^i(12) the parentheses hold an index, but in v^i(2 a) they don't.
fn is_at_bracket(input: Scanner) -> Bool {
  var ahead = copy input
  ahead.eat("(") and (ahead.eat_while(digits).is_empty() or not ahead.eat(")"))
}

// Reads one or more indices that have nothing between them.
fn read_labels(edit input: Scanner) -> List<Label> {
  if not is_at_label(input) { fail unexpected(input, "an index") }

  var labels = List<Label>()
  while labels.is_empty() or (is_at_label(input) and not is_at_bracket(input)) {
    if is_at_letter(input) {
      refuse_joined_names(input)
      var letters = read_letters(edit input).char_list().map(base => Letter { base })
      letters[letters.size - 1].primes = input.eat_while("'").size
      for letter in letters { labels.push(:letter(letter)) }
    } else {
      labels.push(:component(read_component(edit input)))
    }
  }

  labels
}

// Without this test, murho would be read as five Latin indices.
fn refuse_joined_names(input: Scanner) {
  var ahead = copy input
  _ = ahead.eat("\\")
  word = ahead.eat_while(latin_letters)
  if greek.count_names(word) < 2 { return }
  fail Mistake {
    offset: input.offset(),
    message: "'{word}' runs the names of Greek letters together, so put spaces between the names",
  }
}

// Reads one digit, or a longer number in parentheses.
fn read_component(edit input: Scanner) -> Component {
  offset = input.offset()
  if not input.eat("(") {
    digit = input.next()?.to_digit(10) else panic("a component starts with a digit or '('")
    return Component(digit)
  }

  if not is_at_digit(input) { fail unexpected(input, "a component's number") }
  number = input.eat_while(digits).to_int()
  if not input.eat(")") { fail unexpected(input, "')'") }
  Component(number else fail Mistake { offset, message: "this component's number is too large" })
}

// Reads a word of Latin letters, or one Greek letter, which may be spelled μ, mu or \mu.
fn read_letters(edit input: Scanner) -> Text {
  offset = input.offset()
  has_backslash = input.eat("\\")
  word = input.eat_while(latin_letters)
  if greek.letter_named(word) is some(letter) { return "{letter}" }
  if has_backslash {
    fail Mistake { offset, message: "\\{word} isn't a Greek letter" }
  }

  if not word.is_empty() { return word }

  letter = input.next() else panic("the input is at a letter")
  "{letter}"
}
