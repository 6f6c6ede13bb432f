// Reads a whole input, which has one statement on each line or between semicolons.
import scan { Scanner }
import ./fractions { Fraction }
import ./mistakes { Mistake }
import ./terms { Factor, Term }
import ./tokens

// A term, and the offset in the input at which it starts.
pub data WrittenTerm { offset: Size, term: Term }

pub data Document { sums: List<List<WrittenTerm>> = [], mistakes: List<Mistake> = [] }

// After a mistake, this goes on at the next line, so that one run can report them all.
pub fn parse(text: Str) -> Document {
  var input = scan.new(text), document = Document {}
  loop {
    skip_blank_lines(edit input)
    if input.is_at_end() { return document }
    if input.eat(";") { continue }

    read_statement(edit input, edit document) catch mistake {
      document.mistakes.push(mistake)
      _ = input.eat_until('\n')
    }
  }
}

fn skip_blank_lines(edit input: Scanner) {
  tokens.skip_spaces(edit input)
  while input.eat("\n") { tokens.skip_spaces(edit input) }
}

fn is_at_statement_end(input: Scanner) -> Bool { input.peek() is none | some('\n' | ';') }

fn read_statement(edit input: Scanner, edit document: Document) {
  document.sums.push(read_sum(edit input))
}

fn read_sum(edit input: Scanner) -> List<WrittenTerm> {
  var sum = List<WrittenTerm>()
  while not is_at_statement_end(input) {
    is_negative = input.eat("-")
    has_sign = is_negative or input.eat("+")
    if not has_sign and not sum.is_empty() { fail tokens.unexpected(input, "a tensor, '+' or '-'") }

    // A sum goes on after a line that ends with a sign.
    skip_blank_lines(edit input)
    offset = input.offset()
    var term = read_term(edit input)
    if is_negative { term.coefficient = term.coefficient.negated() }
    sum.push(WrittenTerm { offset, term })
  }

  sum
}

fn read_term(edit input: Scanner) -> Term {
  has_number = tokens.is_at_digit(input)
  if not has_number and not tokens.is_at_letter(input) {
    fail tokens.unexpected(input, "a number or a tensor")
  }

  coefficient = if has_number { tokens.read_coefficient(edit input) } else { Fraction.whole(1) }
  var factors = List<Factor>()
  loop {
    tokens.skip_spaces(edit input)
    has_times = input.eat("*")
    if not has_times and not tokens.is_at_letter(input) { return Term { coefficient, factors } }

    tokens.skip_spaces(edit input)
    factors.push(tokens.read_factor(edit input))
  }
}
