// The rules about lines: where each statement starts, which lines carry it on, and where reading
// resumes after a mistake. A statement ends at a semicolon or with its line, unless a sum goes on
// below. Lines end with LF, as decoding.stet leaves them.
import scan { Scanner }
import ./keywords { Keyword }
import ./mistakes { Mistake }
import ./tokens

const code_ends = ascii_set(";#\n")

// How a statement starts. `indent` is that of its first line, and a plain sum has no keyword.
pub data Opening { offset: Size, indent: Size, keyword: Keyword? }

// What a line leaves open, and so what a sign directly below it could be meant to continue.
type Above = nothing | sum | definition

table left_open_by(keyword: Keyword?) -> Above {
  none          => :sum
  some(:define) => :definition
  else          => :nothing
}

// Finds each statement, and has `read_rest` read what follows its keyword. After a mistake, this
// goes on further down, so that one run can return them all.
pub fn each_statement(
  text: Str,
  read_rest: fn(edit Scanner, Opening) fails Mistake,
) -> List<Mistake> {
  var input = scan.new(text), found = List<Mistake>()
  var offset: Size = 0, indent = indent_of(text), above = Above.nothing
  loop {
    skip_blank_lines(edit input)
    if input.is_at_end() { return found }
    if input.eat(";") { continue }

    // This looks back only to the last statement, since one line may have very many.
    if new_line_since(input, offset) is some(line) { indent = indent_of(line) }
    offset = input.offset()
    opening = Opening { offset, indent, keyword: keywords.eat(edit input) }
    left_open = {
      if opening.keyword is none { refuse_misplaced_sign(input, above) }
      read_rest(edit input, opening)
      left_open_by(opening.keyword)
    } catch mistake {
      found.push(mistake)
      skip_after_mistake(edit input, opening)
    }

    above = if indent_of_sign_below(input) is none { :nothing } else { left_open }
  }
}

// The input is at the start of a new sum, whose sign may have been meant to continue what's above.
fn refuse_misplaced_sign(input: Scanner, above: Above) {
  offset = input.offset()
  if above != :nothing and input.peek() == '+' {
    fail Mistake {
      offset,
      message: "to continue the sum above, indent this line further than that sum's first line",
    }
  }

  // Below an ordinary sum, a minus does start a new one, so that a list of answers reads back.
  if above == :definition and input.peek() == '-' {
    fail Mistake {
      offset,
      message: "to continue the definition above, indent this line further than its first line, or "
        + "put a blank line above to start a new sum",
    }
  }
}

// Skips the rest of the line, and the lines that continue a sum on it. Returns what the last of
// them leaves open.
fn skip_after_mistake(edit input: Scanner, opening: Opening) -> Above {
  var above = if ran_into_declaration(input, opening) {
    Above.nothing
  } else {
    left_open_by(opening.keyword)
  }

  loop {
    above = skip_line(edit input, above)
    if above == :nothing or not continue_sum(edit input, opening.indent) { return above }
  }
}

// A sign at the end of a line can lead a sum into a declaration below. That's a mistake, but the
// line still counts as a declaration, which nothing continues.
fn ran_into_declaration(input: Scanner, opening: Opening) -> Bool {
  var line = scan.new(new_line_since(input, opening.offset) else return false)
  tokens.skip_spaces(edit line)
  left_open_by(keywords.eat(edit line)) == :nothing
}

// Skips to the end of the line, from within a statement that leaves `above` open. If the line has
// more statements, the last one decides what's left open.
fn skip_line(edit input: Scanner, take above: Above) -> Above {
  loop {
    _ = input.eat_until_one_of(code_ends)
    tokens.skip_spaces(edit input)
    if not input.eat(";") { return above }

    tokens.skip_spaces(edit input)
    above = if is_at_statement_end(input) {
      :nothing
    } else {
      left_open_by(keywords.eat(edit input))
    }
  }
}

// Returns what's been read of the current line, or none if that's the line that `offset` is on.
fn new_line_since(input: Scanner, offset: Size) -> Str? {
  input.text_since(offset).cut_last('\n').1
}

pub fn is_at_statement_end(input: Scanner) -> Bool { input.peek() is none | some('\n' | ';') }

// Moves to the sign below, if it continues a sum that began on a line with this indent.
pub fn continue_sum(edit input: Scanner, indent: Size) -> Bool {
  continues = indent_of_sign_below(input) is some(below) and below > indent
  if continues { skip_blank_lines(edit input) }
  continues
}

pub fn skip_blank_lines(edit input: Scanner) {
  tokens.skip_spaces(edit input)
  while input.eat("\n") { tokens.skip_spaces(edit input) }
}

// Returns none unless the input is at the end of a line, and the next line that isn't just a
// comment starts with a sign.
fn indent_of_sign_below(input: Scanner) -> Size? {
  var ahead = copy input
  while ahead.eat("\n") {
    indent = ahead.eat_while(tokens.spaces).size
    if ahead.peek() is some('+' | '-') { return indent }
    if not ahead.eat("#") { break }
    _ = ahead.eat_until('\n')
  }

  none
}

fn indent_of(line: Str) -> Size { line.bytes.skip(0, tokens.spaces) }
