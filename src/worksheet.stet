// Takes an input from its text to the lines that are printed for it.
import ./mistakes { Mistakes }
import ./parser
import ./printing
import ./terms { Term }

// An input that has no mistakes.
pub type Worksheet { sums: List<List<Term>> }

pub fn Worksheet.read(text: Str) -> Worksheet {
  document = parser.parse(text)
  if not document.mistakes.is_empty() { fail Mistakes { all: document.mistakes } }

  Worksheet { sums: document.sums.map(sum => sum.map(written => written.term)) }
}

pub fn Worksheet.write_answers<E>(self, write_line: fn(Str) fails E) {
  for sum in @sums { write_line(printing.sum_text(sum)) }
}
