// Writes expressions in the notation that the parser reads.
import ./greek
import ./terms { Factor, Index, Label, Letter, Term }

pub fn sum_text(sum: [Term]) -> Text {
  if sum.is_empty() { return "0" }

  var text = ""
  for at, term in sum {
    is_negative = term.coefficient.is_negative()
    if at > 0 {
      text.add(if is_negative { " - " } else { " + " })
    }

    if at == 0 and is_negative { text.add("-") }
    text.add(unsigned_term_text(term))
  }

  text
}

fn unsigned_term_text(term: Term) -> Text {
  number = term.coefficient.magnitude_text()
  if term.factors.is_empty() { return number }

  product = term.factors.map(factor_text).join(" ")
  if number == "1" { product } else { "{number} {product}" }
}

fn factor_text(factor: Factor) -> Text {
  var text = copy factor.name
  for run in factor.indices.chunks_by(index => index.height) {
    text.add(run[0].height.mark)
    text.add(run_text(run))
  }

  text
}

// Writes neighboring indices of one height.
fn run_text(run: [Index]) -> Text {
  labels = run.map(index => label_text(index.label))
  if labels is [only] { return only }

  // Without spaces, the indices p i would be read back as π, and p i x i would be refused.
  joined = labels.join("")
  if spells_greek(joined) { "\{{labels.join(" ")}}" } else { "\{{joined}}" }
}

// The parser ends a word at anything but a Latin letter, so "αpi" has the word "pi".
fn spells_greek(text: Str) -> Bool {
  words = text.bytes.split_where(byte => not byte.is_letter())
  words.any(word => greek.count_names(word) > 0)
}

pub fn index_text(index: Index) -> Text { "{index.height.mark}{label_text(index.label)}" }

pub fn label_text(label: Label) -> Text {
  match label {
    :component(number) => if number < 10 { "{number}" } else { "({number})" }
    :letter(letter) => letter_text(letter)
  }
}

pub fn letter_text(letter: Letter) -> Text { "{letter.base}{"'".repeat(letter.primes)}" }
