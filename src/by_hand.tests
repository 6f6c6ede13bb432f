// Substitutes and multiplies out as a student would, with a new letter for every summed pair and no
// tidying on the way. The program has to give that long sum the same answer as the short one.
import random { Rng }
import ./helpers
import ./samples { Kind, Mark, Tensor }

data Summand { top: Int, bottom: Int, tensors: List<Tensor>, brackets: List<Bracket> = [] }

data Bracket { free: List<Mark>, sum: List<Summand> }

data Rule { tensor: Tensor, sum: List<Summand> }

// There are few letters, so that private pairs often share one with an index outside.
const letters: List<Text> = ["a", "i", "j", "k", "i'", "j'"]

fn is_letter(mark: Mark) -> Bool { mark.name.to_int() is none }

fn random_free(edit rng: Rng, count: Size) -> List<Mark> {
  rng.sample(letters, count).map(name => Mark { is_up: rng.chance(0.5), name })
}

fn random_sum(edit rng: Rng, free: [Mark], palette: [Kind], depth: Int) -> List<Summand> {
  List.filled_by(rng.between(1, 2), _ => random_summand(edit rng, free, palette, depth))
}

fn random_summand(edit rng: Rng, free: [Mark], palette: [Kind], depth: Int) -> Summand {
  var marks = copy free
  unused = letters.filter(name => not free.any(mark => mark.name == name))
  for name in rng.sample(unused, rng.below(3)) {
    marks.extend([Mark { is_up: true, name }, Mark { is_up: false, name }])
  }

  rng.shuffle(edit marks)
  top = if rng.chance(0.05) { 0 } else { [-2, -1, 1, 3][rng.below(4)] }
  var summand = Summand { top, bottom: rng.between(1, 2), tensors: [] }
  while not marks.is_empty() or rng.chance(0.3) {
    kind = palette[rng.below(palette.size)]
    var taken = marks.split_off(max(marks.size - kind.rank, 0))
    if depth > 0
        and samples.summed_names([Tensor { name: "", marks: taken }]).is_empty()
        and rng.chance(0.4) {
      summand.brackets.push(Bracket {
        free: taken,
        sum: random_sum(edit rng, taken, palette, depth - 1),
      })

      continue
    }

    while taken.size < kind.rank {
      taken.push(Mark { is_up: rng.chance(0.5), name: "{rng.between(1, 3)}" })
    }

    summand.tensors.push(Tensor { name: kind.name, marks: taken })
  }

  summand
}

// Lists every way to write a tensor that declared swaps reach, each with its sign.
fn swapped_forms(tensor: Tensor) -> List<(Tensor, Int)> {
  var forms: List<(Tensor, Int)> = [(tensor, 1)], done = 0
  while done < forms.size {
    for (positions, swap_sign) in samples.kind_named(tensor.name).groups {
      for at in 1..positions.size {
        var next = copy forms[done].0
        next.marks.swap(positions[at - 1], positions[at])
        if not forms.any(form => form.0 == next) { forms.push((next, forms[done].1 * swap_sign)) }
      }
    }

    done += 1
  }

  forms
}

fn matching_forms(tensor: Tensor, defined: Tensor) -> List<(Tensor, Int)> {
  heights = defined.marks.map(mark => mark.is_up)
  swapped_forms(tensor).filter(
    ((form, _)) => form.name == defined.name and form.marks.map(mark => mark.is_up) == heights
  )
}

fn names_of(marks: [Mark]) -> List<Text> { marks.map(mark => mark.name) }

fn renamed(take sum: List<Summand>, from: [Text], to: [Text]) -> List<Summand> {
  for edit summand in sum {
    summand.tensors = samples.renamed(summand.tensors, from, to)
    for edit bracket in summand.brackets {
      bracket.free = samples.renamed([Tensor { name: "", marks: bracket.free }], from, to)[0].marks
      bracket.sum = renamed(bracket.sum, from, to)
    }
  }

  sum
}

// The sum is added to its own swapped copies, which gives it the tensor's symmetries.
fn random_rule(edit rng: Rng, tensor: Tensor, palette: [Kind]) -> Rule {
  if rng.chance(0.05) {
    return Rule { tensor, sum: [Summand { top: 0, bottom: 1, tensors: [] }] }
  }

  sum = random_sum(edit rng, tensor.marks, palette, depth: 1)
  copies = matching_forms(tensor, tensor).flat_map(((form, sign)) => {
    renamed(sum, names_of(tensor.marks), names_of(form.marks))
      .map(summand => Summand { ..summand, top: summand.top * sign })
  })

  Rule { tensor, sum: copies }
}

// A kind's rules only use the kinds before it, so none leads back to itself.
fn random_rules(edit rng: Rng, palette: [Kind]) -> List<Rule> {
  var rules = List<Rule>()
  for at in 2..palette.size {
    for _ in 0..3 {
      tensor = Tensor { name: palette[at].name, marks: random_free(edit rng, palette[at].rank) }
      if rules.any(rule => not matching_forms(tensor, rule.tensor).is_empty()) { continue }

      // Even an unused rule is multiplied out to check its symmetry, and may have millions of
      // terms.
      rule = random_rule(edit rng, tensor, palette[..at])
      if by_hand(rule.sum, tensor.marks, rules) is not none { rules.push(rule) }
    }
  }

  rules
}

// Returns none if there are too many terms for a quick test.
fn by_hand(sum: [Summand], free: [Mark], rules: [Rule]) -> List<Summand>? {
  var student = Student { rules }
  student.write_out(sum, Map.of(free, mark => (mark.name, mark.name))) catch TooLong { return none }
}

type TooLong {}

type Student { rules: List<Rule>, letters_used: Size = 0 }

// `names` says what to write for each of the sum's free letters.
fn Student.write_out(edit self, sum: [Summand], names: Map<Text, Text>) -> List<Summand> {
  var written = List<Summand>()
  for summand in sum {
    var all_names = copy names
    marks = summand.tensors.flat_map(tensor => tensor.marks)
      + summand.brackets.flat_map(bracket => bracket.free)
    for mark in marks.filter(mark => is_letter(mark) and mark.is_up and not names.has(mark.name)) {
      all_names[mark.name] = samples.fresh_name(@letters_used)
      @letters_used += 1
    }

    var products: List<Summand> = [Summand { ..summand, tensors: [], brackets: [] }]
    for tensor in samples.renamed(summand.tensors, all_names.keys(), all_names.values()) {
      products = times(products, @substitute(tensor))
    }

    for Bracket { free, sum: inner } in summand.brackets {
      inner_names = Map.of(free, mark => (mark.name, all_names[mark.name]))
      products = times(products, @write_out(inner, inner_names))
    }

    written.append(products)
  }

  written
}

fn Student.substitute(edit self, tensor: Tensor) -> List<Summand> {
  for rule in copy @rules {
    (form, sign) = matching_forms(tensor, rule.tensor).first() else continue
    var names = Map<Text, Text>()
    for at, mark in rule.tensor.marks { names[mark.name] = form.marks[at].name }
    return @write_out(rule.sum, names).map(each => Summand { ..each, top: each.top * sign })
  }

  [Summand { top: 1, bottom: 1, tensors: [tensor] }]
}

fn times(left: [Summand], right: [Summand]) -> List<Summand> {
  products = left.flat_map(a => right.map(b => Summand {
    top: a.top * b.top,
    bottom: a.bottom * b.bottom,
    tensors: a.tensors + b.tensors,
  }))

  if products.size > 64 or products.any(each => each.tensors.size > 16) { fail TooLong {} }
  products
}

fn sum_text(edit rng: Rng, sum: [Summand]) -> Text {
  var text = ""
  for Summand { top, bottom, tensors, brackets } in sum {
    var factors = tensors.map(tensor => samples.product_text(edit rng, [tensor]))
    for bracket in brackets { factors.push(" ({sum_text(edit rng, bracket.sum)})") }
    rng.shuffle(edit factors)
    text.add(if rng.chance(0.2) { "\n  " } else { " " })
    text.add("{if top < 0 { "-" } else { "+" }} {top.abs()}/{bottom}{factors.join("")}")
  }

  text
}

test "an answer is what substituting and multiplying out by hand gives" (seed: u64) {
  var rng = random.new(seed)
  has_deltas = each(false, true)
  declarations = samples.declarations_for(has_deltas)
  loop {
    var palette =
      [samples.kind_named("v")] + rng.sample(samples.kinds.filter(kind => kind.name != "v"), 4)

    // The first two kinds get no rules.
    if has_deltas { palette[1] = samples.delta }
    rules = random_rules(edit rng, palette)
    free = random_free(edit rng, rng.below(4))
    sum = random_sum(edit rng, free, palette, depth: 2)
    long_sum = by_hand(sum, free, rules) else continue

    var statements = rules.map(rule => {
      tensor = samples.product_text(edit rng, [rule.tensor]).replace("*", "")
      "define {tensor} = {sum_text(edit rng, rule.sum)}"
    })

    statements.push(sum_text(edit rng, sum).trim())
    rng.shuffle(edit statements)

    // A use that stands for 0 leaves a term with the wrong free indices, so it's left out.
    kept = long_sum.filter(each => each.top != 0)
    long_text: Text = if kept.is_empty() { "0" } else { sum_text(edit rng, kept).trim() }
    expect helpers.answer(declarations + statements.join(";\n"))
      == helpers.answer(declarations + long_text)
    return
  }
}
