// Runs an input through the whole program, apart from its files and streams.
import tasks
import ./spaces { Space }
import ./worksheet { Worksheet }

pub fn answers(input: Str, space: Space? = none) -> List<Text> {
  var lines = List<Text>()
  Worksheet.read(input, space).write_answers(line => lines.push(line))
  lines
}

// Returns the answer to an input that has one sum.
pub fn answer(input: Str) -> Text {
  [only] = answers(input) else panic("expected one line")
  only
}

pub fn mistakes(input: Str, space: Space? = none) -> List<Text> {
  _ = Worksheet.read(input, space) catch found { return found.lines(input) }
  []
}

// Returns where each mistake is, as a line and a column such as "3:14".
pub fn mistake_places(input: Str) -> List<Text> {
  mistakes(input).map(line => copy line.cut_text(": ").0)
}

// The test fails if the answer takes more memory than this.
pub fn answer_within(kilobytes: Int, input: Str) -> Text {
  tasks.isolated(limits: tasks.Limits { memory: kilobytes * 1024 }, () => answer(input))
}
