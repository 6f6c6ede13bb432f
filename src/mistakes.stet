// Mistakes in the input, and where they are.
import scan

// Something that's wrong with the input. `offset` counts bytes from its start.
pub data Mistake { offset: Size, message: Text }

// All of an input's mistakes, in the order that they're written.
pub data Mistakes { all: List<Mistake> }

// Returns a line such as "3:14: what's wrong" for each mistake.
pub fn Mistakes.lines(self, input: Str) -> List<Text> {
  line_index = scan.LineIndex.new(input)
  @all.map(mistake => {
    position = line_index.position(mistake.offset)
    "{position.line}:{position.column}: {mistake.message}"
  })
}
