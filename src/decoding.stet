// Turns an input's bytes into the text that's parsed.

// CR LF comes before CR, so that it counts as one ending.
const other_line_endings: List<Text> = [
  "\r\n",
  "\r",
  "\u{b}",
  "\u{c}",
  "\u{85}",
  "\u{2028}",
  "\u{2029}",
]

// Drops a byte-order mark, and makes every line ending an LF. Returns none if it isn't UTF-8.
pub fn decode(bytes: [u8]) -> Text? {
  decoded = try bytes.utf8()
  var text = copy decoded.trim_prefix("\u{feff}")
  for ending in other_line_endings { text = text.replace(ending, "\n") }
  text
}
