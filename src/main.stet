// tensor-check [FILE] [--dimension N [--from-zero]]
//
// Exits with 1 for a mistake in the input, with 2 for a wrong option or input that can't be read,
// and with 3 if output was lost.
import cli
import io
import ./decoding
import ./spaces { Dimension, Space }
import ./worksheet { Worksheet }

// Checks and tidies sums in Einstein index notation.
data Options {
  file: cli.FileOrDash?,  // the sums to check, or standard input if it's left out
  dimension: Dimension?,  // also spell out each sum, with its indices running from 1 to N
  from_zero: Bool,        // run them from 0 to N - 1, as in relativity
} where not from_zero or dimension is not none, "--from-zero needs --dimension"

Options is cli.Cli {
  file as "FILE", dimension as "-d --dimension N", from_zero as "-z --from-zero"
}

fn read_input(file: cli.FileOrDash?) -> List<u8> { io.reader_or_stdin(file?.path()).read_all() }

fn print_answers(worksheet: Worksheet) {
  io.with_stdout(add => worksheet.write_answers(line => add("{line}\n")))
}

fn main() -> u8 {
  options = cli.read<Options>("tensor-check") catch e { return cli.report(e) }
  bytes = read_input(options.file) catch e { return io.report(2, "tensor-check: {e}") }
  text = decoding.decode(bytes) else return io.report(2, "tensor-check: the input isn't UTF-8")

  space = options.dimension.map(dimension => Space.new(dimension, options.from_zero))
  worksheet = Worksheet.read(text, space) catch mistakes {
    source = options.file?.file()?.text() else "stdin"
    for line in mistakes.lines(text) { io.print_error("{source}:{line}") }
    return 1
  }

  print_answers(worksheet) catch e { return io.report(3, "tensor-check: output was lost: {e}") }
  0
}
