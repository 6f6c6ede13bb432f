// These tests run the real main on a simulated machine.
import server/scenarios { CommandResult, run_command, start_command, write_file }

fn with_tool(scene: fn()) {
  scenarios.run(main, autostart: false, files: [("in", "A^i_j  B^j_k\n")], scene)
}

test "the input is a file or standard input" with scenarios {
  with_tool(() => {
    expect run_command("in") == CommandResult { stdout: "A^i_j B^j_k\n" }
    expect run_command(each("", "-"), input: "\u{feff}x\r\ny") == CommandResult { stdout: "x\ny\n" }
    expect run_command("", input: "") == CommandResult {}
  })
}

test "a carriage return ends a line" with scenarios {
  with_tool(() => {
    expect run_command("", input: "a + b\rc + d\r") == CommandResult { stdout: "a + b\nc + d\n" }
    expect run_command("", input: "# sums\rA_ii\r").exit_code == 1
    expect run_command("", input: "\u{feff}a\r  + b\r\n- c # define x = y;\r\n  - d\re")
      == CommandResult { stdout: "a + b\n-c - d\ne\n" }
  })
}

// These are all that Unicode counts as the end of a line.
const line_endings: List<Text> = [
  "\n",
  "\r\n",
  "\r",
  "\u{b}",
  "\u{c}",
  "\u{85}",
  "\u{2028}",
  "\u{2029}",
]

// The blank line has a space, so that a CR before it and an LF after it stay two endings.
const sample_lines: List<Text> = [
  "a + b", "F_ba", "antisymmetric F_ij", "x +", "- y # why", "# a comment", " ", "A_ii", "? x",
]

test "answers and mistakes don't depend on how lines end" (lines: List<(u8, u8)>) with scenarios {
  var plain = "", varied = ""
  for (choice, ending) in lines {
    line = sample_lines[Int(choice) % sample_lines.size]
    plain.add("{line}\n")
    varied.add(line + line_endings[Int(ending) % line_endings.size])
  }

  with_tool(() => {
    expect run_command("", input: varied) == run_command("", input: plain)
  })
}

test "sums are spelled out for a chosen dimension" with scenarios {
  with_tool(() => {
    expect run_command("in -d 1")
      == CommandResult { stdout: "A^i_j B^j_k\n  i=1 k=1: A^1_1 B^1_1\n" }
    expect run_command("--dimension 2 --from-zero", input: "T^μ_μ")
      == CommandResult { stdout: "T^μ_μ\n  = T^0_0 + T^1_1\n" }
    expect run_command(each("in -d 0", "in -d -1", "in -d x", "in --from-zero")).exit_code == 2
  })
}

test "--from-zero needs a dimension" with scenarios {
  with_tool(() => {
    refused = run_command("--from-zero", input: "a\n")
    expect refused.exit_code == 2
      and refused.stdout == ""
      and refused.stderr.contains("--dimension")
  })
}

test "every mistake is reported with its place, and no answer is printed" with scenarios {
  with_tool(() => {
    write_file("bad", "x\nΓ^μ + 1/0\n?")
    expect run_command("bad") == CommandResult {
      exit_code: 1,
      stderr: "bad:2:9: can't divide by zero\n"
        + "bad:3:1: expected a number or a tensor, but found '?'\n",
    }

    expect run_command("", input: "1/0").stderr == "stdin:1:3: can't divide by zero\n"
  })
}

test "input that can't be read ends the tool with 2" with scenarios {
  with_tool(() => {
    expect run_command("x")
      == CommandResult { exit_code: 2, stderr: "tensor-check: \"x\": no such file or folder\n" }
    write_file("latin", [u8(0xe9)])
    expect run_command("latin")
      == CommandResult { exit_code: 2, stderr: "tensor-check: the input isn't UTF-8\n" }
  })
}

test "a reader that goes away ends the tool with 141" with scenarios {
  with_tool(() => {
    process = start_command("in")
    process.close_output()
    expect process.wait_for_exit(1m) == 141
  })
}
