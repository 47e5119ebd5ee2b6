// These tests run the real main on a simulated machine.
import server/scenarios { CommandResult, run_command, start_command }

const simple = "  v 9 kN\n=======\n^     o\n|-6 m-|\n"

// Runs a test's commands on a machine where the file `in` holds a simple sketch.
pub fn with_tool(scene: fn()) {
  scenarios.run(main, autostart: false, files: [("in", simple)], scene)
}

// Runs the command, which has to refuse the sketch. Its reason has to begin with `start`, and hold
// the words.
pub fn expect_refusal(options: Str, lines: [Str], start: Str, words: Str) {
  with_tool(() => {
    result = run_command(options, input: lines.join("\n"))
    expect (result.exit_code, result.stdout) == (1, "")
    expect result.stderr.starts_with("beams: {start}: ") and result.stderr.contains(words)
  })
}

test "a sketch comes from a file or standard input, with any line endings" with scenarios {
  with_tool(() => {
    solved = CommandResult { stdout: report.write(simple) }
    expect run_command("in") == solved
    expect run_command("", input: simple) == solved
    expect run_command("-", input: "\u{feff}" + simple.replace("\n", "\r\n")) == solved
  })
}

test "a refusal gives its reason, and prints no results" with scenarios {
  with_tool(() => {
    for (supports, reason) in [
      ("", "the beam is unstable: it has no support"),
      ("   ^", "the beam is unstable: it's held at only one point, and can tip about it"),
      ("o     o", "the beam is unstable: it's only on rollers, and can slide sideways"),
      (
        "^  ^  ^",
        "the beam can't be solved by balance alone: its supports have 3 unknown upright forces and "
          + "moments, and balance gives only 2 equations for them",
      ),
      ("^       ^", "line 3, column 9: this support isn't under the beam"),
    ] {
      expect run_command("", input: simple.replace("^     o", supports))
        == CommandResult { exit_code: 1, stderr: "beams: {reason}\n" }
    }
  })
}

test "input that can't be read, or a wrong option, exits with 2" with scenarios {
  with_tool(() => {
    expect run_command("x")
      == CommandResult { exit_code: 2, stderr: "beams: \"x\": no such file or folder\n" }
    expect run_command("", input: [0xff])
      == CommandResult { exit_code: 2, stderr: "beams: the sketch isn't UTF-8 text\n" }
    expect run_command("--wrong").exit_code == 2
    expect run_command("--help").stdout.contains("usage")
  })
}

test "a reader that goes away ends the tool with 141" with scenarios {
  with_tool(() => {
    process = start_command("in")
    process.close_output()
    expect process.wait_for_exit(1m) == 141
  })
}

test "--travel moves the loads that it names, and is in the help" with scenarios {
  text = "  full cabin 9 kN\n  v\n=======\n^     o\n|-6 m-|\n"
  with_tool(() => {
    expect run_command("--travel 'full cabin'", input: text)
      == CommandResult { stdout: report.write(text, "full cabin") }
    expect run_command("--travel").exit_code == 2
    expect run_command("--help").stdout.contains("--travel NAME")
  })
}

test "--travel is refused if no load has the name, or a spread load has it" with scenarios {
  span =
    "\n   =========================\n   ^                       o\n   |<-------- 6 m -------->|\n"
  advice = "so none can travel: give all that's before a load's number"
  with_tool(() => {
    expect run_command("--travel cabin", input: " full cabin 10 kN\n           v" + span)
      == CommandResult { exit_code: 1, stderr: "beams: no load is named \"cabin\", {advice}\n" }
    expect run_command("--travel '' in")
      == CommandResult { exit_code: 1, stderr: "beams: no load is named \"\", {advice}\n" }

    loads = "   cabin 4 kN     cabin 2 kN/m\n       v           vvvvvvvvv"
    expect run_command("--travel cabin", input: loads + span) == CommandResult {
      exit_code: 1,
      stderr: "beams: line 1, column 19: \"cabin 2 kN/m\" is a spread load, and only point loads can "
        + "travel: give it another name\n",
    }
  })
}

test "a sketch that's refused is refused for the same reason with --travel" with scenarios {
  text = [
    "      cabin 10 kN",
    "           v",
    "   =========================",
    "   ^           o           o",
    "   |<-- 3 m -->|<-- 3 m -->|",
  ].join("\n")

  with_tool(() => {
    for (input, reason) in [
      (text, "balance alone"),
      (text.replace("^  ", "^ ?"), "isn't part of"),
    ] {
      plain = run_command("", input: input)
      expect plain.exit_code == 1 and plain.stderr.contains(reason)
      for name in ["cabin", "other"] {
        expect run_command("--travel {name}", input: input) == plain
      }
    }
  })
}

// Returns a span of 6 m, with a load that's drawn by eye in the column.
fn by_eye(column: Int, label: Str = "10 kN") -> Text {
  [
    " ".repeat(column - 2) + label,
    " ".repeat(column) + "v",
    "  ==============================",
    "  ^                            o",
    "  |<---------- 6 m ----------->|",
  ].join("\n")
}

test "--snap takes a length, works with --travel, and is in the help" with scenarios {
  text = by_eye(16, "W 10 kN")
  with_tool(() => {
    expect run_command("--snap '250 mm'", input: text).stdout.contains("at 3 m*")
    expect run_command("--travel W --snap 6in", input: text)
      == CommandResult { stdout: report.write(text, "W", grid.step_of("6in")) }
    expect run_command("--help").stdout.contains("--snap STEP")
  })
}

test "a step that isn't a length above zero is a wrong option, whatever the sketch" with scenarios {
  with_tool(() => {
    for step in ["0m", "-1m", "0.5", "5kN", "''"] {
      for input in [by_eye(16), "no beam"] {
        result = run_command("--snap {step}", input: input)
        expect result.exit_code == 2 and result.stdout == ""
        expect result.stderr.contains("must be a length above zero")
      }
    }

    expect run_command("--snap").exit_code == 2
  })
}

test "a load that would be snapped onto a support is refused, even if it travels" with scenarios {
  refusal = CommandResult {
    exit_code: 1,
    stderr: "beams: can't snap to steps of 2m: the points at columns 29 and 32 would meet\n",
  }

  with_tool(() => {
    expect run_command("--snap 2m", input: by_eye(28)) == refusal
    expect run_command("--snap 2m --travel W", input: by_eye(28, "W 10 kN")) == refusal
  })
}

test "a sketch that's refused is refused for the same reason with --snap" with scenarios {
  // None of these could be snapped either.
  text = by_eye(28)
  with_tool(() => {
    for (options, input, reason) in [
      ("-", text.replace("^", "o"), "only on rollers"),
      ("-", text.replace("^  ", "^ ^"), "balance alone"),
      ("-", text.replace("^  ", "^ ?"), "isn't part of"),
      ("--travel cabin", text, "no load is named"),
    ] {
      plain = run_command(options, input: input)
      expect plain.exit_code == 1 and plain.stderr.contains(reason)
      expect run_command("--snap 2m {options}", input: input) == plain
    }
  })
}
