// These tests run the real main on a simulated machine.
import server/scenarios { CommandResult, run_command, start_command }

const simple = "  v 9 kN\n=======\n^     o\n|-6 m-|\n"

// Runs a test's commands on a machine where the file `in` holds a simple sketch.
fn with_tool(scene: fn()) {
  scenarios.run(main, autostart: false, files: [("in", simple)], scene)
}

test "a sketch comes from a file or standard input, with any line endings" with scenarios {
  with_tool(() => {
    solved = CommandResult { stdout: report.write(simple) }
    expect run_command("in") == solved
    expect run_command("", input: simple) == solved
    expect run_command("-", input: "\u{feff}" + simple.replace("\n", "\r\n")) == solved
  })
}

test "a refusal gives its reason, and prints no results" with scenarios {
  with_tool(() => {
    for (supports, reason) in [
      ("", "the beam is unstable: it has no support"),
      ("   ^", "the beam is unstable: it's held at only one point, and can tip about it"),
      ("o     o", "the beam is unstable: it's only on rollers, and can slide sideways"),
      (
        "^  ^  ^",
        "the beam can't be solved by balance alone: its supports have 3 unknown upright forces and "
          + "moments, and balance gives only 2 equations for them",
      ),
      ("^       ^", "line 3, column 9: this support isn't under the beam"),
    ] {
      expect run_command("", input: simple.replace("^     o", supports))
        == CommandResult { exit_code: 1, stderr: "beams: {reason}\n" }
    }
  })
}

test "input that can't be read, or a wrong option, exits with 2" with scenarios {
  with_tool(() => {
    expect run_command("x")
      == CommandResult { exit_code: 2, stderr: "beams: \"x\": no such file or folder\n" }
    expect run_command("", input: [0xff])
      == CommandResult { exit_code: 2, stderr: "beams: the sketch isn't UTF-8 text\n" }
    expect run_command("--wrong").exit_code == 2
    expect run_command("--help").stdout.contains("usage")
  })
}

test "a reader that goes away ends the tool with 141" with scenarios {
  with_tool(() => {
    process = start_command("in")
    process.close_output()
    expect process.wait_for_exit(1m) == 141
  })
}

test "a spread load whose arrows differ in height is refused" with scenarios {
  tapering = [
    "                6 kN/m",
    "                   |",
    "               |   |",
    "           |   |   |",
    "       |   |   |   |",
    "   v   v   v   v   v",
  ].join("\n")
  force_forgotten = ["           |", "    2 kN/m |", "   v v v v v v v v v"].join("\n")
  span = "\n   =================\n   ^               o\n   |<---- 6 m ---->|\n"
  reason = "this arrow differs in height from others in its row: a spread load must be even, and a "
    + "point load needs its own force"

  with_tool(() => {
    expect run_command("", input: tapering + span)
      == CommandResult { exit_code: 1, stderr: "beams: line 6, column 8: {reason}\n" }
    expect run_command("", input: force_forgotten + span)
      == CommandResult { exit_code: 1, stderr: "beams: line 3, column 12: {reason}\n" }
  })
}

test "shafts that are short beyond a label's spaces are still refused" with scenarios {
  lines = [
    "  2 kN/m        | | | | | |",
    "  v v v v v v v v v v v v v",
    "  =========================",
    "  ^                       o",
    "  |<-------- 6 m -------->|",
  ]

  with_tool(() => {
    result = run_command("", input: lines.join("\n"))
    expect result.exit_code == 1 and result.stdout == ""
    expect result.stderr.starts_with("beams: line 2, column 11: this arrow differs in height")
  })
}

test "--travel moves the loads that it names, and is in the help" with scenarios {
  text = "  full cabin 9 kN\n  v\n=======\n^     o\n|-6 m-|\n"
  with_tool(() => {
    expect run_command("--travel 'full cabin'", input: text)
      == CommandResult { stdout: report.write(text, "full cabin") }
    expect run_command("--travel").exit_code == 2
    expect run_command("--help").stdout.contains("--travel NAME")
  })
}

test "--travel is refused if no load has the name, or a spread load has it" with scenarios {
  span =
    "\n   =========================\n   ^                       o\n   |<-------- 6 m -------->|\n"
  advice = "so none can travel: give all that's before a load's number"
  with_tool(() => {
    expect run_command("--travel cabin", input: " full cabin 10 kN\n           v" + span)
      == CommandResult { exit_code: 1, stderr: "beams: no load is named \"cabin\", {advice}\n" }
    expect run_command("--travel '' in")
      == CommandResult { exit_code: 1, stderr: "beams: no load is named \"\", {advice}\n" }

    loads = "   cabin 4 kN     cabin 2 kN/m\n       v           vvvvvvvvv"
    expect run_command("--travel cabin", input: loads + span) == CommandResult {
      exit_code: 1,
      stderr: "beams: line 1, column 19: \"cabin 2 kN/m\" is a spread load, and only point loads can "
        + "travel: give it another name\n",
    }
  })
}

test "a sketch that's refused is refused for the same reason with --travel" with scenarios {
  text = [
    "      cabin 10 kN",
    "           v",
    "   =========================",
    "   ^           o           o",
    "   |<-- 3 m -->|<-- 3 m -->|",
  ].join("\n")

  with_tool(() => {
    for (input, reason) in [
      (text, "balance alone"),
      (text.replace("^  ", "^ ?"), "isn't part of"),
    ] {
      plain = run_command("", input: input)
      expect plain.exit_code == 1 and plain.stderr.contains(reason)
      for name in ["cabin", "other"] {
        expect run_command("--travel {name}", input: input) == plain
      }
    }
  })
}
