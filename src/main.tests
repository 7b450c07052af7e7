// These tests run the real main on a simulated machine, and cover what it reads, repeats and exits
// with. The files in topics/ use the helpers here to try the rules in NOTES.md, by topic.
import server/scenarios { CommandResult, run_command }

const shipyard: [u8] = embed "../examples/shipyard.txt"
const shipyard_output: [u8] = embed "../examples/shipyard.out"
const readme: [u8] = embed "../README.md"

pub fn with_tool(scene: fn()) {
  scenarios.run(main, autostart: false, files: [("bad", "laptops a\na: x = 1\nrun\n")], scene)
}

// What the last command of a script printed.
pub fn last_output(script: Str) -> Text {
  lines = run_command("", input: "laptops a b c\n{script}").stdout.lines().map(line => Text(line))
  last = lines.find_last_where(line => line.starts_with(">")) else panic("a command ran")
  lines[last + 1..].map(line => line.trim()).join("\n")
}

// The commands that a transcript repeats.
pub fn script_of(transcript: Str) -> Text {
  transcript.lines().filter_map(line => line.strip_prefix("> ")).join("\n")
}

// Runs the commands that a transcript repeats, and expects them to print just that transcript.
pub fn expect_transcript(transcript: Str, exit_code: u8 = 0) {
  with_tool(() => {
    result = run_command("", input: script_of(transcript))
    expect result.stdout == "{transcript}\n" and result.exit_code == exit_code
  })
}

test "the example prints what its .out file has" with scenarios {
  with_tool(() => {
    expect run_command("", input: shipyard.utf8_lossy())
      == CommandResult { stdout: shipyard_output.utf8_lossy() }
  })
}

test "the examples in README.md run as they're shown" with scenarios {
  text = readme.utf8_lossy()
  transcripts = text.split_text("```").filter(block => block.starts_with("\n> "))
  expect transcripts.size == 2
  expect text.contains("tmp/main <<'END'\n{script_of(transcripts[0])}\nEND")

  expect_transcript(transcripts[each(0, 1)].trim())
}

test "each command says what it did, or why it couldn't" with scenarios {
  with_tool(() => {
    expect last_output("a: x = 1\na: x = 1") == "unchanged"
    expect last_output("a: recalc") == "nothing to recalculate"
    expect last_output("a: x = 1 + y\na: z = 1 + w\na: w = 2\na: recalc")
      == "z = 3, current\ncan't recalculate yet:\nx, because y has no value or formula"
    expect last_output("a: x = 1\na: calc x") == "refused: x is an input"
    expect last_output("a: x = y\na: y = z\na: calc x") == "refused: y hasn't been calculated"
    expect last_output("a: x = 1 / y\na: y = 0\na: calc x")
      == "refused: the formula for x gives no finite number"
    expect last_output("a: x = x\na: recalc").ends_with("x, because x depends on itself")
    expect last_output("a: history x") == "refused: x has no value or formula"
    expect last_output("crash a\na: status") == "refused: a has crashed; restart it first"
    expect last_output("crash a\nsync a b") == "refused: a has crashed; restart it first"
    expect last_output("offline b\nsync a b") == "refused: b is offline"
    expect last_output("offline a\ncrash b\nsync")
      == "refused: fewer than two laptops are running and online"
    expect last_output("offline b\nsync").starts_with("a, c caught up in 0 ticks")
    expect last_output("run 3").starts_with("3 ticks: ")
  })
}

test "a carriage return ends a comment, so the change after it isn't skipped" with scenarios {
  with_tool(() => {
    expect last_output("a: x = 1\na: y = 2 * x\na: recalc\n# sea trials\ra: x = 5\na: calc y")
      == "y = 10, current"
  })
}

test "a command that's laid out with tabs is repeated with spaces" with scenarios {
  with_tool(() => {
    expect run_command("", input: "laptops\ta\na:\t선속\t= 14")
      == CommandResult { stdout: "> laptops a\n> a: 선속 = 14\n" }
  })
}

test "whatever can separate a command's words is repeated as a space" with scenarios {
  with_tool(() => {
    var separators = ""
    for byte in u8(0)..128 {
      result = run_command("", input: "laptops{Char(byte)}a{Char(byte)}{Char(byte)}b")
      if result.exit_code == 2 { continue }

      separators.push_char(Char(byte))
      expect result == CommandResult { stdout: "> laptops a  b\n" }
    }

    expect separators == "\t\u{c} "
  })
}

test "a refusal doesn't stop the script, but sets the exit code" with scenarios {
  with_tool(() => {
    expect run_command("", input: "laptops a\na: calc x\na: x = 1") == CommandResult {
      exit_code: 1,
      stdout: "> laptops a\n> a: calc x\n  refused: x has no value or formula\n> a: x = 1\n",
      stderr: "stalecalc: refused 1 command, the first on line 2\n",
    }
  })
}

test "nothing runs if the script can't be read" with scenarios {
  with_tool(() => {
    expect run_command("bad") == CommandResult {
      exit_code: 2,
      stderr: "stalecalc: line 3, column 4: expected a number of ticks\n",
    }

    expect run_command("x")
      == CommandResult { exit_code: 2, stderr: "stalecalc: \"x\": no such file or folder\n" }
  })
}
