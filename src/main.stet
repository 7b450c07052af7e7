// stalecalc [--seed N] [SCRIPT]
//
// Runs a script on simulated laptops, and prints each command with what it did.
import cli
import io
import printf
import system
import ./network { Network }
import ./old_ids { OldIds }
import ./script { Line }
import ./session

// Simulates laptops that share design inputs and results, and labels each result current, stale or
// mixed. README.md lists a script's commands.
data Options {
  file: cli.File?,  // the script, or else standard input
  seed: Int = 1,    // decides the network's delays, losses and crashes
}

Options is cli.Cli { file as "SCRIPT", seed as "--seed N" }

// Carries out a line. The old ids only change what a late report names, and watch the rest.
pub fn run_line(edit network: Network, edit old_ids: OldIds, edit line: Line) -> List<Text> {
  old_ids.update_report(edit line, network)
  answer = session.execute(edit network, line.command) catch refusal {
    old_ids.follow(line, entered: none)
    fail refusal
  }

  old_ids.follow(line, answer.entered)
  take answer.lines
}

// Runs every line, even after one is refused, and returns the numbers of those that were.
fn run(script_text: Str, take lines: List<Line>, seed: Int) -> List<Int> {
  var network = Network(seed), old_ids = OldIds(script_text, lines, seed), refused = List<Int>()
  for edit line in lines {
    Console.print("> {printf.replace_control_chars(line.text)}")
    output = run_line(edit network, edit old_ids, edit line) catch refusal {
      refused.push(line.number)
      ["refused: {refusal.reason}"]
    }

    for text in output { Console.print("  {text}") }
  }

  refused
}

fn report_error(exit_code: u8, message: Str) -> u8 {
  io.report(exit_code, "stalecalc: {system.unquoted_line(message)}")
}

fn main() -> u8 {
  options = cli.read<Options>("stalecalc") catch e { return cli.report(e) }
  input = io.reader_or_stdin(options.file?.path()).read_all() catch e {
    return report_error(2, "{e}")
  }

  text = input.utf8() else return report_error(2, "the script isn't UTF-8")
  lines = script.parse(text) catch e {
    return report_error(2, "line {e.line}, column {e.column}: {e.message}")
  }

  refused = run(text, lines, options.seed)
  first = refused.first() else return 0
  report_error(
    1,
    "refused {refused.size.with_noun("command", "commands")}, the first on line {first}",
  )
}
