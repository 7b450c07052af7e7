// These tests run the real main on a simulated machine.
import server/scenarios { CommandResult, run_command }

const shipyard: [u8] = embed "../examples/shipyard.txt"
const shipyard_output: [u8] = embed "../examples/shipyard.out"

fn with_tool(scene: fn()) {
  scenarios.run(main, autostart: false, files: [("bad", "laptops a\na: x = 1\nrun\n")], scene)
}

// What the last command of a script printed.
fn last_output(script: Str) -> Text {
  lines = run_command("", input: "laptops a b c\n{script}").stdout.lines().map(line => Text(line))
  last = lines.find_last_where(line => line.starts_with(">")) else panic("a command ran")
  lines[last + 1..].map(line => line.trim()).join("\n")
}

// Runs the commands that a transcript repeats, and expects them to print just that transcript.
fn expect_transcript(transcript: Str, exit_code: u8 = 0) {
  script = transcript.lines().filter_map(line => line.strip_prefix("> ")).join("\n")
  with_tool(() => {
    result = run_command("", input: script)
    expect result.stdout == "{transcript}\n" and result.exit_code == exit_code
  })
}

test "the example prints what its .out file has" with scenarios {
  with_tool(() => {
    expect run_command("", input: shipyard.utf8_lossy())
      == CommandResult { stdout: shipyard_output.utf8_lossy() }
  })
}

test "results from two sides of a dispute meet in a mixed result" with scenarios {
  script = """
    a: 저항 = 2 * 선속
    a: 반류 = 선속 / 10
    a: 추력 = 저항 + 반류
    sync
    a: 선속 = 10
    a: calc 저항
    b: 선속 = 20
    b: calc 반류
    sync
    c: calc 추력
    """
  with_tool(() => {
    expect last_output(script) == "추력 = 22, mixed (different versions of 선속)"
  })
}

test "each command says what it did, or why it couldn't" with scenarios {
  with_tool(() => {
    expect last_output("a: x = 1\na: x = 1") == "unchanged"
    expect last_output("a: recalc") == "nothing to recalculate"
    expect last_output("a: x = 1 + y\na: z = 1 + w\na: w = 2\na: recalc")
      == "z = 3, current\ncan't recalculate yet:\nx, because y has no value or formula"
    expect last_output("a: x = 1\na: calc x") == "refused: x is an input"
    expect last_output("a: x = y\na: y = z\na: calc x") == "refused: y hasn't been calculated"
    expect last_output("a: x = 1 / y\na: y = 0\na: calc x")
      == "refused: the formula for x gives no finite number"
    expect last_output("a: x = x\na: recalc").ends_with("x, because x depends on itself")
    expect last_output("a: history x") == "refused: x has no value or formula"
    expect last_output("crash a\na: status") == "refused: a has crashed; restart it first"
    expect last_output("crash a\nsync a b") == "refused: a has crashed; restart it first"
    expect last_output("offline b\nsync a b") == "refused: b is offline"
    expect last_output("offline a\ncrash b\nsync")
      == "refused: fewer than two laptops are running and online"
    expect last_output("offline b\nsync").starts_with("a, c caught up in 0 ticks")
    expect last_output("run 3").starts_with("3 ticks: ")
  })
}

test "a carriage return ends a comment, so the change after it isn't skipped" with scenarios {
  with_tool(() => {
    expect last_output("a: x = 1\na: y = 2 * x\na: recalc\n# sea trials\ra: x = 5\na: calc y")
      == "y = 10, current"
  })
}

test "a command that's laid out with tabs is repeated with spaces" with scenarios {
  with_tool(() => {
    expect run_command("", input: "laptops\ta\na:\t선속\t= 14")
      == CommandResult { stdout: "> laptops a\n> a: 선속 = 14\n" }
  })
}

test "whatever can separate a command's words is repeated as a space" with scenarios {
  with_tool(() => {
    var separators = ""
    for byte in u8(0)..128 {
      result = run_command("", input: "laptops{Char(byte)}a{Char(byte)}{Char(byte)}b")
      if result.exit_code == 2 { continue }

      separators.push_char(Char(byte))
      expect result == CommandResult { stdout: "> laptops a  b\n" }
    }

    expect separators == "\t\u{c} "
  })
}

test "a refusal doesn't stop the script, but sets the exit code" with scenarios {
  with_tool(() => {
    expect run_command("", input: "laptops a\na: calc x\na: x = 1") == CommandResult {
      exit_code: 1,
      stdout: "> laptops a\n> a: calc x\n  refused: x has no value or formula\n> a: x = 1\n",
      stderr: "stalecalc: refused 1 command, the first on line 2\n",
    }
  })
}

test "nothing runs if the script can't be read" with scenarios {
  with_tool(() => {
    expect run_command("bad") == CommandResult {
      exit_code: 2,
      stderr: "stalecalc: line 3, column 4: expected a number of ticks\n",
    }

    expect run_command("x")
      == CommandResult { exit_code: 2, stderr: "stalecalc: \"x\": no such file or folder\n" }
  })
}

test "an external figure is a formula that can't be calculated" with scenarios {
  start = "a: V = 14\na: RT = external(V, S)\na: T = 2 * RT\n"
  with_tool(() => {
    expect last_output("{start}a: RT = external(S, V, S)") == "unchanged"
    expect last_output("{start}a: calc RT") == "refused: RT is external"
    expect last_output("{start}a: calc T") == "refused: RT needs a record"
    expect last_output("{start}a: history RT").ends_with("accepted  by a  external(S, V)")
    expect last_output("{start}b: RT = external(V)\nsync\nc: calc T") == "refused: RT is disputed"
    expect last_output("{start}a: S = 7 * V\na: status") == """
      RT   -  missing
      S    -  missing
      T    -  missing
      V   14  input
      recalculate in this order:
      1. S
      record RT from S, V
      can't recalculate yet:
      T, because RT needs a record
      """
  })
}

test "an old estimate of an external figure can be used, as any stale result can" with scenarios {
  start = "a: V = 14\na: RT = 50 * V\na: T = 2 * RT\na: recalc\na: RT = external(V)\n"
  with_tool(() => {
    expect last_output("{start}a: calc T") == "T = 1400, stale (a change to RT)"
    expect last_output("{start}a: recalc")
      == "record RT from V\ncan't recalculate yet:\nT, because RT needs a record"
  })
}

test "a record goes stale when what it was found from changes" with scenarios {
  transcript = """
    > laptops a
    > a: V = 14
    > a: S = 100
    > a: RT = external(V, S)
    > a: PE = RT * V
    > a: status
      PE    -  missing
      RT    -  missing
      S   100  input
      V    14  input
      record RT from S, V
      can't recalculate yet:
        PE, because RT needs a record
    > a: record RT = 671
      RT = 671, current
    > a: recalc
      PE = 9394, current
    > a: RT = external(S, V, S)
      unchanged
    > a: V = 15
    > a: status
      PE  9394  stale  a change to V
      RT   671  stale  a change to V
      S    100  input
      V     15  input
      record RT from S, V
      can't recalculate yet:
        PE, because RT needs a record
    > a: calc PE
      PE = 10065, mixed (different versions of V)
    > a: record RT = 790
      RT = 790, current
    > a: recalc
      PE = 11850, current
    > a: status
      PE  11850  current
      RT    790  current
      S     100  input
      V      15  input
      nothing to recalculate
    """
  expect_transcript(transcript)
}

test "the plan asks for each record when its turn comes" with scenarios {
  transcript = """
    > laptops a
    > a: kn = 14
    > a: V = kn / 2
    > a: RT = external(V)
    > a: T = RT * 2
    > a: eta = external(T)
    > a: status
      RT    -  missing
      T     -  missing
      V     -  missing
      eta   -  missing
      kn   14  input
      recalculate in this order:
        1. V
      record RT from V
      can't recalculate yet:
        T, because RT needs a record
        eta, because RT needs a record
    > a: recalc
      V = 7, current
      record RT from V
      can't recalculate yet:
        T, because RT needs a record
        eta, because RT needs a record
    > a: record RT = 1200 / 2
      RT = 600, current
    > a: recalc
      T = 1200, current
      record eta from T
    > a: record eta = 0.65123456
      eta = 0.65123456, current
    > a: recalc
      nothing to recalculate
    """
  expect_transcript(transcript)
}

test "a correction makes what was built on the old record stale" with scenarios {
  transcript = """
    > laptops a
    > a: V = 14
    > a: RT = external(V)
    > a: T = RT * 2
    > a: gap = T - RT
    > a: record RT = 617
      RT = 617, current
    > a: recalc
      T = 1234, current
      gap = 617, current
    > a: record RT = 617
      unchanged
    > a: record RT = 671
      RT = 671, current
    > a: calc gap
      gap = 563, mixed (different versions of RT)
    > a: record RT = 617
      RT = 617, current
    > a: status
      RT    617  current
      T    1234  stale    a change to RT
      V      14  input
      gap   563  mixed    different versions of RT
      recalculate in this order:
        1. T
        2. gap
    """
  expect_transcript(transcript)
}

test "different numbers recorded apart are disputed until someone records again" with scenarios {
  transcript = """
    > laptops a b c
    > a: V = 14
    > a: RT = external(V)
    > a: T = RT * 2
    > sync
      a, b, c caught up in 10 ticks: 14 messages, 0 lost, 0 duplicated, 0 crashes
    > a: record RT = 680
      RT = 680, current
    > b: record RT = 671
      RT = 671, current
    > c: record RT = 680
      RT = 680, current
    > a: calc T
      T = 1360, current
    > sync a c
      a, c caught up in 6 ticks: 11 messages, 4 lost, 0 duplicated, 0 crashes
    > c: status
      RT   680  current
      T   1360  current
      V     14  input
      nothing to recalculate
    > sync
      a, b, c caught up in 10 ticks: 32 messages, 0 lost, 0 duplicated, 0 crashes
    > b: status
      RT     -  disputed
      T   1360  stale     a dispute over RT
      V     14  input
      settle RT: 671 (by b) or 680 (by a, c)
      can't recalculate yet:
        T, because RT is disputed
    > b: calc T
      refused: RT is disputed
    > b: record RT = 675
      RT = 675, current
      this settles the dispute over RT
    > sync
      a, b, c caught up in 10 ticks: 20 messages, 0 lost, 0 duplicated, 0 crashes
    > a: recalc
      T = 1350, current
    """
  expect_transcript(transcript, exit_code: 1)
}

test "a dispute on outdated versions isn't listed" with scenarios {
  transcript = """
    > laptops a b
    > a: V = 14
    > a: RT = external(V)
    > sync
      a, b caught up in 8 ticks: 9 messages, 0 lost, 0 duplicated, 0 crashes
    > a: record RT = 680
      RT = 680, current
    > b: record RT = 671
      RT = 671, current
    > a: V = 15
    > a: record RT = 790
      RT = 790, current
    > a: T = RT * 2
    > sync
      a, b caught up in 7 ticks: 7 messages, 0 lost, 0 duplicated, 0 crashes
    > b: status
      RT  790  current
      T     -  missing
      V    15  input
      recalculate in this order:
        1. T
    > b: recalc
      T = 1580, current
    """
  expect_transcript(transcript)
}

// Two laptops record different numbers apart, and then hear of each other's.
const disputed_records = """
  a: V = 14
  a: RT = external(V)
  a: T = 2 * RT
  a: record RT = 617
  a: calc T
  sync
  a: record RT = 1000
  b: record RT = 99
  sync
  """

test "a dispute over records blocks work only while their versions are current" with scenarios {
  with_tool(() => {
    expect last_output("{disputed_records}\nc: eta = external(RT)\nc: status") == """
      RT      -  disputed
      T    1234  stale     a change to RT
      V      14  input
      eta     -  missing
      settle RT: 99 (by b) or 1000 (by a)
      can't recalculate yet:
      T, because RT is disputed
      eta, because RT is disputed
      """
    expect last_output("{disputed_records}\nc: eta = external(RT)\nc: record eta = 1")
      == "refused: RT is disputed"
    expect last_output("{disputed_records}\nc: record RT = 99")
      == "RT = 99, current\nthis settles the dispute over RT"
    expect last_output("{disputed_records}\nc: V = 15\nc: calc T")
      .ends_with(", stale (a dispute over RT; a change to V)")
    expect last_output("{disputed_records}\nc: V = 15\nc: record RT = 99") == "RT = 99, current"
  })
}

test "a late report on old versions leaves the current record alone" with scenarios {
  transcript = """
    > laptops a
    > a: V = 14
    > a: S = 100
    > a: RT = external(V, S)
    > a: V = 15
    > a: history V
      #a451b814  replaced  by a  14
      #347a8433  accepted  by a  15
    > a: record RT = 790 using V 347a8433
      RT = 790, current
    > a: record RT = 671 using V a451b814, S 8c3e2363
      RT = 671, stale (a change to V)
    > a: record RT = 671 using V a451b814
      unchanged
    > a: status
      RT  790  current
      S   100  input
      V    15  input
      nothing to recalculate
    """
  expect_transcript(transcript)
}

test "a record that can't be made is refused" with scenarios {
  transcript = """
    > laptops a
    > a: V = 14
    > a: S = 100
    > a: record = V * 2
    > a: RT = external(record)
    > a: external = RT + 1
    > a: record RT = 671
      refused: record hasn't been calculated
    > a: record V = 15
      refused: V isn't external
    > a: record record = 28
      refused: record isn't external
    > a: record Q = 1
      refused: Q has no value or formula
    > a: calc record
      record = 28, current
    > a: calc RT
      refused: RT is external
    > a: calc external
      refused: RT needs a record
    > a: record RT = 671 using S 8c3e2363
      refused: RT doesn't rest on S
    > a: record RT = 671 using record a451b814
      refused: record has no number a451b814
    > a: RT = external(V, draft)
    > a: recalc
      can't recalculate yet:
        RT, because draft has no value or formula
        external, because draft has no value or formula
    """
  expect_transcript(transcript, exit_code: 1)
}

test "nothing runs if external(...) is only part of a formula" with scenarios {
  with_tool(() => {
    result = run_command("", input: "laptops a\na: V = 14\na: RT = 2 * external(V)\n")
    expect result.exit_code == 2 and result.stdout == "" and result.stderr.contains("line 3")
  })
}

test "a late report can name a disputed input, or settle an old dispute" with scenarios {
  late = "c: record RT = 99 using V a451b814"
  with_tool(() => {
    expect last_output("a: V = 14\nb: V = 15\na: RT = external(V)\nsync\n{late}")
      == "RT = 99, stale (a dispute over V)"
    expect last_output("{disputed_records}\nc: V = 15\n{late}")
      == "RT = 99, stale (a change to V)\nthis settles the dispute over RT"
  })
}

test "a late report is refused if its id could mean either of two numbers" with scenarios {
  start = "a: V = 13267\nb: V = 172223\na: RT = external(V)\nsync\n"  // Their short ids are equal.
  with_tool(() => {
    expect last_output("{start}c: record RT = 671 using V 3ac345ed")
      == "refused: V has more than one number 3ac345ed"
  })
}

test "each kind of version keeps its id, since scripts name versions by it" with scenarios {
  transcript = """
    > laptops a
    > a: V = 14
    > a: T = 2 * V
    > a: calc T
      T = 28, current
    > a: V = 15
    > a: RT = external(V, T)
    > a: record RT = 671
      RT = 671, mixed (different versions of V)
    > a: history T
      #eccd642e  accepted  by a  2 * V
      #cfe5e36d  stale     by a  28 from formula #eccd642e, V #a451b814
    > a: history RT
      #e48e8460  accepted  by a  external(T, V)
      #240fdbeb  mixed     by a  671 from formula #e48e8460, T #cfe5e36d, V #347a8433
    """
  expect_transcript(transcript)
}

test "a speed that's typed again in another form leaves its tank test current" with scenarios {
  transcript = """
    > laptops a
    > a: V = 15 * 0.5144
    > a: RT = external(V)
    > a: PE = RT * V
    > a: record RT = 671
      RT = 671, current
    > a: recalc
      PE = 5177.44, current
    > a: V = 7.716
      unchanged
    > a: status
      PE  5177.44  current
      RT      671  current
      V     7.716  input
      nothing to recalculate
    """
  expect_transcript(transcript)
}

test "a number is unchanged on any laptop, whichever form came first" with scenarios {
  transcript = """
    > laptops a b
    > a: k = 0.18
    > a: T = 100 * k
    > a: calc T
      T = 18, current
    > sync
      a, b caught up in 8 ticks: 9 messages, 0 lost, 0 duplicated, 0 crashes
    > b: k = 1 - 0.82
      unchanged
    > b: gap = 100.1 - 100
    > sync
      a, b caught up in 7 ticks: 8 messages, 0 lost, 0 duplicated, 0 crashes
    > a: gap = 0.1
      unchanged
    > a: status
      T      18  current
      gap   0.1  input
      k    0.18  input
      nothing to recalculate
    """
  expect_transcript(transcript)
}

test "an input is shown to 12 digits" with scenarios {
  transcript = """
    > laptops a
    > a: big = 1234567890123456
    > a: carry = 0.99999999999999
    > a: minus = -1.1 * 3
    > a: nu = 1.139e-6
    > a: p = pi
    > a: third = 2 / 3
    > a: tiny = 0.00000012
    > a: status
      big    1234567890120000  input
      carry                 1  input
      minus              -3.3  input
      nu          0.000001139  input
      p         3.14159265359  input
      third    0.666666666667  input
      tiny             1.2e-7  input
      nothing to recalculate
    > a: third = 0.666666666667
      unchanged
    > a: carry = 1
      unchanged
    """
  expect_transcript(transcript)
}

test "numbers that show differently are different, however close they are" with scenarios {
  transcript = """
    > laptops a
    > a: x = 1
    > a: z = 0
    > a: y = x + z
    > a: calc y
      y = 1, current
    > a: x = 1.000000000004
      unchanged
    > a: x = 1.00000000001
    > a: z = 1e-20
    > a: status
      x  1.00000000001  input
      y              1  stale  a change to x, z
      z          1e-20  input
      recalculate in this order:
        1. y
    """
  expect_transcript(transcript)
}

test "a number that's typed again adds nothing to the history" with scenarios {
  transcript = """
    > laptops a
    > a: V = 14
    > a: V = 14.00000000000001
      unchanged
    > a: V = 15
    > a: V = 15.000000000001
      unchanged
    > a: history V
      #a451b814  replaced  by a  14
      #347a8433  accepted  by a  15
    """
  expect_transcript(transcript)
}

test "a record counts to 12 digits" with scenarios {
  transcript = """
    > laptops a
    > a: V = 14
    > a: RT = external(V)
    > a: T = RT * 2
    > a: record RT = 68.4 * 9.81
      RT = 671.004, current
    > a: recalc
      T = 1342.01, current
    > a: record RT = 671.004
      unchanged
    > a: recalc
      nothing to recalculate
    > a: record RT = 671.004000001
      RT = 671.004000001, current
    > a: status
      RT  671.004000001  current
      T         1342.01  stale    a change to RT
      V              14  input
      recalculate in this order:
        1. T
    """
  expect_transcript(transcript)
}

test "either side of a dispute settles it, in any form" with scenarios {
  transcript = """
    > laptops a b
    > a: V = 14
    > a: RT = external(V)
    > sync
      a, b caught up in 8 ticks: 9 messages, 0 lost, 0 duplicated, 0 crashes
    > a: record RT = 70.1 * 9.81
      RT = 687.681, current
    > b: record RT = 68.4 * 9.81
      RT = 671.004, current
    > sync
      a, b caught up in 7 ticks: 7 messages, 0 lost, 0 duplicated, 0 crashes
    > a: status
      RT   -  disputed
      V   14  input
      settle RT: 671.004 (by b) or 687.681 (by a)
    > a: record RT = 671.004
      RT = 671.004, current
      this settles the dispute over RT
    > sync
      a, b caught up in 6 ticks: 7 messages, 0 lost, 0 duplicated, 0 crashes
    > b: record RT = 68.4 * 9.81
      unchanged
    """
  expect_transcript(transcript)
}

test "results and the numbers inside a formula aren't rounded to 12 digits" with scenarios {
  transcript = """
    > laptops a
    > a: x = 1
    > a: third = x / 3
    > a: rest = (third - 0.333333333333) * 1e12
    > a: recalc
      third = 0.333333, current
      rest = 0.333289, current
    > a: third = x / 3.00000000000001
    > a: status
      rest   0.333289  stale  a change to third
      third  0.333333  stale  a change to third
      x             1  input
      recalculate in this order:
        1. third
        2. rest
    """
  expect_transcript(transcript)
}

test "two forms of a number that are typed apart are one version, with one result" with scenarios {
  start = """
    a: T = (V - 7.7) * 1e15
    a: RT = external(V)
    sync
    a: V = 15 * 0.5144
    b: V = 7.716
    a: record RT = 671.004
    b: record RT = 68.4 * 9.81
    a: calc T
    b: calc T
    sync
    """
  with_tool(() => {
    expect last_output("{start}\nc: history V") == "#9337dfbf  accepted  by a, b  7.716"
    expect last_output("{start}\nc: history RT").contains("current   by a, b  671.004 from")
    expect last_output("{start}\nc: history T").contains("current   by a, b  1.6e+13 from")
    expect last_output("{start}\nc: recalc") == "nothing to recalculate"
  })
}

test "two laptops that settle a dispute in different forms agree" with scenarios {
  start = "a: V = 15 * 0.5144\nb: V = 8\nsync\n"
  with_tool(() => {
    expect last_output("{start}c: status").ends_with("settle V: 8 (by b) or 7.716 (by a)")
    expect last_output("{start}c: V = 7.716") == "this settles the dispute over V"
    expect last_output("{start}a: V = 15 * 0.5144\nb: V = 7.716\nsync\nc: status")
      == "V  7.716  input\nnothing to recalculate"
  })
}

test "a formula gets the number that's shown for an input or a record" with scenarios {
  rest = "a: rest = (x - 0.666666666667) * 1e12\na: calc rest"
  with_tool(() => {
    expect last_output("a: x = 2 / 3\n{rest}") == "rest = 0, current"
    expect last_output("a: V = 1\na: x = external(V)\na: record x = 2 / 3\n{rest}")
      == "rest = 0, current"
  })
}

// The ids that the tests below name were printed for this script by the release before the
// rounding.
const unrounded_work = """
  a: V = 15 * 0.5144
  a: Fn = V / 30
  a: calc Fn
  a: RT = external(V)
  a: record RT = 68.4 * 9.81
  a: record RT = 671.004
  a: eta = external(Fn, RT)
  a: V = 7.716
  a: V = 8
  a: V = 9
  """

test "an id from before the rounding still names its version in a late report" with scenarios {
  (report, basis) = each(
    ("RT = 700 using V f633ff1c", "V #9337dfbf"),
    ("RT = 700 using V 14b23aae", "V #9337dfbf"),
    ("RT = 700 using V bc22f27c", "V #c628aef0"),
    ("eta = 700 using Fn 79ff25cb, RT 6429bb47", "Fn #93b5da04, RT #d48534e9"),
    ("eta = 700 using Fn 93b5da04, RT 2391d2ed", "Fn #93b5da04, RT #d48534e9"),
  )
  (name, _) = report.cut(' ')
  with_tool(() => {
    history = last_output("{unrounded_work}\nsync\nb: record {report}\nb: history {name}")
    expect history.contains("by b  700 from") and history.ends_with(basis)
  })
}

test "an old id names nothing that the laptop lacks, or that's another figure's" with scenarios {
  late = "record RT = 700 using V f633ff1c"
  with_tool(() => {
    expect last_output("{unrounded_work}\nb: RT = external(V)\nb: {late}")
      == "refused: V has no number f633ff1c"
    expect last_output("{unrounded_work}\na: record eta = 1 using Fn f633ff1c")
      == "refused: Fn has no number f633ff1c"
    expect last_output("{unrounded_work}\na: {late}, S f633ff1c") == "refused: RT doesn't rest on S"
    expect last_output("{unrounded_work}\ncrash a\na: {late}")
      == "refused: a has crashed; restart it first"
    expect last_output(
      "a: V = 7.716\na: RT = external(V)\na: {late}\na: V = 15 * 0.5144\na: {late}"
    ) == "refused: V has no number f633ff1c"
  })
}

test "a late report that forgets a changed figure doesn't replace the current record"
    with scenarios {
  transcript = """
    > laptops a
    > a: V = 14
    > a: T = 2
    > a: RT = external(V, T)
    > a: T = 3
    > a: record RT = 790
      RT = 790, current
    > a: record RT = 671 using V a451b814
      refused: RT already has a record on the current versions; to replace it, leave out using
    > a: record RT = 790 using V a451b814
      unchanged
    > a: record RT = 671 using V a451b814, T 47c2a6be
      RT = 671, stale (a change to T)
    > a: status
      RT  790  current
      T     3  input
      V    14  input
      nothing to recalculate
    > a: record RT = 795
      RT = 795, current
    """
  expect_transcript(transcript, exit_code: 1)
}

test "a late report on an earlier external(...) replaces no record, even a disputed one"
    with scenarios {
  transcript = """
    > laptops a b
    > a: V = 14
    > a: S = 1
    > a: RT = external(V, S)
    > a: RT = external(V)
    > sync
      a, b caught up in 8 ticks: 9 messages, 0 lost, 0 duplicated, 0 crashes
    > a: record RT = 790
      RT = 790, current
    > a: record RT = 671 using V a451b814
      refused: RT already has a record on the current versions; to replace it, leave out using
    > b: record RT = 795 using V a451b814
      RT = 795, current
    > sync
      a, b caught up in 7 ticks: 7 messages, 0 lost, 0 duplicated, 0 crashes
    > b: record RT = 795 using V a451b814
      refused: RT already has a record on the current versions; to replace it, leave out using
    > b: record RT = 671 using V 0123abcd
      refused: V has no number 0123abcd
    > b: status
      RT   -  disputed
      S    1  input
      V   14  input
      settle RT: 790 (by a) or 795 (by b)
    > b: record RT = 795
      RT = 795, current
      this settles the dispute over RT
    """
  expect_transcript(transcript, exit_code: 1)
}

test "a record that's made before recalc doesn't correct the last speed's test" with scenarios {
  transcript = """
    > laptops a
    > a: kn = 14
    > a: V = kn * 0.5144
    > a: RT = external(V)
    > a: calc V
      V = 7.2016, current
    > a: record RT = 671
      RT = 671, current
    > a: kn = 15
    > a: record RT = 790
      refused: RT already has a record on these outdated versions; recalc, or name them with using
    > a: record RT = 671
      unchanged
    > a: record RT = 668 using V 0e7cb02c
      RT = 668, stale (a change to kn)
    > a: recalc
      V = 7.716, current
      record RT from V
    > a: record RT = 790
      RT = 790, current
    > a: kn = 16
    > a: calc V
      V = 8.2304, current
    > a: kn = 17
    > a: record RT = 900
      RT = 900, stale (a change to kn)
    """
  expect_transcript(transcript, exit_code: 1)
}

test "a plain number doesn't overrule a record that was made apart" with scenarios {
  transcript = """
    > laptops a b
    > a: V = 14
    > a: RT = external(V)
    > a: PE = RT * V
    > sync
      a, b caught up in 8 ticks: 9 messages, 0 lost, 0 duplicated, 0 crashes
    > a: record RT = 671
      RT = 671, current
    > b: RT = 600
      refused: RT is external; use record
    > sync
      a, b caught up in 7 ticks: 10 messages, 0 lost, 0 duplicated, 0 crashes
    > a: recalc
      PE = 9394, current
    > a: status
      PE  9394  current
      RT   671  current
      V     14  input
      nothing to recalculate
    """
  expect_transcript(transcript, exit_code: 1)
}

test "a plain number doesn't settle disputed records, but can follow an ordinary formula"
    with scenarios {
  transcript = """
    > laptops a b
    > a: V = 14
    > a: RT = external(V)
    > sync
      a, b caught up in 8 ticks: 9 messages, 0 lost, 0 duplicated, 0 crashes
    > a: record RT = 671
      RT = 671, current
    > b: record RT = 680
      RT = 680, current
    > sync
      a, b caught up in 7 ticks: 7 messages, 0 lost, 0 duplicated, 0 crashes
    > a: RT = 671
      refused: RT is external; use record
    > a: RT = 68.4 * 9.81
      refused: RT is external; use record
    > a: status
      RT   -  disputed
      V   14  input
      settle RT: 671 (by a) or 680 (by b)
    > a: RT = 3 * V^2
      RT is no longer external
    > a: recalc
      RT = 588, current
    > a: RT = 600
    > a: status
      RT  600  input
      V    14  input
      nothing to recalculate
    """
  expect_transcript(transcript, exit_code: 1)
}

test "an input can settle a dispute over a formula unless every side is external" with scenarios {
  transcript = """
    > laptops a b
    > a: V = 14
    > a: S = 1
    > a: RT = external(V)
    > b: RT = external(S, V)
    > a: eta = external(V)
    > b: eta = 0.6
    > sync
      a, b caught up in 10 ticks: 14 messages, 0 lost, 0 duplicated, 0 crashes
    > a: RT = 600
      refused: RT is external; use record
    > a: RT = external(V)
      this settles the dispute over RT
    > a: eta = 0.65
      eta is no longer external
      this settles the dispute over eta
    > a: status
      RT      -  missing
      S       1  input
      V      14  input
      eta  0.65  input
      record RT from V
    """
  expect_transcript(transcript, exit_code: 1)
}

test "an input's old id works though it settled a dispute that the rounding removes"
    with scenarios {
  transcript = """
    > laptops a b
    > a: RT = external(V)
    > a: V = 15 * 0.5144
    > b: V = 7.716
    > b: V = 9
    > sync
      a, b caught up in 10 ticks: 14 messages, 0 lost, 0 duplicated, 0 crashes
    > a: V = 10
    > a: record RT = 671 using V 9c4e0a1e
      RT = 671, current
    > a: status
      RT  671  current
      V    10  input
      nothing to recalculate
    """
  expect_transcript(transcript)
}

test "so do the old ids of the work that was built on that input" with scenarios {
  transcript = """
    > laptops a b
    > a: RT = external(W)
    > a: W = V * 2
    > a: V = 15 * 0.5144
    > b: V = 7.716
    > b: V = 9
    > sync
      a, b caught up in 10 ticks: 14 messages, 0 lost, 0 duplicated, 0 crashes
    > a: V = 10
    > a: calc W
      W = 20, current
    > a: V = 11
    > a: calc W
      W = 22, current
    > a: record RT = 671 using W 67fba288
      RT = 671, stale (a change to V)
    > a: record RT = 671 using W 799ad729
      unchanged
    > a: record RT = 790 using W ca12a10c
      RT = 790, current
    """
  expect_transcript(transcript)
}

test "an old id works though it replaced a line that's now refused" with scenarios {
  start = "a: V = 14\na: RT = external(V)\na: T = external(RT)\na: RT = 600\na: RT = 3 * V\n"
  with_tool(() => {
    expect last_output("{start}a: RT = 500\na: record T = 1 using RT ec7e5d5e") == "T = 1, current"
    expect last_output("{start}a: RT = 500\na: record T = 1 using RT ee938bd9")
      == "refused: RT has no number ee938bd9"
  })
}

test "an old id that's also today's id for another number names neither" with scenarios {
  start = "a: V = 58001 / 7\nb: V = 21332\nb: RT = external(V)\n"
  late = "b: record RT = 671 using V 33326660"
  with_tool(() => {
    expect last_output("{start}sync\n{late}") == "refused: V has more than one number 33326660"
    expect last_output("{start}{late}") == "RT = 671, current"
  })
}

test "a record's old id works if its line is refused and another records its number"
    with scenarios {
  start = """
    a: V = 15 * 0.5144
    a: RT = external(V)
    a: T = external(RT)
    a: record RT = 671
    a: record RT = 668 using V f633ff1c
    """
  late = "a: record T = 1 using RT d1efff4b"
  with_tool(() => {
    expect last_output(start).starts_with("refused: RT already has a record on the current")
    expect last_output("{start}\na: record RT = 670\n{late}")
      == "refused: RT has no number d1efff4b"
    expect last_output("{start}\na: record RT = 668\n{late}") == "T = 1, current"
  })
}
