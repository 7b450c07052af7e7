// Declaring a figure external, and what may take the place of its `external(...)` (rule 10).
import server/scenarios { run_command }
import ../main { expect_transcript, last_output, with_tool }

test "an external figure is a formula that can't be calculated" with scenarios {
  start = "a: V = 14\na: RT = external(V, S)\na: T = 2 * RT\n"
  with_tool(() => {
    expect last_output("{start}a: RT = external(S, V, S)") == "unchanged"
    expect last_output("{start}a: calc RT") == "refused: RT is external"
    expect last_output("{start}a: calc T") == "refused: RT needs a record"
    expect last_output("{start}a: history RT").ends_with("accepted  by a  external(S, V)")
    expect last_output("{start}b: RT = external(V)\nsync\nc: calc T") == "refused: RT is disputed"
    expect last_output("{start}a: S = 7 * V\na: status") == """
      RT   -  missing
      S    -  missing
      T    -  missing
      V   14  input
      recalculate in this order:
      1. S
      record RT from S, V
      can't recalculate yet:
      T, because RT needs a record
      """
  })
}

test "nothing runs if external(...) is only part of a formula" with scenarios {
  with_tool(() => {
    result = run_command("", input: "laptops a\na: V = 14\na: RT = 2 * external(V)\n")
    expect result.exit_code == 2 and result.stdout == "" and result.stderr.contains("line 3")
  })
}

test "an old estimate of an external figure can be used, as any stale result can" with scenarios {
  start = "a: V = 14\na: RT = 50 * V\na: T = 2 * RT\na: recalc\na: RT = external(V)\n"
  with_tool(() => {
    expect last_output("{start}a: calc T") == "T = 1400, stale (a change to RT)"
    expect last_output("{start}a: recalc")
      == "record RT from V\ncan't recalculate yet:\nT, because RT needs a record"
  })
}

test "a plain number doesn't overrule a record that was made apart" with scenarios {
  transcript = """
    > laptops a b
    > a: V = 14
    > a: RT = external(V)
    > a: PE = RT * V
    > sync
      a, b caught up in 8 ticks: 9 messages, 0 lost, 0 duplicated, 0 crashes
    > a: record RT = 671
      RT = 671, current
    > b: RT = 600
      refused: RT is external; use record
    > sync
      a, b caught up in 7 ticks: 10 messages, 0 lost, 0 duplicated, 0 crashes
    > a: recalc
      PE = 9394, current
    > a: status
      PE  9394  current
      RT   671  current
      V     14  input
      nothing to recalculate
    """
  expect_transcript(transcript, exit_code: 1)
}

test "a plain number doesn't settle disputed records, but can follow an ordinary formula"
    with scenarios {
  transcript = """
    > laptops a b
    > a: V = 14
    > a: RT = external(V)
    > sync
      a, b caught up in 8 ticks: 9 messages, 0 lost, 0 duplicated, 0 crashes
    > a: record RT = 671
      RT = 671, current
    > b: record RT = 680
      RT = 680, current
    > sync
      a, b caught up in 7 ticks: 7 messages, 0 lost, 0 duplicated, 0 crashes
    > a: RT = 671
      refused: RT is external; use record
    > a: RT = 68.4 * 9.81
      refused: RT is external; use record
    > a: status
      RT   -  disputed
      V   14  input
      settle RT: 671 (by a) or 680 (by b)
    > a: RT = 3 * V^2
      RT is no longer external
    > a: recalc
      RT = 588, current
    > a: RT = 600
    > a: status
      RT  600  input
      V    14  input
      nothing to recalculate
    """
  expect_transcript(transcript, exit_code: 1)
}

test "an input can settle a dispute over a formula unless every side is external" with scenarios {
  transcript = """
    > laptops a b
    > a: V = 14
    > a: S = 1
    > a: RT = external(V)
    > b: RT = external(S, V)
    > a: eta = external(V)
    > b: eta = 0.6
    > sync
      a, b caught up in 10 ticks: 14 messages, 0 lost, 0 duplicated, 0 crashes
    > a: RT = 600
      refused: RT is external; use record
    > a: RT = external(V)
      this settles the dispute over RT
    > a: eta = 0.65
      eta is no longer external
      this settles the dispute over eta
    > a: status
      RT      -  missing
      S       1  input
      V      14  input
      eta  0.65  input
      record RT from V
    """
  expect_transcript(transcript, exit_code: 1)
}
