// The ids that earlier releases printed still work (rule 12). The tests on random scripts are in
// src/old_ids.tests.
import server/scenarios
import ../main { expect_transcript, last_output, with_tool }

test "each kind of version keeps its id, since scripts name versions by it" with scenarios {
  transcript = """
    > laptops a
    > a: V = 14
    > a: T = 2 * V
    > a: calc T
      T = 28, current
    > a: V = 15
    > a: RT = external(V, T)
    > a: record RT = 671
      RT = 671, mixed (different versions of V)
    > a: history T
      #eccd642e  accepted  by a  2 * V
      #cfe5e36d  stale     by a  28 from formula #eccd642e, V #a451b814
    > a: history RT
      #e48e8460  accepted  by a  external(T, V)
      #240fdbeb  mixed     by a  671 from formula #e48e8460, T #cfe5e36d, V #347a8433
    """
  expect_transcript(transcript)
}

// The ids that the tests below name were printed for this script by the release before the
// rounding.
const unrounded_work = """
  a: V = 15 * 0.5144
  a: Fn = V / 30
  a: calc Fn
  a: RT = external(V)
  a: record RT = 68.4 * 9.81
  a: record RT = 671.004
  a: eta = external(Fn, RT)
  a: V = 7.716
  a: V = 8
  a: V = 9
  """

test "an id from before the rounding still names its version in a late report" with scenarios {
  (report, basis) = each(
    ("RT = 700 using V f633ff1c", "V #9337dfbf"),
    ("RT = 700 using V 14b23aae", "V #9337dfbf"),
    ("RT = 700 using V bc22f27c", "V #c628aef0"),
    ("eta = 700 using Fn 79ff25cb, RT 6429bb47", "Fn #93b5da04, RT #d48534e9"),
    ("eta = 700 using Fn 93b5da04, RT 2391d2ed", "Fn #93b5da04, RT #d48534e9"),
  )
  (name, _) = report.cut(' ')
  with_tool(() => {
    history = last_output("{unrounded_work}\nsync\nb: record {report}\nb: history {name}")
    expect history.contains("by b  700 from") and history.ends_with(basis)
  })
}

test "an old id names nothing that the laptop lacks, or that's another figure's" with scenarios {
  late = "record RT = 700 using V f633ff1c"
  with_tool(() => {
    expect last_output("{unrounded_work}\nb: RT = external(V)\nb: {late}")
      == "refused: V has no number f633ff1c"
    expect last_output("{unrounded_work}\na: record eta = 1 using Fn f633ff1c")
      == "refused: Fn has no number f633ff1c"
    expect last_output("{unrounded_work}\na: {late}, S f633ff1c") == "refused: RT doesn't rest on S"
    expect last_output("{unrounded_work}\ncrash a\na: {late}")
      == "refused: a has crashed; restart it first"
    expect last_output(
      "a: V = 7.716\na: RT = external(V)\na: {late}\na: V = 15 * 0.5144\na: {late}"
    ) == "refused: V has no number f633ff1c"
  })
}

test "an input's old id works though it settled a dispute that the rounding removes"
    with scenarios {
  transcript = """
    > laptops a b
    > a: RT = external(V)
    > a: V = 15 * 0.5144
    > b: V = 7.716
    > b: V = 9
    > sync
      a, b caught up in 10 ticks: 14 messages, 0 lost, 0 duplicated, 0 crashes
    > a: V = 10
    > a: record RT = 671 using V 9c4e0a1e
      RT = 671, current
    > a: status
      RT  671  current
      V    10  input
      nothing to recalculate
    """
  expect_transcript(transcript)
}

test "so do the old ids of the work that was built on that input" with scenarios {
  transcript = """
    > laptops a b
    > a: RT = external(W)
    > a: W = V * 2
    > a: V = 15 * 0.5144
    > b: V = 7.716
    > b: V = 9
    > sync
      a, b caught up in 10 ticks: 14 messages, 0 lost, 0 duplicated, 0 crashes
    > a: V = 10
    > a: calc W
      W = 20, current
    > a: V = 11
    > a: calc W
      W = 22, current
    > a: record RT = 671 using W 67fba288
      RT = 671, stale (a change to V)
    > a: record RT = 671 using W 799ad729
      unchanged
    > a: record RT = 790 using W ca12a10c
      RT = 790, current
    """
  expect_transcript(transcript)
}

test "an old id works though it replaced a line that's now refused" with scenarios {
  start = "a: V = 14\na: RT = external(V)\na: T = external(RT)\na: RT = 600\na: RT = 3 * V\n"
  with_tool(() => {
    expect last_output("{start}a: RT = 500\na: record T = 1 using RT ec7e5d5e") == "T = 1, current"
    expect last_output("{start}a: RT = 500\na: record T = 1 using RT ee938bd9")
      == "refused: RT has no number ee938bd9"
  })
}

test "a record's old id works if its line is refused and another records its number"
    with scenarios {
  start = """
    a: V = 15 * 0.5144
    a: RT = external(V)
    a: T = external(RT)
    a: record RT = 671
    a: record RT = 668 using V f633ff1c
    """
  late = "a: record T = 1 using RT d1efff4b"
  with_tool(() => {
    expect last_output(start).starts_with("refused: RT already has a record on the current")
    expect last_output("{start}\na: record RT = 670\n{late}")
      == "refused: RT has no number d1efff4b"
    expect last_output("{start}\na: record RT = 668\n{late}") == "T = 1, current"
  })
}

test "an old id that's also today's id for another number names neither" with scenarios {
  start = "a: V = 58001 / 7\nb: V = 21332\nb: RT = external(V)\n"
  late = "b: record RT = 671 using V 33326660"
  with_tool(() => {
    expect last_output("{start}sync\n{late}") == "refused: V has more than one number 33326660"
    expect last_output("{start}{late}") == "RT = 671, current"
  })
}

test "an old id that fits two numbers is refused before the rest of its report is looked at"
    with scenarios {
  start = "a: V = 58001 / 7\nb: V = 21332\nb: RT = external(V)\nsync\n"
  report = each("V = 1 using V 33326660", "RT = 671 using S 0123abcd, V 33326660")
  with_tool(() => {
    expect last_output("{start}b: record {report}")
      == "refused: V has more than one number 33326660"
  })
}

test "an id names one number until a sync brings another that it used to name" with scenarios {
  transcript = """
    > laptops a b
    > a: V = 58001 / 7
    > b: V = 21332
    > b: RT = external(V)
    > b: record RT = 671 using V 33326660
      RT = 671, current
    > sync
      a, b caught up in 10 ticks: 14 messages, 0 lost, 0 duplicated, 0 crashes
    > b: record RT = 668 using V 33326660
      refused: V has more than one number 33326660
    """
  expect_transcript(transcript, exit_code: 1)
}
