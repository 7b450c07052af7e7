// Inputs and records count to 12 digits, and nothing else is rounded (rule 11).
import server/scenarios
import ../main { expect_transcript, last_output, with_tool }

test "an input is shown to 12 digits" with scenarios {
  transcript = """
    > laptops a
    > a: big = 1234567890123456
    > a: carry = 0.99999999999999
    > a: minus = -1.1 * 3
    > a: nu = 1.139e-6
    > a: p = pi
    > a: third = 2 / 3
    > a: tiny = 0.00000012
    > a: status
      big    1234567890120000  input
      carry                 1  input
      minus              -3.3  input
      nu          0.000001139  input
      p         3.14159265359  input
      third    0.666666666667  input
      tiny             1.2e-7  input
      nothing to recalculate
    > a: third = 0.666666666667
      unchanged
    > a: carry = 1
      unchanged
    """
  expect_transcript(transcript)
}

test "a record counts to 12 digits" with scenarios {
  transcript = """
    > laptops a
    > a: V = 14
    > a: RT = external(V)
    > a: T = RT * 2
    > a: record RT = 68.4 * 9.81
      RT = 671.004, current
    > a: recalc
      T = 1342.01, current
    > a: record RT = 671.004
      unchanged
    > a: recalc
      nothing to recalculate
    > a: record RT = 671.004000001
      RT = 671.004000001, current
    > a: status
      RT  671.004000001  current
      T         1342.01  stale    a change to RT
      V              14  input
      recalculate in this order:
        1. T
    """
  expect_transcript(transcript)
}

test "a formula gets the number that's shown for an input or a record" with scenarios {
  rest = "a: rest = (x - 0.666666666667) * 1e12\na: calc rest"
  with_tool(() => {
    expect last_output("a: x = 2 / 3\n{rest}") == "rest = 0, current"
    expect last_output("a: V = 1\na: x = external(V)\na: record x = 2 / 3\n{rest}")
      == "rest = 0, current"
  })
}

test "results and the numbers inside a formula aren't rounded to 12 digits" with scenarios {
  transcript = """
    > laptops a
    > a: x = 1
    > a: third = x / 3
    > a: rest = (third - 0.333333333333) * 1e12
    > a: recalc
      third = 0.333333, current
      rest = 0.333289, current
    > a: third = x / 3.00000000000001
    > a: status
      rest   0.333289  stale  a change to third
      third  0.333333  stale  a change to third
      x             1  input
      recalculate in this order:
        1. third
        2. rest
    """
  expect_transcript(transcript)
}

test "numbers that show differently are different, however close they are" with scenarios {
  transcript = """
    > laptops a
    > a: x = 1
    > a: z = 0
    > a: y = x + z
    > a: calc y
      y = 1, current
    > a: x = 1.000000000004
      unchanged
    > a: x = 1.00000000001
    > a: z = 1e-20
    > a: status
      x  1.00000000001  input
      y              1  stale  a change to x, z
      z          1e-20  input
      recalculate in this order:
        1. y
    """
  expect_transcript(transcript)
}

test "a speed that's typed again in another form leaves its tank test current" with scenarios {
  transcript = """
    > laptops a
    > a: V = 15 * 0.5144
    > a: RT = external(V)
    > a: PE = RT * V
    > a: record RT = 671
      RT = 671, current
    > a: recalc
      PE = 5177.44, current
    > a: V = 7.716
      unchanged
    > a: status
      PE  5177.44  current
      RT      671  current
      V     7.716  input
      nothing to recalculate
    """
  expect_transcript(transcript)
}

test "a number that's typed again adds nothing to the history" with scenarios {
  transcript = """
    > laptops a
    > a: V = 14
    > a: V = 14.00000000000001
      unchanged
    > a: V = 15
    > a: V = 15.000000000001
      unchanged
    > a: history V
      #a451b814  replaced  by a  14
      #347a8433  accepted  by a  15
    """
  expect_transcript(transcript)
}

test "a number is unchanged on any laptop, whichever form came first" with scenarios {
  transcript = """
    > laptops a b
    > a: k = 0.18
    > a: T = 100 * k
    > a: calc T
      T = 18, current
    > sync
      a, b caught up in 8 ticks: 9 messages, 0 lost, 0 duplicated, 0 crashes
    > b: k = 1 - 0.82
      unchanged
    > b: gap = 100.1 - 100
    > sync
      a, b caught up in 7 ticks: 8 messages, 0 lost, 0 duplicated, 0 crashes
    > a: gap = 0.1
      unchanged
    > a: status
      T      18  current
      gap   0.1  input
      k    0.18  input
      nothing to recalculate
    """
  expect_transcript(transcript)
}

test "two forms of a number that are typed apart are one version, with one result" with scenarios {
  start = """
    a: T = (V - 7.7) * 1e15
    a: RT = external(V)
    sync
    a: V = 15 * 0.5144
    b: V = 7.716
    a: record RT = 671.004
    b: record RT = 68.4 * 9.81
    a: calc T
    b: calc T
    sync
    """
  with_tool(() => {
    expect last_output("{start}\nc: history V") == "#9337dfbf  accepted  by a, b  7.716"
    expect last_output("{start}\nc: history RT").contains("current   by a, b  671.004 from")
    expect last_output("{start}\nc: history T").contains("current   by a, b  1.6e+13 from")
    expect last_output("{start}\nc: recalc") == "nothing to recalculate"
  })
}

test "either side of a dispute settles it, in any form" with scenarios {
  transcript = """
    > laptops a b
    > a: V = 14
    > a: RT = external(V)
    > sync
      a, b caught up in 8 ticks: 9 messages, 0 lost, 0 duplicated, 0 crashes
    > a: record RT = 70.1 * 9.81
      RT = 687.681, current
    > b: record RT = 68.4 * 9.81
      RT = 671.004, current
    > sync
      a, b caught up in 7 ticks: 7 messages, 0 lost, 0 duplicated, 0 crashes
    > a: status
      RT   -  disputed
      V   14  input
      settle RT: 671.004 (by b) or 687.681 (by a)
    > a: record RT = 671.004
      RT = 671.004, current
      this settles the dispute over RT
    > sync
      a, b caught up in 6 ticks: 7 messages, 0 lost, 0 duplicated, 0 crashes
    > b: record RT = 68.4 * 9.81
      unchanged
    """
  expect_transcript(transcript)
}

test "two laptops that settle a dispute in different forms agree" with scenarios {
  start = "a: V = 15 * 0.5144\nb: V = 8\nsync\n"
  with_tool(() => {
    expect last_output("{start}c: status").ends_with("settle V: 8 (by b) or 7.716 (by a)")
    expect last_output("{start}c: V = 7.716") == "this settles the dispute over V"
    expect last_output("{start}a: V = 15 * 0.5144\nb: V = 7.716\nsync\nc: status")
      == "V  7.716  input\nnothing to recalculate"
  })
}
