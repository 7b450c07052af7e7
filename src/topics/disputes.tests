// Inputs and formulas that are changed apart (rules 4, 5 and 8).
import server/scenarios
import ../main { expect_transcript }

test "a formula can be mixed, disputed and settled, as an input can" with scenarios {
  transcript = """
    > laptops a b
    > a: V = 14
    > a: R = 2 * V
    > a: T = R + 1
    > a: gap = T - R
    > a: recalc
      R = 28, current
      T = 29, current
      gap = 1, current
    > sync
      a, b caught up in 8 ticks: 9 messages, 0 lost, 0 duplicated, 0 crashes
    > a: R = 3 * V
    > a: calc R
      R = 42, current
    > a: calc gap
      gap = -13, mixed (different versions of R)
    > b: R = 4 * V
    > sync
      a, b caught up in 7 ticks: 7 messages, 0 lost, 0 duplicated, 0 crashes
    > b: calc T
      refused: R is disputed
    > b: R = (4*V)
      this settles the dispute over R
    > b: R = 4 * V
      unchanged
    > b: recalc
      R = 56, current
      T = 57, current
      gap = 1, current
    """
  expect_transcript(transcript, exit_code: 1)
}

test "an equal number is the same version only if it replaced the same ones" with scenarios {
  transcript = """
    > laptops a b
    > a: V = 14
    > a: T = 9
    > a: P = V * T
    > a: calc P
      P = 126, current
    > sync
      a, b caught up in 8 ticks: 9 messages, 0 lost, 0 duplicated, 0 crashes
    > a: V = 15
    > b: V = 15
    > a: T = 10
    > b: T = 11
    > b: T = 10
    > sync
      a, b caught up in 7 ticks: 7 messages, 0 lost, 0 duplicated, 0 crashes
    > a: calc P
      refused: T is disputed
    > a: V = 15
      unchanged
    > a: T = 10
      this settles the dispute over T
    > a: V = 14
    > a: T = 9
    > a: status
      P  126  stale  a change to T, V
      T    9  input
      V   14  input
      recalculate in this order:
        1. P
    """
  expect_transcript(transcript, exit_code: 1)
}
