// What `recalc` works out, and what it has to leave (rule 6).
import server/scenarios
import ../main { expect_transcript }

test "recalc does what it can, and says what blocks the rest" with scenarios {
  transcript = """
    > laptops a
    > a: V = 0
    > a: c = c + 1
    > a: d = 2 * draft
    > a: q = 1 / V
    > a: r = q + 1
    > a: s = V + 1
    > a: calc q
      refused: the formula for q gives no finite number
    > a: calc V
      refused: V is an input
    > a: recalc
      s = 1, current
      can't recalculate yet:
        c, because c depends on itself
        d, because draft has no value or formula
        q, because the formula for q gives no finite number
        r, because the formula for q gives no finite number
    """
  expect_transcript(transcript, exit_code: 1)
}

test "recalc follows the usual conventions of arithmetic" with scenarios {
  transcript = """
    > laptops a
    > a: x = 3
    > a: f = -x^2
    > a: g = 2^x^2
    > a: h = max(sqrt(x + 13), cbrt(9 * x)) + min(x, abs(-2))
    > a: k = log10(1000) * ln(exp(x)) + cos(pi * x)
    > a: m = 1 / x
    > a: recalc
      f = -9, current
      g = 512, current
      h = 6, current
      k = 8, current
      m = 0.333333, current
    """
  expect_transcript(transcript)
}
