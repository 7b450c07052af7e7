// Which results are current, stale or mixed, and what their notes say (rules 1 and 2).
import server/scenarios
import ../main { expect_transcript, last_output, with_tool }

test "results from two sides of a dispute meet in a mixed result" with scenarios {
  script = """
    a: 저항 = 2 * 선속
    a: 반류 = 선속 / 10
    a: 추력 = 저항 + 반류
    sync
    a: 선속 = 10
    a: calc 저항
    b: 선속 = 20
    b: calc 반류
    sync
    c: calc 추력
    """
  with_tool(() => {
    expect last_output(script) == "추력 = 22, mixed (different versions of 선속)"
  })
}

fn stale_row(n: Int) -> Text {
  "  s{n}  {"{5 * n}".pad_start(3)}  stale  a change to p, q, r and 2 more"
}

test "a long status gives each result its own note, and counts the figures that don't fit"
    with scenarios {
  inputs = ["p", "q", "r", "t", "u"]
  shares = List.filled_by(69, index => index + 10)  // With s79 and W, they fill more than a batch.
  transcript = """
    > laptops a
    {inputs.map(name => "> a: {name} = 1").join("\n")}
    > a: W = p + q + r + t + u
    {shares.map(n => "> a: s{n} = {n} * W + 0").join("\n")}
    > a: s79 = 79 * W + u
    > a: recalc
      W = 5, current
    {shares.map(n => "  s{n} = {5 * n}, current").join("\n")}
      s79 = 396, current
    {inputs.map(name => "> a: {name} = 2").join("\n")}
    > a: calc s79
      s79 = 397, mixed (different versions of u; a change to p, q, r and 1 more)
    > a: status
      W      5  stale  a change to p, q, r and 2 more
      p      2  input
      q      2  input
      r      2  input
    {shares.map(n => stale_row(n)).join("\n")}
      s79  397  mixed  different versions of u; a change to p, q, r and 1 more
      t      2  input
      u      2  input
      recalculate in this order:
        1. W
    {shares.map(n => "    {n - 8}. s{n}").join("\n")}
        71. s79
    """
  expect_transcript(transcript)
}
