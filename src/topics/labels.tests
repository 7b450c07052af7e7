// Which results are current, stale or mixed, and what their notes say (rules 1 and 2).
import server/scenarios
import ../main { last_output, with_tool }

test "results from two sides of a dispute meet in a mixed result" with scenarios {
  script = """
    a: 저항 = 2 * 선속
    a: 반류 = 선속 / 10
    a: 추력 = 저항 + 반류
    sync
    a: 선속 = 10
    a: calc 저항
    b: 선속 = 20
    b: calc 반류
    sync
    c: calc 추력
    """
  with_tool(() => {
    expect last_output(script) == "추력 = 22, mixed (different versions of 선속)"
  })
}
