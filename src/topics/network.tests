// Laptops that go offline, crash and catch up (rule 7).
import server/scenarios { CommandResult, run_command, write_file }
import ../main { expect_transcript, script_of, with_tool }

test "a laptop keeps its work through a crash, and its labels until it's back online"
    with scenarios {
  transcript = """
    > laptops a b c
    > a: V = 14
    > a: R = 2 * V^2
    > sync
      a, b, c caught up in 10 ticks: 14 messages, 0 lost, 0 duplicated, 0 crashes
    > offline c
    > c: calc R
      R = 392, current
    > a: V = 15
    > sync a c
      refused: c is offline
    > crash b
    > b: status
      refused: b has crashed; restart it first
    > sync
      refused: fewer than two laptops are running and online
    > restart b
    > sync
      a, b caught up in 6 ticks: 3 messages, 5 lost, 0 duplicated, 0 crashes
    > crash c
    > restart c
    > c: status
      R  392  current
      V   14  input
      nothing to recalculate
    > online c
    > sync
      a, b, c caught up in 13 ticks: 27 messages, 0 lost, 0 duplicated, 0 crashes
    > b: status
      R  392  stale  a change to V
      V   15  input
      recalculate in this order:
        1. R
    """
  expect_transcript(transcript, exit_code: 1)
}

test "a seed gives the same run in every release" with scenarios {
  transcript = """
    > laptops 민지 준호
    > network loss 30% duplicates 10% crashes 20%
    > 민지: 선속 = 14
    > 민지: 저항 = 2 * 선속^2
    > 준호: 동력 = 저항 * 선속
    > run 3
      3 ticks: 2 messages, 0 lost, 0 duplicated, 0 crashes
    > sync
      민지, 준호 caught up in 19 ticks: 29 messages, 11 lost, 1 duplicated, 4 crashes
    > 민지: recalc
      저항 = 392, current
      동력 = 5488, current
    > 준호: recalc
      저항 = 392, current
      동력 = 5488, current
    > sync
      민지, 준호 caught up in 15 ticks: 26 messages, 6 lost, 2 duplicated, 6 crashes
    > 준호: status
      동력  5488  current
      선속    14  input
      저항   392  current
      nothing to recalculate
    > 준호: 선속 = 10
    > 준호: calc 동력
      동력 = 3920, mixed (different versions of 선속)
    > sync
      민지, 준호 caught up in 4 ticks: 8 messages, 1 lost, 0 duplicated, 3 crashes
    > 민지: status
      동력  3920  mixed  different versions of 선속
      선속    10  input
      저항   392  stale  a change to 선속
      recalculate in this order:
        1. 저항
        2. 동력
    """
  with_tool(() => {
    write_file("yard.txt", script_of(transcript))
    expect run_command("--seed 7 yard.txt") == CommandResult { stdout: "{transcript}\n" }
  })
}
