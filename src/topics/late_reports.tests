// Records with `using`, and the records that are refused because they'd replace others (rule 9).
import server/scenarios
import ../main { expect_transcript, last_output, with_tool }
import ./records { disputed_records }

test "a late report on old versions leaves the current record alone" with scenarios {
  transcript = """
    > laptops a
    > a: V = 14
    > a: S = 100
    > a: RT = external(V, S)
    > a: V = 15
    > a: history V
      #a451b814  replaced  by a  14
      #347a8433  accepted  by a  15
    > a: record RT = 790 using V 347a8433
      RT = 790, current
    > a: record RT = 671 using V a451b814, S 8c3e2363
      RT = 671, stale (a change to V)
    > a: record RT = 671 using V a451b814
      unchanged
    > a: status
      RT  790  current
      S   100  input
      V    15  input
      nothing to recalculate
    """
  expect_transcript(transcript)
}

test "a late report can name a disputed input, or settle an old dispute" with scenarios {
  late = "c: record RT = 99 using V a451b814"
  with_tool(() => {
    expect last_output("a: V = 14\nb: V = 15\na: RT = external(V)\nsync\n{late}")
      == "RT = 99, stale (a dispute over V)"
    expect last_output("{disputed_records}\nc: V = 15\n{late}")
      == "RT = 99, stale (a change to V)\nthis settles the dispute over RT"
  })
}

test "a late report is refused if its id could mean either of two numbers" with scenarios {
  start = "a: V = 13267\nb: V = 172223\na: RT = external(V)\nsync\n"  // Their short ids are equal.
  with_tool(() => {
    expect last_output("{start}c: record RT = 671 using V 3ac345ed")
      == "refused: V has more than one number 3ac345ed"
  })
}

test "a late report that forgets a changed figure doesn't replace the current record"
    with scenarios {
  transcript = """
    > laptops a
    > a: V = 14
    > a: T = 2
    > a: RT = external(V, T)
    > a: T = 3
    > a: record RT = 790
      RT = 790, current
    > a: record RT = 671 using V a451b814
      refused: RT already has a record on the current versions; to replace it, leave out using
    > a: record RT = 790 using V a451b814
      unchanged
    > a: record RT = 671 using V a451b814, T 47c2a6be
      RT = 671, stale (a change to T)
    > a: status
      RT  790  current
      T     3  input
      V    14  input
      nothing to recalculate
    > a: record RT = 795
      RT = 795, current
    """
  expect_transcript(transcript, exit_code: 1)
}

test "a late report on an earlier external(...) replaces no record, even a disputed one"
    with scenarios {
  transcript = """
    > laptops a b
    > a: V = 14
    > a: S = 1
    > a: RT = external(V, S)
    > a: RT = external(V)
    > sync
      a, b caught up in 8 ticks: 9 messages, 0 lost, 0 duplicated, 0 crashes
    > a: record RT = 790
      RT = 790, current
    > a: record RT = 671 using V a451b814
      refused: RT already has a record on the current versions; to replace it, leave out using
    > b: record RT = 795 using V a451b814
      RT = 795, current
    > sync
      a, b caught up in 7 ticks: 7 messages, 0 lost, 0 duplicated, 0 crashes
    > b: record RT = 795 using V a451b814
      refused: RT already has a record on the current versions; to replace it, leave out using
    > b: record RT = 671 using V 0123abcd
      refused: V has no number 0123abcd
    > b: status
      RT   -  disputed
      S    1  input
      V   14  input
      settle RT: 790 (by a) or 795 (by b)
    > b: record RT = 795
      RT = 795, current
      this settles the dispute over RT
    """
  expect_transcript(transcript, exit_code: 1)
}

test "a record that's made before recalc doesn't correct the last speed's test" with scenarios {
  transcript = """
    > laptops a
    > a: kn = 14
    > a: V = kn * 0.5144
    > a: RT = external(V)
    > a: calc V
      V = 7.2016, current
    > a: record RT = 671
      RT = 671, current
    > a: kn = 15
    > a: record RT = 790
      refused: RT already has a record on these outdated versions; recalc, or name them with using
    > a: record RT = 671
      unchanged
    > a: record RT = 668 using V 0e7cb02c
      RT = 668, stale (a change to kn)
    > a: recalc
      V = 7.716, current
      record RT from V
    > a: record RT = 790
      RT = 790, current
    > a: kn = 16
    > a: calc V
      V = 8.2304, current
    > a: kn = 17
    > a: record RT = 900
      RT = 900, stale (a change to kn)
    """
  expect_transcript(transcript, exit_code: 1)
}
