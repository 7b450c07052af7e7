// Making, outdating, correcting and disputing records (rules 1, 4 and 6).
import server/scenarios
import ../main { expect_transcript, last_output, with_tool }

test "a record goes stale when what it was found from changes" with scenarios {
  transcript = """
    > laptops a
    > a: V = 14
    > a: S = 100
    > a: RT = external(V, S)
    > a: PE = RT * V
    > a: status
      PE    -  missing
      RT    -  missing
      S   100  input
      V    14  input
      record RT from S, V
      can't recalculate yet:
        PE, because RT needs a record
    > a: record RT = 671
      RT = 671, current
    > a: recalc
      PE = 9394, current
    > a: RT = external(S, V, S)
      unchanged
    > a: V = 15
    > a: status
      PE  9394  stale  a change to V
      RT   671  stale  a change to V
      S    100  input
      V     15  input
      record RT from S, V
      can't recalculate yet:
        PE, because RT needs a record
    > a: calc PE
      PE = 10065, mixed (different versions of V)
    > a: record RT = 790
      RT = 790, current
    > a: recalc
      PE = 11850, current
    > a: status
      PE  11850  current
      RT    790  current
      S     100  input
      V      15  input
      nothing to recalculate
    """
  expect_transcript(transcript)
}

test "the plan asks for each record when its turn comes" with scenarios {
  transcript = """
    > laptops a
    > a: kn = 14
    > a: V = kn / 2
    > a: RT = external(V)
    > a: T = RT * 2
    > a: eta = external(T)
    > a: status
      RT    -  missing
      T     -  missing
      V     -  missing
      eta   -  missing
      kn   14  input
      recalculate in this order:
        1. V
      record RT from V
      can't recalculate yet:
        T, because RT needs a record
        eta, because RT needs a record
    > a: recalc
      V = 7, current
      record RT from V
      can't recalculate yet:
        T, because RT needs a record
        eta, because RT needs a record
    > a: record RT = 1200 / 2
      RT = 600, current
    > a: recalc
      T = 1200, current
      record eta from T
    > a: record eta = 0.65123456
      eta = 0.65123456, current
    > a: recalc
      nothing to recalculate
    """
  expect_transcript(transcript)
}

test "a record that can't be made is refused" with scenarios {
  transcript = """
    > laptops a
    > a: V = 14
    > a: S = 100
    > a: record = V * 2
    > a: RT = external(record)
    > a: external = RT + 1
    > a: record RT = 671
      refused: record hasn't been calculated
    > a: record V = 15
      refused: V isn't external
    > a: record record = 28
      refused: record isn't external
    > a: record Q = 1
      refused: Q has no value or formula
    > a: calc record
      record = 28, current
    > a: calc RT
      refused: RT is external
    > a: calc external
      refused: RT needs a record
    > a: record RT = 671 using S 8c3e2363
      refused: RT doesn't rest on S
    > a: record RT = 671 using record a451b814
      refused: record has no number a451b814
    > a: RT = external(V, draft)
    > a: recalc
      can't recalculate yet:
        RT, because draft has no value or formula
        external, because draft has no value or formula
    """
  expect_transcript(transcript, exit_code: 1)
}

test "a correction makes what was built on the old record stale" with scenarios {
  transcript = """
    > laptops a
    > a: V = 14
    > a: RT = external(V)
    > a: T = RT * 2
    > a: gap = T - RT
    > a: record RT = 617
      RT = 617, current
    > a: recalc
      T = 1234, current
      gap = 617, current
    > a: record RT = 617
      unchanged
    > a: record RT = 671
      RT = 671, current
    > a: calc gap
      gap = 563, mixed (different versions of RT)
    > a: record RT = 617
      RT = 617, current
    > a: status
      RT    617  current
      T    1234  stale    a change to RT
      V      14  input
      gap   563  mixed    different versions of RT
      recalculate in this order:
        1. T
        2. gap
    """
  expect_transcript(transcript)
}

test "different numbers recorded apart are disputed until someone records again" with scenarios {
  transcript = """
    > laptops a b c
    > a: V = 14
    > a: RT = external(V)
    > a: T = RT * 2
    > sync
      a, b, c caught up in 10 ticks: 14 messages, 0 lost, 0 duplicated, 0 crashes
    > a: record RT = 680
      RT = 680, current
    > b: record RT = 671
      RT = 671, current
    > c: record RT = 680
      RT = 680, current
    > a: calc T
      T = 1360, current
    > sync a c
      a, c caught up in 6 ticks: 11 messages, 4 lost, 0 duplicated, 0 crashes
    > c: status
      RT   680  current
      T   1360  current
      V     14  input
      nothing to recalculate
    > sync
      a, b, c caught up in 10 ticks: 32 messages, 0 lost, 0 duplicated, 0 crashes
    > b: status
      RT     -  disputed
      T   1360  stale     a dispute over RT
      V     14  input
      settle RT: 671 (by b) or 680 (by a, c)
      can't recalculate yet:
        T, because RT is disputed
    > b: calc T
      refused: RT is disputed
    > b: record RT = 675
      RT = 675, current
      this settles the dispute over RT
    > sync
      a, b, c caught up in 10 ticks: 20 messages, 0 lost, 0 duplicated, 0 crashes
    > a: recalc
      T = 1350, current
    """
  expect_transcript(transcript, exit_code: 1)
}

test "a dispute on outdated versions isn't listed" with scenarios {
  transcript = """
    > laptops a b
    > a: V = 14
    > a: RT = external(V)
    > sync
      a, b caught up in 8 ticks: 9 messages, 0 lost, 0 duplicated, 0 crashes
    > a: record RT = 680
      RT = 680, current
    > b: record RT = 671
      RT = 671, current
    > a: V = 15
    > a: record RT = 790
      RT = 790, current
    > a: T = RT * 2
    > sync
      a, b caught up in 7 ticks: 7 messages, 0 lost, 0 duplicated, 0 crashes
    > b: status
      RT  790  current
      T     -  missing
      V    15  input
      recalculate in this order:
        1. T
    > b: recalc
      T = 1580, current
    """
  expect_transcript(transcript)
}

// Two laptops record different numbers apart, and then hear of each other's.
pub const disputed_records = """
  a: V = 14
  a: RT = external(V)
  a: T = 2 * RT
  a: record RT = 617
  a: calc T
  sync
  a: record RT = 1000
  b: record RT = 99
  sync
  """

test "a dispute over records blocks work only while their versions are current" with scenarios {
  with_tool(() => {
    expect last_output("{disputed_records}\nc: eta = external(RT)\nc: status") == """
      RT      -  disputed
      T    1234  stale     a change to RT
      V      14  input
      eta     -  missing
      settle RT: 99 (by b) or 1000 (by a)
      can't recalculate yet:
      T, because RT is disputed
      eta, because RT is disputed
      """
    expect last_output("{disputed_records}\nc: eta = external(RT)\nc: record eta = 1")
      == "refused: RT is disputed"
    expect last_output("{disputed_records}\nc: record RT = 99")
      == "RT = 99, current\nthis settles the dispute over RT"
    expect last_output("{disputed_records}\nc: V = 15\nc: calc T")
      .ends_with(", stale (a dispute over RT; a change to V)")
    expect last_output("{disputed_records}\nc: V = 15\nc: record RT = 99") == "RT = 99, current"
  })
}
