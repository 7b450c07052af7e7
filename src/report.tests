import random
import ./helpers { calculate, enter, merge, record, ship, tank_test }

expect status(Notebook.new()) == ["nothing to recalculate"]

test "the status labels each figure, and says what to do" {
  var book = ship()
  enter(edit book, "speed", "10")
  calculate(edit book, "power")
  enter(edit book, "torque", "power / rpm")
  expect status(book).join("\n") == """
    power       3920  mixed    different versions of speed
    resistance   392  stale    a change to speed
    speed         10  input
    torque         -  missing
    recalculate in this order:
      1. resistance
      2. power
    can't recalculate yet:
      torque, because rpm has no value or formula
    """
}

test "the status shows both sides of a dispute, in the order of their ids" {
  var book = ship(), other = Notebook.new()
  enter(edit other, "speed", "15", "jun")
  enter(edit other, "power", "1.1 * resistance", "jun")
  merge(edit book, other)
  expect status(book).join("\n") == """
    power       5488  stale     a dispute over power, speed
    resistance   392  stale     a dispute over speed
    speed          -  disputed
    settle power: 1.1 * resistance (by jun) or resistance * speed (by minji)
    settle speed: 15 (by jun) or 14 (by minji)
    can't recalculate yet:
      resistance, because speed is disputed
    """
}

test "a mixed result is shown as mixed even when its own formula is disputed" {
  var book = ship(), other = Notebook.new()
  enter(edit book, "speed", "10")
  calculate(edit book, "power")
  enter(edit other, "power", "1.1 * resistance", "jun")
  merge(edit book, other)
  expect status(book)[0]
    == "power       3920  mixed  different versions of speed; a dispute over power"
}

test "a figure that's disputed between an input and a formula shows its result, if it has one" {
  var book = ship(), other = Notebook.new()
  enter(edit book, "torque", "power / 2")
  enter(edit other, "power", "5000", "jun")
  enter(edit other, "torque", "2500", "jun")
  merge(edit book, other)
  expect status(book)[..4].join("\n") == """
    power       5488  stale     a dispute over power
    resistance   392  current
    speed         14  input
    torque         -  disputed
    """
}

test "an input can take a formula's place" {
  var book = ship()
  enter(edit book, "resistance", "400")
  expect status(book)[..2]
    == ["power       5488  stale  a change to resistance", "resistance   400  input"]
}

test "an input is shown to more digits than a result, which is passed on in full" {
  var book = Notebook.new()
  enter(edit book, "a", "1.00000025")
  enter(edit book, "b", "2 * a")
  enter(edit book, "c", "(b - 2) * 1e7")
  for name in ["b", "c"] { calculate(edit book, name) }
  expect status(book)[..3]
    == ["a  1.00000025  input", "b           2  current", "c           5  current"]
}

test "a note counts the figures that it has no room to name" {
  var book = Notebook.new()
  for name in ["e", "d", "c", "b", "a"] { enter(edit book, name, "1") }
  enter(edit book, "total", "a + b + c + d + e")
  calculate(edit book, "total")
  for name in ["e", "d", "c", "b", "a"] { enter(edit book, name, "2") }
  expect note(book, 6) == "a change to a, b, c and 2 more"
}

test "the history has every version, and what each result used" {
  var book = ship()
  enter(edit book, "speed", "10")
  calculate(edit book, "resistance", "jun")
  ids = book.pages.map(page => "#{page.id.short()}")
  expect history(book, "speed").join("\n") == """
    {ids[0]}  replaced  by minji  14
    {ids[5]}  accepted  by minji  10
    """
  expect history(book, "resistance").join("\n") == """
    {ids[1]}  accepted  by minji  2 * speed^2
    {ids[3]}  stale     by minji  392 from formula {ids[1]}, speed {ids[0]}
    {ids[6]}  current   by jun    200 from formula {ids[1]}, speed {ids[5]}
    """
  expect history(book, "rpm") fails Obstacle { name: "rpm", problem: :undefined }
}

test "the history lists records as it does calculations" {
  var book = tank_test()
  for value in [617.0, 671.1234567] { record(edit book, "resistance", value) }
  ids = book.pages.map(page => "#{page.id.short()}")
  expect history(book, "resistance").join("\n") == """
    {ids[1]}  accepted  by minji  external(speed)
    {ids[3]}  stale     by minji  617 from formula {ids[1]}, speed {ids[0]}
    {ids[4]}  current   by minji  671.1234567 from formula {ids[1]}, speed {ids[0]}
    """
}

test "a result on records from two speeds is mixed, and the note blames the speed" {
  var book = tank_test()
  enter(edit book, "gap", "thrust - resistance")
  record(edit book, "resistance", 671.0)
  calculate(edit book, "thrust")
  enter(edit book, "speed", "15")
  record(edit book, "resistance", 790.0)
  calculate(edit book, "gap")
  expect status(book)[0] == "gap          552  mixed    different versions of speed"
}

// The trials have only six figures, so their statuses never need a second batch.
test "results have the same labels and notes together as they have one at a time" (seed: Int) {
  var rng = random.new(seed), book = Notebook.new(), other = Notebook.new()
  inputs = List.filled_by(12, index => "x{index}")
  var figures = copy inputs
  for name in inputs { enter(edit book, name, "1") }
  for index in 0..3 * lineage.batch_size {
    name = "f{rng.below(10)}_{index}"
    terms = List.filled_by(3, _ => copy figures[rng.below(figures.size)])
    enter(edit book, name, "min({terms[0]}, {terms[1]}) + {terms[2]} / 1000")
    calculate(edit book, name)
    figures.push(name)
    if rng.below(20) == 0 { enter(edit book, inputs[rng.below(inputs.size)], "{index}") }
  }

  enter(edit other, inputs[0], "2", "jun")
  for name in inputs[1..9] { enter(edit book, name, "-1") }
  merge(edit book, other)

  together = verdicts(book, book.names())
  expect together.size > lineage.batch_size
  for at, verdict in together {
    expect verdict == Verdict { label: book.label(at), note: note(book, at) }
  }
}
