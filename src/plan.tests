import ./helpers { calculate, enter, merge, ship }

fn waits(book: Notebook) -> List<Text> {
  of(book).blocked.map(each => "{each.name}: {each.obstacle.name} {each.obstacle.problem}")
}

expect of(Notebook.new()) == Plan {}
expect of(ship()) == Plan {}

test "a figure comes after those that it uses, whatever their names" {
  var book = ship()
  enter(edit book, "speed", "10")
  enter(edit book, "load", "power + resistance")
  expect of(book) == Plan { ready: ["resistance", "power", "load"] }

  calculate(edit book, "resistance")
  expect of(book) == Plan { ready: ["power", "load"] }
}

test "a figure comes after every operand of a long formula" {
  var book = Notebook.new()
  names = List.filled_by(12, index => "x{index}")
  enter(edit book, "speed", "14")
  for name in names { enter(edit book, name, "2 * speed") }
  total = each("sum", "yield")  // One sorts before its operands, and the other after.
  enter(edit book, total, names.join(" + "))
  expect of(book).ready.size == 13 and of(book).ready[12] == total
}

test "a dispute blocks only what's built on it" {
  var book = ship(), other = Notebook.new()
  enter(edit other, "speed", "15")
  enter(edit other, "draft", "9")
  enter(edit other, "diameter", "0.7 * draft")
  merge(edit book, other)
  expect of(book).disputed == ["speed"] and of(book).ready == ["diameter"]
  expect waits(book) == ["resistance: speed disputed", "power: speed disputed"]
}

test "a missing figure blocks what's built on it" {
  var book = ship()
  enter(edit book, "resistance", "drag * speed^2")
  expect waits(book) == ["resistance: drag undefined", "power: drag undefined"]
}

test "a formula that would fail on the new numbers isn't listed as ready" {
  var book = ship()
  enter(edit book, "ratio", "1 / resistance")
  enter(edit book, "speed", "0")
  expect of(book).ready == ["resistance", "power"]
  expect waits(book) == ["ratio: ratio not_finite"]
}

test "formulas from two laptops can form a circle" {
  var minji = Notebook.new(), jun = Notebook.new()
  enter(edit minji, "a", "b + 1")
  enter(edit minji, "c", "a + 1")
  enter(edit jun, "b", "a + 1")
  enter(edit jun, "d", "d + 1")
  merge(edit minji, jun)
  expect waits(minji) == ["b: b circular", "a: a circular", "c: a circular", "d: d circular"]
}

test "a record is asked for once its sources will be current, and what uses it waits" {
  var book = ship()
  enter(edit book, "speed", "10")
  enter(edit book, "wake", "external(speed)")
  enter(edit book, "cavitation", "external(speed, power)")
  enter(edit book, "thrust", "resistance / wake")
  enter(edit book, "noise", "external(thrust)")
  expect of(book).ready == ["resistance", "power"]
  expect of(book).to_record == [
    Request { name: "cavitation", sources: ["power", "speed"] },
    Request { name: "wake", sources: ["speed"] },
  ]
  expect waits(book) == ["thrust: wake needs_record", "noise: wake needs_record"]
}

test "an external figure is blocked as a formula would be" {
  var book = ship(), other = Notebook.new()
  enter(edit other, "draft", "9")
  enter(edit book, "draft", "10")
  merge(edit book, other)
  enter(edit book, "ratio", "1 / (speed - 14)")
  enter(edit book, "a", "external(draft, speed)")
  enter(edit book, "b", "external(rpm)")
  enter(edit book, "c", "external(c)")
  enter(edit book, "d", "external(ratio)")
  expect of(book).to_record == []
  expect waits(book) == [
    "a: draft disputed",
    "b: rpm undefined",
    "c: c circular",
    "ratio: ratio not_finite",
    "d: ratio not_finite",
  ]
}
