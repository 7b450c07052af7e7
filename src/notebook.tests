import ./helpers { calculate, definition, enter, merge, record, ship, tank_test }

fn Notebook.speeds(self) -> List<F64> {
  @definitions_in_play("speed")
    .filter_map(at => @pages[at].version.value())
    .sorted_by(value => value)
}

// Two laptops that agree that the speed is 14.
fn two_notebooks() -> (Notebook, Notebook) {
  var book = Notebook.new()
  enter(edit book, "speed", "14")
  (copy book, book)
}

test "a change replaces the version that its author had seen" {
  var (minji, jun) = two_notebooks()
  enter(edit jun, "speed", "15", "jun")
  merge(edit minji, jun)
  expect minji.speeds() == [15.0]
}

test "entering the same number again changes nothing" {
  (book, _) = two_notebooks()
  expect book.redefinition("speed", definition("2 * 7")) == :unchanged(0)
}

test "changes made apart are disputed until someone who has seen both enters one" {
  var (minji, jun) = two_notebooks()
  enter(edit minji, "speed", "15")
  enter(edit jun, "speed", "16", "jun")
  merge(edit minji, jun)
  expect minji.speeds() == [15.0, 16.0]

  enter(edit minji, "speed", "15")
  merge(edit jun, minji)
  expect jun.speeds() == [15.0]
}

test "one entry settles a dispute, however many laptops are in it" {
  var (minji, _) = two_notebooks()
  side_count = each(2, 3, 4, 20)
  for side in 0..side_count {
    var (other, _) = two_notebooks()
    enter(edit other, "speed", "{15 + side}", "laptop {side}")
    merge(edit minji, other)
  }

  expect minji.speeds().size == side_count

  enter(edit minji, "speed", "15")
  expect minji.speeds() == [15.0]
}

test "the same change on two laptops is one version" {
  var (minji, jun) = two_notebooks()
  enter(edit minji, "speed", "15")
  enter(edit jun, "speed", "15.0", "jun")
  merge(edit minji, jun)
  expect minji.definitions_in_play("speed") is [only]
    and minji.pages[only].authors == ["jun", "minji"]
}

test "a change that two laptops made apart is replaced by either one's next change" {
  var (minji, jun) = two_notebooks()
  for speed in ["15", "16"] { enter(edit minji, "speed", speed) }
  enter(edit jun, "speed", "15", "jun")
  merge(edit minji, jun)
  merge(edit jun, minji)
  expect minji.speeds() == [16.0] and jun.speeds() == [16.0]
}

test "two laptops that settle a dispute the same way agree" {
  var (minji, jun) = two_notebooks()
  enter(edit minji, "speed", "15")
  enter(edit jun, "speed", "16", "jun")
  merge(edit minji, jun)
  merge(edit jun, minji)

  enter(edit minji, "speed", "16")
  enter(edit jun, "speed", "16", "jun")
  merge(edit minji, jun)
  expect minji.speeds() == [16.0]
}

test "equal numbers with different histories are disputed" {
  var (minji, jun) = two_notebooks()
  enter(edit minji, "speed", "15")
  for speed in ["16", "15"] { enter(edit jun, "speed", speed, "jun") }
  merge(edit minji, jun)
  expect minji.speeds() == [15.0, 15.0]
}

fn Notebook.shown(self, name: Str) -> Text {
  at = @latest_result(name) else return "none"
  value = @pages[at].version.value() else panic("a result has a value")
  "{value} {@label(at)}"
}

test "a result records the exact versions that it used" {
  book = ship()
  expect book.shown("power") == "5488 current"
  expect book.pages[4].version.content == :result(5488.0, [2, 3, 0].map(at => book.pages[at].id))
}

test "a change to any operand of a long formula makes its result stale" {
  var book = Notebook.new()
  names = List.filled_by(12, index => "x{index}")
  for name in names { enter(edit book, name, "1") }
  enter(edit book, "total", names.join(" + "))
  calculate(edit book, "total")
  expect book.shown("total") == "12 current"

  enter(edit book, names[each(0..12)], "2")
  expect book.shown("total") == "12 stale"
}

test "skipping a step after a change gives a mixed result, and doing it in order mends that" {
  var book = ship()
  enter(edit book, "speed", "10")
  expect book.shown("power") == "5488 stale"

  calculate(edit book, "power")
  expect book.shown("power") == "3920 mixed"

  for name in ["resistance", "power"] { calculate(edit book, name) }
  expect book.shown("power") == "2000 current"
}

test "two versions of one formula make a result mixed" {
  var book = ship()
  enter(edit book, "load", "power + resistance")
  enter(edit book, "resistance", "3 * speed^2")
  expect book.shown("resistance") == "392 stale"

  for name in ["resistance", "load"] { calculate(edit book, name) }
  expect book.shown("load") == "6076 mixed"
}

test "a result that's calculated from one stale result is stale" {
  var book = ship()
  enter(edit book, "margin", "resistance + 8")
  enter(edit book, "speed", "10")
  calculate(edit book, "margin")
  expect book.shown("margin") == "400 stale"
}

test "going back to an old number doesn't revive its results" {
  var book = ship()
  for speed in ["10", "14"] { enter(edit book, "speed", speed) }
  expect book.shown("power") == "5488 stale"
}

test "the same recalculation on two laptops is one result" {
  var minji = ship(), jun = ship()
  enter(edit minji, "speed", "10")
  merge(edit jun, minji)
  calculate(edit minji, "resistance")
  calculate(edit jun, "resistance", "jun")

  page_count = minji.pages.size
  merge(edit minji, jun)
  expect minji.pages.size == page_count and minji.shown("resistance") == "200 current"
  expect minji.pages[page_count - 1].authors == ["jun", "minji"]
}

test "a later result from old inputs doesn't hide the current one" {
  var minji = ship(), jun = ship()
  enter(edit jun, "speed", "9", "jun")
  merge(edit minji, jun)
  enter(edit minji, "speed", "10")
  calculate(edit minji, "resistance")

  late = jun.calculation("resistance")
  minji.add(late, "jun", clock: 1000)
  expect minji.shown("resistance") == "200 current"
}

test "a calculation that can't be done names the figure to blame" {
  var book = ship(), other = Notebook.new()
  enter(edit other, "speed", "15")
  enter(edit book, "torque", "power / rpm")
  enter(edit book, "stress", "torque / 2")
  enter(edit book, "ratio", "1 / (speed - 14)")
  expect book.calculation("speed") fails Obstacle { name: "speed", problem: :is_input }
  expect book.calculation("rpm") fails Obstacle { name: "rpm", problem: :undefined }
  expect book.calculation("torque") fails Obstacle { name: "rpm", problem: :undefined }
  expect book.calculation("stress") fails Obstacle { name: "torque", problem: :not_calculated }
  expect book.calculation("ratio") fails Obstacle { name: "ratio", problem: :not_finite }

  merge(edit book, other)
  expect book.calculation("power") fails Obstacle { name: "speed", problem: :disputed }
}

test "a disputed formula can't be calculated, and nor can what uses its result" {
  var book = ship(), other = Notebook.new()
  enter(edit other, "resistance", "3 * speed^2", "jun")
  merge(edit book, other)
  expect book.calculation(each("resistance", "power")) fails Obstacle {
    name: "resistance",
    problem: :disputed,
  }
}

test "a replaced record is never the latest result, even if it was saved last" {
  var minji = tank_test(), jun = tank_test()
  for value in [617.0, 671.0] { record(edit minji, "resistance", value) }
  enter(edit minji, "speed", "15")

  :new(late) =
    jun.recording("resistance", 617.0, jun.basis("resistance")) else panic("it's jun's first")
  minji.add(late, "jun", clock: 1000)
  expect minji.shown("resistance") == "671 stale"
}

test "a record that can't be made names the figure to blame" {
  var book = tank_test(), other = Notebook.new()
  enter(edit book, "noise", "external(thrust)")
  enter(edit book, "wake", "external(resistance)")
  enter(edit book, "heel", "external(wind)")
  expect book.basis("speed") fails Obstacle { name: "speed", problem: :not_external }
  expect book.basis("thrust") fails Obstacle { name: "thrust", problem: :not_external }
  expect book.basis("rpm") fails Obstacle { name: "rpm", problem: :undefined }
  expect book.basis("heel") fails Obstacle { name: "wind", problem: :undefined }
  expect book.basis("noise") fails Obstacle { name: "thrust", problem: :not_calculated }
  expect book.basis("wake") fails Obstacle { name: "resistance", problem: :needs_record }

  enter(edit other, "speed", "15")
  enter(edit other, "heel", "external(speed)")
  merge(edit book, other)
  expect book.basis("resistance") fails Obstacle { name: "speed", problem: :disputed }
  expect book.basis("heel") fails Obstacle { name: "heel", problem: :disputed }
}

test "equal records are one record only if they replaced the same ones" {
  var minji = tank_test(), jun = tank_test()
  record(edit minji, "resistance", 671.0)
  has_detour = each(false, true)
  if has_detour { record(edit jun, "resistance", 617.0, "jun") }
  record(edit jun, "resistance", 671.0, "jun")
  merge(edit minji, jun)
  expect minji.disputed_records("resistance").size == if has_detour { 2 } else { 0 }
}

test "a record that two laptops made apart is replaced by either one's correction" {
  var minji = tank_test(), jun = tank_test()
  for value in [617.0, 671.0] { record(edit minji, "resistance", value) }
  record(edit jun, "resistance", 617.0, "jun")
  merge(edit jun, minji)
  expect jun.shown("resistance") == "671 current"
}

test "a late report can name any input or result of a source, but not its formula" {
  var book = ship()
  enter(edit book, "resistance", "400")
  enter(edit book, "resistance", "external(speed)")
  for value in [617.0, 671.0] { record(edit book, "resistance", value) }
  enter(edit book, "wake", "external(resistance)")

  page = book.pages[book.history("resistance")[each(0..6)]]
  tested = Map.of_pairs<Text, Text>([("resistance", page.id.short())])
  if page.version.content is :definition(:formula(_) | :external(_), _) {
    expect book.basis("wake", tested) fails Obstacle { name: "resistance", problem: :no_number(_) }
  } else {
    expect book.basis("wake", tested)[1..] == [page.id]
  }
}
