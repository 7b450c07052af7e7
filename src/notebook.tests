import ./helpers { definition, enter, merge }

fn Notebook.speeds(self) -> List<F64> {
  @heads("speed").filter_map(at => @pages[at].version.value()).sorted_by(value => value)
}

// Two laptops that agree that the speed is 14.
fn two_notebooks() -> (Notebook, Notebook) {
  var book = Notebook.new()
  enter(edit book, "speed", "14")
  (copy book, book)
}

test "a change replaces the version that its author had seen" {
  var (minji, jun) = two_notebooks()
  enter(edit jun, "speed", "15", "jun")
  merge(edit minji, jun)
  expect minji.speeds() == [15.0]
}

test "entering the same number again changes nothing" {
  (book, _) = two_notebooks()
  expect book.redefinition("speed", definition("2 * 7")) is none
}

test "changes made apart are disputed until someone who has seen both enters one" {
  var (minji, jun) = two_notebooks()
  enter(edit minji, "speed", "15")
  enter(edit jun, "speed", "16", "jun")
  merge(edit minji, jun)
  expect minji.speeds() == [15.0, 16.0]

  enter(edit minji, "speed", "15")
  merge(edit jun, minji)
  expect jun.speeds() == [15.0]
}

test "the same change on two laptops is one version" {
  var (minji, jun) = two_notebooks()
  enter(edit minji, "speed", "15")
  enter(edit jun, "speed", "15.0", "jun")
  merge(edit minji, jun)
  expect minji.heads("speed") is [only] and minji.pages[only].authors == ["jun", "minji"]
}

test "two laptops that settle a dispute the same way agree" {
  var (minji, jun) = two_notebooks()
  enter(edit minji, "speed", "15")
  enter(edit jun, "speed", "16", "jun")
  merge(edit minji, jun)
  merge(edit jun, minji)

  enter(edit minji, "speed", "16")
  enter(edit jun, "speed", "16", "jun")
  merge(edit minji, jun)
  expect minji.speeds() == [16.0]
}

test "equal numbers with different histories are disputed" {
  var (minji, jun) = two_notebooks()
  enter(edit minji, "speed", "15")
  for speed in ["16", "15"] { enter(edit jun, "speed", speed, "jun") }
  merge(edit minji, jun)
  expect minji.speeds() == [15.0, 15.0]
}
