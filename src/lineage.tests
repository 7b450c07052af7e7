// speed (0), two formulas (1, 3), resistance from speed (2), and power from both (4).
fn diamond() -> Lineage {
  var lineage = Lineage.new()
  lineage.add_definition("speed", [])
  lineage.add_definition("resistance", [])
  lineage.add_result("resistance", [1, 0])
  lineage.add_definition("power", [])
  lineage.add_result("power", [3, 2, 0])
  lineage
}

test "two paths to one version are current" {
  expect diamond().label(each(0..5)) == :current
  expect diamond().beneath(4).sorted() == [0, 1, 2, 3, 4]
}

test "a new version makes everything above the old one stale" {
  var lineage = diamond()
  lineage.add_definition("speed", [0])
  expect lineage.heads_of("speed") == [5]
  expect lineage.label(2) == :stale and lineage.label(4) == :stale
}

test "a new formula leaves what's beneath it current" {
  var lineage = diamond()
  lineage.add_definition("power", [3])
  expect lineage.label(2) == :current and lineage.label(4) == :stale
}

test "a dispute makes results stale until a version replaces both sides" {
  var lineage = diamond()
  lineage.add_definition("speed", [])
  lineage.add_result("resistance", [1, 5])
  expect lineage.heads_of("speed") == [0, 5]
  expect lineage.label(2) == :stale and lineage.label(6) == :stale

  lineage.add_definition("speed", [0, 5])
  lineage.add_result("resistance", [1, 7])
  expect lineage.label(6) == :stale and lineage.label(8) == :current
}

test "two paths to different versions are mixed, and so is whatever is built on that" {
  var lineage = diamond()
  lineage.add_definition("speed", each<List<Size>>([0], []))
  lineage.add_result("power", [3, 2, 5])
  lineage.add_definition("torque", [])
  lineage.add_result("torque", [7, 6])
  expect lineage.label(6) == :mixed and lineage.label(8) == :mixed
}
