// speed (0), two formulas (1, 3), resistance from speed (2), and power from both (4).
fn diamond() -> Lineage {
  var lineage = Lineage.new()
  lineage.add_entered(Subject { name: "speed" }, [])
  lineage.add_entered(Subject { name: "resistance" }, [])
  lineage.add_calculated("resistance", [1, 0])
  lineage.add_entered(Subject { name: "power" }, [])
  lineage.add_calculated("power", [3, 2, 0])
  lineage
}

test "two paths to one version are current" {
  expect diamond().label(each(0..5)) == :current
  expect diamond().beneath([4]).sorted() == [0, 1, 2, 3, 4]
}

test "a new version makes everything above the old one stale" {
  var lineage = diamond()
  lineage.add_entered(Subject { name: "speed" }, [0])
  expect lineage.in_play_for(Subject { name: "speed" }) == [5]
  expect lineage.label(2) == :stale and lineage.label(4) == :stale
}

test "a new formula leaves what's beneath it current" {
  var lineage = diamond()
  lineage.add_entered(Subject { name: "power" }, [3])
  expect lineage.label(2) == :current and lineage.label(4) == :stale
}

test "a dispute makes results stale until a version replaces both sides" {
  var lineage = diamond()
  lineage.add_entered(Subject { name: "speed" }, [])
  lineage.add_calculated("resistance", [1, 5])
  expect lineage.in_play_for(Subject { name: "speed" }) == [0, 5]
  expect lineage.label(2) == :stale and lineage.label(6) == :stale

  lineage.add_entered(Subject { name: "speed" }, [0, 5])
  lineage.add_calculated("resistance", [1, 7])
  expect lineage.label(6) == :stale and lineage.label(8) == :current
}

test "two paths to different versions are mixed, and so is whatever is built on that" {
  var lineage = diamond()
  lineage.add_entered(Subject { name: "speed" }, each<List<Size>>([0], []))
  lineage.add_calculated("power", [3, 2, 5])
  lineage.add_entered(Subject { name: "torque" }, [])
  lineage.add_calculated("torque", [7, 6])
  expect lineage.label(6) == :mixed and lineage.label(8) == :mixed
}

// speed (0), two formulas (1, 3), a record of resistance (2), and power from it (4).
fn tank_test() -> Lineage {
  var lineage = Lineage.new()
  lineage.add_entered(Subject { name: "speed" }, [])
  lineage.add_entered(Subject { name: "resistance" }, [])
  lineage.add_entered(Subject { name: "resistance", uses: [1, 0] }, [])
  lineage.add_entered(Subject { name: "power" }, [])
  lineage.add_calculated("power", [3, 2])
  lineage
}

test "a record is current until what it rests on changes" {
  var lineage = tank_test()
  expect lineage.label(2) == :current and lineage.label(4) == :current

  lineage.add_entered(Subject { name: "speed" }, [0])
  expect lineage.label(2) == :stale and lineage.label(4) == :stale
}

test "a second record on the same versions corrects the first, or else disputes it" {
  var lineage = tank_test()
  is_correction = each(true, false)
  lineage.add_entered(lineage.nodes[2].subject(), if is_correction { [2] } else { [] })
  expect lineage.label(1) == :current and lineage.label(2) == :stale and lineage.label(4) == :stale
  expect lineage.label(5) == if is_correction { :current } else { :stale }

  lineage.add_calculated("power", [3, 2, 5])
  expect lineage.label(6) == :mixed
}

test "records on different versions don't conflict, but a result on both is mixed" {
  var lineage = tank_test()
  lineage.add_entered(Subject { name: "speed" }, [0])
  lineage.add_entered(Subject { name: "resistance", uses: [1, 5] }, [])
  lineage.add_entered(Subject { name: "resistance", uses: [1, 0] }, [2])
  lineage.add_calculated("power", [3, 6, 7])
  expect [6, 7, 8].map(at => lineage.label(at)) == [:current, :stale, :mixed]
}
