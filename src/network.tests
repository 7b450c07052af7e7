import ./versions { Version }

// Three laptops, each with an input of its own.
fn fleet(seed: Int, faults: Faults) -> Network {
  var network = Network(seed)
  network.faults = faults
  for name in ["minji", "jun", "seo"] {
    var machine = Machine(name)
    machine.save(Version { name: "{name}_input", content: :definition(:input(1.0), []) })
    network.machines.push(machine)
  }

  network
}

fn Network.log_sizes(self) -> List<Int> { @machines.map(machine => machine.running().log.size) }

type Rate = Int where 0 <= it <= 60

test "everyone catches up under a mix of faults" (
  seed: Int,
  loss: Rate,
  duplicates: Rate,
  crashes: Rate,
) {
  var network = fleet(seed, Faults { loss, duplicates, crashes })
  _ = network.sync([0, 1, 2])
  expect network.log_sizes() == [3, 3, 3]
}

test "everyone catches up at the worst rate of each fault" {
  var network =
    fleet(1, each(Faults { loss: 99 }, Faults { duplicates: 99 }, Faults { crashes: 99 }))
  _ = network.sync([0, 1, 2])
  expect network.log_sizes() == [3, 3, 3]
}

test "faults happen about as often as they were asked to" {
  var network = fleet(1, Faults { loss: 30, duplicates: 50, crashes: 10 })
  traffic = network.run(2000)
  posted = traffic.sent - traffic.lost
  expect traffic.ticks == 2000
  expect 27 <= 100 * traffic.lost / traffic.sent <= 33
  expect 47 <= 100 * traffic.duplicated / posted <= 53
  expect 8 <= 100 * traffic.crashes / (posted + traffic.duplicated) <= 12
}

test "a laptop that's offline or down neither sends nor receives" {
  var network = fleet(1, Faults {})
  is_down = each(false, true)
  if is_down { network.machines[2].crash() } else { network.offline.add(2) }
  _ = network.run(100)

  if is_down { network.machines[2].restart() }
  expect network.log_sizes() == [2, 2, 1]
}

test "syncing two laptops leaves the third out, even if messages are on their way" (seed: Int) {
  var network = fleet(seed, Faults {})
  _ = network.run(2)
  _ = network.sync([0, 1])
  expect network.log_sizes() == [2, 2, 1]
}

test "a seed repeats a run exactly" (seed: Int) {
  faults = Faults { loss: 30, duplicates: 20, crashes: 10 }
  var first = fleet(seed, faults), second = fleet(seed, faults)
  expect first.sync([0, 1, 2]) == second.sync([0, 1, 2])
}
