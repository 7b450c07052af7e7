type Work = speed | formula | calc | record | recalc | sync | restart

// Each number that's entered is new, so the rounding changes the versions but not how many.
fn script_of(steps: [(Bool, Work)]) -> Text {
  var lines: List<Text> = ["laptops a b", "a: RT = external(V, T)", "a: P = RT * V", "sync"]
  for index, (is_first, work) in steps {
    laptop = if is_first { "a" } else { "b" }
    lines.push(match work {
      :speed => "{laptop}: V = {index} + 1 / 3"
      :formula => "{laptop}: T = V / {index + 1}"
      :calc => "{laptop}: calc T"
      :record => "{laptop}: record RT = {index} + 1 / 7"
      :recalc => "{laptop}: recalc"
      :sync => "sync"
      :restart => "crash {laptop}\nrestart {laptop}"
    })
  }

  lines.join("\n")
}

// Expects each old version to stand for the one that the same save makes today. The runs may part
// only where an id chose between two results of the same logical time. Returns whether they did.
fn check_until_tie(steps: [(Bool, Work)]) -> Bool {
  start: List<(Bool, Work)> = [(true, :speed), (true, :formula), (true, :calc), (true, :sync)]
  var network = Network(1), text = ""
  for line in script.parse("{script_of(start + steps)}\nsync\na: status") {
    // Only the old run would save a slip, so that line is left out.
    _ = session.execute(edit network, line.command) catch refusal {
      if refusal.reason.contains("already has a record") { continue }
      []
    }

    text.add("{line.text}\n")
  }

  lines = script.parse(text)
  var old_ids = OldIds(text, lines, 1)
  old_ids.run_up_to(lines[lines.size - 1].number)

  log = network.machines[0].running().log
  old_log = old_ids.network.machines[0].running().log
  for at, entry in old_log {
    successor = old_ids.successors[entry.version.id()]
    if successor == log[at].version { continue }

    ours = uses_of(successor)
    theirs = uses_of(log[at].version)
    differing = ours.find_where(id => not theirs.has(id)) else panic("they used different versions")
    expect log.any(one => {
      one.version.id() == ours[differing]
        and log.any(other => other.version.id() == theirs[differing] and other.clock == one.clock)
    })

    return true
  }

  expect old_log.size == log.size
  false
}

fn uses_of(version: Version) -> List<Id> {
  if version.content is :result(_, uses) | :record(_, uses, _) { uses } else { [] }
}

test "each old version stands for the one that the same save makes today" (
  steps: List<(Bool, Work)>,
) {
  _ = check_until_tie(steps)
}

test "a tie that now goes the other way doesn't make an old version stand for different work" {
  expect check_until_tie([
    (false, :sync),
    (false, :record),
    (false, :restart),
    (true, :record),
    (false, :speed),
    (true, :formula),
    (true, :recalc),
    (false, :recalc),
    (false, :sync),
    (false, :record),
  ])
}

test "a tie can make a record a slip in only one of the runs" {
  _ = check_until_tie([
    (false, :speed),
    (false, :speed),
    (false, :speed),
    (false, :speed),
    (false, :sync),
    (true, :speed),
    (false, :recalc),
    (true, :recalc),
    (true, :record),
    (false, :calc),
    (false, :formula),
    (false, :sync),
    (false, :record),
    (false, :speed),
  ])
}
