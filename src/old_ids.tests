import random

type Work = speed | formula | calc | record | recalc | sync | restart

// Each number that's entered is new, so the rounding changes the versions but not how many.
fn script_of(steps: [(Bool, Work)]) -> Text {
  var lines: List<Text> = ["laptops a b", "a: RT = external(V, T)", "a: P = RT * V", "sync"]
  for index, (is_first, work) in steps {
    laptop = if is_first { "a" } else { "b" }
    lines.push(match work {
      :speed => "{laptop}: V = {index} + 1 / 3"
      :formula => "{laptop}: T = V / {index + 1}"
      :calc => "{laptop}: calc T"
      :record => "{laptop}: record RT = {index} + 1 / 7"
      :recalc => "{laptop}: recalc"
      :sync => "sync"
      :restart => "crash {laptop}\nrestart {laptop}"
    })
  }

  lines.join("\n")
}

// Expects each old version to stand for the one that the same save makes today. The runs may part
// only where an id chose between two results of the same logical time. Returns whether they did.
fn check_until_tie(steps: [(Bool, Work)]) -> Bool {
  start: List<(Bool, Work)> = [(true, :speed), (true, :formula), (true, :calc), (true, :sync)]
  var network = Network(1), text = ""
  late_report = "a: record RT = 1 using V 00000000"  // Only the lines before one are followed.
  for line in script.parse("{script_of(start + steps)}\nsync\n{late_report}") {
    // Only the old run would save a slip, so that line is left out.
    _ = session.execute(edit network, line.command) catch refusal {
      if refusal.reason.contains("already has a record") { continue }
      []
    }

    text.add("{line.text}\n")
  }

  lines = script.parse(text)
  var old_ids = OldIds(text, lines, 1), today = Network(1)
  for line in lines {
    _ = old_ids.execute(edit today, line) catch _ { continue }
  }

  old_ids.run_up_to(lines[lines.size - 1].number)

  log = today.machines[0].running().log
  book = today.machines[0].running().book
  old_log = old_ids.network.machines[0].running().log
  var successors = Map<Id, Id>()
  for at, entry in old_log {
    id = log[at].version.id()
    successors[entry.version.id()] = id
    page = book.pages.find_where(page => page.id == id) else panic("a save has a page")
    if old_ids.is_same_work(entry.version.id(), book, page, :same_line) { continue }

    ours = uses_of(entry.version).map(used => successors[used])
    theirs = uses_of(log[at].version)
    differing =
      ours.find_where(used => not theirs.has(used)) else panic("they used different versions")
    expect log.any(one => {
      one.version.id() == ours[differing]
        and log.any(other => other.version.id() == theirs[differing] and other.clock == one.clock)
    })

    return true
  }

  expect old_log.size == log.size
  false
}

fn uses_of(version: Version) -> List<Id> {
  if version.content is :result(_, uses) | :record(_, uses, _) { uses } else { [] }
}

test "each old version stands for the one that the same save makes today" (
  steps: List<(Bool, Work)>,
) {
  _ = check_until_tie(steps)
}

test "a tie that now goes the other way doesn't make an old version stand for different work" {
  expect check_until_tie([
    (false, :sync),
    (false, :record),
    (false, :restart),
    (true, :record),
    (false, :speed),
    (true, :formula),
    (true, :recalc),
    (false, :recalc),
    (false, :sync),
    (false, :record),
  ])
}

test "a tie can make a record a slip in only one of the runs" {
  _ = check_until_tie([
    (false, :speed),
    (false, :speed),
    (false, :speed),
    (false, :speed),
    (false, :sync),
    (true, :speed),
    (false, :recalc),
    (true, :recalc),
    (true, :record),
    (false, :calc),
    (false, :formula),
    (false, :sync),
    (false, :record),
    (false, :speed),
  ])
}

// The rest tries every old id of a script that types its numbers in several forms, and that makes
// the slips which are now refused.
table Typed | text: Str {
  in_knots  | "V = 15 * 0.5144"
  in_metres | "V = 7.716"
  faster    | "V = 9"
  scale     | "T = V / 3"
  rescale   | "T = V / 4"
  fix_scale | "T = 7 / 3"
  calc      | "calc T"
  recalc    | "recalc"
  in_kgf    | "record RT = 68.4 * 9.81"
  in_newton | "record RT = 671.004"
  retest    | "record RT = 680"
  slip      | "RT = 2000 / 3"
  estimate  | "RT = 90 * V"
  external  | "RT = external(V, T)"
}

type Step = on_a(Typed) | on_b(Typed) | sync | run

fn Step.text(self) -> Text {
  match self {
    :on_a(typed) => "a: {typed.text}"
    :on_b(typed) => "b: {typed.text}"
    :sync => "sync"
    :run => "run 4"
  }
}

// The versions that each line saved before the rounding, when no slip was refused.
fn old_saves(text: Str) -> List<List<Version>> {
  var network = Network(1)
  script.parse_unrounded(text).map(line => {
    :act(laptop, action) = line.command else {
      _ = session.execute(edit network, line.command)
      return []
    }

    book = copy network.machines[laptop].running().book
    known = network.machines[laptop].running().log.size
    {
      match action {
        :define(name, definition) => if book.redefinition(name, definition) is some(version) {
          network.machines[laptop].save(version)
        }
        :record(name, value, _) => if book.recording(name, value, book.basis(name))
            is some(version) {
          network.machines[laptop].save(version)
        }
        else => _ = session.execute(edit network, line.command)
      }
    } catch _ {}

    network.machines[laptop].running().log[known..].map(entry => copy entry.version)
  })
}

// The version that a line which wasn't refused has entered, or found there already.
fn version_entered(before: Notebook, after: Notebook, action: Action) -> Version? {
  match action {
    :define(name, _) => after.pages[after.accepted(name)].version
    :record(name, _, tested) => {
      uses = before.basis(name, tested)
      at = try after.history(name).first_where(at => {
        uses_of(after.pages[at].version) == uses and not after.lineage.has_replaced(at)
      })

      after.pages[at].version
    }
    else => none
  }
}

// For each old version, those that it can stand for today. That's what its line still enters, the
// same calculation, or perhaps another line's record of its number, all on the same work.
fn successors_of(
  saves: [List<Version>],
  entered: Map<Int, Version>,
  book: Notebook,
  takes_any_line: Bool,
) -> Map<Id, List<Id>> {
  var successors = Map<Id, List<Id>>()
  for index, saved in saves {
    for version in saved {
      pages = book.pages.filter(page => {
        is_alike = match (version.content, page.version.content) {
          (:result(_, _), :result(_, _)) => true
          (:record(then, _, _), :record(now, _, _)) => takes_any_line and round_entered(then) == now
          else => false
        }

        (ours, theirs) = (uses_of(version), uses_of(page.version))
        (is_alike or page.version == version or entered.get(index) == page.version)
          and ours.size == theirs.size
          and every at, id in ours { successors[id].has(theirs[at]) }
      })

      successors.get_or_insert(version.id(), []).append(pages.map(page => page.id))
    }
  }

  successors
}

// Gives every old number's id to a late report. Returns how many named a version with another id.
fn check_old_ids(steps: [Step]) -> Int {
  start = "laptops a b\na: RT = external(V, T)\na: P = RT * V\na: T = V / 3\nsync"
  var text = ([Text(start)] + steps.map(step => step.text()) + ["sync"]).join("\n")
  saves = old_saves(text)
  numbers = saves.flat_map(saved => copy saved).filter(version => version.value() is not none)
  for index, number in numbers {
    text.add("\na: x{index} = external({number.name})")
    text.add("\na: record x{index} = 1 using {number.name} {number.id().short()}")
  }

  lines = script.parse(text)
  var network = Network(1), old_ids = OldIds(text, lines, 1)
  var entered = Map<Int, Version>()
  for index, line in lines {
    before = copy network
    _ = old_ids.execute(edit network, line) catch _ { continue }
    :act(laptop, action) = line.command else continue
    if index >= saves.size { continue }

    books = (before.machines[laptop].running().book, network.machines[laptop].running().book)
    if version_entered(books.0, books.1, action) is some(version) { entered[index] = version }
  }

  book = network.machines[0].running().book
  by_line = successors_of(saves, entered, book, takes_any_line: false)
  by_number = successors_of(saves, entered, book, takes_any_line: true)
  var renamed_count = 0
  for index, number in numbers {
    expected = if by_line[number.id()] == [] {
      by_number[number.id()]
    } else {
      by_line[number.id()]
    }

    report = book.latest_result("x{index}") else {
      expect expected == []
      continue
    }

    named = book.pages[book.lineage.nodes[report].uses[1]]
    expect expected.has(named.id)
    if named.id != number.id() { renamed_count += 1 }

    // The harm: a test is filed under a design that wasn't the one tested.
    expect named.version.value() is some(today)
      and number.value() is some(then)
      and (today - then).abs() < 1e-10 * then
  }

  renamed_count
}

test "an old id names what its line enters today, or the same work on that" (seed: Int) {
  var rng = random.new(seed), steps = List<Step>()
  for _ in 0..40 {
    typed = Typed.all[rng.below(Typed.all.size)]
    steps.push(match rng.below(10) {
      0..=3 => :on_a(typed)
      4..=6 => :on_b(typed)
      7..=8 => :sync
      else => :run
    })
  }

  _ = check_old_ids(steps)
}

test "a record's old id works though it now corrects another, and so does what's built on it" {
  typed: List<Typed> = [:in_knots, :calc, :in_kgf, :in_metres, :calc, :retest, :recalc]
  expect check_old_ids(typed.map(each => Step.on_a(each))) == 7
}
