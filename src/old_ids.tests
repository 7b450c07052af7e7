// Tries the old ids of random scripts. The ids that earlier releases really printed are in
// src/topics/ids.tests.
import random
import ./main { run_line }

// What an engineer can type. & stands for the step's position, and $ for the next.
table Typed  | text: Str {
  new_speed  | "V = & + 1 / 3"
  in_knots   | "V = 15 * 0.5144"
  in_metres  | "V = 7.716"
  faster     | "V = 9"
  new_scale  | "T = V / $"
  scale      | "T = V / 3"
  rescale    | "T = V / 4"
  fix_scale  | "T = 7 / 3"
  calc       | "calc T"
  recalc     | "recalc"
  new_record | "record RT = & + 1 / 7"
  in_kgf     | "record RT = 68.4 * 9.81"
  in_newton  | "record RT = 671.004"
  retest     | "record RT = 680"
  slip       | "RT = 2000 / 3"
  estimate   | "RT = 90 * V"
  external   | "RT = external(V, T)"
}

// Each number that these enter is new, so the rounding changes the versions but not how many.
const new_numbers: List<Typed> = [:new_speed, :new_scale, :calc, :new_record, :recalc]

// These type the same numbers in several forms, and make the slips that are now refused.
const repeats_and_slips = Typed.all.filter(typed => not typed.name.starts_with("new_"))

type LaptopName = a | b
type Step = on(LaptopName, Typed) | restart(LaptopName) | sync | run

fn random_steps(seed: Int, count: Size, choices: [Typed]) -> List<Step> {
  var rng = random.new(seed)
  List.filled_by(count, _ => {
    laptop = LaptopName.all[rng.below(2)]
    match rng.below(11) {
      0..=6 => :on(laptop, choices[rng.below(choices.size)])
      7..=8 => :sync
      9 => :run
      else => :restart(laptop)
    }
  })
}

// A script that takes these steps between two syncs.
fn script_of(steps: [Step]) -> Text {
  var lines: List<Text> = ["laptops a b", "a: RT = external(V, T)", "a: P = RT * V", "sync"]
  for index, step in steps {
    lines.push(match step {
      :on(laptop, typed) =>
        "{laptop}: {typed.text}".replace("&", "{index}").replace("$", "{index + 1}")
      :restart(laptop) => "crash {laptop}\nrestart {laptop}"
      :sync => "sync"
      :run => "run 4"
    })
  }

  "{lines.join("\n")}\nsync"
}

fn uses_of(version: Version) -> List<Id> {
  if version.content is :result(_, uses) | :record(_, uses, _) { uses } else { [] }
}

// Expects each old version to stand for the one that the same save makes today. The runs may part
// only where an id chose between two results of the same logical time. Returns whether they did.
fn check_until_tie(steps: [Step]) -> Bool {
  start: List<Step> = [:on(:a, :new_speed), :on(:a, :new_scale), :on(:a, :calc), :sync]
  var network = Network(1), text = ""
  late_report = "a: record RT = 1 using V 00000000"  // Only the lines before one are followed.
  for line in script.parse("{script_of(start + steps)}\n{late_report}") {
    // Only the old run would save a slip, so that line is left out.
    _ = session.execute(edit network, line.command) catch refusal {
      if refusal.reason.contains("already has a record") { continue }
      session.Answer {}
    }

    text.add("{line.text}\n")
  }

  var lines = script.parse(text)
  var old_ids = OldIds(text, lines, 1), today = Network(1)
  for edit line in lines {
    _ = run_line(edit today, edit old_ids, edit line) catch _ { continue }
  }

  old_ids.run_up_to(lines[lines.size - 1].number)

  log = today.machines[0].running().log
  book = today.machines[0].running().book
  old_log = old_ids.network.machines[0].running().log
  var successors = Map<Id, Id>()
  for at, entry in old_log {
    id = log[at].version.id()
    successors[entry.version.id()] = id
    page = book.pages.find_where(page => page.id == id) else panic("a save has a page")
    if old_ids.is_same_work(entry.version.id(), book, page, :same_line) { continue }

    ours = uses_of(entry.version).map(used => successors[used])
    theirs = uses_of(log[at].version)
    differing =
      ours.find_where(used => not theirs.has(used)) else panic("they used different versions")
    expect log.any(one => {
      one.version.id() == ours[differing]
        and log.any(other => other.version.id() == theirs[differing] and other.clock == one.clock)
    })

    return true
  }

  expect old_log.size == log.size
  false
}

type StepCount = Int where 0 <= it <= 500

test "each old version stands for the one that the same save makes today" (
  seed: Int,
  count: StepCount,
) {
  _ = check_until_tie(random_steps(seed, count, new_numbers))
}

test "a tie that now goes the other way doesn't make an old version stand for different work" {
  expect check_until_tie([
    :sync,
    :on(:b, :new_record),
    :restart(:b),
    :on(:a, :new_record),
    :on(:b, :new_speed),
    :on(:a, :new_scale),
    :on(:a, :recalc),
    :on(:b, :recalc),
    :sync,
    :on(:b, :new_record),
  ])
}

test "a tie can make a record a slip in only one of the runs" {
  _ = check_until_tie([
    :on(:b, :new_speed),
    :on(:b, :new_speed),
    :on(:b, :new_speed),
    :on(:b, :new_speed),
    :sync,
    :on(:a, :new_speed),
    :on(:b, :recalc),
    :on(:a, :recalc),
    :on(:a, :new_record),
    :on(:b, :calc),
    :on(:b, :new_scale),
    :sync,
    :on(:b, :new_record),
    :on(:b, :new_speed),
  ])
}

// The versions that each line saved before the rounding, when no slip was refused.
fn old_saves(text: Str) -> List<List<Version>> {
  var network = Network(1)
  script.parse_unrounded(text).map(line => {
    :act(laptop, action) = line.command else {
      _ = session.execute(edit network, line.command)
      return []
    }

    book = copy network.machines[laptop].running().book
    known = network.machines[laptop].running().log.size
    {
      match action {
        :define(name, definition) => if book.redefinition(name, definition) is :new(version) {
          network.machines[laptop].save(version)
        }
        :record(name, value, _) => if book.recording(name, value, book.basis(name))
            is :new(version) {
          network.machines[laptop].save(version)
        }
        else => _ = session.execute(edit network, line.command)
      }
    } catch _ {}

    network.machines[laptop].running().log[known..].map(entry => copy entry.version)
  })
}

// The version that a line which wasn't refused has entered, or found there already.
fn version_entered(before: Notebook, after: Notebook, action: script.Action) -> Version? {
  match action {
    :define(name, _) => after.pages[after.accepted(name)].version
    :record(name, _, tested) => {
      uses = before.basis(name, tested)
      at = try after.history(name).first_where(at => {
        uses_of(after.pages[at].version) == uses and not after.lineage.has_replaced(at)
      })

      after.pages[at].version
    }
    else => none
  }
}

// For each old version, those that it can stand for today. That's what its line still enters, the
// same calculation, or perhaps another line's record of its number, all on the same work.
fn successors_of(
  saves: [List<Version>],
  entered: Map<Int, Version>,
  book: Notebook,
  takes_any_line: Bool,
) -> Map<Id, List<Id>> {
  var successors = Map<Id, List<Id>>()
  for index, saved in saves {
    for version in saved {
      pages = book.pages.filter(page => {
        is_alike = match (version.content, page.version.content) {
          (:result(_, _), :result(_, _)) => true
          (:record(then, _, _), :record(now, _, _)) => takes_any_line and round_entered(then) == now
          else => false
        }

        (ours, theirs) = (uses_of(version), uses_of(page.version))
        (is_alike or page.version == version or entered.get(index) == page.version)
          and ours.size == theirs.size
          and every at, id in ours { successors[id].has(theirs[at]) }
      })

      successors.get_or_insert(version.id(), []).append(pages.map(page => page.id))
    }
  }

  successors
}

// Gives every old number's id to a late report. Returns how many named a version with another id.
fn check_old_ids(steps: [Step]) -> Int {
  start: List<Step> = [:on(:a, :scale), :sync]
  var text = script_of(start + steps)
  saves = old_saves(text)
  numbers = saves.flat_map(saved => copy saved).filter(version => version.value() is not none)
  for index, number in numbers {
    text.add("\na: x{index} = external({number.name})")
    text.add("\na: record x{index} = 1 using {number.name} {number.id().short()}")
  }

  var lines = script.parse(text)
  var network = Network(1), old_ids = OldIds(text, lines, 1)
  var entered = Map<Int, Version>()
  for index, edit line in lines {
    before = copy network
    _ = run_line(edit network, edit old_ids, edit line) catch _ { continue }
    :act(laptop, action) = line.command else continue
    if index >= saves.size { continue }

    books = (before.machines[laptop].running().book, network.machines[laptop].running().book)
    if version_entered(books.0, books.1, action) is some(version) { entered[index] = version }
  }

  book = network.machines[0].running().book
  by_line = successors_of(saves, entered, book, takes_any_line: false)
  by_number = successors_of(saves, entered, book, takes_any_line: true)
  var renamed_count = 0
  for index, number in numbers {
    expected = if by_line[number.id()] == [] {
      by_number[number.id()]
    } else {
      by_line[number.id()]
    }

    report = book.latest_result("x{index}") else {
      expect expected == []
      continue
    }

    named = book.pages[book.lineage.nodes[report].uses[1]]
    expect expected.has(named.id)
    if named.id != number.id() { renamed_count += 1 }

    // The harm: a test is filed under a design that wasn't the one tested.
    expect named.version.value() is some(today)
      and number.value() is some(then)
      and (today - then).abs() < 1e-10 * then
  }

  renamed_count
}

test "an old id names what its line enters today, or the same work on that" (seed: Int) {
  _ = check_old_ids(random_steps(seed, 44, repeats_and_slips))
}

test "a record's old id works though it now corrects another, and so does what's built on it" {
  typed: List<Typed> = [:in_knots, :calc, :in_kgf, :in_metres, :calc, :retest, :recalc]
  expect check_old_ids(typed.map(each => Step.on(:a, each))) == 7
}
