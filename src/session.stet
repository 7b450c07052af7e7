// Carries out a script's commands on a simulated network, and says what each one did.
import ./entering
import ./machine { Machine }
import ./network { Network, Traffic, keeps_saves }
import ./notebook { Notebook, Obstacle }
import ./plan { Plan, number_after }
import ./report
import ./script { Action, Command, Event }
import ./versions { Definition, Id }

// The command couldn't be done, and changed nothing.
pub data Refusal { reason: Text }

pub fn Refusal.of(obstacle: Obstacle) -> Refusal { Refusal { reason: report.obstacle(obstacle) } }

// What a command did.
pub data Answer {
  lines: List<Text> = [],
  entered: Id? = none,  // the input, formula or record that it saved, or found in place
}

fn settled(name: Str) -> Text { "this settles the dispute over {name}" }

fn define(edit machine: Machine, name: Str, definition: Definition) -> Answer {
  // Whatever dispute there was, the figure is now just what was entered. The `if` leaves out a
  // NaN, which no script can enter.
  claim if succeeds and definition == definition {
    machine.running().book.defines_as(name, definition)
  }

  // Entering what it already is changes nothing on the laptop, so nothing goes stale.
  claim if (old machine).running().book.defines_as(name, definition) {
    succeeds and result.lines == ["unchanged"] and identical(machine, old machine)
  }

  // The harm: a plain number takes a tank test's place, and no later change asks for another.
  claim fails == (definition is :input(_) and (old machine).running().book.is_external(name))
  claim if fails { identical(machine, old machine) }

  // Whoever makes a figure stop being external is told so first.
  claim if (old machine).running().book.has_external_in_play(name)
      and not machine.running().book.has_external_in_play(name) {
    succeeds and result.lines.size > 0 and result.lines[0] == "{name} is no longer external"
  }

  entered = entering.define(edit machine, name, definition, slips: :refuse)
  var lines = List<Text>()
  if not entered.is_new { lines.push("unchanged") }
  if entered.ends_external { lines.push("{name} is no longer external") }
  if entered.settles_dispute { lines.push(settled(name)) }
  Answer { lines, entered: machine.running().book.pages[entered.at].id }
}

// Whether a line begins with this result's number and label.
spec fn describes(line: Str, book: Notebook, name: Str, at: Size) -> Bool {
  line.starts_with("{name} = {report.content(book, at)}, {report.label_word(book, at)}")
}

fn describe_result(book: Notebook, name: Str, at: Size) -> Text {
  claim describes(result, book, name, at)

  labelled = "{name} = {report.content(book, at)}, {book.label(at).name}"
  note = report.note(book, at)
  if note.is_empty() { labelled } else { "{labelled} ({note})" }
}

fn calculate(edit machine: Machine, name: Str) -> Text {
  spec before = (old machine).running().book

  claim machine.keeps(old machine)

  // The reply has the number and the label of the very result that it saved.
  claim if succeeds {
    any Machine.save returned page { describes(result, machine.running().book, name, page) }
  }

  // From current operands it gives a current result, and leaves every other figure as it was.
  claim if before.recalculated_number(name) is not none {
    succeeds and machine.laptop is some(laptop) and every other: Text {
      identical(laptop.book.formula_of(other), before.formula_of(other))
        and identical(
          laptop.book.current_number(other),
          if other == name {
            before.recalculated_number(name)
          } else {
            before.current_number(other)
          },
        )
    }
  }

  version = machine.running().book.calculation(name)
  spec saved = version
  at = machine.save(version)
  proof if before.recalculated_number(name) is not none {
    notebook.recalculation_changes_one_figure(before, machine.running().book, saved, at)
  }

  describe_result(machine.running().book, name, at)
}

fn record(edit machine: Machine, name: Str, value: F64, tested: Map<Text, Text>) -> Answer {
  spec start = (old machine).running().book
  spec is_late_report = not tested.is_empty()

  claim machine.keeps(old machine)

  // It saves the number that was given, on the versions that the report rests on.
  claim before Machine.save(_, saved) { start.is_record_of_report(saved, name, value, tested) }

  // Rule 9. The harm: a late report pushes aside a number for today's design, whatever it names or
  // forgets, or the number for today's design overwrites an earlier design's test.
  claim start.is_spared_by(machine.running().book, on_current_versions: is_late_report)
  claim if is_late_report { start.stays_current_in(machine.running().book) }

  // A first record is always taken, and so is a correction that's no such slip.
  claim every Notebook.basis returned uses { succeeds or start.is_slip(name, uses, is_late_report) }

  // Rule 11. Repeating the accepted record on those versions changes nothing, so nothing goes
  // stale.
  claim every Notebook.basis returned uses {
    if start.records_as(name, value, uses) {
      succeeds and result.lines == ["unchanged"] and identical(machine, old machine)
    }
  }

  // The reply has the number and the label of that very record, which may not be the latest.
  claim if succeeds and result.lines != ["unchanged"] {
    any Machine.save returned page {
      result.lines.size > 0 and describes(result.lines[0], machine.running().book, name, page)
    }
  }

  entered = entering.record(edit machine, name, value, tested, slips: :refuse)
  book = machine.running().book
  var lines: List<Text> = [
    if entered.is_new { describe_result(book, name, entered.at) } else { "unchanged" },
  ]
  if entered.settles_dispute { lines.push(settled(name)) }
  Answer { lines, entered: book.pages[entered.at].id }
}

fn recalculate(edit machine: Machine) -> List<Text> {
  claim machine.keeps(old machine)

  // It never makes a record.
  claim before Machine.save(_, version) { version.content is :result(_, _) }

  // Every recalculation that the plan lists works, and they all end up current.
  claim calculate never failed
  claim any plan.of(book) returned work {
    identical(book, (old machine).running().book)
      and every name in work.ready { machine.running().book.current_number(name) is not none }
  }

  spec start = machine.running().book
  var lines = List<Text>()
  steps = plan.of(machine.running().book).ready
  for at, name in steps {
    invariant machine.laptop is some(laptop) and plan.is_reached(start, steps[..at], laptop.book)

    spec before = machine.running().book
    proof plan.next_step_gives_planned_number(start, steps, at, before)
    lines.push(calculate(edit machine, name) catch _ { panic("the plan rehearsed this step") })
  }

  prove every name in steps { number_after(start, steps, name) is not none } by {
    plan.stays_current(start, steps, name)
  }

  book = machine.running().book
  left = plan.of(book)
  if lines.is_empty() or left != Plan {} { lines.append(report.work_to_do(book, left)) }
  lines
}

fn refuse_if_down(machine: Machine) {
  if not machine.is_running() {
    fail Refusal { reason: "{machine.name} has crashed; restart it first" }
  }
}

fn act(edit machine: Machine, action: Action) -> Answer {
  claim machine.keeps(old machine)

  refuse_if_down(machine)
  match action {
    :define(name, definition) => define(edit machine, name, definition)
    :calc(name) => Answer { lines: [calculate(edit machine, name)] }
    :record(name, value, tested) => record(edit machine, name, value, tested)
    :recalc => Answer { lines: recalculate(edit machine) }
    :status => Answer { lines: report.status(machine.running().book) }
    :history(name) => Answer { lines: report.history(machine.running().book, name) }
  }
}

fn apply_event(edit network: Network, laptop: Size, event: Event) {
  match event {
    :offline => network.offline.add(laptop)
    :online => network.offline.swap_remove(laptop)
    :crash => network.machines[laptop].crash()
    :restart => network.machines[laptop].restart()
  }
}

fn describe_traffic(traffic: Traffic) -> Text {
  ticks = traffic.ticks.with_noun("tick", "ticks")
  messages = traffic.sent.with_noun("message", "messages")
  crashes = traffic.crashes.with_noun("crash", "crashes")
  faults = "{traffic.lost.with_commas()} lost, {traffic.duplicated.with_commas()} duplicated"
  "{ticks}: {messages}, {faults}, {crashes}"
}

fn sync(edit network: Network, named: [Size]) -> List<Text> {
  for laptop in named {
    machine = network.machines[laptop]
    refuse_if_down(machine)
    if network.offline.has(laptop) { fail Refusal { reason: "{machine.name} is offline" } }
  }

  group = if named.is_empty() { network.reachable() } else { copy named }
  if group.size < 2 {
    fail Refusal { reason: "fewer than two laptops are running and online" }
  }

  traffic = network.sync(group)
  names = group.map(laptop => network.machines[laptop].name).join(", ")
  ["{names} caught up in {describe_traffic(traffic)}"]
}

pub fn execute(edit network: Network, command: Command) -> Answer fails Refusal {
  // No command, and no fault of the network, loses anything that any laptop has saved.
  claim keeps_saves(old network.machines, network.machines)

  match command {
    :add_laptops(names) => for name in names { network.machines.push(Machine(name)) }
    :set_faults(faults) => network.faults = faults
    :event(laptop, event) => apply_event(edit network, laptop, event)
    :run(ticks) => return Answer { lines: [describe_traffic(network.run(ticks))] }
    :sync(laptops) => return Answer { lines: sync(edit network, laptops) }
    :act(laptop, action) => return act(edit network.machines[laptop], action) catch Obstacle(e) {
      fail Refusal.of(e)
    }
  }

  Answer {}
}
