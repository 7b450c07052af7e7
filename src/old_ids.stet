// Keeps scripts working that name versions by the ids which earlier releases printed (rule 15).
//
// Those releases saved inputs and records in full. So a number that's now rounded had another id,
// and so had all that used it or replaced it. To find those ids, the script is run again without
// the rounding. That happens only once a late report is refused, and only as far as its line.
import ./network { Network }
import ./script { Command, Line }
import ./session { Refusal }
import ./versions { Content, Id, Version, round_entered }

pub type OldIds {
  script_text: Str,
  rounded_lines: [Line],
  lines: List<Line> = [],  // unrounded, and read when they're first needed
  has_rounding: Bool = false,
  lines_done: Size = 0,
  network: Network,

  // For each version of the unrounded run, the same work done on the rounded numbers.
  successors: Map<Id, Version> = Map(),
}

pub fn OldIds.new(script_text: Str, rounded_lines: [Line], seed: Int) -> OldIds {
  OldIds { script_text, rounded_lines, network: Network(seed) }
}

fn OldIds.successors_of(self, ids: [Id]) -> List<Version>? {
  found = ids.filter_map(id => @successors.get(id).map(version => copy version))
  if found.size == ids.size { found } else { none }
}

fn ids_of(versions: [Version]) -> List<Id> { versions.map(version => version.id()) }

fn distinct_ids_of(versions: [Version]) -> List<Id> { Set.of(ids_of(versions)).keys().sorted() }

// It's none if a calculation gives no finite number once its inputs are rounded.
fn OldIds.rounded(self, content: Content) -> Content? {
  match content {
    :definition(:input(value), replaces) => {
      :definition(:input(round_entered(value)), distinct_ids_of(try @successors_of(replaces)))
    }
    :definition(other, replaces) =>
      :definition(other, distinct_ids_of(try @successors_of(replaces)))
    :record(value, uses, replaces) => {
      replaced = distinct_ids_of(try @successors_of(replaces))
      :record(round_entered(value), ids_of(try @successors_of(uses)), replaced)
    }
    :result(_, uses) => {
      used = try @successors_of(uses)
      :definition(:formula(formula), _) = used[0].content else panic("a result uses its formula")
      numbers = used[1..].map(operand => operand.value() else panic("an operand has a number"))
      :result(try formula.value_with(numbers), ids_of(used))
    }
  }
}

fn OldIds.successor(self, version: Version) -> Version? {
  rounded = Version { name: version.name, content: try @rounded(version.content) }

  // Typing a number again in another form made a new version, and now leaves the one that's there.
  if version.content is :definition(_, replaces) | :record(_, _, replaces)
      and rounded.content is :definition(_, [_]) | :record(_, _, [_]) {
    replaced = @successors[replaces[0]]
    if replaced.value() is some(number) and rounded.value() == number { return replaced }
  }

  rounded
}

fn OldIds.saved_count(self, laptop: Size) -> Size {
  @network.machines[laptop].laptop?.log.size else 0
}

// Carries out a command as the earlier releases did, which refused no input or record as a slip.
fn execute_as_before(edit network: Network, command: Command) {
  match command {
    :act(laptop, _) if not network.machines[laptop].is_running() => {}
    :act(laptop, :define(name, definition)) => {
      edit machine = network.machines[laptop]
      version = machine.running().book.redefinition(name, definition) else return
      machine.save(version)
    }
    :act(laptop, :record(name, value, tested)) => {
      edit machine = network.machines[laptop]
      uses = machine.running().book.basis(name, tested)
      version = machine.running().book.recording(name, value, uses) else return
      machine.save(version)
    }
    else => _ = session.execute(edit network, command)
  }
}

fn OldIds.run_up_to(edit self, line_number: Int) {
  if @lines.is_empty() {
    @lines = script.parse_unrounded(@script_text) catch _ { panic("the script has been read once") }
    @has_rounding = @lines != @rounded_lines
  }

  while @has_rounding and @lines[@lines_done].number < line_number {
    command = @lines[@lines_done].command
    @lines_done += 1
    known = if command is :act(laptop, _) { @saved_count(laptop) } else { 0 }

    // A command that's refused makes no version.
    execute_as_before(edit @network, command) catch _ { continue }
    :act(laptop, _) = command else continue
    for entry in @network.machines[laptop].running().log[known..] {
      if @successor(entry.version) is some(version) { @successors[entry.version.id()] = version }
    }
  }
}

// Today's id for the number that had this short id on this laptop.
fn OldIds.present_id(self, laptop: Size, figure: Str, short_id: Str) -> Id? {
  book = @network.machines[laptop].running().book
  at = book.number_called(figure, short_id) catch _ { return none }
  @successors.get(book.pages[at].id)?.id()
}

// Carries out a line. A late report that's refused is tried again with its old ids brought up to
// date, where the laptop has the versions that they now stand for.
pub fn OldIds.execute(edit self, edit network: Network, line: Line) -> List<Text> fails Refusal {
  session.execute(edit network, line.command) catch refusal {
    :act(laptop, :record(name, value, tested)) = line.command else fail refusal
    if tested.is_empty() or not network.machines[laptop].is_running() { fail refusal }

    @run_up_to(line.number)
    if not @has_rounding { fail refusal }

    book = network.machines[laptop].running().book
    var renamed = copy tested
    for figure, short_id in tested {
      id = @present_id(laptop, figure, short_id) else continue
      if book.history(figure).any(at => book.pages[at].id == id) { renamed[figure] = id.short() }
    }

    if renamed == tested { fail refusal }
    session.execute(edit network, :act(laptop, :record(name, value, renamed)))
  }
}
