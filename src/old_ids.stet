// Keeps scripts working that name versions by the ids which earlier releases printed (rule 12).
//
// Those releases saved inputs and records in full. So a number that's now rounded had another id,
// and so had all that used it or replaced it. To find those ids, the script is run again as they
// ran it. That happens only for a late report, and only as far as its line. It happens even if the
// report's id is one of today's, since an old id may have the same digits.
import ./entering
import ./machine { Machine }
import ./network { Network }
import ./notebook { Notebook }
import ./script { Command, Line }
import ./session { Refusal }
import ./versions { Id, Version, round_entered }

// A version of the earlier run. What it replaced doesn't matter, since the rounding changes that.
type OldVersion {
  uses: List<Id>,
  number: F64?,               // rounded, and only for a record
  entered_as: List<Id> = [],  // for a definition or a record, what its lines entered today
}

fn OldVersion.of(version: Version) -> OldVersion {
  match version.content {
    :definition(_, _) => OldVersion { uses: [], number: none }
    :result(_, uses) => OldVersion { uses, number: none }
    :record(number, uses, _) => OldVersion { uses, number: round_entered(number) }
  }
}

// Whether a record has to come from the old one's line, or just has to have its number.
type Likeness = same_line | same_number

pub type OldIds {
  script_text: Str,
  last_report: Int,               // the line number of the script's last late report, or 0
  entered: Map<Int, Id> = Map(),  // by line number, the version that it saved or repeated today
  may_differ: Bool = false,       // a line so far was rounded, or was an entry that's refused

  // The earlier run.
  lines: List<Line> = [],  // unrounded, and read when they're first needed
  lines_done: Size = 0,
  network: Network,
  versions: Map<Id, OldVersion> = Map(),
  by_short_id: Map<Text, List<Id>> = Map(),
}

pub fn OldIds.new(script_text: Str, rounded_lines: [Line], seed: Int) -> OldIds {
  from script_text

  last = rounded_lines.last_where(line => {
    line.command is :act(_, :record(_, _, tested)) and not tested.is_empty()
  })

  OldIds { script_text, last_report: last?.number else 0, network: Network(seed) }
}

fn saved_count(machine: Machine) -> Size { machine.laptop?.log.size else 0 }

// Carries out a command as the earlier releases did, which refused no input or record as a slip.
fn execute_as_before(edit network: Network, command: Command) {
  match command {
    :act(_, :status | :history(_)) => {}  // These save nothing.
    :act(laptop, _) if not network.machines[laptop].is_running() => {}
    :act(laptop, :define(name, definition)) => {
      _ = entering.define(edit network.machines[laptop], name, definition, slips: :save)
    }
    :act(laptop, :record(name, value, tested)) => {
      _ = entering.record(edit network.machines[laptop], name, value, tested, slips: :save)
    }
    else => _ = session.execute(edit network, command)
  }
}

fn OldIds.run_up_to(edit self, line_number: Int) {
  if @lines.is_empty() {
    @lines = script.parse_unrounded(@script_text) catch _ { panic("the script has been read once") }
  }

  while @lines[@lines_done].number < line_number {
    Line { number, command, .. } = @lines[@lines_done]
    @lines_done += 1
    known = if command is :act(laptop, _) { saved_count(@network.machines[laptop]) } else { 0 }

    // A command that's refused makes no version.
    execute_as_before(edit @network, command) catch _ { continue }
    :act(laptop, _) = command else continue
    some(running) = @network.machines[laptop].laptop else continue
    for entry in running.log[known..] {
      id = entry.version.id()
      @by_short_id.get_or_insert(id.short(), []).push_unique(id)
      edit version = @versions.get_or_insert(id, OldVersion.of(entry.version))
      if @entered.get(number) is some(today) { version.entered_as.push_unique(today) }
    }
  }
}

// Whether this page is the old version's work as it's done today. That is, it's what the same line
// entered, or else a calculation, and the same goes for each of the versions that it used.
fn OldIds.is_same_work(self, old_id: Id, book: Notebook, top: Size, likeness: Likeness) -> Bool {
  var pairs = Set.of([(old_id, top)]), checked: Size = 0
  while checked < pairs.size {
    (id, at) = pairs.key_at(checked)
    checked += 1
    if book.pages[at].id == id { continue }

    version = @versions[id]
    node = book.lineage.nodes[at]
    is_match = not node.is_entered
      or version.entered_as.has(book.pages[at].id)
      or (likeness is :same_number
        and book.pages[at].version.content is :record(number, _, _)
        and version.number == number)
    if not is_match or node.uses.size != version.uses.size { return false }
    for index, used in node.uses { pairs.add((version.uses[index], used)) }
  }

  true
}

// The figure's numbers that an id on this line fits, as an old id or as today's. It's empty if the
// old ids have nothing to add.
fn OldIds.fits(
  edit self,
  line_number: Int,
  book: Notebook,
  figure: Str,
  short_id: Str,
) -> List<Size> {
  numbers = book.numbers_of(figure)
  var found = numbers.filter(at => book.pages[at].id.short() == short_id)
  if found == numbers { return [] }  // There's no other number that it could name.

  @run_up_to(line_number)
  old_ids = @by_short_id.get(short_id) else return []
  for id in old_ids {
    if found.any(at => book.pages[at].id == id) { continue }
    successor = numbers.first_where(at => @is_same_work(id, book, at, :same_line))
      else numbers.first_where(at => @is_same_work(id, book, at, :same_number))
      else continue
    found.push_unique(successor)
  }

  found
}

// Gives a late report today's ids in place of any old ones, where its laptop has the versions that
// they now stand for. Call it just before the line is carried out.
pub fn OldIds.update_report(edit self, edit line: Line, network: Network) fails Refusal {
  if not @may_differ { return }

  line_number = line.number
  :act(laptop, :record(_, _, tested)) = edit line.command else return
  some(running) = network.machines[laptop].laptop else return
  for figure, edit id in tested {
    fits = @fits(line_number, running.book, figure, id)
    if fits.is_empty() { continue }

    at = notebook.only_fit(fits, figure, id) catch obstacle { fail Refusal.of(obstacle) }
    id = running.book.pages[at].id.short()
  }
}

// Notes what a line has entered today. For an input, a formula or a record, none means a refusal.
pub fn OldIds.follow(edit self, line: Line, entered: Id?) {
  if line.number > @last_report { return }
  if line.command is not :act(_, :define(_, _) | :record(_, _, _)) { return }

  if line.is_rounded or entered is none { @may_differ = true }
  if entered is some(id) { @entered[line.number] = id }
}
