// What a notebook says, in words for an engineer.
import printf
import unicode
import ./lineage { Label, is_definition_in_play, reaches_two_versions, rests_on_accepted }
import ./notebook { Notebook, Obstacle }
import ./plan { Plan }

// Calculated results are shown rounded, and saved and passed on in full.
const significant_digits = 6

// A note on a label names this many figures, and counts the rest.
const max_names_in_note = 3

// An input or a record as it was saved, a formula, or a result's number.
pub fn content(book: Notebook, at: Size) -> Text {
  match book.pages[at].version.content {
    :definition(:input(value), _) | :record(value, _, _) => "{value}"
    :definition(:formula(formula), _) => formula.written()
    :definition(:external(sources), _) => "external({sources.join(", ")})"
    :result(value, _) => printf.format_double(value, 'g', significant_digits)
  }
}

pub fn obstacle(obstacle: Obstacle) -> Text {
  name = obstacle.name
  match obstacle.problem {
    :undefined => "{name} has no value or formula"
    :disputed => "{name} is disputed"
    :is_input => "{name} is an input"
    :is_external => "{name} is external"
    :takes_only_records => "{name} is external; use record"
    :not_external => "{name} isn't external"
    :not_calculated => "{name} hasn't been calculated"
    :needs_record => "{name} needs a record"
    :not_finite => "the formula for {name} gives no finite number"
    :circular => "{name} depends on itself"
    :not_resting_on(figure) => "{name} doesn't rest on {figure}"
    :no_number(id) => "{name} has no number {id}"
    :ambiguous_number(id) => "{name} has more than one number {id}"
    :has_current_record =>
      "{name} already has a record on the current versions; to replace it, leave out using"
    :has_outdated_record =>
      "{name} already has a record on these outdated versions; recalc, or name them with using"
  }
}

// Some figures for a note.
type Names { first: List<Str> = [], count: Size = 0 }

fn Names.text(self) -> Text {
  first = @first.join(", ")
  if @count > @first.size { "{first} and {@count - @first.size} more" } else { first }
}

// What can be wrong with a figure beneath a result, from the worst down.
table Fault | words: Str {
  mixed     | "different versions of"
  disputed  | "a dispute over"
  changed   | "a change to"
}

// What's wrong with this definition or record itself, whatever it rests on.
fn own_fault(book: Notebook, at: Size) -> Fault? {
  node = book.lineage.nodes[at]
  in_play = book.lineage.in_play_for(node.subject())
  if in_play == [at] { return none }

  // Any definition of a disputed figure is blamed on the dispute, but a replaced record isn't.
  if in_play.size > 1 and (node.is_definition() or in_play.has(at)) { :disputed } else { :changed }
}

// A version that may keep a result from being current, by its own fault or by meeting a rival.
type Suspect { at: Size, name: Str, rivalry: Size, fault: Fault? }

// Those beneath these results, sorted by name, with rivals side by side.
fn suspects(book: Notebook, results: [Size]) -> List<Suspect> {
  var found = List<Suspect>()
  for rivalry, rivals in book.lineage.rivalries(book.lineage.beneath(results)) {
    for at in rivals {
      name = book.lineage.nodes[at].name[..]
      found.push(Suspect { at, name, rivalry, fault: own_fault(book, at) })
    }
  }

  found.sort_by(suspect => suspect.name)
  found
}

// For each fault, the results of a batch that find it in this figure, as a bit for each.
type Culprit { name: Str, found_by: [u64; 3] = [0; 3] }

// `reached_by` takes a position in `suspects`, and gives the results that reach that one.
fn culprits(suspects: [Suspect], reached_by: fn(Size) -> u64) -> List<Culprit> {
  var found = List<Culprit>(), rivalry: Size? = none, reached_rival: u64 = 0
  for index, suspect in suspects {
    reached = reached_by(index)
    if reached == 0 { continue }
    if found.last()?.name != suspect.name { found.push(Culprit { name: suspect.name }) }
    if rivalry != suspect.rivalry { reached_rival = 0 }

    edit found_by = found[found.size - 1].found_by
    found_by[Int(Fault.mixed)] |= reached & reached_rival
    if suspect.fault is some(fault) { found_by[Int(fault)] |= reached }
    rivalry = suspect.rivalry
    reached_rival |= reached
  }

  found
}

// The note of each result in a batch, which names each figure for the worst of its faults.
fn batch_notes(culprits: [Culprit], result_count: Size) -> List<Text> {
  // Neighbors such as a list of weights are mostly alike, and are then counted together.
  runs = culprits.chunks_by(culprit => culprit.found_by)
  List.filled_by(result_count, k => {
    var blamed = Fault.all.map(_ => Names {})
    for run in runs {
      worst = run[0].found_by.find_where(word => word & lineage.bit(k) != 0) else continue
      edit names = blamed[worst]
      for culprit in run.first_items(max_names_in_note - names.first.size) {
        names.first.push(culprit.name)
      }

      names.count += run.size
    }

    Fault.all
      .filter(fault => blamed[Int(fault)].count > 0)
      .map(fault => "{fault.words} {blamed[Int(fault)].text()}")
      .join("; ")
  })
}

// Names the figures that keep a result from being current.
pub fn note(book: Notebook, at: Size) -> Text {
  if book.lineage.is_current(at) { return "" }
  batch_notes(culprits(suspects(book, [at]), _ => lineage.bit(0)), 1)[0]
}

// The same for many results, which is much quicker than taking them one at a time.
fn notes(book: Notebook, results: [Size]) -> List<Text> {
  beneath = suspects(book, results)

  // Every batch reads these, so they're kept compact.
  positions = beneath.map(suspect => suspect.at)
  results.chunks(lineage.batch_size).list().flat_map(batch => {
    reach = book.lineage.reach(batch)
    batch_notes(culprits(beneath, index => reach.of(positions[index])), batch.size)
  })
}

// The word for a result. Being mixed comes before whatever else is wrong with it.
pub spec fn label_word(book: Notebook, at: Int) -> Str {
  if reaches_two_versions(book.lineage.nodes, at) { return "mixed" }
  if rests_on_accepted(book.lineage.nodes, at) { "current" } else { "stale" }
}

spec fn has_formula_in_play(book: Notebook, name: Str) -> Bool {
  any at, page in book.pages {
    is_definition_in_play(book.lineage.nodes, at, name)
      and page.version.content is :definition(:formula(_) | :external(_), _)
  }
}

// Whether a row has the right word for the figure that it names, and the number that goes with it.
spec fn is_status_row(book: Notebook, row: [Text]) -> Bool {
  [name, number, word, ..] = row else return false
  has_result = any at in 0..book.pages.size { book.is_result_of(at, name) }
  if book.has_disputed_records(name) {
    word == "disputed" and number == "-"
  } else if has_formula_in_play(book, name) and has_result {
    any at in 0..book.pages.size {
      book.is_latest(at, name) and word == label_word(book, at) and number == content(book, at)
    }
  } else if every at in 0..book.pages.size { not book.accepts(at, name) } {
    word == "disputed" and number == "-"
  } else if has_formula_in_play(book, name) {
    word == "missing" and number == "-"
  } else {
    word == "input"
      and any at in 0..book.pages.size { book.accepts(at, name) and number == content(book, at) }
  }
}

type Verdict { label: Label, note: Text }

spec fn are_right(book: Notebook, verdicts: Map<Size, Verdict>) -> Bool {
  every at, verdict in verdicts { verdict.label.name == label_word(book, at) }
}

// The label and the note of each result that's shown for these figures and isn't current.
fn verdicts(book: Notebook, names: [Text]) -> Map<Size, Verdict> {
  claim are_right(book, result)

  results = names.filter_map(name => {
    at = try book.latest_result(name)
    if book.lineage.is_current(at) or not book.disputed_records(name).is_empty() {
      none
    } else {
      at
    }
  })

  labels = book.lineage.labels(results)
  var found = Map<Size, Verdict>()
  for index, note in take notes(book, results) {
    invariant are_right(book, found)

    found[results[index]] = Verdict { label: labels[index], note }
  }

  found
}

fn status_row(book: Notebook, name: Str, verdicts: Map<Size, Verdict>) -> List<Text> {
  proved require are_right(book, verdicts)
  claim is_status_row(book, result) and result[0] == name

  if not book.disputed_records(name).is_empty() { return [name, "-", "disputed"] }

  in_play = book.definitions_in_play(name)
  has_formula = in_play.any(at => book.definition_at(at) is :formula(_) | :external(_))
  prove has_formula == has_formula_in_play(book, name)
  if has_formula and book.latest_result(name) is some(at) {
    verdict = verdicts.get(at) else Verdict { label: book.label(at), note: note(book, at) }
    return [name, content(book, at), verdict.label.name, verdict.note]
  }

  proof if in_play.size != 1 { notebook.none_is_accepted(book, name, in_play) }
  [only] = in_play else return [name, "-", "disputed"]
  if has_formula { [name, "-", "missing"] } else { [name, content(book, only), "input"] }
}

fn authors(book: Notebook, at: Size) -> Text { "by {book.pages[at].authors.join(", ")}" }

// The disputes to settle, the recalculations that are ready, the records to get, and what's
// blocked.
pub fn work_to_do(book: Notebook, work: Plan) -> List<Text> {
  if work == Plan {} { return ["nothing to recalculate"] }

  var lines = List<Text>()
  for name in work.disputed {
    in_play = book.definitions_in_play(name)
    versions = if in_play.size > 1 { in_play } else { book.disputed_records(name) }
    sides = versions.map(at => "{content(book, at)} ({authors(book, at)})")
    lines.push("settle {name}: {sides.join(" or ")}")
  }

  if not work.ready.is_empty() { lines.push("recalculate in this order:") }
  for index, name in work.ready { lines.push("  {index + 1}. {name}") }

  for each in work.to_record {
    lines.push("record {each.name} from {each.sources.join(", ")}")
  }

  if not work.blocked.is_empty() { lines.push("can't recalculate yet:") }
  for each in work.blocked {
    lines.push("  {each.name}, because {obstacle(each.obstacle)}")
  }

  lines
}

fn table_lines(rows: [List<Text>], alignments: [unicode.Align]) -> List<Text> {
  unicode.format_table(rows, alignments).lines().map(line => Text(line))
}

// A line for each figure, with its label, and then the work that would bring them up to date.
pub fn status(book: Notebook) -> List<Text> {
  claim before table_lines(rows, _) {
    (every row in rows { is_status_row(book, row) }) and every page in book.pages {
      any row in rows { row[0] == page.version.name }
    }
  }

  names = book.names()
  not_current = verdicts(book, names)
  rows = names.map(name => status_row(book, name, not_current))
  table_lines(rows, [:left, :right]) + work_to_do(book, plan.of(book))
}

fn short_id(book: Notebook, at: Size) -> Text { "#{book.pages[at].id.short()}" }

fn standing(in_play: [Size], definition: Size) -> Text {
  if not in_play.has(definition) { return "replaced" }
  if in_play.size > 1 { "disputed" } else { "accepted" }
}

// The content comes last, so that one long formula doesn't widen every row.
fn history_row(book: Notebook, at: Size) -> List<Text> {
  claim result.size == 4
  claim result[1]
    == if book.pages[at].version.content is :result(_, _) | :record(_, _, _) {
      label_word(book, at)
    } else if book.accepts(at, book.pages[at].version.name) {
      "accepted"
    } else if is_definition_in_play(book.lineage.nodes, at, book.pages[at].version.name) {
      "disputed"
    } else {
      "replaced"
    }

  node = book.lineage.nodes[at]
  if node.is_definition() {
    return [
      short_id(book, at),
      standing(book.definitions_in_play(node.name), at),
      authors(book, at),
      content(book, at),
    ]
  }

  operands = node.uses[1..].map(used => "{book.pages[used].version.name} {short_id(book, used)}")
  sources = "formula {short_id(book, node.uses[0])}, {operands.join(", ")}"
  [short_id(book, at), book.label(at).name, authors(book, at), "{content(book, at)} from {sources}"]
}

// A line for every version of a figure. A result's has its label, and the versions that it used.
pub fn history(book: Notebook, name: Str) -> List<Text> {
  positions = book.history(name)
  if positions.is_empty() { fail Obstacle { name, problem: :undefined } }

  table_lines(positions.map(at => history_row(book, at)), [])
}
