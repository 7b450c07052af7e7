// What a notebook says, in words for an engineer.
import printf
import unicode
import ./lineage { is_head, reaches_two_versions, rests_on_accepted }
import ./notebook { Notebook, Obstacle }
import ./plan { Plan }

// Calculated results are shown rounded, and saved and passed on in full.
const significant_digits = 6

// A note on a label names this many figures, and counts the rest.
const max_names_in_note = 3

// An input or a record as it was saved, a formula, or a result's number.
pub fn content(book: Notebook, at: Size) -> Text {
  match book.pages[at].version.content {
    :definition(:input(value), _) | :record(value, _, _) => "{value}"
    :definition(:formula(formula), _) => formula.written()
    :definition(:external(sources), _) => "external({sources.join(", ")})"
    :result(value, _) => printf.format_double(value, 'g', significant_digits)
  }
}

pub fn obstacle(obstacle: Obstacle) -> Text {
  name = obstacle.name
  match obstacle.problem {
    :undefined => "{name} has no value or formula"
    :disputed => "{name} is disputed"
    :is_input => "{name} is an input"
    :is_external => "{name} is external"
    :takes_only_records => "{name} is external; use record"
    :not_external => "{name} isn't external"
    :not_calculated => "{name} hasn't been calculated"
    :needs_record => "{name} needs a record"
    :not_finite => "the formula for {name} gives no finite number"
    :circular => "{name} depends on itself"
    :not_resting_on(figure) => "{name} doesn't rest on {figure}"
    :no_number(id) => "{name} has no number {id}"
    :ambiguous_number(id) => "{name} has more than one number {id}"
    :has_current_record =>
      "{name} already has a record on the current versions; to replace it, leave out using"
    :has_outdated_record =>
      "{name} already has a record on these outdated versions; recalc, or name them with using"
  }
}

fn listed(names: [Str]) -> Text {
  first = names.first_items(max_names_in_note).join(", ")
  if names.size > max_names_in_note {
    "{first} and {names.size - max_names_in_note} more"
  } else {
    first
  }
}

// What can be wrong with a figure beneath a result, from the worst down.
table Fault | words: Str {
  mixed     | "different versions of"
  disputed  | "a dispute over"
  changed   | "a change to"
}

type Culprit { at: Size, fault: Fault }

// What's wrong with this definition or record itself, whatever it rests on.
fn own_fault(book: Notebook, at: Size) -> Fault? {
  node = book.lineage.nodes[at]
  heads = book.lineage.heads_of(node.subject())
  if heads == [at] { return none }

  // Any definition of a disputed figure is blamed on the dispute, but a replaced record isn't.
  if heads.size > 1 and (node.is_definition() or heads.has(at)) { :disputed } else { :changed }
}

// Names the figures that keep a result from being current, each for the worst of its faults.
pub fn note(book: Notebook, at: Size) -> Text {
  if book.lineage.is_current(at) { return "" }

  nodes = book.lineage.nodes
  entered = book.lineage.beneath(at).filter(below => nodes[below].is_entered)
  var by_subject = Map<(Str, [Size]), Culprit>()
  for below in entered {
    if book.lineage.is_current(below) { continue }
    fault = own_fault(book, below) else continue
    by_subject[(nodes[below].name, nodes[below].uses)] = Culprit { at: below, fault }
  }

  for below in entered {
    edit culprit = by_subject.get((nodes[below].name, nodes[below].uses)) else continue
    if culprit.at != below { culprit.fault = :mixed }
  }

  var culprits = by_subject.values()
  culprits.sort_by(culprit => (nodes[culprit.at].name[..], Int(culprit.fault)))
  culprits.dedup_by(culprit => nodes[culprit.at].name[..])

  var parts = List<Text>()
  for fault in Fault.all {
    names =
      culprits.filter(culprit => culprit.fault == fault).map(culprit => nodes[culprit.at].name[..])
    if not names.is_empty() { parts.push("{fault.words} {listed(names)}") }
  }

  parts.join("; ")
}

// The word for a result. Being mixed comes before whatever else is wrong with it.
pub spec fn label_word(book: Notebook, at: Int) -> Str {
  if reaches_two_versions(book.lineage.nodes, at) { return "mixed" }
  if rests_on_accepted(book.lineage.nodes, at) { "current" } else { "stale" }
}

spec fn has_formula_in_play(book: Notebook, name: Str) -> Bool {
  any at, page in book.pages {
    is_head(book.lineage.nodes, at, name)
      and page.version.content is :definition(:formula(_) | :external(_), _)
  }
}

// Whether a row has the right word for the figure that it names, and the number that goes with it.
spec fn is_status_row(book: Notebook, row: [Text]) -> Bool {
  [name, number, word, ..] = row else return false
  has_result = any at in 0..book.pages.size { book.is_result_of(at, name) }
  if book.has_disputed_records(name) {
    word == "disputed" and number == "-"
  } else if has_formula_in_play(book, name) and has_result {
    any at in 0..book.pages.size {
      book.is_latest(at, name) and word == label_word(book, at) and number == content(book, at)
    }
  } else if every at in 0..book.pages.size { not book.accepts(at, name) } {
    word == "disputed" and number == "-"
  } else if has_formula_in_play(book, name) {
    word == "missing" and number == "-"
  } else {
    word == "input"
      and any at in 0..book.pages.size { book.accepts(at, name) and number == content(book, at) }
  }
}

fn status_row(book: Notebook, name: Str) -> List<Text> {
  claim is_status_row(book, result) and result[0] == name

  if not book.disputed_records(name).is_empty() { return [name, "-", "disputed"] }

  heads = book.heads(name)
  has_formula = heads.any(at => book.definition_at(at) is :formula(_) | :external(_))
  prove has_formula == has_formula_in_play(book, name)
  if has_formula and book.latest_result(name) is some(at) {
    return [name, content(book, at), book.label(at).name, note(book, at)]
  }

  proof if heads.size != 1 { notebook.none_is_accepted(book, name, heads) }
  [only] = heads else return [name, "-", "disputed"]
  if has_formula { [name, "-", "missing"] } else { [name, content(book, only), "input"] }
}

fn authors(book: Notebook, at: Size) -> Text { "by {book.pages[at].authors.join(", ")}" }

// The disputes to settle, the recalculations that are ready, the records to get, and what's
// blocked.
pub fn work_to_do(book: Notebook, work: Plan) -> List<Text> {
  if work == Plan {} { return ["nothing to recalculate"] }

  var lines = List<Text>()
  for name in work.disputed {
    heads = book.heads(name)
    versions = if heads.size > 1 { heads } else { book.disputed_records(name) }
    sides = versions.map(at => "{content(book, at)} ({authors(book, at)})")
    lines.push("settle {name}: {sides.join(" or ")}")
  }

  if not work.ready.is_empty() { lines.push("recalculate in this order:") }
  for index, name in work.ready { lines.push("  {index + 1}. {name}") }

  for each in work.to_record {
    lines.push("record {each.name} from {each.sources.join(", ")}")
  }

  if not work.blocked.is_empty() { lines.push("can't recalculate yet:") }
  for each in work.blocked {
    lines.push("  {each.name}, because {obstacle(each.obstacle)}")
  }

  lines
}

fn table_lines(rows: [List<Text>], alignments: [unicode.Align]) -> List<Text> {
  unicode.format_table(rows, alignments).lines().map(line => Text(line))
}

// A line for each figure, with its label, and then the work that would bring them up to date.
pub fn status(book: Notebook) -> List<Text> {
  claim before table_lines(rows, _) {
    (every row in rows { is_status_row(book, row) }) and every page in book.pages {
      any row in rows { row[0] == page.version.name }
    }
  }

  rows = book.names().map(name => status_row(book, name))
  table_lines(rows, [:left, :right]) + work_to_do(book, plan.of(book))
}

fn short_id(book: Notebook, at: Size) -> Text { "#{book.pages[at].id.short()}" }

fn standing(heads: [Size], definition: Size) -> Text {
  if not heads.has(definition) { return "replaced" }
  if heads.size > 1 { "disputed" } else { "accepted" }
}

// The content comes last, so that one long formula doesn't widen every row.
fn history_row(book: Notebook, at: Size) -> List<Text> {
  claim result.size == 4
  claim result[1]
    == if book.pages[at].version.content is :result(_, _) | :record(_, _, _) {
      label_word(book, at)
    } else if book.accepts(at, book.pages[at].version.name) {
      "accepted"
    } else if is_head(book.lineage.nodes, at, book.pages[at].version.name) {
      "disputed"
    } else {
      "replaced"
    }

  node = book.lineage.nodes[at]
  if node.is_definition() {
    return [
      short_id(book, at),
      standing(book.heads(node.name), at),
      authors(book, at),
      content(book, at),
    ]
  }

  operands = node.uses[1..].map(used => "{book.pages[used].version.name} {short_id(book, used)}")
  sources = "formula {short_id(book, node.uses[0])}, {operands.join(", ")}"
  [short_id(book, at), book.label(at).name, authors(book, at), "{content(book, at)} from {sources}"]
}

// A line for every version of a figure. A result's has its label, and the versions that it used.
pub fn history(book: Notebook, name: Str) -> List<Text> {
  positions = book.history(name)
  if positions.is_empty() { fail Obstacle { name, problem: :undefined } }

  table_lines(positions.map(at => history_row(book, at)), [])
}
