// What a notebook says, in words for an engineer.
import printf
import unicode
import ./blame { Blame, Fault, Names }
import ./lineage { Label, is_definition_in_play, reaches_two_versions, rests_on_accepted }
import ./notebook { Notebook, Obstacle }
import ./plan { Plan }

// Calculated results are shown rounded, and saved and passed on in full.
const significant_digits = 6

// An input or a record as it was saved, a formula, or a result's number.
pub fn content(book: Notebook, at: Size) -> Text {
  match book.pages[at].version.content {
    :definition(:input(value), _) | :record(value, _, _) => "{value}"
    :definition(:formula(formula), _) => formula.written()
    :definition(:external(sources), _) => "external({sources.join(", ")})"
    :result(value, _) => printf.format_double(value, 'g', significant_digits)
  }
}

pub fn obstacle(obstacle: Obstacle) -> Text {
  name = obstacle.name
  match obstacle.problem {
    :undefined => "{name} has no value or formula"
    :disputed => "{name} is disputed"
    :is_input => "{name} is an input"
    :is_external => "{name} is external"
    :takes_only_records => "{name} is external; use record"
    :not_external => "{name} isn't external"
    :not_calculated => "{name} hasn't been calculated"
    :needs_record => "{name} needs a record"
    :not_finite => "the formula for {name} gives no finite number"
    :circular => "{name} depends on itself"
    :not_resting_on(figure) => "{name} doesn't rest on {figure}"
    :no_number(id) => "{name} has no number {id}"
    :ambiguous_number(id) => "{name} has more than one number {id}"
    :has_current_record =>
      "{name} already has a record on the current versions; to replace it, leave out using"
    :has_outdated_record =>
      "{name} already has a record on these outdated versions; recalc, or name them with using"
  }
}

table fault_words(fault: Fault) -> Str {
  :mixed    => "different versions of"
  :disputed => "a dispute over"
  :changed  => "a change to"
}

fn names_text(names: Names) -> Text {
  first = names.first.join(", ")
  if names.count > names.first.size {
    "{first} and {names.count - names.first.size} more"
  } else {
    first
  }
}

fn blame_text(blamed: Blame) -> Text {
  Fault.all
    .filter(fault => blamed.names(fault).count > 0)
    .map(fault => "{fault_words(fault)} {names_text(blamed.names(fault))}")
    .join("; ")
}

// Names the figures that keep a result from being current.
pub fn note(book: Notebook, at: Size) -> Text {
  if book.lineage.is_current(at) { "" } else { blame_text(blame.of_result(book.lineage, at)) }
}

// The word for a result. Being mixed comes before whatever else is wrong with it.
pub spec fn label_word(book: Notebook, at: Int) -> Str {
  if reaches_two_versions(book.lineage.nodes, at) { return "mixed" }
  if rests_on_accepted(book.lineage.nodes, at) { "current" } else { "stale" }
}

spec fn has_formula_in_play(book: Notebook, name: Str) -> Bool {
  any at, page in book.pages {
    is_definition_in_play(book.lineage.nodes, at, name)
      and page.version.content is :definition(:formula(_) | :external(_), _)
  }
}

// Whether a row has the right word for the figure that it names, and the number that goes with it.
spec fn is_status_row(book: Notebook, row: [Text]) -> Bool {
  [name, number, word, ..] = row else return false
  has_result = any at in 0..book.pages.size { book.is_result_of(at, name) }
  if book.has_disputed_records(name) {
    word == "disputed" and number == "-"
  } else if has_formula_in_play(book, name) and has_result {
    any at in 0..book.pages.size {
      book.is_latest(at, name) and word == label_word(book, at) and number == content(book, at)
    }
  } else if every at in 0..book.pages.size { not book.accepts(at, name) } {
    word == "disputed" and number == "-"
  } else if has_formula_in_play(book, name) {
    word == "missing" and number == "-"
  } else {
    word == "input"
      and any at in 0..book.pages.size { book.accepts(at, name) and number == content(book, at) }
  }
}

type Verdict { label: Label, note: Text }

spec fn are_right(book: Notebook, verdicts: Map<Size, Verdict>) -> Bool {
  every at, verdict in verdicts { verdict.label.name == label_word(book, at) }
}

// The label and the note of each result that's shown for these figures and isn't current.
fn verdicts(book: Notebook, names: [Text]) -> Map<Size, Verdict> {
  claim are_right(book, result)

  results = names.filter_map(name => {
    at = try book.latest_result(name)
    if book.lineage.is_current(at) or not book.disputed_records(name).is_empty() {
      none
    } else {
      at
    }
  })

  labels = book.lineage.labels(results)
  var found = Map<Size, Verdict>()
  for index, blamed in blame.of_results(book.lineage, results) {
    invariant are_right(book, found)

    found[results[index]] = Verdict { label: labels[index], note: blame_text(blamed) }
  }

  found
}

fn status_row(book: Notebook, name: Str, not_current: Map<Size, Verdict>) -> List<Text> {
  proved require are_right(book, not_current)
  claim is_status_row(book, result) and result[0] == name

  if not book.disputed_records(name).is_empty() { return [name, "-", "disputed"] }

  in_play = book.definitions_in_play(name)
  has_formula = in_play.any(at => book.definition_at(at) is :formula(_) | :external(_))
  prove has_formula == has_formula_in_play(book, name)
  if has_formula and book.latest_result(name) is some(at) {
    if book.lineage.is_current(at) { return [name, content(book, at), book.label(at).name, ""] }

    verdict =
      not_current.get(at) else panic("each result that's shown and isn't current has a verdict")
    return [name, content(book, at), verdict.label.name, verdict.note]
  }

  proof if in_play.size != 1 { notebook.none_is_accepted(book, name, in_play) }
  [only] = in_play else return [name, "-", "disputed"]
  if has_formula { [name, "-", "missing"] } else { [name, content(book, only), "input"] }
}

fn authors(book: Notebook, at: Size) -> Text { "by {book.pages[at].authors.join(", ")}" }

// The disputes to settle, the recalculations that are ready, the records to get, and what's
// blocked.
pub fn work_to_do(book: Notebook, work: Plan) -> List<Text> {
  if work == Plan {} { return ["nothing to recalculate"] }

  var lines = List<Text>()
  for name in work.disputed {
    in_play = book.definitions_in_play(name)
    versions = if in_play.size > 1 { in_play } else { book.disputed_records(name) }
    sides = versions.map(at => "{content(book, at)} ({authors(book, at)})")
    lines.push("settle {name}: {sides.join(" or ")}")
  }

  if not work.ready.is_empty() { lines.push("recalculate in this order:") }
  for index, name in work.ready { lines.push("  {index + 1}. {name}") }

  for each in work.to_record {
    lines.push("record {each.name} from {each.sources.join(", ")}")
  }

  if not work.blocked.is_empty() { lines.push("can't recalculate yet:") }
  for each in work.blocked {
    lines.push("  {each.name}, because {obstacle(each.obstacle)}")
  }

  lines
}

fn table_lines(rows: [List<Text>], alignments: [unicode.Align]) -> List<Text> {
  unicode.format_table(rows, alignments).lines().map(line => Text(line))
}

// A line for each figure, with its label, and then the work that would bring them up to date.
pub fn status(book: Notebook) -> List<Text> {
  claim before table_lines(rows, _) {
    (every row in rows { is_status_row(book, row) }) and every page in book.pages {
      any row in rows { row[0] == page.version.name }
    }
  }

  names = book.names()
  not_current = verdicts(book, names)
  rows = names.map(name => status_row(book, name, not_current))
  table_lines(rows, [:left, :right]) + work_to_do(book, plan.of(book))
}

fn short_id(book: Notebook, at: Size) -> Text { "#{book.pages[at].id.short()}" }

fn standing(in_play: [Size], definition: Size) -> Text {
  if not in_play.has(definition) { return "replaced" }
  if in_play.size > 1 { "disputed" } else { "accepted" }
}

// The content comes last, so that one long formula doesn't widen every row.
fn history_row(book: Notebook, at: Size) -> List<Text> {
  claim result.size == 4
  claim result[1]
    == if book.pages[at].version.content is :result(_, _) | :record(_, _, _) {
      label_word(book, at)
    } else if book.accepts(at, book.pages[at].version.name) {
      "accepted"
    } else if is_definition_in_play(book.lineage.nodes, at, book.pages[at].version.name) {
      "disputed"
    } else {
      "replaced"
    }

  node = book.lineage.nodes[at]
  if node.is_definition() {
    return [
      short_id(book, at),
      standing(book.definitions_in_play(node.name), at),
      authors(book, at),
      content(book, at),
    ]
  }

  operands = node.uses[1..].map(used => "{book.pages[used].version.name} {short_id(book, used)}")
  sources = "formula {short_id(book, node.uses[0])}, {operands.join(", ")}"
  [short_id(book, at), book.label(at).name, authors(book, at), "{content(book, at)} from {sources}"]
}

// A line for every version of a figure. A result's has its label, and the versions that it used.
pub fn history(book: Notebook, name: Str) -> List<Text> {
  positions = book.history(name)
  if positions.is_empty() { fail Obstacle { name, problem: :undefined } }

  table_lines(positions.map(at => history_row(book, at)), [])
}
