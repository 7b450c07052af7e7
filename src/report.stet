// What a notebook says, in words for an engineer.
import printf
import unicode
import ./notebook { Notebook, Obstacle }
import ./plan { Plan }

// Results are shown rounded, and saved and passed on in full.
const significant_digits = 6

// A note on a label names this many figures, and counts the rest.
const max_names_in_note = 3

// An input as it was entered, a formula, or a result's number.
pub fn content(book: Notebook, at: Size) -> Text {
  match book.pages[at].version.content {
    :definition(:input(value), _) => "{value}"
    :definition(:formula(formula), _) => formula.written()
    :result(value, _) => printf.format_double(value, 'g', significant_digits)
  }
}

pub fn obstacle(obstacle: Obstacle) -> Text {
  name = obstacle.name
  match obstacle.problem {
    :undefined => "{name} has no value or formula"
    :disputed => "{name} is disputed"
    :is_input => "{name} is an input"
    :not_calculated => "{name} hasn't been calculated"
    :not_finite => "the formula for {name} gives no finite number"
    :circular => "{name} depends on itself"
  }
}

fn listed(names: [Text]) -> Text {
  first = names.first_items(max_names_in_note).join(", ")
  if names.size > max_names_in_note {
    "{first} and {names.size - max_names_in_note} more"
  } else {
    first
  }
}

// Names the figures that keep a result from being current, by what's wrong with each. A figure of
// which it reaches two versions is only named for that.
pub fn note(book: Notebook, at: Size) -> Text {
  if book.lineage.is_current(at) { return "" }

  nodes = book.lineage.nodes
  definitions = book.lineage.beneath(at).filter(below => nodes[below].is_definition())
  var version_counts = Map<Text, Int>()
  for below in definitions {
    if not book.lineage.is_current(below) { version_counts[nodes[below].name] = 0 }
  }

  for below in definitions {
    if edit version_counts.get(nodes[below].name) is some(count) { count += 1 }
  }

  var mixed = List<Text>(), disputed = List<Text>(), changed = List<Text>()
  for name in version_counts.keys().sorted() {
    if version_counts[name] > 1 {
      mixed.push(name)
    } else if book.heads(name).size > 1 {
      disputed.push(name)
    } else {
      changed.push(name)
    }
  }

  var parts = List<Text>()
  if not mixed.is_empty() { parts.push("different versions of {listed(mixed)}") }
  if not disputed.is_empty() { parts.push("a dispute over {listed(disputed)}") }
  if not changed.is_empty() { parts.push("a change to {listed(changed)}") }
  parts.join("; ")
}

fn status_row(book: Notebook, name: Str) -> List<Text> {
  heads = book.heads(name)
  has_formula = heads.any(at => book.definition_at(at) is :formula(_))
  if has_formula and book.latest_result(name) is some(at) {
    return [name, content(book, at), book.label(at).name, note(book, at)]
  }

  [only] = heads else return [name, "-", "disputed"]
  if has_formula { [name, "-", "missing"] } else { [name, content(book, only), "input"] }
}

fn authors(book: Notebook, at: Size) -> Text { "by {book.pages[at].authors.join(", ")}" }

// The disputes to settle, and the recalculations that are ready or blocked.
pub fn work_to_do(book: Notebook, work: Plan) -> List<Text> {
  if work == Plan {} { return ["nothing to recalculate"] }

  var lines = List<Text>()
  for name in work.disputed {
    sides = book.heads(name).map(at => "{content(book, at)} ({authors(book, at)})")
    lines.push("settle {name}: {sides.join(" or ")}")
  }

  if not work.ready.is_empty() { lines.push("recalculate in this order:") }
  for index, name in work.ready { lines.push("  {index + 1}. {name}") }

  if not work.blocked.is_empty() { lines.push("can't recalculate yet:") }
  for each in work.blocked {
    lines.push("  {each.name}, because {obstacle(each.obstacle)}")
  }

  lines
}

fn table_lines(rows: [List<Text>], alignments: [unicode.Align]) -> List<Text> {
  unicode.format_table(rows, alignments).lines().map(line => Text(line))
}

// A line for each figure, with its label, and then the work that would bring them up to date.
pub fn status(book: Notebook) -> List<Text> {
  rows = book.names().map(name => status_row(book, name))
  table_lines(rows, [:left, :right]) + work_to_do(book, plan.of(book))
}

fn short_id(book: Notebook, at: Size) -> Text { "#{book.pages[at].id.short()}" }

fn standing(heads: [Size], definition: Size) -> Text {
  if not heads.has(definition) { return "replaced" }
  if heads.size > 1 { "disputed" } else { "accepted" }
}

// The content comes last, so that one long formula doesn't widen every row.
fn history_row(book: Notebook, at: Size) -> List<Text> {
  node = book.lineage.nodes[at]
  if node.is_definition() {
    return [
      short_id(book, at),
      standing(book.heads(node.name), at),
      authors(book, at),
      content(book, at),
    ]
  }

  operands = node.uses[1..].map(used => "{book.pages[used].version.name} {short_id(book, used)}")
  sources = "formula {short_id(book, node.uses[0])}, {operands.join(", ")}"
  [short_id(book, at), book.label(at).name, authors(book, at), "{content(book, at)} from {sources}"]
}

// A line for every version of a figure. A result's has its label, and the versions that it used.
pub fn history(book: Notebook, name: Str) -> List<Text> {
  positions = book.history(name)
  if positions.is_empty() { fail Obstacle { name, problem: :undefined } }

  table_lines(positions.map(at => history_row(book, at)), [])
}
