// A slow, plain model of the spec's rules, which calls nothing of the program's. A version is its
// position in one list that's shared by all laptops, and a laptop's view is the saves that it
// knows.
import printf

// A formula divides its first term by its last, so that it can fail, and then adds all its terms.
pub type Meaning =
  | number(Int)
  | formula(terms: List<Text>)
  | external(sources: List<Text>)
  | result(F64)
  | record(Int, replaces: List<Int>)

// `links` has the definitions that a definition replaces, or the versions that a result used.
pub data Item { name: Text, meaning: Meaning, links: List<Int> }

pub data Save { item: Int, author: Text, clock: Int }

pub data View {
  items: List<Item>,
  hashes: List<Text>,  // the program's id for each item, which breaks ties in logical time
  saves: List<Save>,
  known: List<Int>,  // the items that those saved
}

pub fn View.is_record(self, id: Int) -> Bool { @items[id].meaning is :record(_, _) }

pub fn View.is_result(self, id: Int) -> Bool { @items[id].meaning is :result(_) or @is_record(id) }

pub fn View.is_corrected(self, id: Int) -> Bool {
  @known.any(other => @items[other].meaning is :record(_, replaces) and replaces.has(id))
}

// The records in play on exactly these versions.
pub fn View.records_in_play(self, links: [Int]) -> List<Int> {
  @known.filter(id => @is_record(id) and @items[id].links == links and not @is_corrected(id))
}

pub fn View.definitions_in_play(self, name: Str) -> List<Int> {
  definitions = @known.filter(id => @items[id].name == name and not @is_result(id))
  definitions.filter(id => not definitions.any(other => @items[other].links.has(id)))
}

pub fn View.results(self, name: Str) -> List<Int> {
  @known.filter(id => @items[id].name == name and @is_result(id))
}

pub fn View.versions(self, name: Str) -> List<Int> { @known.filter(id => @items[id].name == name) }

fn View.definitions_beneath(self, id: Int) -> Set<Int> {
  if not @is_result(id) { return Set.of([id]) }

  var found = Set<Int>()
  for used in @items[id].links { found.add_all(@definitions_beneath(used)) }
  found
}

pub fn View.records_beneath(self, id: Int) -> Set<Int> {
  var found = Set<Int>()
  if @is_record(id) { found.add(id) }
  if @is_result(id) {
    for used in @items[id].links { found.add_all(@records_beneath(used)) }
  }

  found
}

pub fn View.has_two_of_one_figure(self, ids: Set<Int>) -> Bool {
  ids.any(a => ids.any(b => a != b and @items[a].name == @items[b].name))
}

pub fn View.label(self, id: Int) -> Text {
  beneath = @definitions_beneath(id)
  records = @records_beneath(id)
  if @has_two_of_one_figure(beneath) or @has_two_of_one_figure(records) { return "mixed" }
  if records.any(each => @records_in_play(@items[each].links) != [each]) { return "stale" }

  if beneath.all(each => @definitions_in_play(@items[each].name) == [each]) {
    "current"
  } else {
    "stale"
  }
}

pub fn View.current_results(self, name: Str) -> List<Int> {
  @results(name).filter(id => @label(id) == "current")
}

// The records in play whose versions are all current. Two or more make their figure disputed.
pub fn View.live_records(self, name: Str) -> List<Int> {
  @results(name).filter(id => {
    @is_record(id)
      and not @is_corrected(id)
      and @items[id].links.all(used => @label(used) == "current")
  })
}

pub fn View.is_disputed(self, name: Str) -> Bool {
  @definitions_in_play(name).size > 1 or @live_records(name).size > 1
}

pub fn View.value(self, id: Int) -> F64 {
  match @items[id].meaning {
    :number(number) | :record(number, _) => F64(number)
    :result(value) => value
    :formula(_) | :external(_) => panic("a formula has no value")
  }
}

pub fn apply(terms: [F64]) -> F64? {
  divisor = terms[terms.size - 1]
  if divisor == 0.0 { return none }

  var total = terms[0] / divisor
  for term in terms { total += term }
  total
}

// What a figure comes to from the undisputed inputs, formulas and records alone. A chain that's
// longer than the number of figures has gone in a circle.
pub fn View.true_value(self, name: Str, figure_count: Int) -> F64? {
  if figure_count == 0 { return none }
  [only] = @definitions_in_play(name) else return none
  if @is_external(name) {
    [found] = @live_records(name) else return none
    tested = @items[found].links[1..].map(used => some(@value(used)))
    if tested != @operands(name).map(source => @true_value(source, figure_count - 1)) {
      return none
    }

    return @value(found)
  }

  :formula(terms) = @items[only].meaning else return @value(only)

  var values = List<F64>()
  for term in terms { values.push(try @true_value(term, figure_count - 1)) }
  apply(values)
}

// The terms of a figure's formula. There are none if it's an input, undefined or disputed.
pub fn View.terms(self, name: Str) -> List<Text> {
  if @definitions_in_play(name) is [only] and @items[only].meaning is :formula(terms) {
    terms
  } else {
    []
  }
}

pub fn View.is_external(self, name: Str) -> Bool {
  @definitions_in_play(name) is [only] and @items[only].meaning is :external(_)
}

// The terms, each once, in the order that the formula first names them, or else the sources.
pub fn View.operands(self, name: Str) -> List<Text> {
  if @definitions_in_play(name) is [only] and @items[only].meaning is :external(sources) {
    return sources
  }

  terms = @terms(name)
  Set.of(terms.first_items(1) + terms.last_items(1) + terms).keys()
}

pub fn View.needs_recalculation(self, name: Str) -> Bool {
  not @operands(name).is_empty() and @current_results(name).is_empty() and not @is_disputed(name)
}

pub fn View.awaits_record(self, name: Str, figure_count: Int) -> Bool {
  @is_external(name)
    and @needs_recalculation(name)
    and @operands(name).all(source => @true_value(source, figure_count) is not none)
}

pub fn View.next_clock(self) -> Int { @saves.map(save => save.clock + 1).max() else 0 }

// Sorts versions by the logical time of their last saves.
fn View.oldest_first(self, ids: [Int]) -> List<Int> {
  ids.sorted_by(id => {
    clock = @saves.filter(save => save.item == id).map(save => save.clock).max()
    (clock else panic("someone saved it"), @hashes[id])
  })
}

pub fn View.latest_result(self, name: Str) -> Int? {
  @current_results(name).first()
    else @oldest_first(@results(name).filter(id => not @is_corrected(id))).last()
}

// The number that a calculation takes for a figure, or none if it should be refused.
pub fn View.at_hand(self, name: Str) -> Int? {
  [only] = @definitions_in_play(name) else return none
  if @is_disputed(name) { return none }
  if @operands(name).is_empty() { only } else { @latest_result(name) }
}

// The rest is what the program should print, with one space between the columns.

pub fn written(meaning: Meaning) -> Text {
  match meaning {
    :number(number) | :record(number, _) => "{number}"
    :external(sources) => "external({sources.join(", ")})"
    :formula(terms) => "{terms[0]} / {terms[terms.size - 1]} + {terms.join(" + ")}"
    :result(value) => printf.format_double(value, 'g', 6)
  }
}

// Ways to type a whole number. They all show alike in 12 digits, so they're that one number.
pub fn forms_of(number: Int) -> List<Text> {
  ["{number}", "{number} * 0.1 * 3 / 0.3", "{number} * 1.0000000000004", "{number} * (1 - 3e-13)"]
}

pub fn View.content(self, id: Int) -> Text { written(@items[id].meaning) }

fn View.tag(self, id: Int) -> Text { "#{@hashes[id][..8]}" }

fn View.authors(self, id: Int) -> Text {
  authors = Set.of(@saves.filter(save => save.item == id).map(save => save.author))
  "by {authors.keys().sorted().join(", ")}"
}

fn View.fault(self, name: Str, beneath: Set<Int>, records_beneath: Set<Int>) -> Text {
  reached = beneath.filter(id => @items[id].name == name).keys()
  records = records_beneath.filter(id => @items[id].name == name).keys()
  has_twins = records.any(a => records.any(b => a != b and @items[a].links == @items[b].links))
  is_in_dispute =
    records.any(id => not @is_corrected(id) and @records_in_play(@items[id].links).size > 1)
  if reached.size > 1 or has_twins { return "different versions of" }
  if @definitions_in_play(name).size > 1 or is_in_dispute { return "a dispute over" }
  if @definitions_in_play(name) != reached or records.any(id => @is_corrected(id)) {
    "a change to"
  } else {
    ""
  }
}

pub fn View.note(self, id: Int) -> Text {
  beneath = @definitions_beneath(id)
  records = @records_beneath(id)
  names = Set.of(beneath.map(each => @items[each].name)).keys().sorted()
  var parts = List<Text>()
  for fault in ["different versions of", "a dispute over", "a change to"] {
    blamed = names.filter(name => @fault(name, beneath, records) == fault)
    more = if blamed.size > 3 { " and {blamed.size - 3} more" } else { "" }
    if not blamed.is_empty() {
      parts.push("{fault} {blamed.first_items(3).join(", ")}{more}")
    }
  }

  parts.join("; ")
}

// The line for a result that has just been calculated or recorded.
pub fn View.answer(self, id: Int) -> Text {
  note = if @label(id) == "current" { "" } else { " ({@note(id)})" }
  "{@items[id].name} = {@content(id)}, {@label(id)}{note}"
}

pub fn View.status_row(self, name: Str) -> Text {
  in_play = @definitions_in_play(name)
  are_inputs = in_play.all(id => @items[id].meaning is :number(_))
  if are_inputs and in_play is [only] { return "{name} {@value(only)} input" }
  if @live_records(name).size > 1 { return "{name} - disputed" }
  if not are_inputs and @latest_result(name) is some(id) {
    return "{name} {@content(id)} {@label(id)} {@note(id)}".trim()
  }

  if in_play.size > 1 { "{name} - disputed" } else { "{name} - missing" }
}

pub fn View.history(self, name: Str) -> List<Text> {
  @oldest_first(@versions(name)).map(id => {
    standing = if @is_result(id) {
      @label(id)
    } else if @definitions_in_play(name) == [id] {
      "accepted"
    } else if @definitions_in_play(name).has(id) {
      "disputed"
    } else {
      "replaced"
    }

    row = "{@tag(id)} {standing} {@authors(id)} {@content(id)}"
    if not @is_result(id) { return row }

    links = @items[id].links
    operands = links[1..].map(used => "{@items[used].name} {@tag(used)}")
    "{row} from formula {@tag(links[0])}, {operands.join(", ")}"
  })
}

pub fn View.dispute_line(self, name: Str) -> Text {
  sides = if @definitions_in_play(name).size > 1 {
    @definitions_in_play(name).sorted_by(id => @hashes[id][..])
  } else {
    @live_records(name).sorted_by(id => (@value(id), @hashes[id][..]))
  }

  "settle {name}: {sides.map(id => "{@content(id)} ({@authors(id)})").join(" or ")}"
}

// The figures that a figure's formula names, directly or through other undisputed formulas.
fn View.figures_beneath(self, name: Str) -> List<Text> {
  var found = @operands(name), visited = 0
  while visited < found.size {
    for operand in @operands(found[visited]) { found.push_unique(operand) }
    visited += 1
  }

  found
}

// Every true reason why a figure can't be recalculated. The program may give any one.
pub fn View.excuses(self, name: Str, figure_count: Int) -> List<Text> {
  (@figures_beneath(name) + [Text(name)]).filter_map(blamed => {
    if @is_disputed(blamed) { return "{blamed} is disputed" }
    if @awaits_record(blamed, figure_count) { return "{blamed} needs a record" }
    if @figures_beneath(blamed).has(blamed) { return "{blamed} depends on itself" }

    has_numbers = @operands(blamed).all(operand => @true_value(operand, figure_count) is not none)
    if has_numbers and @true_value(blamed, figure_count) is none {
      return "the formula for {blamed} gives no finite number"
    }

    none
  })
}
