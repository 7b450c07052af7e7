// All the versions that one laptop knows. What a notebook says depends only on which versions were
// added to it, and not on their order, so laptops that know the same things agree.
part notebook_agreement, notebook_proofs, notebook_records, notebook_rules

import ./formula { Formula }
import ./lineage {
  Label, Lineage, Node, Subject, are_two_versions, is_accepted, is_entered_for,
  is_definition_in_play, is_in_play, is_replaced, reaches, reaches_two_versions, rests_on_accepted,
}
import ./versions { Definition, Id, Version }

// A version, and who has saved it.
pub data Page {
  id: Id,
  version: Version,
  authors: List<Text> = [],  // sorted
  clock: Size = 0,           // the logical time of its latest save
}

// Why a figure can't be calculated or recorded.
pub type Problem =
  | undefined
  | disputed
  | is_input
  | is_external
  | takes_only_records
  | not_external
  | not_calculated
  | needs_record
  | not_finite
  | circular
  | not_resting_on(figure: Text)
  | no_number(short_id: Text)
  | ambiguous_number(short_id: Text)
  | has_current_record
  | has_outdated_record

// The figure to blame may be the one that was asked for, or one beneath it.
pub data Obstacle { name: Text, problem: Problem }

// What it takes to enter a definition or a record: a new version, or none, as this page has it.
pub type Change = new(Version) | unchanged(at: Size)

// Whether these are the positions of the pages that have these ids, in the same order.
pub spec fn points_to(pages: [Page], positions: [Size], ids: [Id]) -> Bool {
  positions.size == ids.size and every i in 0..ids.size {
    positions[i] < pages.size and pages[positions[i]].id == ids[i]
  }
}

// Whether a node has the name of a version, and just the links that the version records.
pub spec fn mirrors(pages: [Page], node: Node, version: Version) -> Bool {
  node.name == version.name and match version.content {
    :definition(_, replaces) => {
      node.is_entered and node.uses.size == 0 and points_to(pages, node.replaces, replaces)
    }
    :result(_, uses) => {
      not node.is_entered
        and node.uses.size > 0
        and node.replaces.size == 0
        and points_to(pages, node.uses, uses)
    }
    :record(_, uses, replaces) => {
      node.is_entered
        and node.uses.size > 0
        and points_to(pages, node.uses, uses)
        and points_to(pages, node.replaces, replaces)
    }
  }
}

// Whether every page is still in its place, with the same version.
pub spec fn keeps_versions(before: [Page], after: [Page]) -> Bool {
  before.size <= after.size and every at in 0..before.size {
    after[at].id == before[at].id and identical(after[at].version, before[at].version)
  }
}

// A page and its node in the lineage have the same position, which means nothing on another laptop.
pub type Notebook {
  pub readonly pages: List<Page> = [],
  pub readonly lineage: Lineage = Lineage.new(),
  positions: Map<Id, Size> = Map(),
  by_name: Map<Text, List<Size>> = Map(),
}
  // The lineage, from which the labels come, says just what the saved versions say.
  claim @lineage.nodes.size == @pages.size
  claim every at in 0..@pages.size { mirrors(@pages, @lineage.nodes[at], @pages[at].version) }

  // A page has its version's id, and no other page has that id.
  claim every at in 0..@pages.size { @pages[at].id == @pages[at].version.id() }
  claim every at in 0..@pages.size {
    every earlier in 0..at { @pages[earlier].id != @pages[at].id }
  }

  claim indexes_ids(@pages, @positions)
  claim indexes_names(@pages, @by_name)
  claim every method { keeps_versions(old @pages, @pages) }

// Whether `after` is `before` with this version on the page at `at`. If that page isn't new, no
// label or dispute has changed.
pub spec fn is_added(before: Notebook, after: Notebook, version: Version, at: Int) -> Bool {
  keeps_versions(before.pages, after.pages)
    and 0 <= at < after.pages.size
    and after.pages[at].id == version.id()
    and if at < before.pages.size {
      before.pages[at].version == version
        and identical(before.pages[at].version.value(), version.value())
        and after.pages.size == before.pages.size
        and identical(after.lineage, before.lineage)
    } else {
      identical(after.pages[at].version, version)
        and after.pages.size == before.pages.size + 1
        and after.lineage.nodes[..at] == before.lineage.nodes
    }
}

// Whether the page at `at` is now the last that was saved, and no other page's time has changed.
pub spec fn is_saved_last(before: Notebook, after: Notebook, at: Int) -> Bool {
  0 <= at < after.pages.size and every other, page in after.pages {
    other == at
      or (other < before.pages.size
        and page.clock == before.pages[other].clock
        and page.clock < after.pages[at].clock)
  }
}

pub fn Notebook.new() -> Notebook { Notebook {} }

fn Notebook.position_of(self, id: Id) -> Size {
  claim result < @pages.size and @pages[result].id == id

  @positions.get(id) else panic("a version is added after those that it refers to")
}

fn Notebook.add_page(edit self, id: Id, version: Version) -> Size {
  proved require id == version.id() and not @positions.has(id)
  claim result == old @pages.size and identical(@pages, old @pages + [Page { id, version }])
  claim @lineage.nodes[..result] == old @lineage.nodes

  match version.content {
    :definition(_, replaces) => {
      replaced = replaces.map(other => @position_of(other))

      // allow(slow-guard): it only loops over this version's own links
      @lineage.add_entered(Subject { name: version.name }, replaced)
    }
    :result(_, uses) => {
      used = uses.map(other => @position_of(other))

      // allow(slow-guard): it only loops over this version's own links
      @lineage.add_calculated(version.name, used)
    }
    :record(_, uses, replaces) => {
      if uses.is_empty() { panic("a record uses its formula") }
      used = uses.map(other => @position_of(other))
      replaced = replaces.map(other => @position_of(other))

      // allow(slow-guard): it only loops over this version's own links
      @lineage.add_entered(Subject { name: version.name, uses: used }, replaced)
    }
  }

  at = @pages.size
  @pages.push(Page { id, version })
  @positions[id] = at
  @by_name.get_or_insert(version.name, []).push(at)
  at
}

// Records that someone saved a version, and returns its position. If the notebook has that version
// already, the two saves share its page.
pub fn Notebook.add(edit self, version: Version, author: Str, clock: Size) -> ignorable Size {
  claim is_added(old self, self, version, result)
  claim every at, page in @pages {
    was = if at < old @pages.size { (old @pages)[at].clock } else { 0 }
    page.clock == if at == result { max(was, clock) } else { was }
  }

  // A definition stays in play unless the new version names it as replaced.
  claim every at, page in old @pages {
    if is_definition_in_play(old @lineage.nodes, at, page.version.name) {
      is_definition_in_play(@lineage.nodes, at, page.version.name)
        or (version.content is :definition(_, replaces) and replaces.has(page.id))
    }
  }

  // So does a record.
  claim every at, page in old @pages {
    if page.version.content is :record(_, _, _) and is_replaced(@lineage.nodes, at) {
      is_replaced(old @lineage.nodes, at)
        or (version.content is :record(_, _, replaces) and replaces.has(page.id))
    }
  }

  // Entering a figure settles any dispute over it.
  claim if (old self).is_redefinition(version) { @accepts(result, version.name) } by {
    redefinition_is_accepted(old self, self, version, result)
  }

  // And recording it again settles any dispute on those versions.
  claim if (old self).is_recording(version) { is_accepted(@lineage.nodes, result) } by {
    recording_is_accepted(old self, self, version, result)
  }

  // A calculation never starts or ends a dispute.
  claim if version.content is :result(_, _) {
    every at, node in @lineage.nodes {
      is_in_play(@lineage.nodes, at, node.subject())
        == is_in_play(old @lineage.nodes, at, node.subject())
    }
  }

  id = version.id()
  known = @positions.get(id)
  if known is some(at) and not @pages[at].version.is_same(version) {
    panic("no two versions share a hash")
  }

  at = known else @add_page(id, version)
  edit page = @pages[at]
  page.authors.push_unique(author)
  page.authors.sort()
  page.clock = max(page.clock, clock)
  at
}

pub fn Notebook.names(self) -> List<Text> {
  claim every name: Text {
    result.has(name) == any page in @pages { page.version.name == name }
  }

  @by_name.keys().sorted()
}

pub fn Notebook.label(self, at: Size) -> Label {
  claim (result is :current) == rests_on_accepted(@lineage.nodes, at)
  claim (result is :mixed) == reaches_two_versions(@lineage.nodes, at)

  @lineage.label(at)
}

// The versions of a subject that nothing has replaced, in the order of their ids.
fn Notebook.in_play(self, subject: Subject) -> List<Size> {
  claim every at: Size { result.has(at) == is_in_play(@lineage.nodes, at, subject) }
  claim every j in 0..result.size {
    every i in 0..j { @pages[result[i]].id < @pages[result[j]].id }
  }

  @lineage.in_play_for(subject).sorted_by(at => @pages[at].id)
}

// The definitions of a name that nothing has replaced, in the order of their ids.
pub fn Notebook.definitions_in_play(self, name: Str) -> List<Size> {
  claim every at: Size {
    result.has(at) == is_definition_in_play(@lineage.nodes, at, name)
  }

  claim every j in 0..result.size {
    every i in 0..j { @pages[result[i]].id < @pages[result[j]].id }
  }

  @in_play(Subject { name })
}

pub fn Notebook.definition_at(self, at: Size) -> read Definition {
  :definition(definition, _) = @pages[at].version.content else panic("this page is a definition")
  definition
}

// Whether this page has the one definition of the name that's in play.
pub spec fn Notebook.accepts(self, at: Int, name: Str) -> Bool {
  is_accepted(@lineage.nodes, at) and is_definition_in_play(@lineage.nodes, at, name)
}

pub spec fn Notebook.defines_as(self, name: Str, definition: Definition) -> Bool {
  any at, page in @pages {
    @accepts(at, name) and page.version.content is :definition(own, _) and own == definition
  }
}

// Whether a version is a definition that replaces all that this notebook has in play for its name,
// and nothing else. Its ids are in order, so that the same change has the same id on any laptop.
pub spec fn Notebook.is_redefinition(self, version: Version) -> Bool {
  :definition(_, replaces) = version.content else return false
  (every at, page in @pages {
    if is_definition_in_play(@lineage.nodes, at, version.name) { replaces.has(page.id) }
  })
    and (every id in replaces {
      any at, page in @pages {
        page.id == id and is_definition_in_play(@lineage.nodes, at, version.name)
      }
    })
    and every j in 0..replaces.size {
      every i in 0..j { replaces[i] < replaces[j] }
    }
}

// The version that gives a name this definition in place of all that it has now, which settles any
// dispute. Nothing changes if the name has just that definition already.
pub fn Notebook.redefinition(self, name: Str, definition: Definition) -> Change {
  claim (result is :unchanged(_)) == @defines_as(name, definition)
  claim if result is :new(version) {
    version.name == name
      and version.content is :definition(given, _)
      and identical(given, definition)
      and @is_redefinition(version)
  }

  in_play = @definitions_in_play(name)
  if in_play is [only] and @definition_at(only) == definition { return :unchanged(only) }

  proof if in_play.size != 1 { none_is_accepted(self, name, in_play) }

  :new(Version { name, content: :definition(definition, in_play.map(at => @pages[at].id)) })
}

// The one definition of a name. It fails if there's none, or a dispute.
pub fn Notebook.accepted(self, name: Str) -> Size {
  claim if succeeds {
    @accepts(result, name)
  } else {
    every at in 0..@pages.size { not @accepts(at, name) }
  }

  match @lineage.in_play_for(Subject { name }) {
    [only] => only
    [] => fail Obstacle { name, problem: :undefined }
    else => fail Obstacle { name, problem: :disputed }
  }
}

pub spec fn Notebook.is_undisputed(self, name: Str) -> Bool {
  (any at in 0..@pages.size { @accepts(at, name) }) and not @has_disputed_records(name)
}

// The one definition of a name, if there's no dispute over that or over its records.
pub fn Notebook.undisputed(self, name: Str) -> Size? {
  claim (result is not none) == @is_undisputed(name)
  claim if result is some(at) { @accepts(at, name) }

  [only] = @definitions_in_play(name) else {
    proof none_is_accepted(self, name, @definitions_in_play(name))
    return none
  }

  if @disputed_records(name).is_empty() { only } else { none }
}

// Every input, formula and result of a name, oldest first.
pub fn Notebook.history(self, name: Str) -> List<Size> {
  claim every at: Size {
    result.has(at) == (at < @pages.size and @pages[at].version.name == name)
  }

  positions = @by_name.get(name) else return []
  positions.sorted_by(at => (@pages[at].clock, @pages[at].id))
}

pub spec fn Notebook.is_result_of(self, at: Int, name: Str) -> Bool {
  0 <= at < @pages.size
    and @pages[at].version.name == name
    and @pages[at].version.content is :result(_, _) | :record(_, _, _)
}

// Whether this result can stand for the name. A record that has been replaced never does.
spec fn Notebook.is_candidate(self, at: Int, name: Str) -> Bool {
  @is_result_of(at, name) and not is_replaced(@lineage.nodes, at)
}

// Whether no other result of the name beats this one, by being current when it isn't, or else by
// being saved later. The ids break a tie.
pub spec fn Notebook.is_latest(self, at: Int, name: Str) -> Bool {
  @is_candidate(at, name) and every other in 0..@pages.size {
    if @is_candidate(other, name) {
      if rests_on_accepted(@lineage.nodes, other) == rests_on_accepted(@lineage.nodes, at) {
        (@pages[other].clock, @pages[other].id) <= (@pages[at].clock, @pages[at].id)
      } else {
        rests_on_accepted(@lineage.nodes, at)
      }
    }
  }
}

// The result that stands for a name: the current one if there is one, or else the last one saved.
// So a colleague who calculates later, but from old inputs, can't hide a current result.
pub fn Notebook.latest_result(self, name: Str) -> Size? {
  claim (result is none) == every at in 0..@pages.size { not @is_result_of(at, name) }
  claim if result is some(at) { @is_latest(at, name) }

  positions = try @by_name.get(name)
  results = positions.filter(at => @pages[at].version.is_result() and not @lineage.has_replaced(at))
  results.max_by(at => (@lineage.is_current(at), @pages[at].clock, @pages[at].id))
}

// Whether this page is the name's undisputed input, or the latest result of its undisputed formula.
// A figure whose records are disputed supplies nothing.
pub spec fn Notebook.supplies(self, at: Int, name: Str) -> Bool {
  any accepted, page in @pages {
    @accepts(accepted, name)
      and if page.version.content is :definition(:input(_), _) {
        at == accepted
      } else {
        @is_latest(at, name) and not @has_disputed_records(name)
      }
  }
}

// The input or result that a formula gets when it names this figure.
fn Notebook.operand(self, name: Str) -> Size {
  claim if succeeds {
    @supplies(result, name)
  } else {
    every at in 0..@pages.size { not @supplies(at, name) }
  }

  at = @accepted(name)
  match @definition_at(at) {
    :input(_) => at
    :formula(_) => @latest_result(name) else fail Obstacle { name, problem: :not_calculated }
    :external(_) if not @disputed_records(name).is_empty() => fail Obstacle {
      name,
      problem: :disputed,
    }
    :external(_) => @latest_result(name) else fail Obstacle { name, problem: :needs_record }
  }
}

// The position of the page with this id, or -1.
pub spec fn Notebook.place(self, id: Id) -> Int {
  if @positions.get(id) is some(at) { at } else { -1 }
}

pub spec fn Notebook.number(self, id: Id) -> F64 {
  if @positions.get(id) is some(at) { @pages[at].version.value() else 0.0 } else { 0.0 }
}

// Whether a version is a result that records its name's undisputed formula and then every operand
// of that formula, and has the number that the formula gives for those very versions.
pub spec fn Notebook.is_calculation(self, version: Version) -> Bool {
  :result(value, uses) = version.content else return false
  uses.size > 0
    and @accepts(@place(uses[0]), version.name)
    and @pages[@place(uses[0])].version.content is :definition(:formula(formula), _)
    and uses.size == 1 + formula.figures().size
    and (every i, name in formula.figures() { @supplies(@place(uses[i + 1]), name) })
    and identical(formula.value_with(uses[1..].map(id => @number(id))), some(value))
}

// Works out one figure from the numbers at hand, even stale ones, and records exactly which it
// used. It takes nothing from the laptop, so the same calculation anywhere gives the same version.
pub fn Notebook.calculation(self, name: Str) -> Version {
  claim if succeeds { result.name == name and @is_calculation(result) }

  // It's only refused if there's no such result, so never when its operands are current and the
  // formula gives a finite number for them.
  claim if @recalculated_number(name) is not none { succeeds }
  claim if fails {
    every version: Version { not (version.name == name and @is_calculation(version)) }
  }

  at = @accepted(name)
  proof formula_is(self, at, name)
  if @definition_at(at) is :input(_) { fail Obstacle { name, problem: :is_input } }
  :formula(formula) = @definition_at(at) else fail Obstacle { name, problem: :is_external }

  var uses: List<Id> = [@pages[at].id], numbers = List<F64>()
  operands = formula.operands()
  for index, operand in operands {
    invariant uses.size == index + 1 and uses[0] == @pages[at].id
    invariant every i in 0..index { @supplies(@place(uses[i + 1]), operands[i]) }
    invariant identical(numbers, uses[1..].map(id => @number(id)))

    page = @pages[@operand(operand)]
    uses.push(page.id)
    numbers.push(page.version.value() else panic("an operand is an input or a result"))
  }

  prove every version: Version {
    if version.name == name and @is_calculation(version) {
      version.content is :result(_, own) and own == uses
    }
  } by {
    if version.content is :result(_, own) {
      prove own[0] == uses[0]
      prove every i in 1..uses.size { own[i] == uses[i] } by {
        supplies_one(self, @place(own[i]), @place(uses[i]), operands[i - 1])
      }
    }
  }

  proof numbers_are_current(self, uses, operands)
  value = formula.value_with(numbers) else fail Obstacle { name, problem: :not_finite }
  Version { name, content: :result(value, uses) }
}

// Whether the name has an undisputed formula, which may be `external(...)`.
pub spec fn Notebook.has_formula(self, name: Str) -> Bool {
  any at, page in @pages {
    @accepts(at, name) and page.version.content is :definition(:formula(_) | :external(_), _)
  }
}

// The arithmetic that the name is calculated by, if that's undisputed.
pub spec fn Notebook.formula_of(self, name: Str) -> Formula? {
  at = try range_list(0, @pages.size).first_where(at => @accepts(at, name))
  if @pages[at].version.content is :definition(:formula(formula), _) { formula } else { none }
}

// The number that a formula gets for this figure, if that's an input or a current result.
pub spec fn Notebook.current_number(self, name: Str) -> F64? {
  at = try range_list(0, @pages.size).first_where(at => @supplies(at, name))
  if rests_on_accepted(@lineage.nodes, at) { @pages[at].version.value() } else { none }
}

// What a figure's formula gives, if every one of its operands has a current number.
pub spec fn Notebook.recalculated_number(self, name: Str) -> F64? {
  formula = try @formula_of(name)
  formula.value_if_known(formula.figures().map(operand => @current_number(operand)))
}
