// What a Notebook's indexes hold, and how a new version changes what it says. These are steps
// toward other claims, and none is a user's rule by itself.
part of notebook

spec fn indexes_ids(pages: [Page], positions: Map<Id, Size>) -> Bool {
  (every id, at in positions { at < pages.size and pages[at].id == id })
    and every at in 0..pages.size { positions.get(pages[at].id) == at }
}

spec fn indexes_names(pages: [Page], by_name: Map<Text, List<Size>>) -> Bool {
  (every name, listed in by_name {
    listed.size > 0 and every at in listed { at < pages.size and pages[at].version.name == name }
  })
    and every at in 0..pages.size {
      by_name.get(pages[at].version.name) is some(listed) and listed.any(other => other == at)
    }
}

// Following what replaced a version always ends at one that's in play.
proof fn has_one_in_play(book: Notebook, at: Size, subject: Subject) {
  require is_entered_for(book.lineage.nodes, at, subject)
  claim any other in 0..book.pages.size { is_in_play(book.lineage.nodes, other, subject) }
  decreases book.pages.size - at

  nodes = book.lineage.nodes
  if nodes.find_where(
    node => node.is_entered and node.subject() == subject and node.replaces.has(at)
  ) is some(later) {
    has_one_in_play(book, later, subject)
  }
}

// If the notebook had this version already, what it replaces wouldn't be in play.
proof fn redefinition_is_new(book: Notebook, version: Version, at: Size) {
  require book.is_redefinition(version) and at < book.pages.size
  claim book.pages[at].version != version

  if book.pages[at].version == version and version.content is :definition(_, replaces) {
    has_one_in_play(book, at, Subject { name: version.name })
  }
}

proof fn redefinition_is_accepted(before: Notebook, after: Notebook, version: Version, at: Size) {
  require before.is_redefinition(version) and is_added(before, after, version, at)
  claim after.accepts(at, version.name)

  if at < before.pages.size { redefinition_is_new(before, version, at) }
}

proof fn supplies_one(book: Notebook, a: Int, b: Int, name: Str) {
  require book.supplies(a, name) and book.supplies(b, name)
  claim a == b
}

pub proof fn formula_is(book: Notebook, at: Size, name: Str) {
  require book.accepts(at, name)
  claim if book.pages[at].version.content is :definition(:formula(formula), _) {
    identical(book.formula_of(name), some(formula))
  } else {
    book.formula_of(name) is none
  }
}

pub proof fn sources_are(book: Notebook, at: Size, name: Str) {
  require book.accepts(at, name)
  claim if book.pages[at].version.content is :definition(:external(sources), _) {
    book.sources_of(name) == sources
  } else {
    book.sources_of(name) is none
  }
}

pub proof fn current_number_is(book: Notebook, at: Int, name: Str) {
  require book.supplies(at, name)
  claim 0 <= at < book.pages.size and book.pages[at].version.value() is not none
  claim if rests_on_accepted(book.lineage.nodes, at) {
    identical(book.current_number(name), book.pages[at].version.value())
  } else {
    book.current_number(name) is none
  }
}

proof fn numbers_are_current(book: Notebook, uses: [Id], operands: [Text]) {
  require uses.size == operands.size + 1
  require every i, operand in operands { book.supplies(book.place(uses[i + 1]), operand) }
  claim if operands.map(operand => book.current_number(operand)).all(number => number is not none) {
    identical(
      uses[1..].map(id => book.number(id)),
      operands.map(operand => book.current_number(operand)).map(number => number else 0.0),
    ) and every i in 1..uses.size { rests_on_accepted(book.lineage.nodes, book.place(uses[i])) }
  }

  prove every i in 1..uses.size {
    if book.current_number(operands[i - 1]) is some(number) {
      identical(book.number(uses[i]), number)
        and rests_on_accepted(book.lineage.nodes, book.place(uses[i]))
    }
  }
}

// Saving a result leaves the definitions in play, and what's current, as they were.
proof fn result_keeps_standing(before: Notebook, after: Notebook, version: Version, at: Size) {
  require version.content is :result(_, _) and is_added(before, after, version, at)
  claim after.is_result_of(at, version.name)
  claim every name: Text {
    every other in 0..after.pages.size { after.accepts(other, name) == before.accepts(other, name) }
  }

  claim every other in 0..after.pages.size {
    is_replaced(after.lineage.nodes, other) == is_replaced(before.lineage.nodes, other)
      and is_accepted(after.lineage.nodes, other) == is_accepted(before.lineage.nodes, other)
  }

  claim every other in 0..before.pages.size {
    rests_on_accepted(after.lineage.nodes, other) == rests_on_accepted(before.lineage.nodes, other)
  } by {
    if at >= before.pages.size {
      lineage.result_keeps_current(before.lineage, after.lineage, after.lineage.nodes[at], other)
    }
  }
}

proof fn recalculated_result_is_current(
  before: Notebook,
  after: Notebook,
  version: Version,
  at: Size,
) {
  require before.is_calculation(version) and is_added(before, after, version, at)
  require before.recalculated_number(version.name) is not none
  claim rests_on_accepted(after.lineage.nodes, at)
  claim identical(version.value(), before.recalculated_number(version.name))

  result_keeps_standing(before, after, version, at)
  if version.content is :result(_, uses) {
    accepted = before.place(uses[0])
    formula_is(before, accepted, version.name)
    if before.formula_of(version.name) is some(formula) {
      numbers_are_current(before, uses, formula.figures())
    }

    lineage.rests_through_uses(before.lineage, accepted)
    node = after.lineage.nodes[at]
    prove mirrors(after.pages, node, after.pages[at].version)
    prove points_to(after.pages, node.uses, uses)
    prove every i in 0..uses.size { before.place(uses[i]) >= 0 }
    prove every i in 0..uses.size { node.uses[i] == before.place(uses[i]) }
    lineage.rests_through_uses(after.lineage, at)
  }
}

proof fn result_keeps_formula(
  before: Notebook,
  after: Notebook,
  version: Version,
  at: Size,
  name: Str,
) {
  require version.content is :result(_, _) and is_added(before, after, version, at)
  claim identical(after.formula_of(name), before.formula_of(name))

  result_keeps_standing(before, after, version, at)
}

proof fn result_keeps_dispute(
  before: Notebook,
  after: Notebook,
  version: Version,
  at: Size,
  name: Str,
) {
  require version.content is :result(_, _) and is_added(before, after, version, at)
  claim after.has_disputed_records(name) == before.has_disputed_records(name)

  result_keeps_standing(before, after, version, at)
  prove (after.sources_of(name) is none) == (before.sources_of(name) is none)
  prove every other in 0..after.pages.size {
    after.is_disputed_record(other, name) == before.is_disputed_record(other, name)
  }
}

proof fn result_keeps_number(
  before: Notebook,
  after: Notebook,
  version: Version,
  at: Size,
  name: Str,
) {
  require version.content is :result(_, _) and name != version.name
  require is_added(before, after, version, at) and is_saved_last(before, after, at)
  claim identical(after.current_number(name), before.current_number(name))

  result_keeps_standing(before, after, version, at)
  size = after.pages.size
  prove every other in 0..size {
    after.is_result_of(other, name) == before.is_result_of(other, name)
  }

  prove every other in 0..size {
    after.is_latest(other, name) == before.is_latest(other, name)
  }

  result_keeps_dispute(before, after, version, at, name)
  prove every other in 0..size { after.supplies(other, name) == before.supplies(other, name) }
}

// Calculating from current numbers gives that figure a current number, and changes no other's.
pub proof fn recalculation_changes_one_figure(
  before: Notebook,
  after: Notebook,
  version: Version,
  at: Size,
) {
  require before.is_calculation(version) and before.recalculated_number(version.name) is not none
  require is_added(before, after, version, at) and is_saved_last(before, after, at)
  claim every name: Text { identical(after.formula_of(name), before.formula_of(name)) } by {
    result_keeps_formula(before, after, version, at, name)
  }

  claim every name: Text {
    if name != version.name {
      identical(after.current_number(name), before.current_number(name))
    }
  } by {
    result_keeps_number(before, after, version, at, name)
  }

  claim identical(after.current_number(version.name), before.recalculated_number(version.name))

  result_keeps_standing(before, after, version, at)
  recalculated_result_is_current(before, after, version, at)
  current_number_is(after, at, version.name)
}

pub proof fn none_is_accepted(book: Notebook, name: Str, in_play: [Size]) {
  require every at: Size {
    in_play.has(at) == is_definition_in_play(book.lineage.nodes, at, name)
  }

  require in_play.size == 0 or (in_play.size > 1 and in_play[0] != in_play[1])
  claim every at in 0..book.pages.size { not book.accepts(at, name) }
}

// Two records are rivals exactly when they have one name and record the same versions.
proof fn records_are_rivals(book: Notebook, at: Size, other: Size) {
  require at < book.pages.size and other < book.pages.size
  require book.pages[at].version.content is :record(_, _, _)
  claim is_entered_for(book.lineage.nodes, other, book.lineage.nodes[at].subject())
    == (book.pages[at].version.name == book.pages[other].version.name
      and book.pages[at].version.content is :record(_, uses, _)
      and book.pages[other].version.content is :record(_, own, _)
      and own == uses)
}

// If the notebook had this record already, what it replaces wouldn't be in play.
proof fn recording_is_new(book: Notebook, version: Version, at: Size) {
  require book.is_recording(version) and at < book.pages.size
  claim book.pages[at].version != version

  if book.pages[at].version == version and version.content is :record(_, uses, replaces) {
    nodes = book.lineage.nodes
    has_one_in_play(book, at, nodes[at].subject())
    prove every other in 0..nodes.size { not is_in_play(nodes, other, nodes[at].subject()) } by {
      records_are_rivals(book, at, other)
      if is_in_play(nodes, other, nodes[at].subject()) {
        prove book.is_record_in_play(other, version.name, uses)
        prove nodes[at].replaces.has(other)
      }
    }
  }
}

proof fn recording_is_accepted(before: Notebook, after: Notebook, version: Version, at: Size) {
  require before.is_recording(version) and is_added(before, after, version, at)
  claim is_accepted(after.lineage.nodes, at)

  if at < before.pages.size { recording_is_new(before, version, at) }
  nodes = after.lineage.nodes
  prove at == before.pages.size
  if version.content is :record(_, uses, replaces) {
    prove every rival in 0..at { not is_in_play(nodes, rival, nodes[at].subject()) } by {
      records_are_rivals(after, at, rival)
      if is_in_play(nodes, rival, nodes[at].subject()) {
        prove before.is_record_in_play(rival, version.name, uses)
        prove nodes[at].replaces.has(rival)
      }
    }
  }
}

// A record on outdated versions, whether it's saved here or received, is stale and leaves what's
// current as it was. This is a step toward `current_result_survives_outdated_record`.
proof fn adding_outdated_record(before: Notebook, after: Notebook, report: Version, at: Size) {
  require is_added(before, after, report, at)
  require report.content is :record(_, uses, _) and any id in uses {
    before.place(id) >= 0 and not rests_on_accepted(before.lineage.nodes, before.place(id))
  }

  claim not rests_on_accepted(after.lineage.nodes, at)
  claim every other in 0..before.pages.size {
    rests_on_accepted(after.lineage.nodes, other) == rests_on_accepted(before.lineage.nodes, other)
  }

  node = after.lineage.nodes[at]
  if report.content is :record(_, uses, _) { prove points_to(after.pages, node.uses, uses) }

  prove any used in node.uses {
    used < before.pages.size and not rests_on_accepted(before.lineage.nodes, used)
  }

  prove every other in 0..before.pages.size {
    rests_on_accepted(after.lineage.nodes, other) == rests_on_accepted(before.lineage.nodes, other)
  } by {
    if at >= before.pages.size {
      lineage.first_or_outdated_keeps_current(before.lineage, after.lineage, node, other)
    }
  }

  lineage.rests_through_uses(after.lineage, at)
}

// The lineage has a new record on just the versions that it names.
proof fn recording_adds_node(before: Notebook, after: Notebook, record: Version, at: Size) {
  require before.is_recording(record) and is_added(before, after, record, at)

  spec node = after.lineage.nodes[at]
  claim at == before.pages.size and after.lineage.nodes == before.lineage.nodes + [node]
  claim record.content is :record(_, uses, replaces)
    and node.replaces.size == replaces.size
    and before.are_current(uses)
      == every used in node.uses { rests_on_accepted(before.lineage.nodes, used) }

  if at < before.pages.size { recording_is_new(before, record, at) }
  if record.content is :record(_, uses, _) {
    prove points_to(after.pages, node.uses, uses)
    prove every i in 0..uses.size { node.uses[i] == before.place(uses[i]) }
  }
}

// A record replaces only others on its own versions, and those are current just when its own are.
pub proof fn recording_spares_others(before: Notebook, after: Notebook, record: Version, at: Size) {
  require before.is_recording(record) and is_added(before, after, record, at)
  claim record.content is :record(_, uses, replaces) and every other, node in before.lineage.nodes {
    is_replaced(after.lineage.nodes, other) == is_replaced(before.lineage.nodes, other)
      or (replaces.size > 0
        and before.are_current(uses)
          == every used in node.uses { rests_on_accepted(before.lineage.nodes, used) })
  }

  recording_adds_node(before, after, record, at)
}

// The two kinds of record that `using` may save leave what's current as it was. This is a step
// toward `session.record`'s claims for rule 9.
pub proof fn saving_first_or_outdated_record(
  before: Notebook,
  after: Notebook,
  record: Version,
  at: Size,
) {
  require before.is_recording(record) and is_added(before, after, record, at)
  require record.content is :record(_, uses, replaces)
    and (replaces.size == 0 or not before.are_current(uses))
  claim every other in 0..before.pages.size {
    rests_on_accepted(after.lineage.nodes, other) == rests_on_accepted(before.lineage.nodes, other)
  }

  recording_adds_node(before, after, record, at)
  node = after.lineage.nodes[at]
  if record.content is :record(_, uses, replaces) and replaces.size == 0 {
    prove every other in 0..at { not is_in_play(before.lineage.nodes, other, node.subject()) } by {
      records_are_rivals(after, at, other)
    }

    prove every rival in 0..at {
      not is_entered_for(before.lineage.nodes, rival, node.subject())
    } by {
      if is_entered_for(before.lineage.nodes, rival, node.subject()) {
        has_one_in_play(before, rival, node.subject())
      }
    }
  }

  prove every other in 0..before.pages.size {
    rests_on_accepted(after.lineage.nodes, other) == rests_on_accepted(before.lineage.nodes, other)
  } by {
    lineage.first_or_outdated_keeps_current(before.lineage, after.lineage, node, other)
  }
}
