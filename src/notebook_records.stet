// Records: the results of external figures, which an engineer enters from a tank test or CFD.
part of notebook

// Whether the name's formula, or a side of the dispute over it, is an `external(...)`.
pub spec fn Notebook.has_external_in_play(self, name: Str) -> Bool {
  any at, page in @pages {
    is_definition_in_play(@lineage.nodes, at, name)
      and page.version.content is :definition(:external(_), _)
  }
}

// Whether the name is external however any dispute over its formula ends.
pub spec fn Notebook.is_external(self, name: Str) -> Bool {
  @has_external_in_play(name) and every at, page in @pages {
    if is_definition_in_play(@lineage.nodes, at, name) {
      page.version.content is :definition(:external(_), _)
    }
  }
}

// Whether this definition would replace an `external(...)` with something that isn't one.
pub fn Notebook.ends_external(self, name: Str, definition: Definition) -> Bool {
  claim result == (@has_external_in_play(name) and definition is not :external(_))

  definition is not :external(_)
    and @definitions_in_play(name).any(at => @definition_at(at) is :external(_))
}

// Refuses an input for an external figure, which is most likely a record without the word `record`.
pub fn Notebook.refuse_input_slip(self, name: Str, definition: Definition) {
  claim fails == (definition is :input(_) and @is_external(name))

  if definition is not :input(_) { return }
  in_play = @definitions_in_play(name)
  if not in_play.is_empty() and in_play.all(at => @definition_at(at) is :external(_)) {
    fail Obstacle { name, problem: :takes_only_records }
  }
}

// Whether this page is a record of the name on exactly these versions, and none has replaced it.
pub spec fn Notebook.is_record_in_play(self, at: Int, name: Str, uses: [Id]) -> Bool {
  @is_candidate(at, name) and @pages[at].version.content is :record(_, own, _) and own == uses
}

// Whether this page is an input or a result of the name, even a replaced or disputed one.
pub spec fn Notebook.is_number_of(self, at: Int, name: Str) -> Bool {
  0 <= at < @pages.size
    and @pages[at].version.name == name
    and @pages[at].version.value() is not none
}

// Whether these are the name's undisputed `external(...)`, and then a number for each of its
// sources.
spec fn Notebook.is_basis(self, name: Str, uses: [Id]) -> Bool {
  uses.size > 0
    and @accepts(@place(uses[0]), name)
    and @pages[@place(uses[0])].version.content is :definition(:external(sources), _)
    and uses.size == 1 + sources.size
    and every i, source in sources { @is_number_of(@place(uses[i + 1]), source) }
}

// Whether a version is a record that replaces all that this notebook has in play on the same
// versions, and nothing else. Its ids are in order, so that it has the same id on any laptop.
pub spec fn Notebook.is_recording(self, version: Version) -> Bool {
  :record(_, uses, replaces) = version.content else return false
  @is_basis(version.name, uses)
    and (every at, page in @pages {
      if @is_record_in_play(at, version.name, uses) { replaces.has(page.id) }
    })
    and (every id in replaces { @is_record_in_play(@place(id), version.name, uses) })
    and every j in 0..replaces.size {
      every i in 0..j { replaces[i] < replaces[j] }
    }
}

// Whether this page is the one number of the name that has this short id.
pub spec fn Notebook.is_called(self, at: Int, name: Str, short_id: Str) -> Bool {
  @is_number_of(at, name) and every other, page in @pages {
    if @is_number_of(other, name) { (page.id.short() == short_id) == (other == at) }
  }
}

// The name's inputs and results, oldest first.
pub fn Notebook.numbers_of(self, name: Str) -> List<Size> {
  @history(name).filter(at => @pages[at].version.value() is not none)
}

// The one number that a report names, given all that its id fits. If two fit, it doesn't guess.
pub fn only_fit(fits: [Size], name: Str, short_id: Str) -> Size {
  at = fits.first() else fail Obstacle { name, problem: :no_number(short_id) }
  if fits.any(other => other != at) { fail Obstacle { name, problem: :ambiguous_number(short_id) } }
  at
}

// The input or result that a report names by today's id.
pub fn Notebook.number_called(self, name: Str, short_id: Str) -> Size {
  claim if succeeds {
    @is_called(result, name, short_id)
  } else {
    every at in 0..@pages.size { not @is_called(at, name, short_id) }
  }

  only_fit(@numbers_of(name).filter(at => @pages[at].id.short() == short_id), name, short_id)
}

// Whether a report that names these versions was found from this page's number for the source.
spec fn Notebook.was_tested(self, at: Int, source: Str, tested: Map<Text, Text>) -> Bool {
  if tested.get(source) is some(short_id) {
    @is_called(at, source, short_id)
  } else {
    @supplies(at, source)
  }
}

// Whether these are the versions that such a report rests on, and it names no other figure.
pub spec fn Notebook.is_basis_of_report(
  self,
  name: Str,
  tested: Map<Text, Text>,
  uses: [Id],
) -> Bool {
  @is_basis(name, uses)
    and @pages[@place(uses[0])].version.content is :definition(:external(sources), _)
    and (every figure, _ in tested { sources.has(figure) })
    and every i, source in sources { @was_tested(@place(uses[i + 1]), source, tested) }
}

// Whether a version is a record of this number for the name, on the versions of such a report.
pub spec fn Notebook.is_record_of_report(
  self,
  version: Version,
  name: Str,
  value: F64,
  tested: Map<Text, Text>,
) -> Bool {
  version.name == name
    and version.content is :record(number, uses, _)
    and identical(number, value)
    and @is_basis_of_report(name, tested, uses)
}

// The versions that a new record of the name rests on. `tested` has a short id for some of its
// sources, and the rest are those that a calculation would use.
pub fn Notebook.basis(self, name: Str, tested: Map<Text, Text> = Map()) -> List<Id> {
  claim if succeeds {
    @is_basis_of_report(name, tested, result)
  } else {
    every uses: List<Id> { not @is_basis_of_report(name, tested, uses) }
  }

  at = @accepted(name)
  :external(sources) = @definition_at(at) else fail Obstacle { name, problem: :not_external }

  source_set = Set.of(sources)
  for figure, _ in tested {
    invariant every done, _ in tested { _rest.has(done) or sources.has(done) }

    if not source_set.has(figure) { fail Obstacle { name, problem: :not_resting_on(figure) } }
  }

  var uses: List<Id> = [@pages[at].id]
  for index, source in sources {
    invariant uses.size == index + 1 and uses[0] == @pages[at].id
    invariant every i in 0..index {
      @is_number_of(@place(uses[i + 1]), sources[i])
        and @was_tested(@place(uses[i + 1]), sources[i], tested)
    }

    used = if tested.get(source) is some(short_id) {
      @number_called(source, short_id)
    } else {
      @operand(source)
    }

    uses.push(@pages[used].id)
  }

  uses
}

// The name's records on exactly these versions that nothing has replaced, in the order of their
// ids.
pub fn Notebook.records_in_play(self, name: Str, uses: [Id]) -> List<Size> {
  @in_play(Subject { name, uses: uses.map(id => @position_of(id)) })
}

// Whether the name's only record in play on these versions has this number.
pub spec fn Notebook.records_as(self, name: Str, value: F64, uses: [Id]) -> Bool {
  any at, page in @pages {
    @is_record_in_play(at, name, uses)
      and is_accepted(@lineage.nodes, at)
      and page.version.value() == value
  }
}

// The record that gives a name this number on these versions, in place of all that it has on them
// now. Nothing changes if it has just that number on them already.
pub fn Notebook.recording(self, name: Str, value: F64, uses: [Id]) -> Change {
  proved require @is_basis(name, uses)
  claim (result is :unchanged(_)) == @records_as(name, value, uses)
  claim if result is :new(version) {
    version.name == name
      and version.content is :record(number, own, _)
      and identical(number, value)
      and own == uses
      and @is_recording(version)
  }

  in_play = @records_in_play(name, uses)
  if in_play is [only] and @pages[only].version.value() == value { return :unchanged(only) }

  :new(Version { name, content: :record(value, uses, in_play.map(at => @pages[at].id)) })
}

pub spec fn Notebook.are_current(self, ids: [Id]) -> Bool {
  every id in ids { rests_on_accepted(@lineage.nodes, @place(id)) }
}

// Whether a new record on these versions would replace one that rule 9 protects from it.
pub spec fn Notebook.is_slip(self, name: Str, uses: [Id], is_late_report: Bool) -> Bool {
  is_late_report == @are_current(uses)
    and any at in 0..@pages.size { @is_record_in_play(at, name, uses) }
}

// Whether all that's current here is still current in `later`.
pub spec fn Notebook.stays_current_in(self, later: Notebook) -> Bool {
  every at in 0..@lineage.nodes.size {
    if rests_on_accepted(@lineage.nodes, at) { rests_on_accepted(later.lineage.nodes, at) }
  }
}

// Whether `later` has replaced nothing that's on current versions here, even in a dispute, or else
// nothing that's on outdated ones.
pub spec fn Notebook.is_spared_by(self, later: Notebook, on_current_versions: Bool) -> Bool {
  every at, node in @lineage.nodes {
    if on_current_versions == every used in node.uses { rests_on_accepted(@lineage.nodes, used) } {
      is_replaced(later.lineage.nodes, at) == is_replaced(@lineage.nodes, at)
    }
  }
}

// Refuses a record that would replace others by a slip. A late report takes what it doesn't name as
// it is today, so it can land on today's versions though it's about an earlier design. Any other
// record takes the numbers at hand, which are an earlier design's until they're recalculated.
pub fn Notebook.refuse_record_slip(self, record: Version, is_late_report: Bool) {
  claim fails
    == (record.content is :record(_, uses, replaces)
      and replaces.size > 0
      and is_late_report == @are_current(uses))

  :record(_, uses, [_, ..]) = record.content else return
  is_current = uses.all(id => @lineage.is_current(@position_of(id)))
  if is_late_report and is_current {
    fail Obstacle { name: record.name, problem: :has_current_record }
  }

  if not is_late_report and not is_current {
    fail Obstacle { name: record.name, problem: :has_outdated_record }
  }
}

// Whether this record of the name is in a dispute, on versions that are still current.
pub spec fn Notebook.is_disputed_record(self, at: Int, name: Str) -> Bool {
  @is_candidate(at, name)
    and @pages[at].version.content is :record(_, _, _)
    and not is_accepted(@lineage.nodes, at)
    and every used in @lineage.nodes[at].uses { rests_on_accepted(@lineage.nodes, used) }
}

// Whether this is an external figure that's disputed, though its formula isn't.
pub spec fn Notebook.has_disputed_records(self, name: Str) -> Bool {
  @sources_of(name) is not none and any at in 0..@pages.size { @is_disputed_record(at, name) }
}

// The figures that the name is found from, if it's external and that's undisputed.
pub spec fn Notebook.sources_of(self, name: Str) -> List<Text>? {
  at = try range_list(0, @pages.size).first_where(at => @accepts(at, name))
  if @pages[at].version.content is :definition(:external(sources), _) { sources } else { none }
}

// The records that make an external figure disputed, smallest first. A dispute on outdated versions
// isn't among them, since nobody needs to settle it.
pub fn Notebook.disputed_records(self, name: Str) -> List<Size> {
  claim every at: Size {
    result.has(at) == (@sources_of(name) is not none and @is_disputed_record(at, name))
  }

  claim result.is_empty() != @has_disputed_records(name)

  in_play = @lineage.in_play_for(Subject { name })
  [accepted] = in_play else {
    proof none_is_accepted(self, name, in_play)
    return []
  }

  proof sources_are(self, accepted, name)
  if @definition_at(accepted) is not :external(_) { return [] }

  positions = @by_name.get(name) else panic("a figure with a definition has a page")
  sides = positions.filter(at => {
    @pages[at].version.content is :record(_, _, _)
      and not @lineage.is_current(at)
      and @lineage.nodes[at].uses.all(used => @lineage.is_current(used))
      and not @lineage.has_replaced(at)
  })

  sides.sorted_by(at => {
    (@pages[at].version.value() else panic("a record has a number"), @pages[at].id)
  })
}
