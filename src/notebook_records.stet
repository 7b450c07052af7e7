// Records: the results of external figures, which an engineer enters from a tank test or CFD.
part of notebook

// Whether this page is a record of the name on exactly these versions, and none has replaced it.
pub spec fn Notebook.is_side(self, at: Int, name: Str, uses: [Id]) -> Bool {
  @is_candidate(at, name) and @pages[at].version.content is :record(_, own, _) and own == uses
}

// Whether these are the name's undisputed `external(...)`, and then a number for each of its
// sources.
spec fn Notebook.is_basis(self, name: Str, uses: [Id]) -> Bool {
  uses.size > 0
    and @accepts(@place(uses[0]), name)
    and @pages[@place(uses[0])].version.content is :definition(:external(sources), _)
    and uses.size == 1 + sources.size
    and every i, source in sources { @supplies(@place(uses[i + 1]), source) }
}

// Whether a version is a record that replaces every side that this notebook has on the same
// versions, and nothing else. Its ids are in order, so that it has the same id on any laptop.
pub spec fn Notebook.is_recording(self, version: Version) -> Bool {
  :record(_, uses, replaces) = version.content else return false
  @is_basis(version.name, uses)
    and (every at, page in @pages {
      if @is_side(at, version.name, uses) { replaces.has(page.id) }
    })
    and (every id in replaces { @is_side(@place(id), version.name, uses) })
    and every j in 0..replaces.size {
      every i in 0..j { replaces[i] < replaces[j] }
    }
}

// The versions that a new record of the name rests on, which are those that a calculation would
// use.
pub fn Notebook.basis(self, name: Str) -> List<Id> {
  claim if succeeds { @is_basis(name, result) }

  at = @accepted(name)
  :external(sources) = @definition_at(at) else fail Obstacle { name, problem: :not_external }

  var uses: List<Id> = [@pages[at].id]
  for source in sources { uses.push(@pages[@operand(source)].id) }
  uses
}

// The record that gives a name this number on these versions, in place of all that it has on them
// now. It's none if it has just that number on them already.
pub fn Notebook.recording(self, name: Str, value: F64, uses: [Id]) -> Version? {
  proved require @is_basis(name, uses)
  claim (result is none) == any at, page in @pages {
    @is_side(at, name, uses) and is_accepted(@lineage.nodes, at) and page.version.value() == value
  }

  claim if result is some(version) {
    version.name == name
      and version.content is :record(number, own, _)
      and identical(number, value)
      and own == uses
      and @is_recording(version)
  }

  sides = @in_play(Subject { name, uses: uses.map(id => @position_of(id)) })
  if sides is [only] and @pages[only].version.value() == value { return none }

  Version { name, content: :record(value, uses, sides.map(at => @pages[at].id)) }
}
