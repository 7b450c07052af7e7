// Which versions were built on which, and the label that follows from that. Numbers, formulas and
// laptops don't matter here: a version is just a position in a list that only grows.

// One version of a figure. A definition is an input or a formula that someone entered, and a result
// is what a calculation saved.
pub data Node {
  name: Text,
  uses: List<Size> = [],      // for a result, its formula and its operands
  replaces: List<Size> = [],  // for a definition, those of the same name that its author had seen
}

pub fn Node.is_definition(self) -> Bool { @uses.is_empty() }

pub type Label = current | stale | mixed

pub type Lineage {
  pub readonly nodes: List<Node> = [],

  // For each name, the definitions that nothing has replaced. Two or more are a dispute.
  heads: Map<Text, List<Size>> = Map(),

  // For each node, whether all the definitions beneath it are the only heads of their names.
  is_fresh: List<Bool> = [],
}

pub fn Lineage.new() -> Lineage { Lineage {} }

pub fn Lineage.heads_of(self, name: Str) -> List<Size> {
  if @heads.get(name) is some(heads) { heads } else { [] }
}

// Works out freshness again for the results from `first` on. A result comes after all that it
// uses, so one pass is enough.
fn refresh_results(nodes: [Node], edit is_fresh: List<Bool>, first: Size) {
  for at in first..nodes.size {
    if not nodes[at].is_definition() { is_fresh[at] = nodes[at].uses.all(used => is_fresh[used]) }
  }
}

pub fn Lineage.add_definition(edit self, name: Str, replaces: [Size]) {
  require every replaced in replaces { replaced < @nodes.size }

  rivals = @heads_of(name)
  var heads = rivals.filter(rival => not replaces.has(rival))
  @is_fresh.push(heads.is_empty())
  heads.push(@nodes.size)
  @heads[name] = heads
  @nodes.push(Node { name, replaces })

  // A lone head is now either replaced or disputed. Several heads were disputed already.
  if rivals is [displaced] {
    @is_fresh[displaced] = false
    refresh_results(@nodes, edit @is_fresh, displaced)
  }
}

pub fn Lineage.add_result(edit self, name: Str, uses: [Size]) {
  require not uses.is_empty()
  require every used in uses { used < @nodes.size }

  is_fresh = uses.all(used => @is_fresh[used])
  @is_fresh.push(is_fresh)
  @nodes.push(Node { name, uses })
}

pub fn Lineage.is_current(self, at: Size) -> Bool {
  require at < @nodes.size

  @is_fresh[at]
}

// The node itself and all that it was built on, directly or not, each once.
pub fn Lineage.beneath(self, top: Size) -> List<Size> {
  require top < @nodes.size

  var found: List<Size> = [top], is_found = List.filled(top + 1, false), visited: Size = 0
  is_found[top] = true
  while visited < found.size {
    for used in @nodes[found[visited]].uses {
      if not is_found[used] {
        is_found[used] = true
        found.push(used)
      }
    }

    visited += 1
  }

  found
}

// Whether two of these nodes are different definitions of one name.
fn has_two_versions(nodes: [Node], among: [Size]) -> Bool {
  var first_seen = Map<Text, Size>()
  for at in among {
    if nodes[at].is_definition() and first_seen.get_or_insert(nodes[at].name, at) != at {
      return true
    }
  }

  false
}

pub fn Lineage.label(self, at: Size) -> Label {
  require at < @nodes.size

  // A name has at most one lone head, so a fresh node can't be mixed.
  if @is_current(at) { return :current }
  if has_two_versions(@nodes, @beneath(at)) { :mixed } else { :stale }
}
