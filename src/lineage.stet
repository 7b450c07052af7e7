// Which versions were built on which, and the label that follows from that. Numbers, formulas and
// laptops don't matter here: a version is just a position in a list that only grows.
part lineage_proofs

// One version of a figure. A definition is an input or a formula that someone entered, and a result
// is what a calculation saved.
pub data Node {
  name: Text,
  uses: List<Size> = [],      // for a result, its formula and its operands
  replaces: List<Size> = [],  // for a definition, those of the same name that its author had seen
}

pub fn Node.is_definition(self) -> Bool { @uses.is_empty() }

pub type Label = current | stale | mixed

// Whether `below` is `top` itself, or something that it was built on by any path.
pub spec fn reaches(nodes: [Node], top: Int, below: Int) -> Bool {
  decreases top

  if not 0 <= top < nodes.size { return false }
  top == below or any used in nodes[top].uses { used < top and reaches(nodes, used, below) }
}

pub spec fn defines(nodes: [Node], at: Int, name: Str) -> Bool {
  0 <= at < nodes.size and nodes[at].uses.size == 0 and nodes[at].name == name
}

// Whether this is a definition of the name, and no other has replaced it.
pub spec fn is_head(nodes: [Node], at: Int, name: Str) -> Bool {
  defines(nodes, at, name) and every other in 0..nodes.size {
    if nodes[other].name == name {
      every replaced in nodes[other].replaces { replaced != at }
    }
  }
}

// Whether a definition is neither replaced nor disputed.
pub spec fn is_accepted(nodes: [Node], at: Int) -> Bool {
  0 <= at < nodes.size
    and is_head(nodes, at, nodes[at].name)
    and every rival in 0..nodes.size { rival == at or not is_head(nodes, rival, nodes[at].name) }
}

pub spec fn rests_on_accepted(nodes: [Node], top: Int) -> Bool {
  every below in 0..nodes.size {
    if reaches(nodes, top, below) and nodes[below].uses.size == 0 { is_accepted(nodes, below) }
  }
}

pub spec fn are_two_versions(nodes: [Node], a: Int, b: Int) -> Bool {
  a != b
    and 0 <= a < nodes.size
    and defines(nodes, a, nodes[a].name)
    and defines(nodes, b, nodes[a].name)
}

pub spec fn reaches_two_versions(nodes: [Node], top: Int) -> Bool {
  any a in 0..nodes.size {
    any b in 0..nodes.size {
      reaches(nodes, top, a) and reaches(nodes, top, b) and are_two_versions(nodes, a, b)
    }
  }
}

pub type Lineage {
  pub readonly nodes: List<Node> = [],

  // For each name, the definitions that nothing has replaced. Two or more are a dispute.
  heads: Map<Text, List<Size>> = Map(),

  // For each node, the results that use it directly.
  users: List<List<Size>> = [],

  // For each node, whether all the definitions beneath it are the only heads of their names.
  is_fresh: List<Bool> = [],
}
  claim refers_backward(@nodes)
  claim lists_heads(@nodes, @heads)
  claim lists_users(@nodes, @users)
  claim @is_fresh.size == @nodes.size
  claim every at in 0..@nodes.size { is_flag_right(@nodes, @is_fresh, at) }

pub fn Lineage.new() -> Lineage { Lineage {} }

pub fn Lineage.heads_of(self, name: Str) -> List<Size> {
  claim every at: Size { result.has(at) == is_head(@nodes, at, name) }
  claim is_rising(result)

  if @heads.get(name) is some(heads) { heads } else { [] }
}

// Clears the flags of a definition that's no longer accepted, and of all that was built on it. A
// flag is never set again, so each link is followed at most once, however many changes there are.
fn spoil(nodes: [Node], users: [List<Size>], edit is_fresh: List<Bool>, displaced: Size) {
  proved require refers_backward(nodes) and lists_users(nodes, users)
  proved require is_fresh.size == nodes.size and is_spoiled(nodes, is_fresh, displaced)
  proved require every at in 0..nodes.size { at == displaced or is_flag_right(nodes, is_fresh, at) }
  claim is_fresh.size == nodes.size
  claim every at in 0..nodes.size { is_flag_right(nodes, is_fresh, at) }

  var waiting: List<Size> = [displaced]
  while waiting.pop() is some(at) {
    invariant every other in waiting { is_spoiled(nodes, is_fresh, other) }
    invariant every other in 0..nodes.size {
      waiting.has(other) or is_flag_right(nodes, is_fresh, other)
    }

    if is_fresh[at] {
      is_fresh[at] = false
      waiting.extend(users[at])
    }
  }
}

pub fn Lineage.add_definition(edit self, name: Str, replaces: [Size]) {
  require every replaced in replaces { replaced < @nodes.size }
  claim @nodes == old @nodes + [Node { name, replaces }]

  spec before = @nodes
  spec was_fresh = @is_fresh
  rivals = @heads_of(name)
  var heads = rivals.filter(rival => not replaces.has(rival))
  @is_fresh.push(heads.is_empty())
  heads.push(@nodes.size)
  @heads[name] = heads
  @users.push([])
  @nodes.push(Node { name, replaces })

  prove lists_heads(@nodes, @heads)
  proof definition_keeps_flags(before, was_fresh, name, replaces, rivals, @is_fresh[before.size])

  // A lone head is now either replaced or disputed. Several heads were disputed already.
  if rivals is [displaced] { spoil(@nodes, @users, edit @is_fresh, displaced) }
}

pub fn Lineage.add_result(edit self, name: Str, uses: [Size]) {
  require not uses.is_empty()
  require every used in uses { used < @nodes.size }
  claim @nodes == old @nodes + [Node { name, uses }]

  is_fresh = uses.all(used => @is_fresh[used])
  @is_fresh.push(is_fresh)
  for used in uses { @users[used].push(@nodes.size) }
  @users.push([])
  @nodes.push(Node { name, uses })
}

pub fn Lineage.is_current(self, at: Size) -> Bool {
  require at < @nodes.size
  claim result == rests_on_accepted(@nodes, at)

  proof flag_means_accepted(@nodes, @is_fresh, at)
  @is_fresh[at]
}

// The node itself and all that it was built on, directly or not, each once.
pub fn Lineage.beneath(self, top: Size) -> List<Size> {
  require top < @nodes.size
  claim every below: Size { result.has(below) == reaches(@nodes, top, below) }

  var found: List<Size> = [top], is_found = List.filled(top + 1, false), visited: Size = 0
  is_found[top] = true
  while visited < found.size {
    invariant visited <= found.size and is_search_of(@nodes, top, found, is_found)
    invariant every at in 0..visited { has_uses(@nodes, found[at], is_found) }

    uses = @nodes[found[visited]].uses
    for index, used in uses {
      invariant every done in 0..index { uses[done] <= top and is_found[uses[done]] }

      proof reaches_one_further(@nodes, top, found[visited], used)
      if not is_found[used] {
        is_found[used] = true
        found.push(used)
      }
    }

    visited += 1
  }

  prove every below: Size {
    if reaches(@nodes, top, below) { found.has(below) }
  } by {
    closed_has_all(@nodes, is_found, top, below)
  }

  found
}

// Whether two of these nodes are different definitions of one name.
fn has_two_versions(nodes: [Node], among: [Size]) -> Bool {
  proved require every at in among { at < nodes.size }
  claim result == any a in among {
    any b in among { are_two_versions(nodes, a, b) }
  }

  var first_seen = Map<Text, Size>()
  for index, at in among {
    invariant every name, seen in first_seen { among.has(seen) and defines(nodes, seen, name) }
    invariant every done in 0..index {
      if nodes[among[done]].uses.size == 0 {
        first_seen.get(nodes[among[done]].name) == among[done]
      }
    }

    if nodes[at].is_definition() and first_seen.get_or_insert(nodes[at].name, at) != at {
      return true
    }
  }

  false
}

pub fn Lineage.label(self, at: Size) -> Label {
  require at < @nodes.size
  claim (result is :current) == rests_on_accepted(@nodes, at)
  claim (result is :mixed) == reaches_two_versions(@nodes, at)

  // A name has at most one lone head, so a fresh node can't be mixed.
  if @is_current(at) { return :current }
  if has_two_versions(@nodes, @beneath(at)) { :mixed } else { :stale }
}
