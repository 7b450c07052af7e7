// Which versions were built on which, and the label that follows from that. Numbers, formulas and
// laptops don't matter here: a version is just a position in a list that only grows.
//
// A version that someone entered is "in play" until a rival replaces it. If it's the only one in
// play it's "accepted", and if there are several they're the "sides" of a dispute.
part lineage_batches, lineage_proofs

// One version of a figure. A definition is an input or a formula that someone entered. A result is
// what a calculation saved, or a record, which someone entered too.
pub data Node {
  name: Text,
  is_entered: Bool,           // it's a definition or a record, so it can be replaced or disputed
  uses: List<Size> = [],      // for a result, its formula and its operands
  replaces: List<Size> = [],  // if it was entered, the rivals that its author had seen
}

pub fn Node.is_definition(self) -> Bool { @is_entered and @uses.is_empty() }

// What was entered for one subject can replace or dispute only what else was entered for it. So a
// figure's definitions, which use nothing, are rivals, and so are its records on the same versions.
pub data Subject { name: Text, uses: List<Size> = [] }

pub fn Node.subject(self) -> Subject { Subject { name: @name, uses: @uses } }

pub type Label = current | stale | mixed

// Whether `below` is `top` itself, or something that it was built on by any path.
pub spec fn reaches(nodes: [Node], top: Int, below: Int) -> Bool {
  decreases top

  if not 0 <= top < nodes.size { return false }
  top == below or any used in nodes[top].uses { used < top and reaches(nodes, used, below) }
}

pub spec fn is_entered_for(nodes: [Node], at: Int, subject: Subject) -> Bool {
  0 <= at < nodes.size and nodes[at].is_entered and nodes[at].subject() == subject
}

// Whether this was entered for the subject, and no rival has replaced it.
pub spec fn is_in_play(nodes: [Node], at: Int, subject: Subject) -> Bool {
  is_entered_for(nodes, at, subject) and every other in 0..nodes.size {
    if is_entered_for(nodes, other, subject) {
      every replaced in nodes[other].replaces { replaced != at }
    }
  }
}

// Whether this is a definition of the name, and no other has replaced it.
pub spec fn is_definition_in_play(nodes: [Node], at: Int, name: Str) -> Bool {
  is_in_play(nodes, at, Subject { name })
}

pub spec fn is_replaced(nodes: [Node], at: Int) -> Bool {
  0 <= at < nodes.size and nodes[at].is_entered and not is_in_play(nodes, at, nodes[at].subject())
}

// Whether a definition or a record is neither replaced nor disputed.
pub spec fn is_accepted(nodes: [Node], at: Int) -> Bool {
  0 <= at < nodes.size
    and is_in_play(nodes, at, nodes[at].subject())
    and every rival in 0..nodes.size {
      rival == at or not is_in_play(nodes, rival, nodes[at].subject())
    }
}

pub spec fn rests_on_accepted(nodes: [Node], top: Int) -> Bool {
  every below in 0..nodes.size {
    if reaches(nodes, top, below) and nodes[below].is_entered { is_accepted(nodes, below) }
  }
}

// Two records on different versions aren't rivals, but those versions lead down to two that are.
pub spec fn are_two_versions(nodes: [Node], a: Int, b: Int) -> Bool {
  a != b
    and 0 <= a < nodes.size
    and is_entered_for(nodes, a, nodes[a].subject())
    and is_entered_for(nodes, b, nodes[a].subject())
}

pub spec fn reaches_two_versions(nodes: [Node], top: Int) -> Bool {
  any a in 0..nodes.size {
    any b in 0..nodes.size {
      reaches(nodes, top, a) and reaches(nodes, top, b) and are_two_versions(nodes, a, b)
    }
  }
}

pub type Lineage {
  pub readonly nodes: List<Node> = [],

  // For each subject, the versions that nothing has replaced. Two or more are a dispute.
  in_play: Map<Subject, List<Size>> = Map(),

  // For each node, the results that use it directly.
  users: List<List<Size>> = [],

  // For each node, whether all that was entered beneath it is accepted.
  current_flags: List<Bool> = [],
}
  claim refers_backward(@nodes)
  claim lists_in_play(@nodes, @in_play)
  claim lists_users(@nodes, @users)
  claim @current_flags.size == @nodes.size
  claim every at in 0..@nodes.size { is_flag_right(@nodes, @current_flags, at) }

pub fn Lineage.new() -> Lineage { Lineage {} }

pub fn Lineage.in_play_for(self, subject: Subject) -> List<Size> {
  claim every at: Size { result.has(at) == is_in_play(@nodes, at, subject) }
  claim is_rising(result)

  if @in_play.get(subject) is some(in_play) { in_play } else { [] }
}

pub fn Lineage.has_replaced(self, at: Size) -> Bool {
  require at < @nodes.size
  claim result == is_replaced(@nodes, at)

  @nodes[at].is_entered and not @in_play_for(@nodes[at].subject()).has(at)
}

// Clears the flags of a version that's no longer accepted, and of all that was built on it. A
// flag is never set again, so each link is followed at most once, however many changes there are.
fn spoil(nodes: [Node], users: [List<Size>], edit current_flags: List<Bool>, displaced: Size) {
  proved require refers_backward(nodes) and lists_users(nodes, users)
  proved require current_flags.size == nodes.size and is_spoiled(nodes, current_flags, displaced)
  proved require every at in 0..nodes.size {
    at == displaced or is_flag_right(nodes, current_flags, at)
  }

  claim current_flags.size == nodes.size
  claim every at in 0..nodes.size { is_flag_right(nodes, current_flags, at) }

  var waiting: List<Size> = [displaced]
  while waiting.pop() is some(at) {
    invariant every other in waiting { is_spoiled(nodes, current_flags, other) }
    invariant every other in 0..nodes.size {
      waiting.has(other) or is_flag_right(nodes, current_flags, other)
    }

    if current_flags[at] {
      current_flags[at] = false
      waiting.extend(users[at])
    }
  }
}

// Adds a definition or a record.
pub fn Lineage.add_entered(edit self, subject: Subject, replaces: [Size]) {
  spec node = Node { name: subject.name, is_entered: true, uses: subject.uses, replaces }

  require every used in subject.uses { used < @nodes.size }
  require every replaced in replaces { replaced < @nodes.size }
  claim @nodes == old @nodes + [node]

  spec before = @nodes
  spec old_flags = @current_flags
  rivals = @in_play_for(subject)
  var in_play = rivals.filter(rival => not replaces.has(rival))
  is_current = in_play.is_empty() and subject.uses.all(used => @current_flags[used])
  @current_flags.push(is_current)
  in_play.push(@nodes.size)
  @in_play[subject] = in_play
  for used in subject.uses { @users[used].push(@nodes.size) }
  @users.push([])
  @nodes.push(Node { name: subject.name, is_entered: true, uses: subject.uses, replaces })

  prove lists_in_play(@nodes, @in_play)
  proof entering_keeps_flags(before, old_flags, node, rivals, is_current)

  // A rival that was alone in play is now replaced or disputed. Several were disputed already.
  if rivals is [displaced] { spoil(@nodes, @users, edit @current_flags, displaced) }
}

pub fn Lineage.add_calculated(edit self, name: Str, uses: [Size]) {
  require not uses.is_empty()
  require every used in uses { used < @nodes.size }
  claim @nodes == old @nodes + [Node { name, is_entered: false, uses }]

  is_current = uses.all(used => @current_flags[used])
  @current_flags.push(is_current)
  for used in uses { @users[used].push(@nodes.size) }
  @users.push([])
  @nodes.push(Node { name, is_entered: false, uses })
}

pub fn Lineage.is_current(self, at: Size) -> Bool {
  require at < @nodes.size
  claim result == rests_on_accepted(@nodes, at)

  proof flag_means_accepted(@nodes, @current_flags, at)
  @current_flags[at]
}

// These nodes and all that they were built on, directly or not, each once.
pub fn Lineage.beneath(self, tops: [Size]) -> List<Size> {
  require every top in tops { top < @nodes.size }
  claim every below: Size {
    result.has(below) == any top in tops { reaches(@nodes, top, below) }
  }

  claim are_distinct(result)

  last = tops.max() else return []
  var found = List<Size>(), is_found = List.filled(last + 1, false), visited: Size = 0
  for top in tops {
    invariant is_found.size == last + 1 and is_search_of(@nodes, tops, found, is_found)

    if not is_found[top] {
      is_found[top] = true
      found.push(top)
    }
  }

  while visited < found.size {
    invariant visited <= found.size and is_search_of(@nodes, tops, found, is_found)
    invariant is_found.size == last + 1 and every top in tops { is_found[top] }
    invariant every at in 0..visited { has_uses(@nodes, found[at], is_found) }

    uses = @nodes[found[visited]].uses
    for index, used in uses {
      invariant every done in 0..index { uses[done] <= last and is_found[uses[done]] }

      prove every top in tops {
        if reaches(@nodes, top, found[visited]) { reaches(@nodes, top, used) }
      } by {
        reaches_one_further(@nodes, top, found[visited], used)
      }

      if not is_found[used] {
        is_found[used] = true
        found.push(used)
      }
    }

    visited += 1
  }

  prove every top in tops {
    every below: Size {
      if reaches(@nodes, top, below) { found.has(below) }
    }
  } by {
    closed_has_all(@nodes, is_found, top, below)
  }

  found
}

// Whether two of these nodes are rivals. `rivalries` could tell too, but this stops at the first
// pair and builds no lists, which makes `history` up to twice as quick on a wide notebook.
fn has_two_versions(nodes: [Node], among: [Size]) -> Bool {
  proved require every at in among { at < nodes.size }
  claim result == any a in among {
    any b in among { are_two_versions(nodes, a, b) }
  }

  var first_seen = Map<(Str, [Size]), Size>()  // by subject, which is borrowed to save a copy
  for index, at in among {
    invariant every subject, seen in first_seen {
      among.has(seen)
        and nodes[seen].is_entered
        and subject.0 == nodes[seen].name
        and subject.1 == nodes[seen].uses
    }

    invariant every done in 0..index {
      if nodes[among[done]].is_entered {
        first_seen.get((nodes[among[done]].name, nodes[among[done]].uses)) == among[done]
      }
    }

    node = nodes[at]
    if node.is_entered and first_seen.get_or_insert((node.name, node.uses), at) != at {
      return true
    }
  }

  false
}

pub fn Lineage.label(self, at: Size) -> Label {
  require at < @nodes.size
  claim (result is :current) == rests_on_accepted(@nodes, at)
  claim (result is :mixed) == reaches_two_versions(@nodes, at)

  // A subject has at most one accepted version, so a current node can't be mixed.
  if @is_current(at) { return :current }
  if has_two_versions(@nodes, @beneath([at])) { :mixed } else { :stale }
}
