// Why two laptops agree on the same work, though each stores it in the order that it arrived.
// There's no code here, only claims that compare two notebooks.
part of notebook

// Rule 3. Two laptops that calculate from the same versions get the same version, whatever else
// each knows and in whatever order it learned it.
pub proof fn same_calculation_is_one_version(a: Notebook, b: Notebook, x: Version, y: Version) {
  require a.is_calculation(x) and b.is_calculation(y)
  require x.content is :result(_, x_uses)
    and y.content is :result(_, y_uses)
    and (every id in x_uses { y_uses.has(id) })

  // No two versions share a hash.
  require every p in a.pages {
    every q in b.pages {
      if p.id == q.id { identical(p.version, q.version) }
    }
  }

  claim identical(x, y) and x.id() == y.id()

  if x.content is :result(_, x_uses) and y.content is :result(_, y_uses) {
    prove every i in 0..x_uses.size {
      identical(a.pages[a.place(x_uses[i])].version, b.pages[b.place(x_uses[i])].version)
    }

    prove x_uses[0] == y_uses[0]
    prove x_uses.size == y_uses.size
    prove every i in 1..x_uses.size { x_uses[i] == y_uses[i] }
    prove identical(x_uses[1..].map(id => a.number(id)), y_uses[1..].map(id => b.number(id)))
  }
}

// Whether `b` has every version that `a` has.
pub spec fn is_within(a: Notebook, b: Notebook) -> Bool {
  every page in a.pages {
    b.place(page.id) >= 0 and identical(b.pages[b.place(page.id)].version, page.version)
  }
}

// Whether these two pages have one version.
pub spec fn are_twins(a: Notebook, at: Int, b: Notebook, twin: Int) -> Bool {
  0 <= at < a.pages.size and 0 <= twin < b.pages.size and a.pages[at].id == b.pages[twin].id
}

// Rule 7. Notebooks with the same versions give each the same label, and have the same disputes.
pub proof fn order_is_ignored(a: Notebook, at: Size, b: Notebook, twin: Size, name: Str) {
  require is_within(a, b) and is_within(b, a) and are_twins(a, at, b, twin)
  claim rests_on_accepted(a.lineage.nodes, at) == rests_on_accepted(b.lineage.nodes, twin)
  claim reaches_two_versions(a.lineage.nodes, at) == reaches_two_versions(b.lineage.nodes, twin)
  claim is_definition_in_play(a.lineage.nodes, at, name)
    == is_definition_in_play(b.lineage.nodes, twin, name)
  claim is_replaced(a.lineage.nodes, at) == is_replaced(b.lineage.nodes, twin)
  claim a.is_disputed_record(at, name) == b.is_disputed_record(twin, name)

  replaced_carries_over(a, at, b, twin)               // from a to b
  replaced_carries_over(b, twin, a, at)               // and back
  disputed_record_carries_over(a, at, b, twin, name)  // from a to b
  disputed_record_carries_over(b, twin, a, at, name)  // and back
  current_carries_over(a, at, b, twin)                // from a to b
  current_carries_over(b, twin, a, at)                // and back
  mixed_carries_over(a, at, b, twin)                  // from a to b
  mixed_carries_over(b, twin, a, at)                  // and back
}

// Rule 7. If they have the same times for their saves too, they show the same result for a figure.
pub proof fn same_result_is_shown(a: Notebook, at: Size, b: Notebook, twin: Size, name: Str) {
  require is_within(a, b) and is_within(b, a) and are_twins(a, at, b, twin)
  require every page in b.pages { a.pages[a.place(page.id)].clock == page.clock }
  claim if a.is_latest(at, name) { b.is_latest(twin, name) }

  prove every other in 0..b.pages.size {
    are_twins(a, twin_of(b, other, a), b, other)
      and rests_on_accepted(a.lineage.nodes, twin_of(b, other, a))
        == rests_on_accepted(b.lineage.nodes, other)
      and is_replaced(a.lineage.nodes, twin_of(b, other, a)) == is_replaced(b.lineage.nodes, other)
  } by {
    current_carries_over(b, other, a, twin_of(b, other, a))
    replaced_carries_over(b, other, a, twin_of(b, other, a))
  }
}

spec fn twin_of(a: Notebook, at: Int, b: Notebook) -> Int {
  if 0 <= at < a.pages.size { b.place(a.pages[at].id) } else { -1 }
}

proof fn links_carry_over(a: Notebook, at: Int, b: Notebook, twin: Int) {
  require is_within(a, b) and are_twins(a, at, b, twin)

  spec node = a.lineage.nodes[at]
  spec other = b.lineage.nodes[twin]
  claim twin == twin_of(a, at, b)
    and node.name == other.name
    and node.is_entered == other.is_entered
  claim node.uses.size == other.uses.size and node.replaces.size == other.replaces.size
  claim every i, used in node.uses { are_twins(a, used, b, other.uses[i]) }
  claim every i, replaced in node.replaces { are_twins(a, replaced, b, other.replaces[i]) }

  prove mirrors(a.pages, node, a.pages[at].version)
}

proof fn rivals_carry_over(a: Notebook, one: Int, two: Int, b: Notebook) {
  require is_within(a, b) and 0 <= one < a.pages.size
  require is_entered_for(a.lineage.nodes, two, a.lineage.nodes[one].subject())
  claim are_twins(a, one, b, twin_of(a, one, b)) and are_twins(a, two, b, twin_of(a, two, b))
  claim is_entered_for(
    b.lineage.nodes,
    twin_of(a, two, b),
    b.lineage.nodes[twin_of(a, one, b)].subject(),
  )

  links_carry_over(a, one, b, twin_of(a, one, b))
  links_carry_over(a, two, b, twin_of(a, two, b))
  first = b.lineage.nodes[twin_of(a, one, b)]
  second = b.lineage.nodes[twin_of(a, two, b)]
  prove every i in 0..first.uses.size { first.uses[i] == second.uses[i] }
}

proof fn replaced_carries_over(a: Notebook, at: Int, b: Notebook, twin: Int) {
  require is_within(a, b) and are_twins(a, at, b, twin)
  claim if is_replaced(a.lineage.nodes, at) { is_replaced(b.lineage.nodes, twin) }

  nodes = a.lineage.nodes
  prove every other, node in nodes {
    if is_entered_for(nodes, other, nodes[at].subject()) and node.replaces.has(at) {
      not is_in_play(b.lineage.nodes, twin, b.lineage.nodes[twin].subject())
    }
  } by {
    rivals_carry_over(a, at, other, b)
    links_carry_over(a, other, b, twin_of(a, other, b))
  }
}

proof fn accepted_carries_over(a: Notebook, at: Int, b: Notebook, twin: Int) {
  require is_within(a, b) and is_within(b, a) and are_twins(a, at, b, twin)
  claim if is_accepted(a.lineage.nodes, at) { is_accepted(b.lineage.nodes, twin) }

  if is_accepted(a.lineage.nodes, at) {
    replaced_carries_over(b, twin, a, at)
    prove every rival in 0..b.pages.size {
      if is_in_play(b.lineage.nodes, rival, b.lineage.nodes[twin].subject()) { rival == twin }
    } by {
      rivals_carry_over(b, twin, rival, a)
      replaced_carries_over(a, twin_of(b, rival, a), b, rival)
    }
  }
}

proof fn disputed_record_carries_over(a: Notebook, at: Int, b: Notebook, twin: Int, name: Str) {
  require is_within(a, b) and is_within(b, a) and are_twins(a, at, b, twin)
  claim if a.is_disputed_record(at, name) { b.is_disputed_record(twin, name) }

  if a.is_disputed_record(at, name) {
    links_carry_over(a, at, b, twin)
    replaced_carries_over(b, twin, a, at)
    accepted_carries_over(b, twin, a, at)
    prove every i, used in b.lineage.nodes[twin].uses {
      rests_on_accepted(b.lineage.nodes, used)
    } by {
      current_carries_over(a, a.lineage.nodes[at].uses[i], b, used)
    }
  }
}

proof fn reach_carries_over(a: Notebook, top: Int, b: Notebook, twin: Int, below: Int) {
  require is_within(a, b) and are_twins(a, top, b, twin) and reaches(a.lineage.nodes, top, below)
  claim reaches(b.lineage.nodes, twin, twin_of(a, below, b))
  claim are_twins(a, below, b, twin_of(a, below, b))
  decreases top

  links_carry_over(a, top, b, twin)
  uses = a.lineage.nodes[top].uses
  if uses.find_where(used => used < top and reaches(a.lineage.nodes, used, below)) is some(i) {
    reach_carries_over(a, uses[i], b, b.lineage.nodes[twin].uses[i], below)
  }
}

proof fn current_carries_over(a: Notebook, top: Int, b: Notebook, twin: Int) {
  require is_within(a, b) and is_within(b, a) and are_twins(a, top, b, twin)
  claim if rests_on_accepted(a.lineage.nodes, top) { rests_on_accepted(b.lineage.nodes, twin) }

  if rests_on_accepted(a.lineage.nodes, top) {
    prove every below, node in b.lineage.nodes {
      if reaches(b.lineage.nodes, twin, below) and node.is_entered {
        is_accepted(b.lineage.nodes, below)
      }
    } by {
      at = twin_of(b, below, a)
      reach_carries_over(b, twin, a, top, below)
      accepted_carries_over(a, at, b, below)
    }
  }
}

proof fn mixed_carries_over(a: Notebook, top: Int, b: Notebook, twin: Int) {
  require is_within(a, b) and are_twins(a, top, b, twin)
  claim if reaches_two_versions(a.lineage.nodes, top) {
    reaches_two_versions(b.lineage.nodes, twin)
  }

  nodes = a.lineage.nodes
  prove every one in 0..nodes.size {
    every two in 0..nodes.size {
      if reaches(nodes, top, one)
          and reaches(nodes, top, two)
          and are_two_versions(nodes, one, two) {
        reaches_two_versions(b.lineage.nodes, twin)
      }
    }
  } by {
    reach_carries_over(a, top, b, twin, one)
    reach_carries_over(a, top, b, twin, two)
    rivals_carry_over(a, one, two, b)
  }
}
