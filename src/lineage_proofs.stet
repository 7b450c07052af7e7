// What a Lineage's caches hold, and why that gives the labels that its claims describe.
part of lineage

spec fn refers_backward(nodes: [Node]) -> Bool {
  every at in 0..nodes.size {
    (every used in nodes[at].uses { used < at })
      and every replaced in nodes[at].replaces { replaced < at }
  }
}

spec fn is_rising(positions: [Size]) -> Bool {
  every j in 0..positions.size {
    every i in 0..j { positions[i] < positions[j] }
  }
}

spec fn lists_in_play(nodes: [Node], in_play: Map<Subject, List<Size>>) -> Bool {
  (every subject, listed in in_play {
    is_rising(listed) and every at in listed { is_in_play(nodes, at, subject) }
  })
    and every at in 0..nodes.size {
      if is_in_play(nodes, at, nodes[at].subject()) {
        in_play.get(nodes[at].subject()) is some(listed) and listed.any(other => other == at)
      }
    }
}

spec fn lists_users(nodes: [Node], users: [List<Size>]) -> Bool {
  users.size == nodes.size
    and (every at, listed in users {
      every user in listed {
        user < nodes.size and nodes[user].uses.any(used => used == at)
      }
    })
    and every at, node in nodes {
      every used in node.uses { used < users.size and users[used].any(user => user == at) }
    }
}

// A flag only has to agree with the flags just below it. `flag_means_accepted` does the rest.
spec fn is_flag_right(nodes: [Node], current_flags: [Bool], at: Int) -> Bool {
  0 <= at < nodes.size
    and at < current_flags.size
    and current_flags[at]
      == ((not nodes[at].is_entered or is_accepted(nodes, at))
        and every used in nodes[at].uses { used < current_flags.size and current_flags[used] })
}

// Whether a node's flag should be clear, going by the flags just below it.
spec fn is_spoiled(nodes: [Node], current_flags: [Bool], at: Int) -> Bool {
  0 <= at < nodes.size
    and ((nodes[at].is_entered and not is_accepted(nodes, at))
      or any used in nodes[at].uses { used < current_flags.size and not current_flags[used] })
}

proof fn flag_means_accepted(nodes: [Node], current_flags: [Bool], top: Size) {
  require refers_backward(nodes) and current_flags.size == nodes.size and top < nodes.size
  require every at in 0..nodes.size { is_flag_right(nodes, current_flags, at) }
  claim current_flags[top] == rests_on_accepted(nodes, top)
  decreases top

  prove every used in nodes[top].uses { current_flags[used] == rests_on_accepted(nodes, used) } by {
    flag_means_accepted(nodes, current_flags, used)
  }
}

spec fn are_distinct(positions: [Size]) -> Bool {
  every j in 0..positions.size {
    every i in 0..j { positions[i] != positions[j] }
  }
}

// The search has found only what `tops` reach, and its list and its marks agree.
spec fn is_search_of(nodes: [Node], tops: [Size], found: [Size], is_found: [Bool]) -> Bool {
  are_distinct(found)
    and (every at in found {
      at < is_found.size and is_found[at] and any top in tops { reaches(nodes, top, at) }
    })
    and every at in 0..is_found.size {
      if is_found[at] { found.any(other => other == at) }
    }
}

spec fn has_uses(nodes: [Node], at: Int, is_found: [Bool]) -> Bool {
  0 <= at < nodes.size and every used in nodes[at].uses { used < is_found.size and is_found[used] }
}

proof fn reaches_one_further(nodes: [Node], top: Size, middle: Size, below: Size) {
  require refers_backward(nodes) and middle < nodes.size
  require reaches(nodes, top, middle) and nodes[middle].uses.has(below)
  claim reaches(nodes, top, below)
  decreases top

  if nodes[top].uses.first_where(used => reaches(nodes, used, middle)) is some(used) {
    reaches_one_further(nodes, used, middle, below)
  }
}

proof fn closed_has_all(nodes: [Node], is_found: [Bool], top: Size, below: Size) {
  require every at in 0..is_found.size {
    if is_found[at] { has_uses(nodes, at, is_found) }
  }

  require top < is_found.size and is_found[top] and reaches(nodes, top, below)
  claim below < is_found.size and is_found[below]
  decreases top

  if nodes[top].uses.first_where(used => used < top and reaches(nodes, used, below)) is some(used) {
    closed_has_all(nodes, is_found, used, below)
  }
}

// Whether `node` can be entered after `before`, where these are its rivals in play.
spec fn can_enter(before: [Node], node: Node, rivals: [Size]) -> Bool {
  refers_backward(before)
    and node.is_entered
    and (every used in node.uses { used < before.size })
    and (every replaced in node.replaces { replaced < before.size })
    and is_rising(rivals)
    and every other: Size {
      rivals.has(other) == is_in_play(before, other, node.subject())
    }
}

// The only version that a new one can stop from being accepted is its lone rival in play.
proof fn accepted_after_entering(before: [Node], node: Node, rivals: [Size], at: Size) {
  require can_enter(before, node, rivals) and at <= before.size
  claim is_accepted(before + [node], at)
    == if at == before.size {
      every rival in rivals { node.replaces.has(rival) }
    } else {
      is_accepted(before, at) and not (rivals.size == 1 and rivals[0] == at)
    }
}

proof fn entering_keeps_flags(
  before: [Node],
  old_flags: [Bool],
  node: Node,
  rivals: [Size],
  is_current: Bool,
) {
  require can_enter(before, node, rivals) and old_flags.size == before.size
  require every at in 0..before.size { is_flag_right(before, old_flags, at) }
  require is_current
    == ((every rival in rivals { node.replaces.has(rival) })
      and every used in node.uses { old_flags[used] })
  claim if rivals.size == 1 { not is_accepted(before + [node], rivals[0]) }

  claim every at in 0..=before.size {
    if not (rivals.size == 1 and rivals[0] == at) {
      is_flag_right(before + [node], old_flags + [is_current], at)
    }
  } by {
    accepted_after_entering(before, node, rivals, at)
  }
}

pub proof fn rests_through_uses(lineage: Lineage, at: Size) {
  require at < lineage.nodes.size
  claim rests_on_accepted(lineage.nodes, at)
    == ((not lineage.nodes[at].is_entered or is_accepted(lineage.nodes, at))
      and every used in lineage.nodes[at].uses {
        used < at and rests_on_accepted(lineage.nodes, used)
      })
}

// A new calculation doesn't change whether anything else is current.
pub proof fn result_keeps_current(before: Lineage, after: Lineage, node: Node, at: Size) {
  require after.nodes == before.nodes + [node] and not node.is_entered
  require at < before.nodes.size
  claim rests_on_accepted(after.nodes, at) == rests_on_accepted(before.nodes, at)
  decreases at

  rests_through_uses(before, at)
  prove every used in before.nodes[at].uses {
    rests_on_accepted(after.nodes, used) == rests_on_accepted(before.nodes, used)
  } by {
    result_keeps_current(before, after, node, used)
  }
}

pub proof fn current_goes_down(lineage: Lineage, top: Size, below: Size) {
  require rests_on_accepted(lineage.nodes, top) and reaches(lineage.nodes, top, below)
  claim below < lineage.nodes.size and rests_on_accepted(lineage.nodes, below)
  decreases top

  if lineage.nodes[top].uses.first_where(used => reaches(lineage.nodes, used, below))
      is some(used) {
    current_goes_down(lineage, used, below)
  }
}

// A record on outdated versions can only displace one that was stale already, and the first on its
// versions displaces none. This is the induction beneath the notebook's lemmas about records.
pub proof fn first_or_outdated_keeps_current(
  before: Lineage,
  after: Lineage,
  node: Node,
  at: Size,
) {
  require after.nodes == before.nodes + [node] and at < before.nodes.size
  require (any used in node.uses { not rests_on_accepted(before.nodes, used) })
    or every rival in 0..before.nodes.size {
      not is_entered_for(before.nodes, rival, node.subject())
    }

  claim rests_on_accepted(after.nodes, at) == rests_on_accepted(before.nodes, at)
  decreases at

  rests_through_uses(after, at)
  prove every used in before.nodes[at].uses {
    rests_on_accepted(after.nodes, used) == rests_on_accepted(before.nodes, used)
  } by {
    first_or_outdated_keeps_current(before, after, node, used)
  }

  if before.nodes[at].subject() != node.subject() {
    prove is_accepted(after.nodes, at) == is_accepted(before.nodes, at)
  }
}

pub spec fn is_label_of(nodes: [Node], top: Int, label: Label) -> Bool {
  (label is :current) == rests_on_accepted(nodes, top)
    and (label is :mixed) == reaches_two_versions(nodes, top)
}

spec fn has_bits(word: u64, bits: u64) -> Bool {
  every k in 0..64 {
    if has_bit(bits, k) { has_bit(word, k) }
  }
}

spec fn marks_only_reached(nodes: [Node], batch: [Size], words: [u64]) -> Bool {
  every at in 0..words.size {
    every k, top in batch {
      if has_bit(words[at], k) { reaches(nodes, top, at) }
    }
  }
}

spec fn is_passed_down(nodes: [Node], words: [u64], at: Int) -> Bool {
  0 <= at < nodes.size
    and at < words.size
    and every used in nodes[at].uses { used < words.size and has_bits(words[used], words[at]) }
}

proof fn bit_reaches_all(nodes: [Node], words: [u64], k: Int, top: Size, below: Size) {
  require every at in 0..words.size { is_passed_down(nodes, words, at) }
  require top < words.size and has_bit(words[top], k) and reaches(nodes, top, below)
  claim below < words.size and has_bit(words[below], k)
  decreases top

  if nodes[top].uses.first_where(used => used < top and reaches(nodes, used, below)) is some(used) {
    bit_reaches_all(nodes, words, k, used, below)
  }
}

spec fn are_rivals(nodes: [Node], rivals: [Size]) -> Bool {
  every j in 0..rivals.size {
    every i in 0..j { are_two_versions(nodes, rivals[i], rivals[j]) }
  }
}

// Whether any two versions of one subject that `top` reaches are in one of the lists.
spec fn lists_rivals_beneath(nodes: [Node], top: Int, rivalries: [List<Size>]) -> Bool {
  every a in 0..nodes.size {
    every b in 0..nodes.size {
      if reaches(nodes, top, a) and reaches(nodes, top, b) and are_two_versions(nodes, a, b) {
        any rivals in rivalries { rivals.has(a) and rivals.has(b) }
      }
    }
  }
}
