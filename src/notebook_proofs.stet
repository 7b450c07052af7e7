// What a Notebook's indexes hold.
part of notebook

spec fn indexes_ids(pages: [Page], positions: Map<Id, Size>) -> Bool {
  (every id, at in positions { at < pages.size and pages[at].id == id })
    and every at in 0..pages.size { positions.get(pages[at].id) == at }
}

spec fn indexes_names(pages: [Page], by_name: Map<Text, List<Size>>) -> Bool {
  (every name, listed in by_name {
    listed.size > 0 and every at in listed { at < pages.size and pages[at].version.name == name }
  })
    and every at in 0..pages.size {
      by_name.get(pages[at].version.name) is some(listed) and listed.any(other => other == at)
    }
}

// Following what replaced a definition always ends at one that's in play.
proof fn has_head(book: Notebook, at: Size, name: Str) {
  require defines(book.lineage.nodes, at, name)
  claim any head in 0..book.pages.size { is_head(book.lineage.nodes, head, name) }
  decreases book.pages.size - at

  nodes = book.lineage.nodes
  if nodes.find_where(node => node.name == name and node.replaces.has(at)) is some(later) {
    prove mirrors(book.pages, nodes[later], book.pages[later].version)
    has_head(book, later, name)
  } else {
    prove is_head(nodes, at, name)
  }
}

// If the notebook had this version already, what it replaces wouldn't be in play.
proof fn redefinition_is_new(book: Notebook, version: Version, at: Size) {
  require book.is_redefinition(version) and at < book.pages.size
  claim book.pages[at].version != version

  nodes = book.lineage.nodes
  prove mirrors(book.pages, nodes[at], book.pages[at].version)
  if book.pages[at].version == version and version.content is :definition(_, replaces) {
    has_head(book, at, version.name)
    prove replaces.size > 0
    prove points_to(book.pages, nodes[at].replaces, replaces)
    prove is_head(nodes, nodes[at].replaces[0], version.name)
  }
}

proof fn redefinition_is_accepted(before: Notebook, after: Notebook, version: Version, at: Size) {
  require before.is_redefinition(version) and is_added(before, after, version, at)
  claim after.accepts(at, version.name)

  if at < before.pages.size { redefinition_is_new(before, version, at) }
  nodes = after.lineage.nodes
  prove mirrors(after.pages, nodes[at], version)
  prove is_head(nodes, at, version.name)
  prove every rival in 0..at { not is_head(nodes, rival, version.name) } by {
    if is_head(nodes, rival, version.name) and version.content is :definition(_, replaces) {
      prove is_head(before.lineage.nodes, rival, version.name)
      prove replaces.has(before.pages[rival].id)
      prove nodes[at].replaces.has(rival)
    }
  }
}

proof fn supplies_one(book: Notebook, a: Int, b: Int, name: Str) {
  require book.supplies(a, name) and book.supplies(b, name)
  claim a == b
}
