// What a Notebook's indexes hold.
part of notebook

spec fn indexes_ids(pages: [Page], positions: Map<Id, Size>) -> Bool {
  (every id, at in positions { at < pages.size and pages[at].id == id })
    and every at in 0..pages.size { positions.get(pages[at].id) == at }
}

spec fn indexes_names(pages: [Page], by_name: Map<Text, List<Size>>) -> Bool {
  (every name, listed in by_name {
    listed.size > 0 and every at in listed { at < pages.size and pages[at].version.name == name }
  })
    and every at in 0..pages.size {
      by_name.get(pages[at].version.name) is some(listed) and listed.any(other => other == at)
    }
}
