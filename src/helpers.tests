// Short ways for tests to fill a notebook.
import scan
import ./formula
import ./notebook { Notebook }
import ./versions { Definition }

pub fn definition(text: Str) -> Definition {
  var input = scan.new(text)
  Definition.of(formula.parse(edit input))
}

pub fn enter(edit book: Notebook, name: Str, text: Str, author: Str = "minji") {
  version = book.redefinition(name, definition(text)) else return
  book.add(version, author, book.pages.size)
}

// Gives `book` all that `other` has.
pub fn merge(edit book: Notebook, other: Notebook) {
  for page in other.pages {
    for author in page.authors { book.add(page.version, author, page.clock) }
  }
}
