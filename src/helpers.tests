// Short ways for tests to fill a notebook.
import ./notebook { Notebook }
import ./script
import ./versions { Definition }

pub fn definition(text: Str) -> Definition {
  :act(_, :define(_, parsed)) =
    script.parse("laptops a\na: x = {text}")[1].command else panic("this is a definition")

  parsed
}

pub fn enter(edit book: Notebook, name: Str, text: Str, author: Str = "minji") {
  :new(version) = book.redefinition(name, definition(text)) else return
  book.add(version, author, book.pages.size)
}

// Gives `book` all that `other` has.
pub fn merge(edit book: Notebook, other: Notebook) {
  for page in other.pages {
    for author in page.authors { book.add(page.version, author, page.clock) }
  }
}

pub fn calculate(edit book: Notebook, name: Str, author: Str = "minji") {
  version = book.calculation(name)
  book.add(version, author, book.pages.size)
}

pub fn record(edit book: Notebook, name: Str, value: F64, author: Str = "minji") {
  :new(version) = book.recording(name, value, book.basis(name)) else return
  book.add(version, author, book.pages.size)
}

// Resistance is external, and has no record yet.
pub fn tank_test() -> Notebook {
  var book = Notebook.new()
  enter(edit book, "speed", "14")
  enter(edit book, "resistance", "external(speed)")
  enter(edit book, "thrust", "2 * resistance")
  book
}

// Power reaches speed by two paths, one of them through resistance. Both results are current.
pub fn ship() -> Notebook {
  var book = Notebook.new()
  enter(edit book, "speed", "14")
  enter(edit book, "resistance", "2 * speed^2")
  enter(edit book, "power", "resistance * speed")
  for name in ["resistance", "power"] { calculate(edit book, name) }
  book
}
