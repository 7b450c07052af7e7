// Saves what an engineer types in, which is an input, a formula or a record.
import ./machine { Machine }
import ./notebook
import ./versions { Definition }

// The entries that rules 9 and 10 refuse. Earlier releases saved them, and src/old_ids.stet has to
// do as they did.
pub type Slips = refuse | save

// What an entry came to.
pub data Entered {
  at: Size,  // the page that it saved, or else the one that had it already
  is_new: Bool,
  settles_dispute: Bool = false,
  ends_external: Bool = false,
}

pub fn define(edit machine: Machine, name: Str, definition: Definition, slips: Slips) -> Entered {
  book = machine.running().book
  version = match book.redefinition(name, definition) {
    :unchanged(found) => return Entered { at: found, is_new: false }
    :new(made) => made
  }

  if slips is :refuse { book.refuse_input_slip(name, definition) }
  settles_dispute = version.settles_dispute()
  ends_external = book.ends_external(name, definition)
  Entered { at: machine.save(version), is_new: true, settles_dispute, ends_external }
}

// `tested` has the short ids that a late report names, by figure.
pub fn record(
  edit machine: Machine,
  name: Str,
  value: F64,
  tested: Map<Text, Text>,
  slips: Slips,
) -> Entered {
  book = machine.running().book
  version = match book.recording(name, value, book.basis(name, tested)) {
    :unchanged(found) => return Entered { at: found, is_new: false }
    :new(made) => made
  }

  if slips is :refuse {
    book.refuse_record_slip(version, is_late_report: not tested.is_empty())
  }

  settles_dispute = version.settles_dispute()
  spec start = book
  spec saved = version
  at = machine.save(version)
  proof notebook.recording_spares_others(start, machine.running().book, saved, at)
  proof if slips is :refuse and not tested.is_empty() {
    notebook.saving_first_or_outdated_record(start, machine.running().book, saved, at)
  }

  Entered { at, is_new: true, settles_dispute }
}
