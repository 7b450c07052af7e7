// Rules of NOTES.md that hold of a whole notebook, and so aren't one function's claim. Nothing
// calls these proofs. The lemmas that they use are in notebook_proofs.stet.
part of notebook

// Rule 1. The harm: an engineer changes an input or corrects a record, and then trusts a result
// that was built on the old number.
pub proof fn change_outdates_what_was_built(
  before: Notebook,
  after: Notebook,
  change: Version,
  at: Size,
  earlier: Size,
  top: Size,
) {
  require is_added(before, after, change, at)
  require before.is_redefinition(change) or before.is_recording(change)
  require earlier < before.pages.size and before.pages[earlier].version.name == change.name
  require match (before.pages[earlier].version.content, change.content) {
    (:definition(_, _), :definition(_, _)) => true
    (:record(_, own, _), :record(_, uses, _)) => own == uses
    else => false
  }

  require reaches(after.lineage.nodes, top, earlier)
  claim not rests_on_accepted(after.lineage.nodes, top)

  if before.is_redefinition(change) {
    if at < before.pages.size { redefinition_is_new(before, change, at) }

    // The new definition is the only one in play, so the earlier one isn't accepted.
    redefinition_is_accepted(before, after, change, at)
  } else {
    if at < before.pages.size { recording_is_new(before, change, at) }

    // The new record is the only one in play, so its earlier rival isn't accepted.
    recording_is_accepted(before, after, change, at)
    records_are_rivals(after, at, earlier)
  }
}

// Rule 1. The harm: an engineer trusts a number that rests on a record which was corrected, is
// disputed, or was found from figures that have changed since.
pub proof fn current_rests_on_sound_records(book: Notebook, top: Size, at: Size) {
  require rests_on_accepted(book.lineage.nodes, top) and reaches(book.lineage.nodes, top, at)
  claim at < book.pages.size
    and if book.pages[at].version.content is :record(_, uses, _) {
      (every other in 0..book.pages.size {
        book.is_record_in_play(other, book.pages[at].version.name, uses) == (other == at)
      }) and every id in uses { rests_on_accepted(book.lineage.nodes, book.place(id)) }
    }

  lineage.current_goes_down(book.lineage, top, at)
  if book.pages[at].version.content is :record(_, uses, _) {
    prove every other in 0..book.pages.size {
      book.is_record_in_play(other, book.pages[at].version.name, uses) == (other == at)
    } by {
      records_are_rivals(book, at, other)
    }

    prove every i, id in uses { book.place(id) == book.lineage.nodes[at].uses[i] }
  }
}

// Rule 9. The harm: a report on an old design pushes aside the number for today's. Whether it's
// saved here or arrives from another laptop, a figure's current result stays current, and stays its
// latest.
pub proof fn current_result_survives_outdated_record(
  before: Notebook,
  after: Notebook,
  report: Version,
  at: Size,
  current: Size,
  name: Str,
) {
  require is_added(before, after, report, at)
  require report.content is :record(_, uses, _) and any id in uses {
    before.place(id) >= 0 and not rests_on_accepted(before.lineage.nodes, before.place(id))
  }

  require every other, page in before.pages {
    other == at or after.pages[other].clock == page.clock
  }

  require before.is_latest(current, name) and rests_on_accepted(before.lineage.nodes, current)
  claim after.is_latest(current, name) and rests_on_accepted(after.lineage.nodes, current)

  adding_outdated_record(before, after, report, at)
  lineage.rests_through_uses(after.lineage, current)
  prove every other in 0..after.pages.size {
    if after.is_candidate(other, name) and rests_on_accepted(after.lineage.nodes, other) {
      other != at
        and before.is_candidate(other, name)
        and rests_on_accepted(before.lineage.nodes, other)
    }
  }
}
