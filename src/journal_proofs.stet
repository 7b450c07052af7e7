// How the entries on a disk follow from its bytes, as it grows and is cut.
part of journal

pub proof fn rest_is_ignored(disk: [u8], other: [u8], entries: [Entry]) {
  require 0 <= end_of(disk, entries) <= other.size
  require disk[..end_of(disk, entries)] == other[..end_of(disk, entries)]
  claim end_of(other, entries) == end_of(disk, entries)
  decreases entries.size

  if entries.size > 0 { rest_is_ignored(disk, other, entries[..entries.size - 1]) }
}

proof fn next_frame(disk: [u8], entries: [Entry], at: Size) {
  require end_of(disk, entries) >= 0 and at < entries.size

  spec start = end_of(disk, entries[..at])
  spec end = end_of(disk, entries[..at + 1])
  claim 0 <= start <= end and is_frame(disk[start..][..end - start], entries[at])

  decreases entries.size

  if at < entries.size - 1 { next_frame(disk, entries[..entries.size - 1], at) }
}

// Entries that are added to the end of an intact disk follow those that it had.
pub proof fn append_follows(disk: [u8], entries: [Entry], more_bytes: [u8], more: [Entry]) {
  require end_of(disk, entries) == disk.size and end_of(more_bytes, more) >= 0
  claim end_of(disk + more_bytes, entries + more) == disk.size + end_of(more_bytes, more)
  decreases more.size

  if more.last() is some(last) {
    earlier = more[..more.size - 1]
    append_follows(disk, entries, more_bytes, earlier)
  } else {
    rest_is_ignored(disk, disk + more_bytes, entries)
  }
}
