// How the entries on a disk follow from its bytes, as it grows and is cut.
part of journal

pub proof fn rest_is_ignored(disk: [u8], other: [u8], entries: [Entry]) {
  require 0 <= end_of(disk, entries) <= other.size
  require disk[..end_of(disk, entries)] == other[..end_of(disk, entries)]
  claim end_of(other, entries) == end_of(disk, entries)
  decreases entries.size

  if entries.size > 0 {
    start = end_of(disk, entries[..entries.size - 1])
    end = end_of(disk, entries)
    prove 0 <= start and start + header_size <= end
    prove disk[start..start + 8] == other[start..start + 8]
    prove disk[start..end] == other[start..end]
    rest_is_ignored(disk, other, entries[..entries.size - 1])
  }
}

proof fn one_more_record(disk: [u8], entries: [Entry], entry: Entry, end: Int) {
  require 0 <= end_of(disk, entries) <= end <= disk.size
  require is_record(disk[end_of(disk, entries)..end], entry)
  claim end_of(disk, entries + [entry]) == end

  start = end_of(disk, entries)
  prove identical((entries + [entry])[..entries.size], entries)
  prove disk[start..end][..8] == disk[start..start + 8]
}

proof fn next_record(disk: [u8], entries: [Entry], at: Size) {
  require end_of(disk, entries) >= 0 and at < entries.size
  claim 0 <= end_of(disk, entries[..at]) <= end_of(disk, entries[..at + 1])
  claim is_record(
    disk[end_of(disk, entries[..at])..][
      ..end_of(disk, entries[..at + 1]) - end_of(disk, entries[..at])
    ],
    entries[at],
  )
  decreases entries.size

  if at < entries.size - 1 {
    next_record(disk, entries[..entries.size - 1], at)
  } else {
    prove identical(entries[..at + 1], entries)
  }
}

// Entries that are added to the end of an intact disk follow those that it had.
pub proof fn append_follows(disk: [u8], entries: [Entry], more_bytes: [u8], more: [Entry]) {
  require end_of(disk, entries) == disk.size and end_of(more_bytes, more) >= 0
  claim end_of(disk + more_bytes, entries + more) == disk.size + end_of(more_bytes, more)
  decreases more.size

  if more.last() is some(last) {
    earlier = more[..more.size - 1]
    append_follows(disk, entries, more_bytes, earlier)
    start = end_of(more_bytes, earlier)
    end = end_of(more_bytes, more)
    prove (disk + more_bytes)[disk.size + start..disk.size + end] == more_bytes[start..end]
    one_more_record(disk + more_bytes, entries + earlier, last, disk.size + end)
    prove identical(entries + more, entries + earlier + [last])
  } else {
    rest_is_ignored(disk, disk + more_bytes, entries)
  }
}
