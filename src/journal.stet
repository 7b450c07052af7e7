// How a laptop's log is laid out on its disk. Each entry is written as a frame, which is its size,
// its checksum and its bytes.
part journal_proofs

import bytes
import crc
import ./laptop { Entry, extends }

const header_size = 12

// Whether the bytes are one entry in full, as it was written or as it has been read.
spec fn is_frame(frame: [u8], entry: Entry) -> Bool {
  if not header_size <= frame.size <= Size.max_items() { return false }

  body = frame[header_size..]
  little_endian(frame[..8]) == body.size
    and little_endian(frame[8..header_size]) == crc.crc32c_of(0, body)
    and (bytes.spells(body, entry) or identical(decoded(body), some(entry)))
}

// Where these entries end on a disk that starts with them, or -1 if it doesn't.
pub spec fn end_of(disk: [u8], entries: [Entry]) -> Int {
  claim -1 <= result <= disk.size

  last = entries.last() else return 0
  start = end_of(disk, entries[..entries.size - 1])
  if start < 0 or start + header_size > disk.size { return -1 }

  end = start + header_size + little_endian(disk[start..start + 8])
  if end <= disk.size and is_frame(disk[start..end], last) { end } else { -1 }
}

pub fn encode(entries: [Entry]) -> List<u8> {
  claim end_of(result, entries) == result.size

  var encoded = List<u8>()
  for at, entry in entries {
    invariant end_of(encoded, entries[..at]) == encoded.size

    spec before = encoded
    body = bytes.encode(entry)
    encoded.put_le64(u64(body.size))
    encoded.put_le32(crc.crc32c(0, body))
    encoded.extend(body)

    spec frame = encoded[before.size..]
    prove little_endian(frame[..8]) == body.size
    prove little_endian(frame[8..header_size]) == crc.crc32c_of(0, body)
    proof rest_is_ignored(before, encoded, entries[..at])
  }

  encoded
}

fn decoded(body: [u8]) -> Entry? { bytes.try_decode<Entry>(body) }

// Returns the first entry and the bytes that it takes up, or none if a crash cut it short.
fn first_entry(disk: [u8]) -> (Entry, Size)? {
  claim if result is some((entry, size)) { size <= disk.size and is_frame(disk[..size], entry) }
  claim every size in 0..=disk.size {
    every entry: Entry {
      if is_frame(disk[..size], entry) { result is some((found, _)) and identical(found, entry) }
    }
  }

  body_size = try disk.le64(0)
  checksum = try disk.le32(8)
  if body_size > disk.size - header_size { return none }

  body = disk[header_size..][..Int(body_size)]
  if crc.crc32c(0, body) != checksum { return none }

  (try decoded(body), header_size + body.size)
}

// Reads the entries that were written in full. It removes whatever a crash left after them, since
// that would hide any entry that's written later.
pub fn recover(edit disk: List<u8>) -> List<Entry> {
  // Whatever follows them, entries that were written in full come back.
  claim every saved: List<Entry> {
    if end_of(old disk, saved) >= 0 { extends(result, saved) }
  }

  claim end_of(disk, result) == disk.size

  var entries = List<Entry>(), intact_size: Size = 0
  while first_entry(disk[intact_size..]) is some((entry, size)) {
    invariant end_of(disk, entries) == intact_size
    invariant every saved: List<Entry> {
      if end_of(disk, saved) >= 0 { extends(entries, saved) or extends(saved, entries) }
    }

    prove every saved: List<Entry> {
      if end_of(disk, saved) >= 0 and extends(saved, entries) and entries.size < saved.size {
        identical(saved[entries.size], entry)
      }
    } by {
      next_frame(disk, saved, entries.size)
    }

    entries.push(entry)
    intact_size += size
  }

  prove every saved: List<Entry> {
    if end_of(disk, saved) >= 0 { extends(entries, saved) }
  } by {
    if entries.size < saved.size { next_frame(disk, saved, entries.size) }
  }

  disk.truncate(intact_size)
  proof rest_is_ignored(old disk, disk, entries)
  entries
}
