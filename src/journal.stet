// How a laptop's log is laid out on its disk. Each entry is its size, its checksum and its bytes.
import bytes
import crc
import ./laptop { Entry }

const header_size = 12

pub fn encode(entries: [Entry]) -> List<u8> {
  var encoded = List<u8>()
  for entry in entries {
    body = bytes.encode(entry)
    encoded.put_le64(u64(body.size))
    encoded.put_le32(crc.crc32c(0, body))
    encoded.extend(body)
  }

  encoded
}

// Returns the first entry and the bytes that it takes up, or none if a crash cut it short.
fn first_entry(disk: [u8]) -> (Entry, Size)? {
  body_size = try disk.le64(0)
  checksum = try disk.le32(8)
  if body_size > disk.size - header_size { return none }

  body = disk[header_size..][..Int(body_size)]
  if crc.crc32c(0, body) != checksum { return none }

  (try bytes.try_decode<Entry>(body), header_size + body.size)
}

// Reads the entries that were written in full. It removes whatever a crash left after them, since
// that would hide any entry that's written later.
pub fn recover(edit disk: List<u8>) -> List<Entry> {
  var entries = List<Entry>(), intact_size: Size = 0
  while first_entry(disk[intact_size..]) is some((entry, size)) {
    entries.push(entry)
    intact_size += size
  }

  disk.truncate(intact_size)
  entries
}
