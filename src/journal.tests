import ./versions { Version }

fn entry(sequence: Size) -> Entry {
  version = Version { name: "speed", content: :definition(:input(14.0), []) }
  Entry { author: "minji", sequence, clock: sequence, version }
}

test "a write that's cut at any byte keeps its whole entries, and can be added to" {
  entries = [entry(0), entry(1), entry(2)]
  whole = encode(entries)
  entry_size = whole.size / 3
  junk: List<u8> = each([], List.filled(80, u8(0)), List.filled(80, u8(255)))
  for cut in 0..=whole.size {
    var disk = whole[..cut] + junk
    kept = recover(edit disk)

    // The junk may happen to be the very bytes that were lost.
    written =
      [1, 2, 3].count(count => (whole[..cut] + junk).starts_with(whole[..count * entry_size]))
    expect kept == entries[..written]

    disk.extend(encode(entries[written..]))
    expect recover(edit disk) == entries
  }
}
