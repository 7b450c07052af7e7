// What a Laptop's index of its log holds, and why that gives the right reply to a request.
part of laptop

// Each author's entries are listed in the order of their sequence numbers, with no gap.
spec fn indexes_authors(log: [Entry], by_author: Map<Text, List<Size>>) -> Bool {
  (every author, listed in by_author {
    every sequence, at in listed {
      at < log.size and log[at].author == author and log[at].sequence == sequence
    }
  })
    and (every _, listed in by_author {
      every j in 0..listed.size {
        every i in 0..j { listed[i] < listed[j] }
      }
    })
    and every at, entry in log {
      by_author.get(entry.author) is some(listed)
        and entry.sequence < listed.size
        and listed[entry.sequence] == at
    }
}

proof fn counted_is_logged(laptop: Laptop, author: Str, sequence: Size) {
  require sequence < laptop.count_from(author)
  claim laptop.has_entry(author, sequence)

  if laptop.by_author.get(author) is some(listed) {
    prove laptop.log[listed[sequence]].author == author
  }
}

// Each entry of the author's that's lacking is either taken, or comes after a reply's worth that
// are.
proof fn author_is_covered(
  laptop: Laptop,
  counts: Map<Text, Size>,
  author: Str,
  positions: [Size],
  taken: [Size],
  room: Size,
) {
  spec known = counts.get(author) else 0

  require laptop.by_author.get(author) is some(listed) and listed == positions
  require taken.size == max(0, min(room, positions.size - known))
  require every i in 0..taken.size { taken[i] == positions[known + i] }

  claim every at, entry in laptop.log {
    if lacks(counts, entry) and entry.author == author {
      taken.has(at) or taken.count(other => other < at) >= room
    }
  }
}

spec fn are_lacking(positions: [Size], log: [Entry], counts: Map<Text, Size>) -> Bool {
  (every at in positions { at < log.size and lacks(counts, log[at]) })
    and every j in 0..positions.size {
      every i in 0..j { positions[i] < positions[j] }
    }
}

// Positions that rise, and skip no lacking entry before `end`, give just what a filter would.
proof fn positions_filter(log: [Entry], counts: Map<Text, Size>, positions: [Size], end: Size) {
  require end <= log.size and are_lacking(positions, log, counts)
  require every at in positions { at < end }
  require every at in 0..end {
    if lacks(counts, log[at]) { positions.has(at) }
  }

  claim identical(log[..end].filter(entry => lacks(counts, entry)), positions.map(at => log[at]))
  decreases end

  if end > 0 {
    if lacks(counts, log[end - 1]) {
      positions_filter(log, counts, positions[..positions.size - 1], end - 1)
    } else {
      positions_filter(log, counts, positions, end - 1)
    }
  }
}

// An entry may be missing from `positions`, if a whole reply's worth come before it.
proof fn first_are_news(log: [Entry], counts: Map<Text, Size>, positions: [Size], room: Size) {
  require are_lacking(positions, log, counts) and log.size <= Size.max_items()
  require every at, entry in log {
    if lacks(counts, entry) {
      positions.has(at) or positions.count(other => other < at) >= room
    }
  }

  claim are_news(positions[..min(room, positions.size)].map(at => log[at]), log, counts, room)

  if positions.size < room {
    positions_filter(log, counts, positions, log.size)
  } else if room > 0 {
    end = positions[room - 1] + 1
    positions_filter(log, counts, positions[..room], end)
  }
}
