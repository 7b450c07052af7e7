// What a Laptop's index of its log holds.
part of laptop

// Each author's entries are listed in the order of their sequence numbers, with no gap.
spec fn indexes_authors(log: [Entry], by_author: Map<Text, List<Size>>) -> Bool {
  (every author, listed in by_author {
    every sequence, at in listed {
      at < log.size and log[at].author == author and log[at].sequence == sequence
    }
  })
    and (every _, listed in by_author {
      every j in 0..listed.size {
        every i in 0..j { listed[i] < listed[j] }
      }
    })
    and every at, entry in log {
      by_author.get(entry.author) is some(listed)
        and entry.sequence < listed.size
        and listed[entry.sequence] == at
    }
}

proof fn counted_is_logged(laptop: Laptop, author: Str, sequence: Size) {
  require sequence < laptop.count_from(author)
  claim laptop.has_entry(author, sequence)

  if laptop.by_author.get(author) is some(listed) {
    prove laptop.log[listed[sequence]].author == author
  }
}
