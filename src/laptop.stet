// The rules that each laptop follows to exchange work with the others.
//
// A laptop keeps a log of every save that it knows of, its own or not. It asks a peer for news by
// saying how many of each author's saves it has, and the peer replies with the first ones in its
// own log that the asker lacks. Nothing is acknowledged or retried. The laptop just asks again
// later, so any message may be lost, repeated or late.
//
// An entry's place in a log is after all that its author had seen, and replies keep that order. So
// a result never arrives before the versions that it used.
part laptop_proofs

import bytes { Bytes }
import ./notebook { Notebook, is_added, is_saved_last }
import ./versions { Version }

// One save, by one engineer.
pub data Entry {
  author: Text,
  sequence: Size,  // how many entries the author had made before
  clock: Size,     // later than that of any entry that the author had seen
  version: Version,
}

pub Entry is Bytes

pub type Message = request(counts: Map<Text, Size>) | reply(List<Entry>)

pub spec fn extends(longer: [Entry], log: [Entry]) -> Bool {
  log.size <= longer.size and identical(longer[..log.size], log)
}

// Whoever runs a Laptop has to put its new log entries on disk before it sends anything. If a peer
// got an entry that a crash then erased, that sequence number would be used for two different
// saves.
pub type Laptop {
  pub readonly name: Text,
  pub readonly log: List<Entry> = [],
  pub readonly book: Notebook = Notebook.new(),
  by_author: Map<Text, List<Size>> = Map(),  // positions in the log
  next_clock: Size = 0,
}
  // Nothing is ever taken out of the log, or changed there.
  claim every method { extends(@log, old @log) }

  // The notebook has the versions that the log has, and no others.
  claim every entry in @log { @book.place(entry.version.id()) >= 0 }
  claim every page in @book.pages {
    any entry in @log { entry.version.id() == page.id }
  }

  claim every entry in @log { entry.clock < @next_clock }
  claim every page in @book.pages { page.clock < @next_clock }
  claim indexes_authors(@log, @by_author)

pub spec fn Laptop.has_entry(self, author: Str, sequence: Int) -> Bool {
  any entry in @log { entry.author == author and entry.sequence == sequence }
}

// Starts a laptop from the log that it had saved, which is all that it needs to remember.
pub fn Laptop.new(name: Str, take log: List<Entry> = []) -> Laptop {
  claim result.name == name and identical(result.log, old log)

  var laptop = Laptop { name }
  for entry in take log { laptop.append(entry) }
  laptop
}

fn Laptop.count_from(self, author: Str) -> Size { @by_author.get(author)?.size else 0 }

fn Laptop.append(edit self, take entry: Entry) -> ignorable Size {
  require entry.sequence == @count_from(entry.author)
  claim identical(@log, old @log + [old entry]) and @name == old @name
  claim is_added(old @book, @book, (old entry).version, result)
  claim if (old entry).clock >= old @next_clock { is_saved_last(old @book, @book, result) }

  at = @book.add(entry.version, entry.author, entry.clock)
  @next_clock = max(@next_clock, entry.clock + 1)
  @by_author.get_or_insert(entry.author, []).push(@log.size)
  @log.push(entry)
  at
}

// Saves a version that was made from this laptop's notebook, and returns its position there.
pub fn Laptop.save(edit self, take version: Version) -> ignorable Size {
  proved require @book.is_redefinition(version)
    or @book.is_calculation(version)
    or @book.is_recording(version)
  claim is_added(old @book, @book, old version, result) and is_saved_last(old @book, @book, result)
  claim @log.size == old @log.size + 1
  claim @log.last() is some(entry)
    and entry.author == @name
    and identical(entry.version, old version)
    and every earlier in old @log { earlier.clock < entry.clock }

  @append(Entry { author: @name, sequence: @count_from(@name), clock: @next_clock, version })
}

// How many of each author's entries the laptop has. Laptops with equal counts know the same things.
pub fn Laptop.counts(self) -> Map<Text, Size> {
  claim every author: Text {
    every sequence: Size {
      @has_entry(author, sequence) == (sequence < (result.get(author) else 0))
    }
  }

  var counts = Map<Text, Size>()
  for author, positions in @by_author { counts[author] = positions.size }
  counts
}

pub spec fn lacks(counts: Map<Text, Size>, entry: Entry) -> Bool {
  entry.sequence >= (counts.get(entry.author) else 0)
}

// Whether these are the first entries of the log that a laptop with these counts lacks, in order
// and with none skipped. There are as many as there's room for.
pub spec fn are_news(news: [Entry], log: [Entry], counts: Map<Text, Size>, room: Int) -> Bool {
  lacking = log.filter(entry => lacks(counts, entry))
  news.size == min(room, lacking.size) and identical(news, lacking[..news.size])
}

// The first entries in the log that a laptop with these counts lacks.
fn Laptop.news_for(self, counts: Map<Text, Size>, max_entries: Size) -> List<Entry> {
  claim are_news(result, @log, counts, max_entries)

  var missing = List<Size>()
  for author, positions in @by_author {
    invariant every at in missing {
      at < @log.size and lacks(counts, @log[at]) and not _rest.has(@log[at].author)
    }

    invariant every j in 0..missing.size {
      every i in 0..j { missing[i] != missing[j] }
    }

    invariant every at, entry in @log {
      if lacks(counts, entry) and not _rest.has(entry.author) {
        missing.has(at) or missing.count(other => other < at) >= max_entries
      }
    }

    spec before = missing
    known = counts.get(author) else 0
    if known < positions.size { missing.extend(positions[known..].first_items(max_entries)) }
    proof author_is_covered(self, counts, author, positions, missing[before.size..], max_entries)
  }

  missing.sort()

  proof first_are_news(@log, counts, missing, max_entries)
  missing.first_items(max_entries).map(at => @log[at])
}

// Handles a message, and returns the answer to it if there is one.
pub fn Laptop.receive(edit self, take message: Message, max_entries: Size) -> Message? {
  // Every entry of a reply is in the log afterward, and nothing else is added.
  claim if old message is :reply(entries) {
    (every entry in entries { @has_entry(entry.author, entry.sequence) })
      and every added in @log[old @log.size..] {
        any entry in entries { identical(entry, added) }
      }
  } else {
    identical(self, old self)
  }

  claim if old message is :request(counts) {
    match result {
      some(:reply(news)) => are_news(news, @log, counts, max_entries)
      some(:request(_)) => false
      none => are_news([], @log, counts, max_entries)
    }
  }

  match take message {
    :request(counts) => {
      news = @news_for(counts, max_entries)
      if news.is_empty() { none } else { :reply(news) }
    }
    :reply(entries) => {
      // The log has only grown since the request, so a reply can overlap it but can't leave a gap.
      spec sent = entries
      for at, entry in take entries {
        invariant every done in 0..at { sent[done].sequence < @count_from(sent[done].author) }

        if entry.sequence >= @count_from(entry.author) { @append(entry) }
      }

      prove every entry in sent { @has_entry(entry.author, entry.sequence) } by {
        counted_is_logged(self, entry.author, entry.sequence)
      }

      none
    }
  }
}
