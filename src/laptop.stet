// The rules that each laptop follows to exchange work with the others.
//
// A laptop keeps a log of every save that it knows of, its own or not. It asks a peer for news by
// saying how many of each author's saves it has, and the peer replies with the first ones in its
// own log that the asker lacks. Nothing is acknowledged or retried. The laptop just asks again
// later, so any message may be lost, repeated or late.
//
// An entry's place in a log is after all that its author had seen, and replies keep that order. So
// a result never arrives before the versions that it used.
import bytes { Bytes }
import ./notebook { Notebook }
import ./versions { Version }

// One save, by one engineer.
pub data Entry {
  author: Text,
  sequence: Size,  // how many entries the author had made before
  clock: Size,     // later than that of any entry that the author had seen
  version: Version,
}

pub Entry is Bytes

pub type Message = request(counts: Map<Text, Size>) | reply(List<Entry>)

// Whoever runs a Laptop has to put its new log entries on disk before it sends anything. If a peer
// got an entry that a crash then erased, that sequence number would be used for two different
// saves.
pub type Laptop {
  pub readonly name: Text,
  pub readonly log: List<Entry> = [],
  pub readonly book: Notebook = Notebook.new(),
  by_author: Map<Text, List<Size>> = Map(),  // positions in the log
  next_clock: Size = 0,
}

// Starts a laptop from the log that it had saved, which is all that it needs to remember.
pub fn Laptop.new(name: Str, take log: List<Entry> = []) -> Laptop {
  var laptop = Laptop { name }
  for entry in take log { laptop.append(entry) }
  laptop
}

fn Laptop.count_from(self, author: Str) -> Size { @by_author.get(author)?.size else 0 }

fn Laptop.append(edit self, take entry: Entry) -> ignorable Size {
  require entry.sequence == @count_from(entry.author)

  at = @book.add(entry.version, entry.author, entry.clock)
  @next_clock = max(@next_clock, entry.clock + 1)
  @by_author.get_or_insert(entry.author, []).push(@log.size)
  @log.push(entry)
  at
}

// Saves a version that was made from this laptop's notebook, and returns its position there.
pub fn Laptop.save(edit self, take version: Version) -> ignorable Size {
  @append(Entry { author: @name, sequence: @count_from(@name), clock: @next_clock, version })
}

// How many of each author's entries the laptop has. Laptops with equal counts know the same things.
pub fn Laptop.counts(self) -> Map<Text, Size> {
  var counts = Map<Text, Size>()
  for author, positions in @by_author { counts[author] = positions.size }
  counts
}

// The first entries in the log that a laptop with these counts lacks.
fn Laptop.news_for(self, counts: Map<Text, Size>, max_entries: Size) -> List<Entry> {
  var missing = List<Size>()
  for author, positions in @by_author {
    known = counts.get(author) else 0
    if known < positions.size { missing.extend(positions[known..].first_items(max_entries)) }
  }

  missing.sort()
  missing.first_items(max_entries).map(at => @log[at])
}

// Handles a message, and returns the answer to it if there is one.
pub fn Laptop.receive(edit self, take message: Message, max_entries: Size) -> Message? {
  match take message {
    :request(counts) => {
      news = @news_for(counts, max_entries)
      if news.is_empty() { none } else { :reply(news) }
    }
    :reply(entries) => {
      // The log has only grown since the request, so a reply can overlap it but can't leave a gap.
      for entry in take entries {
        if entry.sequence >= @count_from(entry.author) { @append(entry) }
      }

      none
    }
  }
}
