// Labels many results at once. Thousands may rest on one large total, so a batch of them shares one
// walk, in which each node has a word with a bit for each result of the batch.
part of lineage

pub const batch_size = 64

pub fn bit(k: Int) -> u64 {
  require 0 <= k < batch_size
  claim every j in 0..64 { has_bit(result, j) == (j == k) }

  u64(1) << k
}

// Which results of a batch were built on each node. The words stop at the batch's last result,
// since no later node is beneath it.
pub type Reach { words: List<u64> }

pub fn Reach.of(self, at: Size) -> u64 { @words.get(at) else 0 }

spec fn Reach.has(self, at: Int, k: Int) -> Bool {
  0 <= at < @words.size and has_bit(@words[at], k)
}

pub fn Lineage.reach(self, batch: [Size]) -> Reach {
  require batch.size <= batch_size and every top in batch { top < @nodes.size }
  claim every k, top in batch {
    every at in 0..@nodes.size { result.has(at, k) == reaches(@nodes, top, at) }
  }

  last = batch.max() else return Reach { words: [] }
  var words = List.filled(last + 1, u64(0))
  for index, top in batch {
    invariant every k in 0..index { has_bit(words[batch[k]], k) }

    words[top] |= bit(index)
  }

  // A node comes after all that it uses, so its word is complete when its turn comes.
  for at in reverse 0..words.size {
    invariant words.size == last + 1 and marks_only_reached(@nodes, batch, words)
    invariant every k, top in batch { has_bit(words[top], k) }
    invariant every done in at..words.size { is_passed_down(@nodes, words, done) }

    word = words[at]
    if word == 0 { continue }
    uses = @nodes[at].uses
    for index, used in uses {
      invariant words[at] == word and words.size == last + 1
      invariant every done in at + 1..words.size { is_passed_down(@nodes, words, done) }
      invariant every done in 0..index { has_bits(words[uses[done]], word) }

      prove every top in batch {
        if reaches(@nodes, top, at) { reaches(@nodes, top, used) }
      } by {
        reaches_one_further(@nodes, top, at, used)
      }

      words[used] |= word
    }
  }

  prove every k, top in batch {
    every at in 0..@nodes.size {
      if reaches(@nodes, top, at) { at < words.size and has_bit(words[at], k) }
    }
  } by {
    bit_reaches_all(@nodes, words, k, top, at)
  }

  Reach { words }
}

// Of these nodes, those that were entered for each subject that has one which isn't current. Only
// these can make a result stale or mixed.
pub fn Lineage.rivalries(self, among: [Size]) -> List<List<Size>> {
  require every at in among { at < @nodes.size }
  proved require are_distinct(among)
  claim every rivals in result { are_rivals(@nodes, rivals) }
  claim every a in among {
    every b in among {
      if are_two_versions(@nodes, a, b) {
        any rivals in result { rivals.has(a) and rivals.has(b) }
      }
    }
  }

  var by_subject = Map<(Str, [Size]), List<Size>>()  // borrowed to save a copy
  for index, at in among {
    invariant every _, rivals in by_subject { rivals.size == 0 }
    invariant every done in among[..index] {
      if @nodes[done].is_entered and not @current_flags[done] {
        by_subject.has((@nodes[done].name, @nodes[done].uses))
      }
    }

    node = @nodes[at]
    if node.is_entered and not @current_flags[at] { by_subject[(node.name, node.uses)] = [] }
  }

  for index, at in among {
    invariant every other in among {
      if @nodes[other].is_entered and not @current_flags[other] {
        by_subject.has((@nodes[other].name, @nodes[other].uses))
      }
    }

    invariant every subject, rivals in by_subject {
      are_distinct(rivals) and every rival in rivals {
        among[..index].has(rival)
          and @nodes[rival].is_entered
          and subject.0 == @nodes[rival].name
          and subject.1 == @nodes[rival].uses
      }
    }

    invariant every done in among[..index] {
      if @nodes[done].is_entered
          and by_subject.get((@nodes[done].name, @nodes[done].uses)) is some(rivals) {
        rivals.has(done)
      }
    }

    node = @nodes[at]
    if node.is_entered and edit by_subject.get((node.name, node.uses)) is some(rivals) {
      rivals.push(at)
    }
  }

  by_subject.values()
}

// The results that reach two of these nodes.
pub fn Reach.of_two(self, rivals: [Size]) -> u64 {
  claim every k in 0..64 { has_bit(result, k) == @has_two(rivals, k) }

  var once: u64 = 0, twice: u64 = 0
  for index, at in rivals {
    invariant every k in 0..64 {
      has_bit(once, k) == any i in 0..index { @has(rivals[i], k) }
    }

    invariant every k in 0..64 {
      has_bit(twice, k) == any j in 0..index {
        @has(rivals[j], k) and any i in 0..j { @has(rivals[i], k) }
      }
    }

    twice |= once & @of(at)
    once |= @of(at)
  }

  twice
}

pub spec fn Reach.has_two(self, rivals: [Size], k: Int) -> Bool {
  any j in 0..rivals.size {
    @has(rivals[j], k) and any i in 0..j { @has(rivals[i], k) }
  }
}

// The results of the batch that are mixed.
fn Lineage.mixed(self, batch: [Size], rivalries: [List<Size>]) -> u64 {
  require batch.size <= batch_size and every top in batch { top < @nodes.size }
  proved require every rivals in rivalries { are_rivals(@nodes, rivals) }
  proved require every top in batch { lists_rivals_beneath(@nodes, top, rivalries) }
  claim every k, top in batch { has_bit(result, k) == reaches_two_versions(@nodes, top) }

  if rivalries.is_empty() { return 0 }

  reach = @reach(batch)
  var mixed: u64 = 0
  for index, rivals in rivalries {
    invariant every k in 0..64 {
      has_bit(mixed, k) == any done in 0..index { reach.has_two(rivalries[done], k) }
    }

    mixed |= reach.of_two(rivals)
  }

  mixed
}

pub fn Lineage.labels(self, tops: [Size]) -> List<Label> {
  require every top in tops { top < @nodes.size }
  claim result.size == tops.size
  claim every index, top in tops { is_label_of(@nodes, top, result[index]) }

  rivalries = @rivalries(@beneath(tops)).filter(rivals => rivals.size > 1)
  prove every top in tops { lists_rivals_beneath(@nodes, top, rivalries) }

  var labels = List<Label>()
  while labels.size < tops.size {
    invariant labels.size <= tops.size
    invariant every index, label in labels { is_label_of(@nodes, tops[index], label) }

    spec start = labels.size
    batch = tops[labels.size..].first_items(batch_size)
    mixed = @mixed(batch, rivalries)
    for k, top in batch {
      invariant labels.size == start + k

      is_mixed = mixed & bit(k) != 0
      prove is_mixed == has_bit(mixed, k)
      labels.push(if @is_current(top) { :current } else if is_mixed { :mixed } else { :stale })
    }
  }

  labels
}
