import ./helpers { definition }

fn Laptop.enter(edit self, name: Str, text: Str) {
  if @book.redefinition(name, definition(text)) is :new(version) { @save(version) }
}

fn Laptop.calculate(edit self, name: Str) { @save(@book.calculation(name)) }

fn Laptop.pull(edit self, edit peer: Laptop, max_entries: Size = 100) {
  reply = peer.receive(:request(@counts()), max_entries) else return
  expect @receive(reply, max_entries) is none
}

// Each entry needs the one before it, and their authors take turns.
fn shared_work() -> Laptop {
  var minji = Laptop("minji"), jun = Laptop("jun")
  minji.enter("speed", "14")
  jun.pull(edit minji)
  jun.enter("speed", "15")
  jun.enter("resistance", "2 * speed")
  minji.pull(edit jun)
  minji.calculate("resistance")
  minji
}

test "work is passed on by a laptop that didn't do it, in replies of any size" {
  var minji = shared_work(), seo = Laptop("seo")
  max_entries: Size = each(1, 2, 3, 4)
  for round in 1..=4 {
    seo.pull(edit minji, max_entries)
    expect seo.log == minji.log.first_items(round * max_entries)
  }

  expect seo.counts() == minji.counts()
  expect minji.receive(:request(seo.counts()), max_entries) is none
}

test "a late or repeated reply adds only what's new" {
  var minji = shared_work(), seo = Laptop("seo")
  late = minji.receive(:request(seo.counts()), 100) else panic("minji has news")
  seo.pull(edit minji, max_entries: 2)
  for _ in 0..2 { _ = seo.receive(late, 100) }
  expect seo.log == minji.log
}

test "a laptop that's started from its log carries on where it was" {
  var minji = shared_work()
  var restarted = Laptop("minji", minji.log)
  minji.enter("speed", "16")
  restarted.enter("speed", "16")
  expect restarted == minji
  expect minji.log[4].sequence == 2 and minji.log[4].clock == 4
}
