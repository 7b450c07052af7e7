import ./helpers { definition }

fn Machine.enter(edit self, name: Str, text: Str) {
  if @running().book.redefinition(name, definition(text)) is :new(version) { @save(version) }
}

fn Machine.reply_to(edit self, asker: Machine) -> Message? {
  @deliver(:request(asker.running().counts()))
}

test "what was saved or received is still there after a crash" {
  var minji = Machine("minji"), jun = Machine("jun")
  jun.enter("draft", "9")
  minji.enter("speed", "14")
  _ = minji.deliver(jun.reply_to(minji) else panic("jun has news"))

  before = copy minji.running()
  minji.crash()
  expect not minji.is_running()

  minji.restart()
  expect minji.running() == before and before.log.size == 2
}

test "a crash during a write loses only the end of what was arriving" (seed: u16) {
  var minji = Machine("minji"), jun = Machine("jun"), rng = random.new(seed)
  for draft in 0..5 { jun.enter("draft", "{draft}") }
  minji.enter("speed", "14")
  own = minji.running().log

  minji.crash_during(jun.reply_to(minji) else panic("jun has news"), edit rng)
  minji.restart()
  kept = minji.running().log
  expect kept == own + jun.running().log[..kept.size - 1]

  if jun.reply_to(minji) is some(rest) { _ = minji.deliver(rest) }
  minji.crash()
  minji.restart()
  expect minji.running().log == own + jun.running().log
}
