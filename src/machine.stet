// A simulated computer that runs a Laptop. A crash erases its memory, and only its disk is left.
import random { Rng }
import ./journal { end_of }
import ./laptop { Entry, Laptop, Message, extends }
import ./notebook { is_added, is_saved_last }
import ./versions { Version }

// The most entries in one reply.
const max_entries = 500

pub type Machine {
  pub readonly name: Text,
  pub readonly laptop: Laptop?,  // none after a crash
  disk: List<u8> = [],

  // The log as it was when the laptop last finished a save, a message or a restart.
  saved: ProofOnly<List<Entry>> = proof_only([]),
}
  // Nothing that has been saved is ever lost, from the disk or from a running laptop.
  claim every method { extends(@saved, old @saved) }
  claim end_of(@disk, @saved) >= 0 and @saved.size <= Size.max_items()

  // A running laptop has its whole log on the disk, so it never sends what a crash could erase.
  claim if @laptop is some(laptop) {
    laptop.name == @name and identical(laptop.log, @saved) and end_of(@disk, @saved) == @disk.size
  }

// Whether this machine still has all that `earlier` had saved.
pub spec fn Machine.keeps(self, earlier: Machine) -> Bool { extends(@saved, earlier.saved) }

pub fn Machine.new(name: Str) -> Machine { Machine { name, laptop: Laptop(name) } }

pub fn Machine.is_running(self) -> Bool { @laptop is not none }

pub fn Machine.running(self) -> read Laptop { @laptop else panic("this machine is running") }

// Adds to the disk the entries of the log that it doesn't have yet.
fn write_log(edit disk: List<u8>, log: [Entry], written_count: Size) {
  proved require written_count <= log.size and end_of(disk, log[..written_count]) == disk.size
  claim end_of(disk, log) == disk.size

  unwritten = journal.encode(log[written_count..])
  proof journal.append_follows(disk, log[..written_count], unwritten, log[written_count..])
  disk.append(unwritten)
}

// Saves an engineer's work, which is on the disk once this returns. Returns its page's position.
pub fn Machine.save(edit self, take version: Version) -> ignorable Size {
  proved require if @laptop is some(laptop) {
    laptop.book.is_redefinition(version)
      or laptop.book.is_calculation(version)
      or laptop.book.is_recording(version)
  }

  claim old @laptop is some(before)
    and @laptop is some(laptop)
    and is_added(before.book, laptop.book, old version, result)
    and is_saved_last(before.book, laptop.book, result)
    and (if before.book.is_redefinition(old version) {
      laptop.book.accepts(result, (old version).name)
    })
    and laptop.log.last() is some(entry)
    and identical(entry.version, old version)

  edit laptop = @laptop else panic("this machine is running")
  written_count = laptop.log.size
  at = laptop.save(version)
  write_log(edit @disk, laptop.log, written_count)
  @saved = proof_only(laptop.log)
  at
}

// Handles a message, and returns the answer to send.
pub fn Machine.deliver(edit self, take message: Message) -> Message? {
  edit laptop = @laptop else panic("this machine is running")
  written_count = laptop.log.size
  answer = laptop.receive(message, max_entries)
  write_log(edit @disk, laptop.log, written_count)
  @saved = proof_only(laptop.log)
  answer
}

pub fn Machine.crash(edit self) { @laptop = none }

// Crashes partway through handling a message. No answer is sent, and the write stops at any byte,
// with junk in place of some of the rest.
pub fn Machine.crash_during(edit self, take message: Message, edit rng: Rng) {
  var laptop = @laptop.take() else panic("this machine is running")
  written_count = laptop.log.size
  _ = laptop.receive(message, max_entries)
  unwritten = journal.encode(laptop.log[written_count..])
  cut = rng.between(0, unwritten.size)
  junk_size = rng.between(0, unwritten.size - cut)
  @disk.extend(unwritten[..cut])
  @disk.append(rng.bytes(junk_size))
  proof journal.rest_is_ignored(old @disk, @disk, @saved)
}

pub fn Machine.restart(edit self) {
  claim @is_running()

  log = journal.recover(edit @disk)
  @saved = proof_only(log)
  @laptop = Laptop(@name, log)
}
