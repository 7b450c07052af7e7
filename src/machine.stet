// A simulated computer that runs a Laptop. A crash erases its memory, and only its disk is left.
import random { Rng }
import ./journal
import ./laptop { Laptop, Message }
import ./versions { Version }

// The most entries in one reply.
const max_entries = 500

pub type Machine {
  pub readonly name: Text,
  pub readonly laptop: Laptop?,  // none after a crash
  disk: List<u8> = [],
  written_count: Size = 0,  // how many of the log's entries are on the disk
}

pub fn Machine.new(name: Str) -> Machine { Machine { name, laptop: Laptop(name) } }

pub fn Machine.is_running(self) -> Bool { @laptop is not none }

pub fn Machine.running(self) -> read Laptop { @laptop else panic("this machine is running") }

fn Machine.memory(self) -> edit Laptop { @laptop else panic("this machine is running") }

fn Machine.unwritten(self) -> List<u8> { journal.encode(@running().log[@written_count..]) }

fn Machine.write_log(edit self) {
  @disk.append(@unwritten())
  @written_count = @running().log.size
}

// Saves an engineer's work, which is on the disk once this returns. Returns its page's position.
pub fn Machine.save(edit self, take version: Version) -> ignorable Size {
  at = @memory().save(version)
  @write_log()
  at
}

// Handles a message, and returns the answer to send.
pub fn Machine.deliver(edit self, take message: Message) -> Message? {
  answer = @memory().receive(message, max_entries)
  @write_log()
  answer
}

pub fn Machine.crash(edit self) { @laptop = none }

// Crashes partway through handling a message. No answer is sent, and the write stops at any byte,
// with junk in place of some of the rest.
pub fn Machine.crash_during(edit self, take message: Message, edit rng: Rng) {
  _ = @memory().receive(message, max_entries)
  unwritten = @unwritten()
  cut = rng.between(0, unwritten.size)
  junk_size = rng.between(0, unwritten.size - cut)
  @disk.extend(unwritten[..cut])
  @disk.append(rng.bytes(junk_size))
  @crash()
}

pub fn Machine.restart(edit self) {
  log = journal.recover(edit @disk)
  @written_count = log.size
  @laptop = Laptop(@name, log)
}
