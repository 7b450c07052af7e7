// A simulated network that loses, repeats and reorders messages, and crashes the laptops on it.
// Time passes in ticks, and only inside `run` and `sync`. A seed decides everything that happens.
import random { Rng }
import ./laptop { Message }
import ./machine { Machine }

// It stops short of 100, so that some messages always get through and `sync` comes to an end.
pub type Percent = Int where 0 <= it <= 99

// The chance of each fault, for each message.
pub data Faults {
  loss: Percent = 0,
  duplicates: Percent = 0,
  crashes: Percent = 0,  // the receiver crashes as it handles the message, and restarts at once
}

// What happened during one `run` or `sync`.
pub data Traffic {
  ticks: Int = 0,
  sent: Int = 0,
  lost: Int = 0,
  duplicated: Int = 0,
  crashes: Int = 0,
}

const max_delay_ticks = 5
const request_chance: Percent = 50  // for each laptop, in each tick

// Laptops are addressed by their positions in `machines`.
type Packet { from: Size, to: Size, arrival_tick: Int, message: Message }

pub type Network {
  pub machines: List<Machine> = [],
  pub offline: Set<Size> = Set(),
  pub faults: Faults = Faults {},
  in_flight: List<Packet> = [],
  now: Int = 0,
  rng: Rng,
}

// Whether every machine is still in its place, with all that it had saved.
pub spec fn keeps_saves(before: [Machine], after: [Machine]) -> Bool {
  before.size <= after.size and every at, machine in before { after[at].keeps(machine) }
}

pub fn Network.new(seed: Int) -> Network { Network { rng: random.new(seed) } }

// The laptops that are running and online.
pub fn Network.reachable(self) -> List<Size> {
  var found = List<Size>()
  for at, machine in @machines {
    if machine.is_running() and not @offline.has(at) { found.push(at) }
  }

  found
}

fn Network.happens(edit self, chance: Percent) -> Bool { @rng.below(100) < chance }

fn Network.post(edit self, from: Size, to: Size, take message: Message) {
  arrival_tick = @now + @rng.between(1, max_delay_ticks)
  @in_flight.push(Packet { from, to, arrival_tick, message })
}

fn Network.send(edit self, from: Size, to: Size, take message: Message, edit traffic: Traffic) {
  traffic.sent += 1
  if @happens(@faults.loss) {
    traffic.lost += 1
    return
  }

  if @happens(@faults.duplicates) {
    traffic.duplicated += 1
    @post(from, to, message)
  }

  @post(from, to, message)
}

fn Network.deliver(edit self, take packet: Packet, group: [Size], edit traffic: Traffic) {
  claim keeps_saves(old @machines, @machines)

  Packet { from, to, message, .. } = take packet
  if not (group.has(from) and group.has(to)) {
    traffic.lost += 1
  } else if @happens(@faults.crashes) {
    traffic.crashes += 1
    @machines[to].crash_during(message, edit @rng)
    @machines[to].restart()
  } else if @machines[to].deliver(message) is some(answer) {
    @send(to, from, answer, edit traffic)
  }
}

// One tick, in which only the laptops of the group can reach each other.
fn Network.tick(edit self, group: [Size], edit traffic: Traffic) {
  claim keeps_saves(old @machines, @machines)

  @now += 1
  traffic.ticks += 1
  packets = replace(edit @in_flight, [])
  for packet in take packets {
    if packet.arrival_tick > @now {
      @in_flight.push(packet)
    } else {
      @deliver(packet, group, edit traffic)
    }
  }

  for asker in group {
    if not @happens(request_chance) { continue }
    peer = @rng.choice(group.filter(other => other != asker)) else continue
    counts = @machines[asker].running().counts()
    @send(asker, peer, :request(counts), edit traffic)
  }
}

// Lets some time pass, which may leave an exchange half done.
pub fn Network.run(edit self, ticks: Size) -> Traffic {
  claim keeps_saves(old @machines, @machines)

  group = @reachable()
  var traffic = Traffic {}
  for _ in 0..ticks { @tick(group, edit traffic) }
  traffic
}

fn Network.is_caught_up(self, group: [Size]) -> Bool {
  first = group.first() else return true
  counts = @machines[first].running().counts()
  group.all(other => @machines[other].running().counts() == counts)
}

// Runs until each laptop of the group has all that the others have. The rest hear nothing.
pub fn Network.sync(edit self, group: [Size]) -> Traffic {
  require group.all(at => @reachable().has(at))
  claim keeps_saves(old @machines, @machines)

  var traffic = Traffic {}
  while not @is_caught_up(group) { @tick(group, edit traffic) }
  traffic
}
