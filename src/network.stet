// A simulated network, which loses, repeats, delays and so reorders messages, and can be split.
import random { Rng }
import ./version { NodeId }

pub type Percent = Int where 0 <= it <= 100

pub fn happens(chance: Percent, edit rng: Rng) -> Bool { rng.below(100) < chance }

// A message takes one tick, and up to `delay` more.
pub data Faults { loss: Percent = 0, repeat: Percent = 0, delay: Size = 0 }

pub data Envelope<M> { sender: NodeId, receiver: NodeId, message: M }

// The copies of a repeated message have the same serial number.
data InFlight<M> { serial: Size, envelope: Envelope<M> }

// A message is lost if no copy of it arrives.
pub data Counts { sent: Size = 0, lost: Size = 0, repeated: Size = 0 }

pub type Network<M> {
  pub faults: Faults = Faults {},
  pub cut_off: Set<NodeId> = Set(),  // These nodes can reach each other, and none of the rest.
  pub readonly counts: Counts = Counts {},
  pub readonly now: Size = 0,
  arriving_at: Map<Int, List<InFlight<M>>> = Map(),
  copies_left: Map<Size, Int> = Map(),  // for each message in flight that hasn't yet arrived once
}

pub fn Network.new<M>() -> Network<M> { Network {} }

pub fn Network.send<M: Copy + Owned>(edit self, take envelope: Envelope<M>, edit rng: Rng) {
  @counts.sent += 1
  if happens(@faults.loss, edit rng) {
    @counts.lost += 1
    return
  }

  in_flight = InFlight { serial: @counts.sent, envelope }
  if happens(@faults.repeat, edit rng) {
    @counts.repeated += 1
    @schedule(in_flight, edit rng)
  }

  @schedule(in_flight, edit rng)
}

fn Network.schedule(edit self, take in_flight: InFlight<M>, edit rng: Rng) {
  @copies_left.increment(in_flight.serial)
  @arriving_at.get_or_insert(@now + 1 + rng.between(0, @faults.delay), []).push(in_flight)
}

// Moves on a tick, and returns the messages that arrive.
pub fn Network.tick(edit self) -> List<Envelope<M>> {
  @now += 1
  var arriving = List<Envelope<M>>()
  for due in take (@arriving_at.swap_remove(@now) else []) {
    InFlight { serial, envelope } = take due
    if @cut_off.has(envelope.sender) == @cut_off.has(envelope.receiver) {
      _ = @copies_left.swap_remove(serial)
      arriving.push(envelope)
    } else {
      @lose_copy(serial)
    }
  }

  arriving
}

fn Network.lose_copy(edit self, serial: Size) {
  edit left = @copies_left.get(serial) else return  // Its other copy has arrived.
  left -= 1
  if left == 0 {
    _ = @copies_left.swap_remove(serial)
    @counts.lost += 1
  }
}
