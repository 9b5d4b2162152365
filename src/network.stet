// A simulated network, which loses, repeats, delays and so reorders messages, and can be split.
import random { Rng }
import ./version { NodeId }

pub type Percent = Int where 0 <= it <= 100

pub fn happens(chance: Percent, edit rng: Rng) -> Bool { rng.below(100) < chance }

// A message takes one tick, and up to `delay` more.
pub data Faults { loss: Percent = 0, repeat: Percent = 0, delay: Size = 0 }

pub data Envelope<M> { sender: NodeId, receiver: NodeId, message: M }

pub data Counts { sent: Size = 0, lost: Size = 0, repeated: Size = 0 }

pub type Network<M> {
  pub faults: Faults = Faults {},
  pub cut_off: Set<NodeId> = Set(),  // These nodes can reach each other, and none of the rest.
  pub readonly counts: Counts = Counts {},
  pub readonly now: Size = 0,
  arriving_at: Map<Int, List<Envelope<M>>> = Map(),
}

pub fn Network.new<M>() -> Network<M> { Network {} }

pub fn Network.send<M: Copy + Owned>(edit self, take envelope: Envelope<M>, edit rng: Rng) {
  @counts.sent += 1
  if happens(@faults.loss, edit rng) {
    @counts.lost += 1
    return
  }

  if happens(@faults.repeat, edit rng) {
    @counts.repeated += 1
    @schedule(envelope, edit rng)
  }

  @schedule(envelope, edit rng)
}

fn Network.schedule(edit self, take envelope: Envelope<M>, edit rng: Rng) {
  @arriving_at.get_or_insert(@now + 1 + rng.between(0, @faults.delay), []).push(envelope)
}

// Moves on a tick, and returns the messages that arrive.
pub fn Network.tick(edit self) -> List<Envelope<M>> {
  @now += 1
  var arriving = @arriving_at.swap_remove(@now) else return []
  due_count = arriving.size
  arriving.retain(each => @cut_off.has(each.sender) == @cut_off.has(each.receiver))
  @counts.lost += due_count - arriving.size
  arriving
}
