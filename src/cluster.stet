// Runs nodes on the simulated network, a tick at a time, and crashes them. A seed repeats a run.
import random { Rng }
import ./machine { Machine }
import ./network { Envelope, Faults, Network, Percent, happens }
import ./node { Message, Node }
import ./rect { Rect }
import ./replica { Edit, Replica }
import ./skip { Skip }
import ./source { Source }
import ./version { NodeId }

spec fn saved_by(machine: Machine) -> Replica { machine.contents().storage.saved }

spec fn keeps_saved(before: [Machine], after: [Machine]) -> Bool {
  after.size == before.size
    and every id, machine in before { saved_by(after[id]).seen.includes(saved_by(machine).seen) }
}

const max_downtime = 5

pub type Cluster {
  machines: List<Machine>,
  rng: Rng,
  pub network: Network<Message> = Network(),
  pub crash_chance: Percent = 0,  // for each node in each tick
  will_never_undo: Bool,
  pub readonly crash_count: Size = 0,
}
  // Whatever happens to a node, it never forgets an edit that it has saved.
  claim every method except [running] { keeps_saved(old @machines, @machines) }

// `will_never_undo` is the caller's promise not to call `undo`. It makes the same run faster, since
// a node that stays ready for an undo merges patches twice in its latest edit's area.
pub fn Cluster.new(
  node_count: Size,
  grid: Rect,
  sources: [Source],
  seed: Int,
  will_never_undo: Bool = false,
) -> Cluster {
  machines = List.filled_by(node_count, id => Machine(Node(Replica(id, grid, sources))))
  Cluster { machines, rng: random.new(seed), will_never_undo }
}

pub fn Cluster.replica_of(self, id: NodeId) -> read Replica { @running(id).replica }

fn Cluster.running(self, id: NodeId) -> edit Node fails Skip {
  @machines[id].running() else fail Skip.node_down(id)
}

pub fn Cluster.make(edit self, id: NodeId, change: Edit) {
  claim succeeds == (old @machines[id]).is_up()
  claim if succeeds {
    @machines[id].is_up() and saved_by(@machines[id]) == @machines[id].contents().replica
  }

  @running(id).make(change)
  if @will_never_undo { @running(id).drop_way_back() }
}

// Returns false if the node has no edit that can be undone.
pub fn Cluster.undo(edit self, id: NodeId) -> Bool {
  claim succeeds == (old @machines[id]).is_up()
  claim if succeeds and result {
    @machines[id].is_up() and saved_by(@machines[id]) == @machines[id].contents().replica
  } else {
    identical(self, old self)
  }

  @running(id).undo()
}

// Gives one node all that another knows, at once and without the network.
pub fn Cluster.send(edit self, sender: NodeId, receiver: NodeId) {
  question = @running(receiver).ask()
  if @running(sender).receive(question) is some(reply) { _ = @running(receiver).receive(reply) }
}

pub fn Cluster.crash(edit self, id: NodeId, restart_at: Int? = none) {
  if @machines[id].is_up() { @crash_count += 1 }
  @machines[id].crash(restart_at)
}

pub fn Cluster.restart(edit self, id: NodeId) {
  // A node that was down comes back with just what it had saved.
  claim @machines[id].is_up()
  claim if not (old @machines[id]).is_up() {
    @machines[id].contents().replica == saved_by(old @machines[id])
  }

  @machines[id].restart()
}

pub fn Cluster.tick(edit self) {
  for envelope in take @network.tick() { @deliver(envelope) }

  for id in 0..@machines.size {
    @crash_or_recover(id)
    @ask_a_peer(id)
  }
}

fn Cluster.deliver(edit self, take envelope: Envelope<Message>) {
  // A node that's down hears nothing, and gives no answer.
  claim (old @machines[envelope.receiver]).is_up() or identical(self, old self)

  Envelope { sender, receiver, message } = take envelope
  edit node = @machines[receiver].running() else return
  if node.receive(message) is some(reply) {
    @network.send(Envelope { sender: receiver, receiver: sender, message: reply }, edit @rng)
  }
}

fn Cluster.crash_or_recover(edit self, id: NodeId) {
  match @machines[id].status {
    :up => if happens(@crash_chance, edit @rng) {
      downtime = @rng.between(1, max_downtime)
      @crash(id, @network.now + downtime)
    }
    :down(restart_at) => if restart_at == @network.now { @restart(id) }
  }
}

fn Cluster.ask_a_peer(edit self, id: NodeId) {
  // A node that's down neither saves nor asks.
  claim (old @machines[id]).is_up() or identical(self, old self)

  node_count = @machines.size
  edit node = @machines[id].running() else return
  if node.tick(@network.now, node_count) is some(peer) {
    @network.send(Envelope { sender: id, receiver: peer, message: node.ask() }, edit @rng)
  }
}

// Says whether every node is up, and has seen the same edits.
pub fn Cluster.is_in_step(self) -> Bool {
  if @machines.is_empty() { return true }
  first = @machines[0].running() else return false
  @machines.all(each => each.running() is some(node) and node.replica.seen == first.replica.seen)
}

// Restarts every node, ends any split, and runs without faults until every node has saved every
// edit.
pub fn Cluster.sync(edit self) {
  for id in 0..@machines.size { @restart(id) }
  @network.cut_off = Set()

  faults = replace(edit @network.faults, Faults {})
  crash_chance = replace(edit @crash_chance, 0)
  while not @is_in_step() { @tick() }
  @network.faults = faults
  @crash_chance = crash_chance

  for edit machine in @machines {
    edit node = machine.running() else panic("nodes that are in step are up")
    node.save()
  }
}
