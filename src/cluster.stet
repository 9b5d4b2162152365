// Runs nodes on the simulated network, a tick at a time, and crashes them. A seed repeats a run.
import random { Rng }
import ./network { Envelope, Faults, Network, Percent, happens }
import ./node { Message, Node }
import ./rect { Rect }
import ./replica { Edit, Replica }
import ./skip { Skip }
import ./source { Source }
import ./version { NodeId, Seen }

// A node that crashed by chance has a tick at which it restarts. Others wait to be restarted.
type Status = up | down(restart_at: Int?)

// A node that's down takes part in nothing. What it hadn't saved is dropped as it restarts.
type Machine { node: Node, status: Status = :up }

fn Machine.is_up(self) -> Bool { @status is :up }

spec fn Machine.saved(self) -> Seen { @node.storage.saved.seen }

spec fn keeps_saved(before: [Machine], after: [Machine]) -> Bool {
  after.size == before.size
    and every id, machine in before { after[id].saved().includes(machine.saved()) }
}

const max_downtime = 5

pub type Cluster {
  machines: List<Machine>,
  rng: Rng,
  pub network: Network<Message> = Network(),
  pub crash_chance: Percent = 0,  // for each node in each tick
  pub allows_undo: Bool = true,
  pub readonly crash_count: Size = 0,
}
  // Whatever happens to a node, it never forgets an edit that it has saved.
  claim every method except [running] { keeps_saved(old @machines, @machines) }

pub fn Cluster.new(node_count: Size, grid: Rect, sources: [Source], seed: Int) -> Cluster {
  machines = List.filled_by(node_count, id => Machine { node: Node(Replica(id, grid, sources)) })
  Cluster { machines, rng: random.new(seed) }
}

pub fn Cluster.replica_of(self, id: NodeId) -> read Replica { @running(id).replica }

fn Cluster.running(self, id: NodeId) -> edit Node fails Skip {
  if @machines[id].is_up() { @machines[id].node } else { fail Skip.node_down(id) }
}

pub fn Cluster.make(edit self, id: NodeId, change: Edit) {
  claim succeeds == (old @machines[id]).is_up()
  claim if succeeds {
    @machines[id].is_up() and @machines[id].node.storage.saved == @machines[id].node.replica
  }

  @running(id).make(change)
  if not @allows_undo { @running(id).give_up_undo() }
}

// Returns false if the node has no edit that can be undone.
pub fn Cluster.undo(edit self, id: NodeId) -> Bool {
  claim succeeds == (old @machines[id]).is_up()
  claim if succeeds and result {
    @machines[id].is_up() and @machines[id].node.storage.saved == @machines[id].node.replica
  } else {
    identical(self, old self)
  }

  @running(id).undo()
}

// Gives one node all that another knows, at once and without the network.
pub fn Cluster.send(edit self, sender: NodeId, receiver: NodeId) {
  question = @running(receiver).ask()
  if @running(sender).receive(question) is some(reply) { _ = @running(receiver).receive(reply) }
}

pub fn Cluster.crash(edit self, id: NodeId, restart_at: Int? = none) {
  if @machines[id].is_up() { @crash_count += 1 }
  @machines[id].status = :down(restart_at)
}

pub fn Cluster.restart(edit self, id: NodeId) {
  // A node that was down comes back with just what it had saved.
  claim @machines[id].is_up()
  claim if not (old @machines[id]).is_up() {
    @machines[id].node.replica == old @machines[id].node.storage.saved
  }

  if @machines[id].is_up() { return }
  @machines[id].node.restart()
  @machines[id].status = :up
}

pub fn Cluster.tick(edit self) {
  for envelope in take @network.tick() { @deliver(envelope) }

  for id in 0..@machines.size {
    @crash_or_recover(id)
    @ask_a_peer(id)
  }
}

fn Cluster.deliver(edit self, take envelope: Envelope<Message>) {
  Envelope { sender, receiver, message } = take envelope
  if @machines[receiver].is_up() and @machines[receiver].node.receive(message) is some(reply) {
    @network.send(Envelope { sender: receiver, receiver: sender, message: reply }, edit @rng)
  }
}

fn Cluster.crash_or_recover(edit self, id: NodeId) {
  match @machines[id].status {
    :up => if happens(@crash_chance, edit @rng) {
      downtime = @rng.between(1, max_downtime)
      @crash(id, @network.now + downtime)
    }
    :down(restart_at) => if restart_at == @network.now { @restart(id) }
  }
}

fn Cluster.ask_a_peer(edit self, id: NodeId) {
  node_count = @machines.size
  edit machine = @machines[id]
  if machine.is_up() and machine.node.tick(@network.now, node_count) is some(peer) {
    @network.send(Envelope { sender: id, receiver: peer, message: machine.node.ask() }, edit @rng)
  }
}

// Says whether every node is up, and has seen the same edits.
pub fn Cluster.is_in_step(self) -> Bool {
  first = @machines.first() else return true
  @machines.all(each => each.is_up() and each.node.replica.seen == first.node.replica.seen)
}

// Restarts every node, ends any split, and runs without faults until every node has saved every
// edit.
pub fn Cluster.sync(edit self) {
  for id in 0..@machines.size { @restart(id) }
  @network.cut_off = Set()

  faults = replace(edit @network.faults, Faults {})
  crash_chance = replace(edit @crash_chance, 0)
  while not @is_in_step() { @tick() }
  @network.faults = faults
  @crash_chance = crash_chance

  for edit machine in @machines { machine.node.save() }
}
