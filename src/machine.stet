// A node that can crash. Other modules can only reach the node through `running`, so one that's
// down can't hear, answer, edit or save.
import ./node { Node }

// A node that crashed by chance has a tick at which it restarts. Others wait to be restarted.
pub type Status = up | down(restart_at: Int?)

pub type Machine { node: Node, pub readonly status: Status = :up }

pub fn Machine.new(take first: Node) -> Machine { Machine { node: first } }

pub fn Machine.is_up(self) -> Bool { @status is :up }

pub fn Machine.running(self) -> edit Node? {
  if @is_up() { @node } else { none }
}

// For claims, which may speak of the node even while it's down.
pub spec fn Machine.contents(self) -> Node { @node }

// What the node hadn't saved is only dropped as it restarts, since nothing can see it until then.
pub fn Machine.crash(edit self, restart_at: Int?) { @status = :down(restart_at) }

pub fn Machine.restart(edit self) {
  if @is_up() { return }
  @node.restart()
  @status = :up
}
