// Names for edits, and version vectors, which say which edits a node has seen.

// A node's position in the list of all nodes.
pub type NodeId = Size
pub type Time = Int where it >= 0

// Names one edit. Its time is logical, and is later than that of every edit its author had seen.
pub data Stamp { time: Time, node: NodeId }

pub Stamp is Ordered

// A field's first value counts as a replacement that everyone has seen.
pub const start = Stamp { time: 0, node: 0 }

// For each node, the time up to which all of its edits have been seen.
pub type Seen { pub readonly times: List<Time> }

pub fn Seen.new() -> Seen {
  claim every stamp: Stamp { result.has(stamp) == (stamp.time == 0) }

  Seen { times: [] }
}

// The list ends at the last node that's been heard from.
pub fn Seen.time_of(self, node: NodeId) -> Time {
  if node < @times.size { @times[node] } else { 0 }
}

pub fn Seen.has(self, stamp: Stamp) -> Bool { stamp.time <= @time_of(stamp.node) }

pub spec fn Seen.includes(self, other: Seen) -> Bool {
  every stamp: Stamp {
    if other.has(stamp) { @has(stamp) }
  }
}

pub fn Seen.has_all(self, other: Seen) -> Bool {
  claim if result { @includes(other) }
  claim result or any node, time in other.times { not @has(Stamp { time, node }) }

  every node, time in other.times { time <= @time_of(node) }
}

pub fn Seen.union(self, other: Seen) -> Seen {
  claim every stamp: Stamp { result.has(stamp) == (@has(stamp) or other.has(stamp)) }

  node_count = max(@times.size, other.times.size)
  Seen { times: List.filled_by(node_count, node => max(@time_of(node), other.time_of(node))) }
}

// Names a new edit by this node, and counts it as seen.
pub fn Seen.stamp_next(edit self, node: NodeId) -> Stamp {
  claim result.node == node and @has(result) and result.time == @time_of(node)
  claim every other: NodeId {
    other == node or @time_of(other) == (old self).time_of(other)
  }

  claim every stamp: Stamp {
    if (old self).has(stamp) { @has(stamp) and stamp.time < result.time }
  }

  @times.grow_to(node + 1, 0)
  latest = @times.max() else panic("the list has this node's time")
  @times[node] = latest + 1
  Stamp { time: latest + 1, node }
}

test "a stamp comes after all that its author has seen" {
  var ann = Seen(), bob = Seen()
  first = bob.stamp_next(1)
  expect ann.has(start) and not ann.has(first) and not ann.has_all(bob)

  ann = ann.union(bob)
  expect ann.stamp_next(0) == Stamp { time: 2, node: 0 }
  expect ann.has_all(bob) and not bob.has_all(ann)
}
