// Names for edits, and version vectors, which say which edits a node has seen.

// A node's position in the list of all nodes.
pub type NodeId = Size
pub type Time = Int where it >= 0

// Names one edit. Its time is logical, and is later than that of every edit its author had seen.
pub data Stamp { time: Time, node: NodeId }

pub Stamp is Ordered

// A field's first value counts as a replacement that everyone has seen.
pub const start = Stamp { time: 0, node: 0 }

// For each node, the time up to which all of its edits have been seen.
pub type Seen { pub readonly times: List<Time> }
  // The list ends at the last node that's been heard from.
  claim @times.last() != 0

pub fn Seen.new() -> Seen {
  claim every stamp: Stamp { result.has(stamp) == (stamp.time == 0) }

  Seen { times: [] }
}

pub fn Seen.time_of(self, node: NodeId) -> Time {
  if node < @times.size { @times[node] } else { 0 }
}

pub fn Seen.has(self, stamp: Stamp) -> Bool { stamp.time <= @time_of(stamp.node) }

pub spec fn Seen.includes(self, other: Seen) -> Bool {
  every stamp: Stamp {
    if other.has(stamp) { @has(stamp) }
  }
}

pub fn Seen.has_all(self, other: Seen) -> Bool {
  claim if result { @includes(other) }
  claim result or any node, time in other.times { not @has(Stamp { time, node }) }

  every node, time in other.times { time <= @time_of(node) }
}

pub fn Seen.union(self, other: Seen) -> Seen {
  claim every stamp: Stamp { result.has(stamp) == (@has(stamp) or other.has(stamp)) }

  node_count = max(@times.size, other.times.size)
  Seen { times: List.filled_by(node_count, node => max(@time_of(node), other.time_of(node))) }
}

// `sync` compares these with `==`, and would never end if the same edits could be written two ways.
pub proof fn same_edits_are_equal(one: Seen, other: Seen) {
  require one.includes(other), other.includes(one)
  claim one == other

  prove every node: NodeId { one.time_of(node) == other.time_of(node) } by {
    includes_stamp(one, other, Stamp { time: other.time_of(node), node })
    includes_stamp(other, one, Stamp { time: one.time_of(node), node })
  }

  prove one.times.is_empty() or other.time_of(one.times.size - 1) != 0
  prove other.times.is_empty() or one.time_of(other.times.size - 1) != 0
  prove one.times.size == other.times.size
  prove one.times == other.times
}

proof fn includes_stamp(seen: Seen, other: Seen, stamp: Stamp) {
  require seen.includes(other), other.has(stamp)
  claim seen.has(stamp)
}

// Names a new edit by this node, and counts it as seen.
pub fn Seen.stamp_next(edit self, node: NodeId) -> Stamp {
  claim result.node == node and @has(result) and result.time == @time_of(node)
  claim every other: NodeId {
    other == node or @time_of(other) == (old self).time_of(other)
  }

  claim every stamp: Stamp {
    if (old self).has(stamp) { @has(stamp) and stamp.time < result.time }
  }

  @times.grow_to(node + 1, 0)
  latest = @times.max() else panic("the list has this node's time")
  @times[node] = latest + 1
  Stamp { time: latest + 1, node }
}

test "a stamp comes after all that its author has seen" {
  var ann = Seen(), bob = Seen()
  first = bob.stamp_next(1)
  expect ann.has(start) and not ann.has(first) and not ann.has_all(bob)

  ann = ann.union(bob)
  expect ann.stamp_next(0) == Stamp { time: 2, node: 0 }
  expect ann.has_all(bob) and not bob.has_all(ann)
}
