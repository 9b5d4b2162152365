// Sets up a dispute, for the tests that need one.
import ./history { Action }
import ./rect { Rect }
import ./replica { Edit, Replica }
import ./source { Source }
import ./version { Seen }

// Returns the first node, after it has heard of each other node's edit of the whole grid.
pub fn after_clash(grid: Rect, source: Source, actions: [Action]) -> Replica {
  var first = Replica(0, grid, [source])
  for index, action in actions {
    var peer = Replica(index + 1, grid, [source])
    _ = peer.make(Edit { field: 0, area: grid, action })
    expect first.merge(peer.patch_for(Seen()) else panic("the peer has news")) == :merged
  }

  first
}
