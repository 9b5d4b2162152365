import ./small_grid { area_at, grid }

fn new_replica(node: NodeId) -> Replica { Replica(node, grid, [100, 0]) }

fn Replica.edit_height(edit self, area: Rect, action: Action) {
  @make(Edit { field: 0, area, action })
}

fn Replica.patch_to(self, peer: Replica) -> Patch {
  @patch_for(peer.seen) else panic("nothing to send")
}

fn Replica.heights(self) -> List<Text> {
  @fields[0].view(grid, each => each.values()).map(piece => "{piece.area} {piece.value}")
}

test "only the overlap is disputed, and settling part of it leaves the rest" {
  var ann = new_replica(0), bob = new_replica(1)
  ann.edit_height(area_at(0, 0, 4, 6), :set(50))
  bob.edit_height(area_at(2, 0, 4, 6), :add(5))
  expect ann.merge(bob.patch_to(ann)) == :merged
  expect ann.heights() == ["0,0 2x6 [50]", "2,0 2x6 [105, 50]", "4,0 2x6 [105]"]

  ann.edit_height(area_at(0, 0, 6, 1), :settle(70))
  expect bob.merge(ann.patch_to(bob)) == :merged
  expect bob.heights() == ["0,0 2x6 [50]", "2,0 2x1 [70]", "4,0 2x6 [105]", "2,1 2x5 [105, 50]"]
}

test "a patch holds only what's new, and counts only once" {
  var ann = new_replica(0), bob = new_replica(1)
  ann.edit_height(area_at(0, 0, 6, 1), :add(1))
  patch = ann.patch_to(bob)
  expect patch.fields.map(pieces => pieces.size) == [1, 0]
  expect bob.merge(patch) == :merged
  expect bob.merge(patch) == :nothing_new
  expect bob.heights() == ["0,0 6x1 [101]", "0,1 6x5 [100]"]
  expect ann.patch_for(bob.seen) is none
}

test "a patch is refused by a node that lacks what it builds on" {
  var ann = new_replica(0), bob = new_replica(1), cy = new_replica(2)
  ann.edit_height(area_at(0, 0, 1, 1), :set(1))
  expect bob.merge(ann.patch_to(bob)) == :merged
  ann.edit_height(area_at(5, 5, 1, 1), :set(2))
  expect cy.merge(ann.patch_to(bob)) == :early
  expect cy == new_replica(2)
}

test "a replacement rejoins all that it covers, on every node" {
  var ann = new_replica(0), bob = new_replica(1)
  for corner in 0..5 { ann.edit_height(area_at(corner, corner, 2, 2), :add(1)) }
  expect bob.merge(ann.patch_to(bob)) == :merged
  bob.edit_height(grid, :set(0))
  expect ann.merge(bob.patch_to(ann)) == :merged
  expect ann.fields[0].pieces.size == 1 and bob.fields[0].pieces.size == 1
}
