import random
import ./cell_model { Knowledge, Model, sources }
import ./small_grid { Corners, area_at, grid, random_action, random_corners }

fn new_replica(node: NodeId) -> Replica { Replica(node, grid, sources()) }

fn Replica.edit_height(edit self, area: Rect, action: Action) {
  _ = @make(Edit { field: 0, area, action })
}

fn Replica.patch_to(self, peer: Replica) -> Patch {
  @patch_for(peer.seen) else panic("nothing to send")
}

fn Replica.heights(self) -> List<Text> {
  @fields[0].view(grid, each => each.values(no_map)).map(piece => "{piece.area} {piece.value}")
}

test "only the overlap is disputed, and settling part of it leaves the rest" {
  var ann = new_replica(0), bob = new_replica(1)
  ann.edit_height(area_at(0, 0, 4, 6), :set(50))
  bob.edit_height(area_at(2, 0, 4, 6), :add(5))
  expect ann.merge(bob.patch_to(ann)) == :merged
  expect ann.heights() == ["0,0 2x6 [50]", "2,0 2x6 [105, 50]", "4,0 2x6 [105]"]

  ann.edit_height(area_at(0, 0, 6, 1), :settle(70))
  expect bob.merge(ann.patch_to(bob)) == :merged
  expect bob.heights() == ["0,0 2x6 [50]", "2,0 2x1 [70]", "4,0 2x6 [105]", "2,1 2x5 [105, 50]"]
}

test "a patch holds only what's new, and counts only once" {
  var ann = new_replica(0), bob = new_replica(1)
  ann.edit_height(area_at(0, 0, 6, 1), :add(1))
  patch = ann.patch_to(bob)
  expect patch.fields.map(pieces => pieces.size) == [1, 0, 0]
  expect bob.merge(patch) == :merged
  expect bob.merge(patch) == :nothing_new
  expect bob.heights() == ["0,0 6x1 [101]", "0,1 6x5 [100]"]
  expect ann.patch_for(bob.seen) is none
}

test "a patch is refused by a node that lacks what it builds on" {
  var ann = new_replica(0), bob = new_replica(1), cy = new_replica(2)
  ann.edit_height(area_at(0, 0, 1, 1), :set(1))
  expect bob.merge(ann.patch_to(bob)) == :merged
  ann.edit_height(area_at(5, 5, 1, 1), :set(2))
  expect cy.merge(ann.patch_to(bob)) == :early
  expect cy == new_replica(2)
}

test "a replacement rejoins all that it covers, on every node" {
  var ann = new_replica(0), bob = new_replica(1)
  for corner in 0..5 { ann.edit_height(area_at(corner, corner, 2, 2), :add(1)) }
  expect bob.merge(ann.patch_to(bob)) == :merged
  bob.edit_height(grid, :set(0))
  expect ann.merge(bob.patch_to(ann)) == :merged
  expect ann.fields[0].pieces.size == 1 and bob.fields[0].pieces.size == 1
}

type Peer = Int where 0 <= it < 3
type Few = Int where 0 <= it < 3

// A patch that's been offered can be delivered at any later time, to anyone, any number of times.
type Step =
  | make(Peer, Few, Corners, Action)
  | offer(Peer, Peer)
  | deliver(Peer, u8)  // counts back from the newest patch

// Undoing an edit at once would leave the same pieces as before it.
fn Replica.make_and_check_undo(edit self, change: Edit) {
  before = copy self
  undo = @make(change)
  is_unchanged =
    @fields[change.field].pieces.all(piece => before.fields[change.field].pieces.has(piece))
  expect undo.pieces.is_empty() == is_unchanged

  var undone = copy self
  undone.take_back(undo)
  cell_model.check_same_pieces(undone, before)
}

fn check_against_model(steps: [Step]) {
  var replicas = List.filled_by(3, node => new_replica(node)), model = Model(3)
  var offered = List<(Patch, Knowledge)>()
  for step in steps {
    match step {
      :make(node, field, corners, action) => {
        change = Edit { field, area: corners.area(), action }
        replicas[node].make_and_check_undo(change)
        model.make(node, change)
        model.check(replicas[node])
        model.check_export(replicas[node], field)
      }
      :offer(from, to) => if replicas[from].patch_for(replicas[to].seen) is some(patch) {
        offered.insert(0, (patch, model.knowledge[from]))
      }
      :deliver(to, age) => if not offered.is_empty() {
        (patch, news) = offered[Int(age) % offered.size]
        if replicas[to].merge(patch) is not :early { model.learn(to, news) }
        model.check(replicas[to])
      }
    }
  }

  for (from, to) in [(0, 1), (1, 2), (2, 0), (2, 1)] {
    if replicas[from].patch_for(replicas[to].seen) is some(patch) {
      expect replicas[to].merge(patch) == :merged
    }

    model.learn(to, model.knowledge[from])
  }

  for each in replicas {
    model.check(each)
    cell_model.check_same_pieces(each, replicas[0])
  }
}

test "every cell matches a model that tracks it alone" (steps: List<Step>) {
  check_against_model(steps)
}

test "every cell matches the model in long runs that are full of clashes" {
  var rng = random.new(each(0..40))
  check_against_model(List.filled_by(225, _ => {
    match rng.below(3) {
      0 => Step.make(rng.below(3), rng.below(3), random_corners(edit rng), random_action(edit rng))
      1 => Step.offer(rng.below(3), rng.below(3))
      else => Step.deliver(rng.below(3), u8(rng.below(4)))
    }
  }))
}
