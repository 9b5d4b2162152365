import ./form { no_map }
import ./history { Action }
import ./rect { Cell }
import ./small_grid { Corners, area_at, grid }

fn new_node(id: Size) -> Node { Node(Replica(id, grid, [:flat(0)])) }

// The storage alone has to give the same replica, even where a restart doesn't read it.
fn Node.restarted(self) -> Node {
  var again = copy self, storage = copy @storage
  again.restart()
  expect again.replica == storage.recover()
  again
}

fn Node.raise(edit self, x: Int) {
  @make(Edit { field: 0, area: area_at(x, 0, 1, 1), action: :add(1) })
}

fn Node.height(self, x: Int) -> List<i128>? {
  @replica.fields[0].at(Cell { x, y: 0 })?.values(no_map)
}

fn Node.pull(edit self, edit peer: Node) {
  if peer.receive(@ask()) is some(reply) { expect @receive(reply) is none }
}

test "a node asks each of its peers in turn" {
  var bob = new_node(1)
  expect List.filled_by(4, now => bob.tick(now, 4)) == [2, 3, 0, 2]

  var alone = new_node(0)
  expect alone.tick(0, 1) is none
}

test "a crash loses an unsaved patch, which is fetched again" {
  var ann = new_node(0), bob = new_node(1)
  ann.raise(0)
  bob.pull(edit ann)
  bob = bob.restarted()
  expect bob.height(0) == [0]

  bob.pull(edit ann)
  bob.save()
  expect bob.restarted().height(0) == [1]
}

test "a reply to a question from before a crash can't leave a gap" {
  var ann = new_node(0), bob = new_node(1)
  ann.raise(0)
  bob.pull(edit ann)
  ann.raise(1)
  late_reply = ann.receive(bob.ask()) else panic("ann has news")
  bob = bob.restarted()
  expect bob.receive(late_reply) is none

  bob.pull(edit ann)
  expect bob.height(0) == [1] and bob.height(1) == [1]
}

test "each edit counts once after a restart, on both sides of a checkpoint" {
  var ann = new_node(0)
  for count in 1..=3 * max_journal_size {
    ann.raise(0)
    ann = ann.restarted()
    expect ann.height(0) == [i128(count)]
    expect ann.storage.journal.size <= max_journal_size
  }
}

type Step = make(Corners, Action) | undo | pull | save | restart | change_places

test "a node restarts as it was at its last edit, undo or save" (steps: List<Step>) {
  var node = new_node(0), peer = new_node(1)
  var saved = copy node.replica, saved_by_peer = copy peer.replica
  for step in steps {
    match step {
      :make(corners, action) => node.make(Edit { field: 0, area: corners.area(), action })
      :undo => if node.undo() { saved = copy node.replica }
      :pull => node.pull(edit peer)
      :save => node.save()
      :restart => node = node.restarted()
      :change_places => {
        swap(edit node, edit peer)
        swap(edit saved, edit saved_by_peer)
      }
    }

    if step is :make(_, _) | :save { saved = copy node.replica }
    expect node.restarted().replica == saved
  }
}

fn Node.old_piece_count(self) -> Int {
  (@storage.journal + (@unsaved else [])).sum(record => match record {
    :made(_) => 0
    :undone(undo) => undo.pieces.size
    :merged(patch) => patch.fields[0].size
  })
}

test "a node that hears of many adjustments doesn't keep the field as it was after each" {
  is_saving = each(false, true)
  var ann = new_node(0), bob = new_node(1)
  for x in 0..6 { ann.raise(x) }
  for _ in 0..60 {
    ann.make(Edit { field: 0, area: grid, action: :add(1) })
    bob.pull(edit ann)
    if is_saving { bob.save() }
  }

  expect bob.height(0) == [61]
  expect bob.old_piece_count() <= bob.replica.fields[0].pieces.size

  // Dropping the patches neither saves them early nor loses them from the next save.
  expect bob.restarted().height(0) == [if is_saving { 61 } else { 0 }]
  bob.raise(0)
  expect bob.restarted().height(0) == [62]
}

test "an undo lasts through a restart, on both sides of a checkpoint, and no time is used twice" {
  var ann = new_node(0)
  for count in 1..=2 * max_journal_size {
    ann.raise(0)
    ann.raise(0)
    expect ann.undo()
    ann = ann.restarted()
    expect ann.height(0) == [i128(count)] and ann.replica.seen.time_of(0) == 2 * count
  }
}

test "an undo keeps what was heard since, and doesn't bring back what that replaced" {
  var ann = new_node(0), bob = new_node(1)
  ann.make(Edit { field: 0, area: grid, action: :add(5) })
  bob.make(Edit { field: 0, area: area_at(0, 0, 1, 1), action: :set(80) })
  bob.raise(1)
  ann.pull(edit bob)
  expect ann.height(0) == [5, 80] and ann.height(1) == [6]

  expect ann.undo()
  expect ann.height(0) == [80] and ann.height(1) == [1] and ann.height(2) == [0]
}

test "a reply to a question from before an undo still merges" {
  var ann = new_node(0), bob = new_node(1)
  ann.raise(0)
  bob.raise(0)
  late_reply = bob.receive(ann.ask()) else panic("bob has news")
  expect ann.undo()
  expect ann.receive(late_reply) is none
  expect ann.height(0) == [1]
}

test "an edit can't be undone once it's in a patch, which may yet arrive" {
  var ann = new_node(0)
  ann.raise(0)
  expect ann.receive(new_node(1).ask()) is not none
  expect not ann.undo()
  expect ann.height(0) == [1]
}
