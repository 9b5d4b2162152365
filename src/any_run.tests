// Claims only cover calls that return, so these show that a Run really can take its steps.
import ./small_grid { Corners, grid, map_of }

fn new_run() -> Run {
  first = each(Source.flat(100), map_of(6, List.filled_by(36, index => 93 + index)))
  Run(3, grid, [first], Place { field: 0, cell: Cell { x: 1, y: 1 } })
}

fn Run.values_at(self, id: NodeId) -> List<i128> {
  state = @nodes[id].replica
  @place.history_at(state).values(state.sources[0].at(@place.cell))
}

fn Run.send(edit self, sender: NodeId, receiver: NodeId) {
  next = @sent.size
  @answer(sender, Seen())
  if next < @sent.size { @deliver(receiver, next, Seen()) }
}

test "a run can reach a dispute, settle it, and hear of it again" {
  var run = new_run()
  run.make(0, Edit { field: 0, area: grid, action: :set(50) })
  run.make(1, Edit { field: 0, area: grid, action: :add(5) })
  run.send(1, 0)
  expect run.values_at(0) == [105, 50]

  run.send(0, 2)
  disputed = run.sent.size - 1
  run.make(2, Edit { field: 0, area: grid, action: :pick(1) })
  run.crash_and_restart(2)
  run.deliver(2, disputed, Seen())
  expect run.values_at(2) == [50] and run.log.size == 4
}

test "a run can undo an edit that has clashed, but not one that was sent" {
  var run = new_run()
  run.make(0, Edit { field: 0, area: grid, action: :set(50) })
  run.make(1, Edit { field: 0, area: grid, action: :add(5) })
  run.send(1, 0)
  expect run.undo(0)
  expect not run.undo(1)
  expect run.values_at(0) == [105] and run.log.size == 2

  var author = copy run.nodes[0]
  expect make_and_undo(edit author, Edit { field: 0, area: grid, action: :set(0) }, run.place)
}

type Peer = Int where 0 <= it < 3

type Step =
  | make(Corners, Action)
  | undo
  | answer
  | send(Peer)
  | deliver(sender: u8, asker: u8)
  | save
  | tick(Size)
  | crash

type Steps = List<(Peer, Step)> where it.size <= 24

test "a run can take any steps" (steps: Steps) {
  var run = new_run()
  for (id, step) in steps {
    count = run.states.size
    match step {
      :make(corners, action) => run.make(id, Edit { field: 0, area: corners.area(), action })
      :undo => _ = run.undo(id)
      :answer => run.answer(id, Seen())
      :send(receiver) => run.send(id, receiver)
      :deliver(sender, asker) => if not run.sent.is_empty() {
        run.deliver(id, Int(sender) % run.sent.size, run.states[Int(asker) % count].seen)
      }
      :save => run.save(id)
      :tick(now) => run.tick(id, now)
      :crash => run.crash_and_restart(id)
    }

    expect not run.values_at(id).is_empty()
  }
}
