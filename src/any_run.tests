// Claims only cover calls that return, so these show that a Run really can take its steps.
import ./small_grid { Corners, grid, map_of }

fn new_run() -> Run {
  first = each(Source.flat(100), map_of(6, List.filled_by(36, index => 93 + index)))
  Run(3, grid, [first], Place { field: 0, cell: Cell { x: 1, y: 1 } })
}

fn Run.values_at(self, id: NodeId) -> List<i128> {
  state = @nodes[id].replica
  @place.history_at(state).values(state.sources[0].at(@place.cell))
}

test "a run can reach a dispute, settle it, and hear of it again" {
  var run = new_run()
  run.make(0, Edit { field: 0, area: grid, action: :set(50) })
  run.make(1, Edit { field: 0, area: grid, action: :add(5) })
  run.deliver(0, run.states.size - 1, Seen())
  expect run.values_at(0) == [105, 50]

  disputed = run.states.size - 1
  run.deliver(2, disputed, Seen())
  run.make(2, Edit { field: 0, area: grid, action: :pick(1) })
  run.crash_and_restart(2)
  run.deliver(2, disputed, Seen())
  expect run.values_at(2) == [50] and run.log.size == 4
}

type Peer = Int where 0 <= it < 3
type Step = make(Corners, Action) | deliver(sender: u8, asker: u8) | save | tick(Size) | crash
type Steps = List<(Peer, Step)> where it.size <= 24

test "a run can take any steps" (steps: Steps) {
  var run = new_run()
  for (id, step) in steps {
    count = run.states.size
    match step {
      :make(corners, action) => run.make(id, Edit { field: 0, area: corners.area(), action })
      :deliver(sender, asker) =>
        run.deliver(id, Int(sender) % count, run.states[Int(asker) % count].seen)
      :save => run.save(id)
      :tick(now) => run.tick(id, now)
      :crash => run.crash_and_restart(id)
    }

    expect not run.values_at(id).is_empty()
  }
}
