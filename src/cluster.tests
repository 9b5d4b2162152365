import ./cell_model { Model, sources }
import ./form { no_map }
import ./rect { Cell }
import ./small_grid { area_at, grid, random_action, random_corners }

const raise = Edit { field: 0, area: area_at(0, 0, 1, 1), action: :add(1) }

fn Cluster.corner(self, id: NodeId) -> List<i128>? {
  @replica_of(id).fields[0].at(Cell { x: 0, y: 0 })?.values(no_map)
}

test "a node that's down takes no edits, and stays down until it's restarted" {
  var cluster = Cluster(2, grid, sources(), 1)
  cluster.make(0, raise)
  cluster.crash(0)
  for _ in 0..20 { cluster.tick() }
  expect cluster.make(0, raise) fails :node_down(0)
  expect cluster.send(0, 1) fails :node_down(0)
  expect cluster.corner(1) == [100]

  cluster.restart(0)
  cluster.send(0, 1)
  expect cluster.corner(1) == [101]
}

test "restarting a node that's up loses nothing" {
  var cluster = Cluster(2, grid, sources(), 1)
  cluster.make(0, raise)
  cluster.send(0, 1)
  cluster.restart(1)
  expect cluster.corner(1) == [101]
}

test "a node that crashes by chance restarts after 1 to 5 ticks" {
  var cluster = Cluster(1, grid, sources(), 1), downtimes = Set<Int>(), ticks_down = 0
  cluster.crash_chance = 100
  for _ in 0..400 {
    cluster.tick()
    if cluster.is_in_step() { downtimes.add(replace(edit ticks_down, 0)) } else { ticks_down += 1 }
  }

  expect downtimes == Set.of([1, 2, 3, 4, 5])
}

test "a node that's told to crash stays down, even if it was about to restart" {
  var cluster = Cluster(1, grid, sources(), 1)
  cluster.crash_chance = 100
  cluster.tick()
  cluster.crash_chance = 0
  cluster.crash(0)
  for _ in 0..20 { cluster.tick() }
  expect cluster.corner(0) fails :node_down(0)
  expect cluster.crash_count == 1
}

test "send ignores splits and faults, and what it brings is lost in a crash until it's saved" {
  var cluster = Cluster(2, grid, sources(), 1)
  cluster.network.faults = Faults { loss: 100 }
  cluster.network.cut_off.add(each(0, 1))
  cluster.make(0, raise)
  cluster.send(0, 1)
  expect cluster.corner(1) == [101]

  ticks = each(0..=4)
  for _ in 0..ticks { cluster.tick() }
  cluster.crash(1)
  cluster.restart(1)
  expect cluster.corner(1) == [if ticks < 4 { 100 } else { 101 }]
}

test "sync gets through whatever the faults are, saves, and leaves the faults as they were" {
  node_count = each(1, 2, 7)
  var cluster = Cluster(node_count, grid, sources(), 1)
  for id in 0..node_count { cluster.make(id, raise) }
  cluster.network.faults = Faults { loss: 100 }
  cluster.network.cut_off.add(0)
  cluster.crash_chance = 100
  cluster.tick()
  cluster.sync()
  expect cluster.network.faults.loss == 100 and cluster.crash_chance == 100

  for id in 0..node_count {
    cluster.crash(id)
    cluster.restart(id)
    expect cluster.corner(id) == [i128(100 + node_count)]
  }
}

fn random_edit(edit rng: Rng) -> Edit {
  area = random_corners(edit rng).area()
  Edit { field: rng.below(3), area, action: random_action(edit rng) }
}

fn check_through_faults(seed: Size, is_undoing: Bool) {
  node_count = 2 + seed % 4
  var cluster = Cluster(node_count, grid, sources(), seed), model = Model(node_count)
  var rng = random.stream(seed, 1)
  cluster.network.faults = Faults { loss: 25, repeat: 20, delay: 4 }
  cluster.crash_chance = 8

  for _ in 0..50 {
    if rng.chance(0.1) {
      cluster.network.cut_off = Set.of([rng.below(2 * node_count)])
    }

    cluster.tick()
    for id in 0..node_count {
      seen = cluster.replica_of(id).seen catch :node_down(_) { continue }
      model.knows_just(id, seen)
      if rng.chance(0.45) {
        change = random_edit(edit rng)
        cluster.make(id, change)
        model.make(id, change)
      }

      if is_undoing and rng.chance(0.4) and cluster.undo(id) { model.undo(id) }
      model.check(cluster.replica_of(id))
    }
  }

  // The faults go on, and only the split is ended.
  cluster.network.cut_off = Set()
  while not cluster.is_in_step() {
    expect cluster.network.now < 500
    cluster.tick()
  }

  expect cluster.crash_count > 0
  for id in 0..node_count {
    model.learn_all(id)
    model.check(cluster.replica_of(id))
    cell_model.check_same_pieces(cluster.replica_of(id), cluster.replica_of(0))
  }
}

test "nodes that edit at once match the model through faults and crashes, and end up equal" {
  check_through_faults(each(0..24), false)
}

test "nodes that edit and undo match the model through faults and crashes, and end up equal" {
  check_through_faults(each(0..24), true)
}

test "an edit can be undone once, until another node has it or its author crashes" {
  var cluster = Cluster(3, grid, sources(), 1), model = Model(3), rng = random.new(each(0..20))
  var can_undo = [false; 3]
  for _ in 0..200 {
    id = rng.below(3)
    match rng.below(12) {
      0..=3 => {
        change = random_edit(edit rng)
        cluster.make(id, change)
        model.make(id, change)
        can_undo[id] = true
      }
      4..=7 => {
        sender = rng.below(3)
        cluster.send(sender, id)
        model.learn(id, model.knowledge[sender])
        if can_undo[sender] and model.has_spread(sender) { can_undo[sender] = false }
      }
      8..=10 => {
        expect cluster.undo(id) == can_undo[id]
        if can_undo[id] { model.undo(id) }
        can_undo[id] = false
      }
      else => {
        cluster.crash(id)
        cluster.restart(id)
        model.knows_just(id, cluster.replica_of(id).seen)
        can_undo[id] = false
      }
    }

    model.check(cluster.replica_of(id))
  }

  cluster.sync()
  for id in 0..3 {
    cell_model.check_same_pieces(cluster.replica_of(id), cluster.replica_of(0))
  }
}
