import ./clashes { after_clash }
import ./replica { Edit, Replica }
import ./small_grid { area_at, map_of }

fn clashing_field() -> Tiling<History> {
  grid = area_at(0, 0, 100, 2)
  var ann = Replica(0, grid, [:flat(100)]), bob = Replica(1, grid, [:flat(100)])
  _ = ann.make(Edit { field: 0, area: area_at(0, 0, 3, 2), action: :set(7) })
  for x in 1..4 {
    _ = bob.make(Edit { field: 0, area: area_at(x, 1, 1, 1), action: :add(-5) })
  }

  expect ann.merge(bob.patch_for(ann.seen) else panic("bob has news")) == :merged
  ann.fields[0]
}

test "a small window is drawn, and disputes with the same values are joined" {
  expect values("height", clashing_field(), :flat(100), area_at(0, 0, 5, 2)) == [
    "height, 0,0 5x2: 2 of 10 cells disputed",
    "    7    7    7  100  100",
    "    7   95*  95*  95  100",
    "  disputed 1,1 2x1: 95 or 7",
  ]
}

test "a large window is listed" {
  expect values("height", clashing_field(), :flat(100), area_at(2, 1, 41, 1)) == [
    "height, 2,1 41x1: 1 of 41 cells disputed",
    "  3,1 1x1: 95",
    "  4,1 39x1: 100",
    "  disputed 2,1 1x1: 95 or 7",
  ]
}

test "a window is drawn up to 40 cells each way" {
  window = area_at(0, 0, each(40, 41), each(40, 41))
  lines = values("height", Tiling.filled(window, History(:plain(1))), :flat(1), window)
  expect lines.size == if window == area_at(0, 0, 40, 40) { 41 } else { 2 }
}

test "a dispute lists all of its values, however many there are" {
  grid = area_at(0, 0, 1, 1)
  ann = after_clash(grid, :flat(100), [:set(9), :set(8), :set(7)])
  expect values("height", ann.fields[0], :flat(100), grid)
    == ["height, 0,0 1x1: 1 of 1 cells disputed", "  9*", "  disputed 0,0 1x1: 9 or 8 or 7"]
}

test "pieces show who made each edit" {
  expect pieces("height", clashing_field(), area_at(0, 1, 3, 1), ["ann", "bob"]) == [
    "height, 0,1 3x1: 3 pieces",
    "  0,1 1x1: 7 (ann@1)",
    "  1,1 1x1: 100 (start) -5 (bob@1) or 7 (ann@1)",
    "  2,1 1x1: 100 (start) -5 (bob@2) or 7 (ann@1)",
  ]
}

test "a listed value that comes from the map has its form, over holes too" {
  grid = area_at(0, 0, 41, 1)
  source = map_of(41, List.filled_by(41, x => x % 3), no_data: 0)
  var ann = Replica(0, grid, [source])
  _ = ann.make(Edit { field: 0, area: area_at(0, 0, 1, 1), action: :set(0) })
  _ = ann.make(Edit { field: 0, area: area_at(0, 0, 20, 1), action: :add(5) })
  _ = ann.make(Edit { field: 0, area: area_at(10, 0, 10, 1), action: :add(-5) })
  expect values("height", ann.fields[0], source, grid) == [
    "height, 0,0 41x1: 0 of 41 cells disputed",
    "  0,0 1x1: 0",
    "  1,0 9x1: map+5",
    "  10,0 31x1: map",
  ]
}
