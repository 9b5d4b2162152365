import ./replica { Edit, Replica }
import ./small_grid { area_at }

fn clashing_field() -> Tiling<History> {
  grid = area_at(0, 0, 100, 2)
  var ann = Replica(0, grid, [100]), bob = Replica(1, grid, [100])
  ann.make(Edit { field: 0, area: area_at(0, 0, 3, 2), action: :set(7) })
  for x in 1..4 {
    bob.make(Edit { field: 0, area: area_at(x, 1, 1, 1), action: :add(-5) })
  }

  expect ann.merge(bob.patch_for(ann.seen) else panic("bob has news")) == :merged
  ann.fields[0]
}

test "a small window is drawn, and disputes with the same values are joined" {
  expect values("height", clashing_field(), area_at(0, 0, 5, 2)) == [
    "height, 0,0 5x2: 2 of 10 cells disputed",
    "    7    7    7  100  100",
    "    7   95*  95*  95  100",
    "  disputed 1,1 2x1: 95 or 7",
  ]
}

test "a large window is listed" {
  expect values("height", clashing_field(), area_at(2, 1, 41, 1)) == [
    "height, 2,1 41x1: 1 of 41 cells disputed",
    "  3,1 1x1: 95",
    "  4,1 39x1: 100",
    "  disputed 2,1 1x1: 95 or 7",
  ]
}

test "pieces show who made each edit" {
  expect pieces("height", clashing_field(), area_at(0, 1, 3, 1), ["ann", "bob"]) == [
    "height, 0,1 3x1: 3 pieces",
    "  0,1 1x1: 7 (ann@1)",
    "  1,1 1x1: 100 (start) -5 (bob@1) or 7 (ann@1)",
    "  2,1 1x1: 100 (start) -5 (bob@2) or 7 (ann@1)",
  ]
}
