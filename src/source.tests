import ./clashes { after_clash }
import ./history { Action }
import ./replica { Edit, Replica }
import ./small_grid { area_at, map_of }

const grid = area_at(0, 0, 3, 3)

fn rough_map(numbers: [Int]) -> Source { map_of(3, numbers, no_data: -9) }

fn listed(state: Replica) -> List<Text> {
  state.sources[0].regions(state.fields[0], grid).map(region => "{region.area} {region.value}")
}

test "a rough map is one piece, even when it's adjusted all over and settled" {
  actions: List<Action> = each([], [:add(5)], [:add(5), :add(-1)])
  var state = after_clash(grid, rough_map([1, -9, 3, 4, 5, 6, -9, 8, 9]), actions)
  _ = state.make(Edit { field: 0, area: area_at(1, 1, 2, 1), action: each(:settle(1), :pick(0)) })
  expect state.piece_count() == 1
}

test "a piece is disputed in just the cells where its alternatives differ" {
  state = after_clash(grid, rough_map([1, 2, 3, 4, 75, 6, 7, 75, 9]), [:add(5), :set(80)])
  expect state.piece_count() == 1
  expect listed(state)
    == ["0,0 3x1 [map+5, 80]", "0,1 1x2 [map+5, 80]", "1,1 1x2 [map+5]", "2,1 1x2 [map+5, 80]"]
}

test "pick counts each cell's own values" {
  var state = after_clash(grid, rough_map([1, 1, 1, 2, 2, 2, 3, 4, 5]), [:add(0), :set(1), :set(2)])
  (index, regions) = each(
    (0, "0,0 3x3 [map]"),
    (1, "0,0 3x1 [2]; 0,1 3x2 [1]"),
    (2, "0,0 3x1 [map, 2]; 0,1 3x1 [map, 1]; 0,2 3x1 [2]"),
  )
  _ = state.make(Edit { field: 0, area: grid, action: :pick(index) })
  expect listed(state).join("; ") == regions
}
