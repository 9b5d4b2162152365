import ./history { Action }
import ./replica { Edit, Replica }
import ./small_grid { area_at, map_of }

const grid = area_at(0, 0, 3, 2)

fn written(source: Source, area: Rect, action: Action) -> Text {
  var ann = Replica(0, grid, [source]), file = List<u8>()
  _ = ann.make(Edit { field: 0, area, action })
  Export(Undisputed(ann.fields[0], source)).write(bytes => file.extend(bytes))
  file.into_text_lossy()
}

test "a field without a map gets a plain header" {
  expect written(:flat(7), area_at(1, 0, 1, 2), :set(-10))
    == "ncols 3\nnrows 2\nxllcorner 0\nyllcorner 0\ncellsize 1\n7 -10 7\n7 -10 7\n"
}

test "a map keeps its header and its holes" {
  expect written(map_of(3, [1, -9, 3, 4, 5, 6], no_data: -9), area_at(0, 0, 2, 2), :add(10))
    == "ncols 3\nnrows 2\nNODATA_value -9\n11 -9 3\n14 15 6\n"
}

test "a value beyond 64 bits is refused, and one at the limit isn't" {
  (limit, step) = each((Int.max_value(), 1), (Int.min_value(), -1))
  source = map_of(3, [0, 0, 0, 0, 0, limit - step])
  expect written(source, grid, :add(step)).ends_with(" {limit}\n")
  expect written(source, grid, :add(2 * step)) fails TooLarge { cell: Cell { x: 2, y: 1 } }
  expect written(:flat(limit), area_at(1, 1, 2, 1), :add(step)) fails TooLarge {
    cell: Cell { x: 1, y: 1 },
  }

  expect written(map_of(3, [0, 0, 0, 0, 0, limit], no_data: limit), grid, :add(step))
    .ends_with(" {limit}\n")
}
