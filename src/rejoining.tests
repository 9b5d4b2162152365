import random
import ./small_grid { area_at, cells_of }
import ./tiling { Tiling }

// The cutting that pieces should have: the runs of one color in each row, with equal runs stacked.
fn widest_pieces(tiling: Tiling<Int>) -> List<Piece<Int>> {
  var pieces = List<Piece<Int>>()
  for run in cells_of(tiling.bounds).chunks_by(cell => (cell.y, tiling.at(cell))) {
    area = area_at(run[0].x, run[0].y, run.size, 1)
    value = tiling.at(run[0]) else panic("the cell is in the grid")
    above = pieces.find_where(piece => {
      (piece.area.left, piece.area.right, piece.area.bottom, piece.value)
        == (area.left, area.right, area.top, value)
    })

    if above is some(index) {
      pieces[index].area = pieces[index].area.stretched_to(area)
    } else {
      pieces.push(Piece { area, value })
    }
  }

  pieces
}

test "columns in any order rejoin into pieces that are as wide as can be, and then as tall" (
  seed: Int,
) {
  var rng = random.new(seed), tiling = Tiling.filled(area_at(0, 0, 12, 12), 0)
  var columns = List<Piece<Int>>()
  for x in 0..12 {
    var y = 0
    while y < 12 {
      column = Piece { area: area_at(x, y, 1, rng.between(1, 12 - y)), value: Int(rng.chance(0.7)) }
      _ = tiling.update(column.area, _ => column.value)
      columns.push(column)
      y = column.area.bottom
    }
  }

  rng.shuffle(edit columns)
  expect rejoined_in_reading_order(columns) == widest_pieces(tiling)
}
