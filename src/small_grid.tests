// A grid that's small enough to check cell by cell, and for generated rectangles to overlap often.
import random { Rng }
import ./history { Action }
import ./raster { Raster }
import ./rect { Cell, Rect }
import ./source { Source }

pub const grid = Rect { left: 0, top: 0, right: 6, bottom: 6 }

pub type Coordinate = Int where 0 <= it < 6
pub data Corners { x1: Coordinate, y1: Coordinate, x2: Coordinate, y2: Coordinate }

pub fn Corners.area(self) -> Rect {
  Rect {
    left: min(@x1, @x2),
    top: min(@y1, @y2),
    right: max(@x1, @x2) + 1,
    bottom: max(@y1, @y2) + 1,
  }
}

pub fn area_at(x: Int, y: Int, width: Int, height: Int) -> Rect {
  Rect { left: x, top: y, right: x + width, bottom: y + height }
}

pub fn cells_of(area: Rect) -> List<Cell> {
  var cells = List<Cell>()
  for y in area.top..area.bottom {
    for x in area.left..area.right { cells.push(Cell { x, y }) }
  }

  cells
}

pub fn map_of(width: Int, numbers: [Int], no_data: Int? = none) -> Source {
  var header: Text = "ncols {width}\nnrows {numbers.size / width}\n"
  if no_data is some(hole) { header.add("NODATA_value {hole}\n") }
  :map(Frozen.of(Raster { header: header.into_bytes(), no_data, width, numbers }))
}

pub fn random_corners(edit rng: Rng) -> Corners {
  Corners { x1: rng.below(6), y1: rng.below(6), x2: rng.below(6), y2: rng.below(6) }
}

// The numbers are small, so that clashing edits sometimes come to the same value.
pub fn random_action(edit rng: Rng) -> Action {
  match rng.below(5) {
    0 => :set(rng.between(-3, 3))
    1 => :settle(rng.between(-3, 3))
    2 => :pick(rng.below(3))
    else => :add(rng.between(-3, 3))
  }
}
