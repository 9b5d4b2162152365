// A value for every cell of a grid, kept as rectangular pieces whose cells share one value.
import ./cutting
import ./piece { Piece, can_restore, coverage, holds }
import ./rect { Cell, Rect }
import ./rejoining { rejoined_in_reading_order }

pub type Tiling<V> { pub readonly bounds: Rect, pub readonly pieces: List<Piece<V>> }
  // The pieces cover the grid exactly once, and nothing outside it.
  claim every cell: Cell { coverage(@pieces, cell) == Int(@bounds.has(cell)) }
  claim every method { @bounds == old @bounds }

pub fn Tiling.filled<V>(bounds: Rect, take value: V) -> Tiling<V> {
  Tiling { bounds, pieces: [Piece { area: bounds, value }] }
}

pub fn Tiling.at<V: Equal + Copy>(self, cell: Cell) -> V? {
  claim (result is not none) == @bounds.has(cell)
  claim every value: V { (result == value) == holds(@pieces, cell, value) }

  index = try @pieces.find_where(piece => piece.area.has(cell))
  @pieces[index].value
}

// Changes the value of each cell in an area, by splitting pieces and then rejoining them. Returns
// the cells that changed, with the values that they had.
pub fn Tiling.update<V: Equal + Copy + Owned>(
  edit self,
  area: Rect,
  change: fn(V) -> V,
) -> List<Piece<V>> {
  claim can_restore(result, @pieces, old @pieces)
  claim every cell: Cell, value: V {
    if holds(old @pieces, cell, value) {
      holds(@pieces, cell, if area.has(cell) { change(value) } else { value })
    }
  }

  cutting.update(edit @pieces, area, change)
}

// Combines each cell's value with that of the piece that's laid over it, if there is one.
pub fn Tiling.overlay<V: Equal + Copy + Owned, W: Equal + Copy + Owned>(
  edit self,
  layer: [Piece<W>],
  combine: fn(V, W) -> V,
) {
  claim every cell: Cell, ours: V {
    if holds(old @pieces, cell, ours) and coverage(layer, cell) == 0 { holds(@pieces, cell, ours) }
  }

  claim every cell: Cell, ours: V, theirs: W {
    if holds(old @pieces, cell, ours)
        and coverage(layer, cell) == 1
        and holds(layer, cell, theirs) {
      holds(@pieces, cell, combine(ours, theirs))
    }
  }

  cutting.overlay(edit @pieces, copy layer, combine)
}

// Returns the pieces that a window falls into if only a summary of each value matters.
// They're in reading order.
pub fn Tiling.view<V: Equal, W: Equal + Copy>(
  self,
  window: Rect,
  summary: fn(V) -> W,
) -> List<Piece<W>> {
  claim every cell: Cell {
    coverage(result, cell) == Int(window.has(cell) and @bounds.has(cell))
  }

  claim every cell: Cell, value: V {
    if window.has(cell) and holds(@pieces, cell, value) { holds(result, cell, summary(value)) }
  }

  rejoined_in_reading_order(@clipped(window, summary))
}

// Returns the part that's inside a window, if any is.
pub fn Tiling.cropped<V: Equal + Copy>(self, window: Rect) -> Tiling<V>? {
  Tiling { bounds: try @bounds.overlap(window), pieces: @clipped(window, each => each) }
}

fn Tiling.clipped<V: Equal, W: Equal + Copy>(
  self,
  window: Rect,
  summary: fn(V) -> W,
) -> List<Piece<W>> {
  claim every cell: Cell {
    coverage(result, cell) == Int(window.has(cell) and @bounds.has(cell))
  }

  claim every cell: Cell, value: V {
    if window.has(cell) and holds(@pieces, cell, value) { holds(result, cell, summary(value)) }
  }

  var visible = List<Piece<W>>()
  for at, piece in @pieces {
    invariant every cell: Cell {
      coverage(visible, cell) == if window.has(cell) { coverage(@pieces[..at], cell) } else { 0 }
    }

    invariant every cell: Cell, value: V {
      if window.has(cell) and holds(@pieces[..at], cell, value) {
        holds(visible, cell, summary(value))
      }
    }

    if piece.area.overlap(window) is some(area) {
      visible.push(Piece { area, value: summary(piece.value) })
    }
  }

  visible
}
