// Cuts and changes bare lists of pieces, which may cover only a part of the grid.
import ./piece { Piece, can_restore, copies, coverage, holds, remove_touching }
import ./rect { Cell, Rect }
import ./rejoining { rejoined }

// Changes the value of each cell in an area. Returns the cells that changed, as they were.
pub fn update<V: Equal + Copy + Owned>(
  edit pieces: List<Piece<V>>,
  area: Rect,
  change: fn(V) -> V,
) -> List<Piece<V>> {
  claim can_restore(result, pieces, old pieces)
  claim every cell: Cell { coverage(pieces, cell) == coverage(old pieces, cell) }
  claim every cell: Cell, value: V {
    if holds(old pieces, cell, value) {
      holds(pieces, cell, if area.has(cell) { change(value) } else { value })
    }
  }

  // Only a piece that touches the area can be split, or can join one that was.
  near = remove_touching(edit pieces, area)
  (parts, replaced) = split(near, area, change)
  pieces.append(rejoined(parts))
  replaced
}

// Combines each cell's value with that of the layer's piece over it, if there is one.
//
// It halves the layer again and again, and gives each half only the pieces near it, so that a large
// layer doesn't cost a pass over the whole grid for each of its pieces.
pub fn overlay<V: Equal + Copy + Owned, W: Equal + Copy + Owned>(
  edit pieces: List<Piece<V>>,
  take layer: List<Piece<W>>,
  combine: fn(V, W) -> V,
) {
  claim every cell: Cell { coverage(pieces, cell) == coverage(old pieces, cell) }
  claim every cell: Cell, ours: V {
    if holds(old pieces, cell, ours) and coverage(old layer, cell) == 0 {
      holds(pieces, cell, ours)
    }
  }

  claim every cell: Cell, ours: V, theirs: W {
    if holds(old pieces, cell, ours)
        and coverage(old layer, cell) == 1
        and holds(old layer, cell, theirs) {
      holds(pieces, cell, combine(ours, theirs))
    }
  }

  if layer.is_empty() { return }
  if layer is [only] {
    _ = update(edit pieces, only.area, value => combine(value, only.value))
    return
  }

  extent = extent_of(layer)
  is_wide = extent.width() > extent.height()
  layer.sort_by_int(piece => if is_wide { piece.area.left } else { piece.area.top })
  second_half = layer.split_off(layer.size / 2)

  // Between them, the halves have each of the layer's cells.
  spec first_half = layer
  prove every cell: Cell {
    coverage(first_half, cell) + coverage(second_half, cell) == coverage(old layer, cell)
  }

  prove every cell: Cell, value: W {
    copies(first_half, cell, value) + copies(second_half, cell, value)
      == copies(old layer, cell, value)
  }

  var near = remove_touching(edit pieces, extent)
  overlay(edit near, layer, combine)
  overlay(edit near, second_half, combine)
  pieces.append(near)
}

// Like `overlay`, but first drops the layer's pieces that are nowhere near these. That's quicker
// when these cover only a small part of the grid.
pub fn trim_and_overlay<V: Equal + Copy + Owned>(
  edit pieces: List<Piece<V>>,
  layer: [Piece<V>],
  combine: fn(V, V) -> V,
) {
  claim every cell: Cell { coverage(pieces, cell) == coverage(old pieces, cell) }
  claim every cell: Cell, ours: V {
    if holds(old pieces, cell, ours) and coverage(layer, cell) == 0 { holds(pieces, cell, ours) }
  }

  claim every cell: Cell, ours: V, theirs: V {
    if holds(old pieces, cell, ours) and coverage(layer, cell) == 1 and holds(layer, cell, theirs) {
      holds(pieces, cell, combine(ours, theirs))
    }
  }

  if pieces.is_empty() { return }
  extent = extent_of(pieces)
  overlay(edit pieces, layer.filter(piece => piece.area.touches(extent)), combine)
}

fn extent_of<V>(pieces: [Piece<V>]) -> Rect {
  require not pieces.is_empty()
  claim every cell: Cell {
    if coverage(pieces, cell) > 0 { result.has(cell) }
  }

  var extent = pieces[0].area
  for piece in pieces { extent = extent.stretched_to(piece.area) }

  extent
}

pub fn add_pieces<V: Equal + Copy>(edit pieces: List<Piece<V>>, areas: [Rect], value: V) {
  from value
  claim every cell: Cell {
    coverage(pieces, cell) == coverage(old pieces, cell) + areas.count(area => area.has(cell))
  }

  claim every cell: Cell, other: V {
    copies(pieces, cell, other)
      == copies(old pieces, cell, other)
        + if other == value { areas.count(area => area.has(cell)) } else { 0 }
  }

  for area in areas { pieces.push(Piece { area, value }) }
}

// Cuts the pieces along an area's edges, and changes the parts that are inside it. Returns all the
// parts, and then those that changed, as they were.
fn split<V: Equal + Copy>(
  pieces: [Piece<V>],
  area: Rect,
  change: fn(V) -> V,
) -> (List<Piece<V>>, List<Piece<V>>) {
  claim can_restore(result.1, result.0, pieces)
  claim every cell: Cell { coverage(result.0, cell) == coverage(pieces, cell) }
  claim every cell: Cell, value: V {
    if holds(pieces, cell, value) {
      holds(result.0, cell, if area.has(cell) { change(value) } else { value })
    }
  }

  var parts = List<Piece<V>>(), replaced = List<Piece<V>>()
  for at, piece in pieces {
    invariant can_restore(replaced, parts, pieces[..at])
    invariant every cell: Cell { coverage(parts, cell) == coverage(pieces[..at], cell) }
    invariant every cell: Cell, value: V {
      if holds(pieces[..at], cell, value) {
        holds(parts, cell, if area.has(cell) { change(value) } else { value })
      }
    }

    if piece.area.overlap(area) is some(inside) {
      changed = change(piece.value)
      if changed != piece.value { replaced.push(Piece { area: inside, value: piece.value }) }
      parts.push(Piece { area: inside, value: changed })
      add_pieces(edit parts, piece.area.around(inside), piece.value)
    } else {
      parts.push(piece)
    }
  }

  (parts, replaced)
}
