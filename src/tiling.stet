// A value for every cell of a grid, kept as rectangular pieces whose cells share one value.
import ./rect { Cell, Rect }

pub data Piece<V> { area: Rect, value: V }

pub type Tiling<V> { pub readonly bounds: Rect, pub readonly pieces: List<Piece<V>> }
  // The pieces cover the grid exactly once, and nothing outside it.
  claim every cell: Cell { coverage(@pieces, cell) == Int(@bounds.has(cell)) }

// How many of the pieces a cell lies in.
pub spec fn coverage<V>(pieces: [Piece<V>], cell: Cell) -> Int {
  pieces.count(piece => piece.area.has(cell))
}

pub fn Tiling.filled<V>(bounds: Rect, take value: V) -> Tiling<V> {
  Tiling { bounds, pieces: [Piece { area: bounds, value }] }
}

pub fn Tiling.at<V: Copy>(self, cell: Cell) -> V? {
  index = try @pieces.find_where(piece => piece.area.has(cell))
  @pieces[index].value
}

// Changes the value of each cell in an area, by splitting pieces and then rejoining them.
pub fn Tiling.update<V: Equal + Copy + Owned>(edit self, area: Rect, change: fn(V) -> V) {
  update_pieces(edit @pieces, area, change)
}

// Combines each cell's value with that of the piece that's laid over it, if there is one.
pub fn Tiling.overlay<V: Equal + Copy + Owned>(
  edit self,
  layer: [Piece<V>],
  combine: fn(V, V) -> V,
) {
  overlay_pieces(edit @pieces, copy layer, combine)
}

// Returns the pieces that a window falls into if only a summary of each value matters.
// They're in reading order.
pub fn Tiling.view<V, W: Equal + Copy>(self, window: Rect, summary: fn(V) -> W) -> List<Piece<W>> {
  var visible = List<Piece<W>>()
  for piece in @pieces {
    if piece.area.overlap(window) is some(area) {
      visible.push(Piece { area, value: summary(piece.value) })
    }
  }

  rejoined(visible).sorted_by(piece => (piece.area.top, piece.area.left))
}

fn update_pieces<V: Equal + Copy + Owned>(
  edit pieces: List<Piece<V>>,
  area: Rect,
  change: fn(V) -> V,
) {
  claim every cell: Cell { coverage(pieces, cell) == coverage(old pieces, cell) }

  // Only a piece that touches the area can be split, or can join one that was.
  near = remove_touching(edit pieces, area)
  pieces.append(rejoined(split(near, area, change)))
}

// Halves the layer again and again, and gives each half only the pieces near it, so that a large
// layer doesn't cost a pass over the whole grid for each of its pieces.
fn overlay_pieces<V: Equal + Copy + Owned>(
  edit pieces: List<Piece<V>>,
  take layer: List<Piece<V>>,
  combine: fn(V, V) -> V,
) {
  claim every cell: Cell { coverage(pieces, cell) == coverage(old pieces, cell) }

  if layer.is_empty() { return }
  if layer is [only] {
    return update_pieces(edit pieces, only.area, value => combine(value, only.value))
  }

  extent = extent_of(layer)
  is_wide = extent.width() > extent.height()
  layer.sort_by_int(piece => if is_wide { piece.area.left } else { piece.area.top })
  second_half = layer.split_off(layer.size / 2)

  var near = remove_touching(edit pieces, extent)
  overlay_pieces(edit near, layer, combine)
  overlay_pieces(edit near, second_half, combine)
  pieces.append(near)
}

fn extent_of<V>(pieces: [Piece<V>]) -> Rect {
  require not pieces.is_empty()

  var extent = pieces[0].area
  for piece in pieces { extent = extent.stretched_to(piece.area) }
  extent
}

fn remove_touching<V>(edit pieces: List<Piece<V>>, area: Rect) -> List<Piece<V>> {
  claim every cell: Cell {
    coverage(pieces, cell) + coverage(result, cell) == coverage(old pieces, cell)
  }

  var removed = List<Piece<V>>(), index = 0
  while index < pieces.size {
    invariant every cell: Cell {
      coverage(pieces, cell) + coverage(removed, cell) == coverage(old pieces, cell)
    }

    if pieces[index].area.touches(area) {
      removed.push(pieces.swap_remove(index))
    } else {
      index += 1
    }
  }

  removed
}

fn add_pieces<V: Copy>(edit pieces: List<Piece<V>>, areas: [Rect], value: V) {
  from value
  claim every cell: Cell {
    coverage(pieces, cell) == coverage(old pieces, cell) + areas.count(area => area.has(cell))
  }

  for area in areas { pieces.push(Piece { area, value }) }
}

// Cuts the pieces along an area's edges, and changes the parts that are inside it.
fn split<V: Copy>(pieces: [Piece<V>], area: Rect, change: fn(V) -> V) -> List<Piece<V>> {
  claim every cell: Cell { coverage(result, cell) == coverage(pieces, cell) }

  var parts = List<Piece<V>>()
  for at, piece in pieces {
    invariant every cell: Cell { coverage(parts, cell) == coverage(pieces[..at], cell) }

    if piece.area.overlap(area) is some(inside) {
      parts.push(Piece { area: inside, value: change(piece.value) })
      add_pieces(edit parts, piece.area.around(inside), piece.value)
    } else {
      parts.push(piece)
    }
  }

  parts
}

fn Piece.can_join<V: Equal>(self, other: Piece<V>) -> Bool {
  @area.can_join(other.area) and @value == other.value
}

// Joins pieces until no two can join. It sweeps down the grid, so that each piece is only compared
// with the open ones, which reach the row that the sweep has come to.
fn rejoined<V: Equal + Copy>(take pieces: List<Piece<V>>) -> List<Piece<V>> {
  claim every cell: Cell { coverage(result, cell) == coverage(old pieces, cell) }

  pieces.sort_by_int(piece => -piece.area.top)
  var finished = List<Piece<V>>(), open = List<Piece<V>>()
  while pieces.pop() is some(piece) {
    invariant every cell: Cell {
      coverage(finished, cell) + coverage(open, cell) + coverage(pieces, cell)
        == coverage(old pieces, cell)
    }

    unswept = Rect { left: 0, top: piece.area.top, right: Int.max_value(), bottom: Int.max_value() }
    still_open = remove_touching(edit open, unswept)
    finished.append(replace(edit open, still_open))
    add_and_join(edit open, piece)
  }

  finished.append(open)
  finished
}

fn add_and_join<V: Equal + Copy>(edit pieces: List<Piece<V>>, take added: Piece<V>) {
  claim every cell: Cell {
    coverage(pieces, cell) == coverage(old pieces, cell) + Int((old added).area.has(cell))
  }

  var waiting: List<Piece<V>> = [added]
  while waiting.pop() is some(piece) {
    invariant every cell: Cell {
      coverage(pieces, cell) + coverage(waiting, cell)
        == coverage(old pieces, cell) + Int((old added).area.has(cell))
    }

    if pieces.find_where(other => piece.can_join(other)) is some(index) {
      neighbor = pieces.swap_remove(index)
      add_pieces(edit waiting, piece.area.joined(neighbor.area), piece.value)
    } else {
      pieces.push(piece)
    }
  }
}
