// A value for every cell of a grid, kept as rectangular pieces whose cells share one value.
import ./rect { Cell, Rect }

pub data Piece<V> { area: Rect, value: V }

pub type Tiling<V> { pub readonly bounds: Rect, pub readonly pieces: List<Piece<V>> }
  // The pieces cover the grid exactly once, and nothing outside it.
  claim every cell: Cell { coverage(@pieces, cell) == Int(@bounds.has(cell)) }
  claim every method { @bounds == old @bounds }

// How many of the pieces a cell lies in.
pub spec fn coverage<V>(pieces: [Piece<V>], cell: Cell) -> Int {
  pieces.count(piece => piece.area.has(cell))
}

// How many of them give it this value.
pub spec fn copies<V: Equal>(pieces: [Piece<V>], cell: Cell, value: V) -> Int {
  pieces.count(piece => piece.area.has(cell) and piece.value == value)
}

pub spec fn holds<V: Equal>(pieces: [Piece<V>], cell: Cell, value: V) -> Bool {
  copies(pieces, cell, value) > 0
}

proof fn copies_cover<V: Equal>(pieces: [Piece<V>], cell: Cell, value: V) {
  about copies(pieces, cell, value)
  claim copies(pieces, cell, value) <= coverage(pieces, cell)
}

// Says whether laying the `kept` pieces over `after` would give each cell its value from `before`.
pub spec fn can_restore<V: Equal>(kept: [Piece<V>], after: [Piece<V>], before: [Piece<V>]) -> Bool {
  (every cell: Cell { coverage(kept, cell) <= coverage(before, cell) })
    and every cell: Cell, value: V {
      if coverage(before, cell) == 1 and holds(before, cell, value) {
        if coverage(kept, cell) == 0 { holds(after, cell, value) } else { holds(kept, cell, value) }
      }
    }
}

pub fn Tiling.filled<V>(bounds: Rect, take value: V) -> Tiling<V> {
  Tiling { bounds, pieces: [Piece { area: bounds, value }] }
}

pub fn Tiling.at<V: Equal + Copy>(self, cell: Cell) -> V? {
  claim (result is not none) == @bounds.has(cell)
  claim every value: V { (result == value) == holds(@pieces, cell, value) }

  index = try @pieces.find_where(piece => piece.area.has(cell))
  @pieces[index].value
}

// Changes the value of each cell in an area, by splitting pieces and then rejoining them. Returns
// the cells that changed, with the values that they had.
pub fn Tiling.update<V: Equal + Copy + Owned>(
  edit self,
  area: Rect,
  change: fn(V) -> V,
) -> List<Piece<V>> {
  claim can_restore(result, @pieces, old @pieces)
  claim every cell: Cell, value: V {
    if holds(old @pieces, cell, value) {
      holds(@pieces, cell, if area.has(cell) { change(value) } else { value })
    }
  }

  update_pieces(edit @pieces, area, change)
}

// Combines each cell's value with that of the piece that's laid over it, if there is one.
pub fn Tiling.overlay<V: Equal + Copy + Owned, W: Equal + Copy + Owned>(
  edit self,
  layer: [Piece<W>],
  combine: fn(V, W) -> V,
) {
  claim every cell: Cell, ours: V {
    if holds(old @pieces, cell, ours) and coverage(layer, cell) == 0 { holds(@pieces, cell, ours) }
  }

  claim every cell: Cell, ours: V, theirs: W {
    if holds(old @pieces, cell, ours)
        and coverage(layer, cell) == 1
        and holds(layer, cell, theirs) {
      holds(@pieces, cell, combine(ours, theirs))
    }
  }

  overlay_pieces(edit @pieces, copy layer, combine)
}

// Returns the pieces that a window falls into if only a summary of each value matters.
// They're in reading order.
pub fn Tiling.view<V: Equal, W: Equal + Copy>(
  self,
  window: Rect,
  summary: fn(V) -> W,
) -> List<Piece<W>> {
  claim every cell: Cell {
    coverage(result, cell) == Int(window.has(cell) and @bounds.has(cell))
  }

  claim every cell: Cell, value: V {
    if window.has(cell) and holds(@pieces, cell, value) { holds(result, cell, summary(value)) }
  }

  tidied(@clipped(window, summary))
}

// Returns the part that's inside a window, if any is.
pub fn Tiling.cropped<V: Equal + Copy>(self, window: Rect) -> Tiling<V>? {
  Tiling { bounds: try @bounds.overlap(window), pieces: @clipped(window, each => each) }
}

fn Tiling.clipped<V: Equal, W: Equal + Copy>(
  self,
  window: Rect,
  summary: fn(V) -> W,
) -> List<Piece<W>> {
  claim every cell: Cell {
    coverage(result, cell) == Int(window.has(cell) and @bounds.has(cell))
  }

  claim every cell: Cell, value: V {
    if window.has(cell) and holds(@pieces, cell, value) { holds(result, cell, summary(value)) }
  }

  var visible = List<Piece<W>>()
  for at, piece in @pieces {
    invariant every cell: Cell {
      coverage(visible, cell) == if window.has(cell) { coverage(@pieces[..at], cell) } else { 0 }
    }

    invariant every cell: Cell, value: V {
      if window.has(cell) and holds(@pieces[..at], cell, value) {
        holds(visible, cell, summary(value))
      }
    }

    if piece.area.overlap(window) is some(area) {
      visible.push(Piece { area, value: summary(piece.value) })
    }
  }

  visible
}

// Joins the pieces that can join, and puts them in reading order.
pub fn tidied<V: Equal + Copy>(take pieces: List<Piece<V>>) -> List<Piece<V>> {
  claim every cell: Cell { coverage(result, cell) == coverage(old pieces, cell) }
  claim every cell: Cell, value: V {
    copies(result, cell, value) == copies(old pieces, cell, value)
  }

  rejoined(pieces).sorted_by(piece => (piece.area.top, piece.area.left))
}

fn update_pieces<V: Equal + Copy + Owned>(
  edit pieces: List<Piece<V>>,
  area: Rect,
  change: fn(V) -> V,
) -> List<Piece<V>> {
  claim can_restore(result, pieces, old pieces)
  claim every cell: Cell { coverage(pieces, cell) == coverage(old pieces, cell) }
  claim every cell: Cell, value: V {
    if holds(old pieces, cell, value) {
      holds(pieces, cell, if area.has(cell) { change(value) } else { value })
    }
  }

  // Only a piece that touches the area can be split, or can join one that was.
  near = remove_touching(edit pieces, area)
  (parts, replaced) = split(near, area, change)
  pieces.append(rejoined(parts))
  replaced
}

// Halves the layer again and again, and gives each half only the pieces near it, so that a large
// layer doesn't cost a pass over the whole grid for each of its pieces.
fn overlay_pieces<V: Equal + Copy + Owned, W: Equal + Copy + Owned>(
  edit pieces: List<Piece<V>>,
  take layer: List<Piece<W>>,
  combine: fn(V, W) -> V,
) {
  claim every cell: Cell { coverage(pieces, cell) == coverage(old pieces, cell) }
  claim every cell: Cell, ours: V {
    if holds(old pieces, cell, ours) and coverage(old layer, cell) == 0 {
      holds(pieces, cell, ours)
    }
  }

  claim every cell: Cell, ours: V, theirs: W {
    if holds(old pieces, cell, ours)
        and coverage(old layer, cell) == 1
        and holds(old layer, cell, theirs) {
      holds(pieces, cell, combine(ours, theirs))
    }
  }

  if layer.is_empty() { return }
  if layer is [only] {
    _ = update_pieces(edit pieces, only.area, value => combine(value, only.value))
    return
  }

  extent = extent_of(layer)
  is_wide = extent.width() > extent.height()
  layer.sort_by_int(piece => if is_wide { piece.area.left } else { piece.area.top })
  second_half = layer.split_off(layer.size / 2)

  // Between them, the halves have each of the layer's cells.
  spec first_half = layer
  prove every cell: Cell {
    coverage(first_half, cell) + coverage(second_half, cell) == coverage(old layer, cell)
  }

  prove every cell: Cell, value: W {
    copies(first_half, cell, value) + copies(second_half, cell, value)
      == copies(old layer, cell, value)
  }

  var near = remove_touching(edit pieces, extent)
  overlay_pieces(edit near, layer, combine)
  overlay_pieces(edit near, second_half, combine)
  pieces.append(near)
}

// Like `Tiling.overlay`, for pieces that cover only a part of the grid.
pub fn overlay_part<V: Equal + Copy + Owned>(
  edit pieces: List<Piece<V>>,
  layer: [Piece<V>],
  combine: fn(V, V) -> V,
) {
  claim every cell: Cell { coverage(pieces, cell) == coverage(old pieces, cell) }
  claim every cell: Cell, ours: V {
    if holds(old pieces, cell, ours) and coverage(layer, cell) == 0 { holds(pieces, cell, ours) }
  }

  claim every cell: Cell, ours: V, theirs: V {
    if holds(old pieces, cell, ours) and coverage(layer, cell) == 1 and holds(layer, cell, theirs) {
      holds(pieces, cell, combine(ours, theirs))
    }
  }

  if pieces.is_empty() { return }
  extent = extent_of(pieces)
  overlay_pieces(edit pieces, layer.filter(piece => piece.area.touches(extent)), combine)
}

fn extent_of<V>(pieces: [Piece<V>]) -> Rect {
  require not pieces.is_empty()
  claim every cell: Cell {
    if coverage(pieces, cell) > 0 { result.has(cell) }
  }

  var extent = pieces[0].area
  for piece in pieces { extent = extent.stretched_to(piece.area) }

  extent
}

fn remove_touching<V: Equal>(edit pieces: List<Piece<V>>, area: Rect) -> List<Piece<V>> {
  claim every cell: Cell {
    coverage(pieces, cell) + coverage(result, cell) == coverage(old pieces, cell)
  }

  claim every cell: Cell, value: V {
    copies(pieces, cell, value) + copies(result, cell, value) == copies(old pieces, cell, value)
  }

  claim every cell: Cell {
    if area.has(cell) { coverage(pieces, cell) == 0 }
  }

  var removed = List<Piece<V>>(), index = 0
  while index < pieces.size {
    invariant every cell: Cell {
      coverage(pieces, cell) + coverage(removed, cell) == coverage(old pieces, cell)
    }

    invariant every cell: Cell, value: V {
      copies(pieces, cell, value) + copies(removed, cell, value) == copies(old pieces, cell, value)
    }

    invariant every done in 0..index { not pieces[done].area.touches(area) }

    if pieces[index].area.touches(area) {
      removed.push(pieces.swap_remove(index))
    } else {
      index += 1
    }
  }

  removed
}

pub fn add_pieces<V: Equal + Copy>(edit pieces: List<Piece<V>>, areas: [Rect], value: V) {
  from value
  claim every cell: Cell {
    coverage(pieces, cell) == coverage(old pieces, cell) + areas.count(area => area.has(cell))
  }

  claim every cell: Cell, other: V {
    copies(pieces, cell, other)
      == copies(old pieces, cell, other)
        + if other == value { areas.count(area => area.has(cell)) } else { 0 }
  }

  for area in areas { pieces.push(Piece { area, value }) }
}

// Cuts the pieces along an area's edges, and changes the parts that are inside it. Returns all the
// parts, and then those that changed, as they were.
fn split<V: Equal + Copy>(
  pieces: [Piece<V>],
  area: Rect,
  change: fn(V) -> V,
) -> (List<Piece<V>>, List<Piece<V>>) {
  claim can_restore(result.1, result.0, pieces)
  claim every cell: Cell { coverage(result.0, cell) == coverage(pieces, cell) }
  claim every cell: Cell, value: V {
    if holds(pieces, cell, value) {
      holds(result.0, cell, if area.has(cell) { change(value) } else { value })
    }
  }

  var parts = List<Piece<V>>(), replaced = List<Piece<V>>()
  for at, piece in pieces {
    invariant can_restore(replaced, parts, pieces[..at])
    invariant every cell: Cell { coverage(parts, cell) == coverage(pieces[..at], cell) }
    invariant every cell: Cell, value: V {
      if holds(pieces[..at], cell, value) {
        holds(parts, cell, if area.has(cell) { change(value) } else { value })
      }
    }

    if piece.area.overlap(area) is some(inside) {
      changed = change(piece.value)
      if changed != piece.value { replaced.push(Piece { area: inside, value: piece.value }) }
      parts.push(Piece { area: inside, value: changed })
      add_pieces(edit parts, piece.area.around(inside), piece.value)
    } else {
      parts.push(piece)
    }
  }

  (parts, replaced)
}

fn Piece.can_join<V: Equal>(self, other: Piece<V>) -> Bool {
  @area.can_join(other.area) and @value == other.value
}

// Joins pieces until no two can join. It sweeps down the grid, so that each piece is only compared
// with the open ones, which reach the row that the sweep has come to. What a join leaves below that
// row waits for the sweep too. Joined at once, each column of a slope would recut all of its steps.
fn rejoined<V: Equal + Copy>(take pieces: List<Piece<V>>) -> List<Piece<V>> {
  claim every cell: Cell { coverage(result, cell) == coverage(old pieces, cell) }
  claim every cell: Cell, value: V {
    copies(result, cell, value) == copies(old pieces, cell, value)
  }

  pieces.sort_with((one, other) => is_swept_before(other, one))
  var waiting = SweepQueue { sorted: pieces, added: Heap() }
  var finished = List<Piece<V>>(), open = List<Piece<V>>(), row = 0
  while waiting.pop() is some(piece) {
    invariant every cell: Cell {
      coverage(finished, cell) + coverage(open, cell) + waiting.coverage(cell)
        == coverage(old pieces, cell)
    }

    invariant every cell: Cell, value: V {
      copies(finished, cell, value) + copies(open, cell, value) + waiting.copies(cell, value)
        == copies(old pieces, cell, value)
    }

    if piece.area.top > row {
      row = piece.area.top
      unswept = Rect { left: 0, top: row, right: Int.max_value(), bottom: Int.max_value() }
      still_open = remove_touching(edit open, unswept)
      finished.append(replace(edit open, still_open))
    }

    open_or_join(edit open, edit waiting, piece)
  }

  finished.append(open)
  finished
}

// If the piece can join an open one, the parts that they make go back to wait.
fn open_or_join<V: Equal + Copy>(
  edit open: List<Piece<V>>,
  edit waiting: SweepQueue<V>,
  take piece: Piece<V>,
) {
  claim every cell: Cell {
    coverage(open, cell) + waiting.coverage(cell)
      == coverage(old open, cell) + (old waiting).coverage(cell) + Int((old piece).area.has(cell))
  }

  claim every cell: Cell, value: V {
    copies(open, cell, value) + waiting.copies(cell, value)
      == copies(old open, cell, value)
        + (old waiting).copies(cell, value)
        + copies([old piece], cell, value)
  }

  if open.find_last_where(other => piece.can_join(other)) is some(index) {
    neighbor = open.swap_remove(index)
    waiting.add(piece.area.joined(neighbor.area), piece.value)
  } else {
    open.push(piece)
  }
}

// In a row, tall pieces join first, so that a short one cuts them all at once and not one by one.
fn is_swept_before<V>(one: Piece<V>, other: Piece<V>) -> Bool {
  (one.area.top, -one.area.bottom, one.area.left)
    < (other.area.top, -other.area.bottom, other.area.left)
}

// The pieces that a sweep has yet to come to. Those that it began with are sorted, last to first,
// which is quicker than putting them all through the heap.
type SweepQueue<V> { sorted: List<Piece<V>>, added: Heap<Piece<V>> }

spec fn SweepQueue.coverage<V>(self, cell: Cell) -> Int {
  coverage(@sorted, cell) + coverage(@added.items(), cell)
}

spec fn SweepQueue.copies<V: Equal>(self, cell: Cell, value: V) -> Int {
  copies(@sorted, cell, value) + copies(@added.items(), cell, value)
}

fn SweepQueue.add<V: Equal + Copy>(edit self, areas: [Rect], value: V) {
  from value
  claim every cell: Cell {
    @coverage(cell) == (old self).coverage(cell) + areas.count(area => area.has(cell))
  }

  claim every cell: Cell, other: V {
    @copies(cell, other)
      == (old self).copies(cell, other)
        + if other == value { areas.count(area => area.has(cell)) } else { 0 }
  }

  for area in areas { @added.push(Piece { area, value }, is_swept_before) }
}

fn SweepQueue.pop<V: Equal + Copy>(edit self) -> Piece<V>? {
  claim every cell: Cell {
    @coverage(cell) + Int(result is some(piece) and piece.area.has(cell))
      == (old self).coverage(cell)
  }

  claim every cell: Cell, value: V {
    @copies(cell, value)
        + Int(result is some(piece) and piece.area.has(cell) and piece.value == value)
      == (old self).copies(cell, value)
  }

  part = @added.peek() else return @sorted.pop()
  if @sorted.last() is some(next) and is_swept_before(next, part) { return @sorted.pop() }
  @added.pop(is_swept_before)
}
