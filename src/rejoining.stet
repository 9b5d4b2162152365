// Joins neighboring pieces that have equal values.
import ./piece { Piece, copies, coverage, remove_touching }
import ./rect { Cell, Rect }

pub fn rejoined_in_reading_order<V: Equal + Copy>(take pieces: List<Piece<V>>) -> List<Piece<V>> {
  claim every cell: Cell { coverage(result, cell) == coverage(old pieces, cell) }
  claim every cell: Cell, value: V {
    copies(result, cell, value) == copies(old pieces, cell, value)
  }

  rejoined(pieces).sorted_by(piece => (piece.area.top, piece.area.left))
}

// Joins pieces until no two can join. It sweeps down the grid, so that each piece is only compared
// with the open ones, which reach the row that the sweep has come to. What a join leaves below that
// row waits for the sweep too. Joined at once, each column of a slope would recut all of its steps.
pub fn rejoined<V: Equal + Copy>(take pieces: List<Piece<V>>) -> List<Piece<V>> {
  claim every cell: Cell { coverage(result, cell) == coverage(old pieces, cell) }
  claim every cell: Cell, value: V {
    copies(result, cell, value) == copies(old pieces, cell, value)
  }

  pieces.sort_with((one, other) => is_swept_before(other, one))
  var waiting = SweepQueue { sorted: pieces, added: Heap() }
  var finished = List<Piece<V>>(), open = List<Piece<V>>(), row = 0
  while waiting.pop() is some(piece) {
    invariant every cell: Cell {
      coverage(finished, cell) + coverage(open, cell) + waiting.coverage(cell)
        == coverage(old pieces, cell)
    }

    invariant every cell: Cell, value: V {
      copies(finished, cell, value) + copies(open, cell, value) + waiting.copies(cell, value)
        == copies(old pieces, cell, value)
    }

    if piece.area.top > row {
      row = piece.area.top

      // A piece that ends above this row is finished, whatever its columns. A bare list of pieces
      // has no bounds, so the unswept area goes as far right and down as any grid could.
      unswept = Rect { left: 0, top: row, right: Int.max_value(), bottom: Int.max_value() }
      still_open = remove_touching(edit open, unswept)
      finished.append(replace(edit open, still_open))
    }

    open_or_join(edit open, edit waiting, piece)
  }

  finished.append(open)
  finished
}

// If the piece can join an open one, the parts that they make go back to wait.
fn open_or_join<V: Equal + Copy>(
  edit open: List<Piece<V>>,
  edit waiting: SweepQueue<V>,
  take piece: Piece<V>,
) {
  claim every cell: Cell {
    coverage(open, cell) + waiting.coverage(cell)
      == coverage(old open, cell) + (old waiting).coverage(cell) + Int((old piece).area.has(cell))
  }

  claim every cell: Cell, value: V {
    copies(open, cell, value) + waiting.copies(cell, value)
      == copies(old open, cell, value)
        + (old waiting).copies(cell, value)
        + copies([old piece], cell, value)
  }

  if open.find_last_where(other => piece.can_join(other)) is some(index) {
    neighbor = open.swap_remove(index)
    waiting.add(piece.area.joined(neighbor.area), piece.value)
  } else {
    open.push(piece)
  }
}

// In a row, tall pieces join first, so that a short one cuts them all at once and not one by one.
fn is_swept_before<V>(one: Piece<V>, other: Piece<V>) -> Bool {
  (one.area.top, -one.area.bottom, one.area.left)
    < (other.area.top, -other.area.bottom, other.area.left)
}

// The pieces that a sweep has yet to come to. Those that it began with are sorted, last to first,
// which is quicker than putting them all through the heap.
type SweepQueue<V> { sorted: List<Piece<V>>, added: Heap<Piece<V>> }

spec fn SweepQueue.coverage<V>(self, cell: Cell) -> Int {
  coverage(@sorted, cell) + coverage(@added.items(), cell)
}

spec fn SweepQueue.copies<V: Equal>(self, cell: Cell, value: V) -> Int {
  copies(@sorted, cell, value) + copies(@added.items(), cell, value)
}

fn SweepQueue.add<V: Equal + Copy>(edit self, areas: [Rect], value: V) {
  from value
  claim every cell: Cell {
    @coverage(cell) == (old self).coverage(cell) + areas.count(area => area.has(cell))
  }

  claim every cell: Cell, other: V {
    @copies(cell, other)
      == (old self).copies(cell, other)
        + if other == value { areas.count(area => area.has(cell)) } else { 0 }
  }

  for area in areas { @added.push(Piece { area, value }, is_swept_before) }
}

fn SweepQueue.pop<V: Equal + Copy>(edit self) -> Piece<V>? {
  claim every cell: Cell {
    @coverage(cell) + Int(result is some(piece) and piece.area.has(cell))
      == (old self).coverage(cell)
  }

  claim every cell: Cell, value: V {
    @copies(cell, value)
        + Int(result is some(piece) and piece.area.has(cell) and piece.value == value)
      == (old self).copies(cell, value)
  }

  part = @added.peek() else return @sorted.pop()
  if @sorted.last() is some(next) and is_swept_before(next, part) { return @sorted.pop() }
  @added.pop(is_swept_before)
}
