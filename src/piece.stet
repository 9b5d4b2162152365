// A rectangle of cells that share one value, and the terms in which claims describe a list of them.
import ./rect { Cell, Rect }

pub data Piece<V> { area: Rect, value: V }

pub fn Piece.can_join<V: Equal>(self, other: Piece<V>) -> Bool {
  @area.can_join(other.area) and @value == other.value
}

// How many of the pieces a cell lies in.
pub spec fn coverage<V>(pieces: [Piece<V>], cell: Cell) -> Int {
  pieces.count(piece => piece.area.has(cell))
}

// How many of them give it this value.
pub spec fn copies<V: Equal>(pieces: [Piece<V>], cell: Cell, value: V) -> Int {
  pieces.count(piece => piece.area.has(cell) and piece.value == value)
}

pub spec fn holds<V: Equal>(pieces: [Piece<V>], cell: Cell, value: V) -> Bool {
  copies(pieces, cell, value) > 0
}

pub proof fn copies_cover<V: Equal>(pieces: [Piece<V>], cell: Cell, value: V) {
  about copies(pieces, cell, value)
  claim copies(pieces, cell, value) <= coverage(pieces, cell)
}

// Says whether laying the `kept` pieces over `after` would give each cell its value from `before`.
pub spec fn can_restore<V: Equal>(kept: [Piece<V>], after: [Piece<V>], before: [Piece<V>]) -> Bool {
  (every cell: Cell { coverage(kept, cell) <= coverage(before, cell) })
    and every cell: Cell, value: V {
      if coverage(before, cell) == 1 and holds(before, cell, value) {
        if coverage(kept, cell) == 0 { holds(after, cell, value) } else { holds(kept, cell, value) }
      }
    }
}

pub fn remove_touching<V: Equal>(edit pieces: List<Piece<V>>, area: Rect) -> List<Piece<V>> {
  claim every cell: Cell {
    coverage(pieces, cell) + coverage(result, cell) == coverage(old pieces, cell)
  }

  claim every cell: Cell, value: V {
    copies(pieces, cell, value) + copies(result, cell, value) == copies(old pieces, cell, value)
  }

  claim every cell: Cell {
    if area.has(cell) { coverage(pieces, cell) == 0 }
  }

  var removed = List<Piece<V>>(), index = 0
  while index < pieces.size {
    invariant every cell: Cell {
      coverage(pieces, cell) + coverage(removed, cell) == coverage(old pieces, cell)
    }

    invariant every cell: Cell, value: V {
      copies(pieces, cell, value) + copies(removed, cell, value) == copies(old pieces, cell, value)
    }

    invariant every done in 0..index { not pieces[done].area.touches(area) }

    if pieces[index].area.touches(area) {
      removed.push(pieces.swap_remove(index))
    } else {
      index += 1
    }
  }

  removed
}
