// Rectangles of cells, and the ways to cut and rejoin them. x grows to the right, and y downward.

pub data Cell { x: Int, y: Int }

// `right` and `bottom` are just past the last column and row.
pub data Rect { left: Int, top: Int, right: Int, bottom: Int }
  where 0 <= left < right and 0 <= top < bottom

pub fn Rect.width(self) -> Int { @right - @left }
pub fn Rect.height(self) -> Int { @bottom - @top }
pub fn Rect.cell_count(self) -> i128 { i128(@width()) * @height() }

pub fn Rect.corner(self) -> Cell { Cell { x: @left, y: @top } }

pub fn Rect.has(self, cell: Cell) -> Bool { @left <= cell.x < @right and @top <= cell.y < @bottom }

pub fn Rect.encloses(self, other: Rect) -> Bool {
  @left <= other.left and other.right <= @right and @top <= other.top and other.bottom <= @bottom
}

pub fn Rect.stretched_to(self, other: Rect) -> Rect {
  Rect {
    left: min(@left, other.left),
    top: min(@top, other.top),
    right: max(@right, other.right),
    bottom: max(@bottom, other.bottom),
  }
}

// Says whether the two overlap, or meet at an edge or a corner.
pub fn Rect.touches(self, other: Rect) -> Bool {
  @left <= other.right and other.left <= @right and @top <= other.bottom and other.top <= @bottom
}

pub fn Rect.overlap(self, other: Rect) -> Rect? {
  claim every cell: Cell {
    (result is some(both) and both.has(cell)) == (@has(cell) and other.has(cell))
  }

  left = max(@left, other.left)
  top = max(@top, other.top)
  right = min(@right, other.right)
  bottom = min(@bottom, other.bottom)
  if left < right and top < bottom { Rect { left, top, right, bottom } } else { none }
}

// Returns what's above, beside and below a rectangle inside this one.
pub fn Rect.around(self, inner: Rect) -> List<Rect> {
  require @encloses(inner)
  claim every cell: Cell {
    result.count(part => part.has(cell)) == Int(@has(cell) and not inner.has(cell))
  }

  var parts = List<Rect>()
  if @top < inner.top { parts.push(Rect { ..self, bottom: inner.top }) }
  if @left < inner.left { parts.push(Rect { ..inner, left: @left, right: inner.left }) }
  if inner.right < @right {
    parts.push(Rect { ..inner, left: inner.right, right: @right })
  }

  if inner.bottom < @bottom { parts.push(Rect { ..self, top: inner.bottom }) }
  parts
}

// Cuts off the rows above a cell. If there are none, it cuts off the cell's row, in two parts.
pub fn Rect.cut_before(self, next: Cell) -> List<Rect> {
  require @has(next) and next != @corner()
  claim every cell: Cell { result.count(part => part.has(cell)) == Int(@has(cell)) }

  before = if next.y > @top {
    Rect { ..self, bottom: next.y }
  } else {
    Rect { ..self, right: next.x, bottom: @top + 1 }
  }

  @around(before) + [before]
}

fn Rect.is_beside(self, other: Rect) -> Bool {
  (@right == other.left or other.right == @left) and @top < other.bottom and other.top < @bottom
}

fn Rect.is_stacked_with(self, other: Rect) -> Bool {
  @left == other.left and @right == other.right and (@bottom == other.top or other.bottom == @top)
}

// A shape has just one cutting in which no two rectangles can join: each is as wide as the shape
// allows, and then as tall. That's why equal fields end up with equal pieces.
pub fn Rect.can_join(self, other: Rect) -> Bool { @is_beside(other) or @is_stacked_with(other) }

// Returns the same cells, with the rows that the two share made into one rectangle.
pub fn Rect.joined(self, other: Rect) -> List<Rect> {
  require @can_join(other)
  claim every cell: Cell {
    result.count(part => part.has(cell)) == Int(@has(cell)) + Int(other.has(cell))
  }

  higher = if @top < other.top { self } else { other }
  lower = if @bottom > other.bottom { self } else { other }
  if @is_stacked_with(other) { return [Rect { ..higher, bottom: lower.bottom }] }

  middle = Rect {
    left: min(@left, other.left),
    top: max(@top, other.top),
    right: max(@right, other.right),
    bottom: min(@bottom, other.bottom),
  }

  var parts: List<Rect> = [middle]
  if higher.top < middle.top { parts.push(Rect { ..higher, bottom: middle.top }) }
  if middle.bottom < lower.bottom { parts.push(Rect { ..lower, top: middle.bottom }) }
  parts
}

// As in "3,4 10x2", which is the top left cell, and then the width and height.
pub Rect is Shown {
  fn text(self) -> Text { "{@left},{@top} {@width()}x{@height()}" }
}
