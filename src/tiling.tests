import random
import ./small_grid { Corners, area_at, cells_of, grid }

// With only three colors, neighbors often come to match.
type Color = Int where 0 <= it < 3
type Brush = paint(Color) | cycle

fn Brush.applied_to(self, color: Int) -> Int {
  match self {
    :paint(new_color) => new_color
    :cycle => (color + 1) % 3
  }
}

fn check_against_plain_grid(bounds: Rect, strokes: [(Rect, Brush)]) {
  var tiling = Tiling.filled(bounds, 0), colors = Map.of(cells_of(bounds), cell => (cell, 0))
  for (area, brush) in strokes {
    _ = tiling.update(area, color => brush.applied_to(color))
    for cell in cells_of(area) { colors[cell] = brush.applied_to(colors[cell]) }

    for cell, color in colors {
      expect tiling.pieces.count(piece => piece.area.has(cell)) == 1
      expect tiling.at(cell) == color
    }

    for piece in tiling.pieces {
      expect bounds.encloses(piece.area)
      expect not tiling.pieces.any(other => piece.can_join(other))
    }
  }

  // The same colors give the same pieces, even when they're painted a cell at a time.
  var repainted = Tiling.filled(bounds, 0)
  for cell, color in colors {
    _ = repainted.update(area_at(cell.x, cell.y, 1, 1), _ => color)
  }

  expect Set.of(repainted.pieces) == Set.of(tiling.pieces)
}

test "pieces match a plain grid, and stay joined" (strokes: List<(Corners, Brush)>) {
  check_against_plain_grid(grid, strokes.map(((corners, brush)) => (corners.area(), brush)))
}

test "pieces match a plain grid, and stay joined, after many strokes on a larger grid" {
  var rng = random.new(each(0..5))
  strokes = List.filled_by(100, _ => {
    area = area_at(rng.below(16), rng.below(16), rng.between(1, 8), rng.between(1, 8))
    (area, if rng.chance(0.5) { Brush.cycle } else { Brush.paint(rng.below(3)) })
  })

  check_against_plain_grid(area_at(0, 0, 23, 23), strokes)
}

test "a piece splits around a change, and rejoins when it's changed back" {
  var tiling = Tiling.filled(area_at(0, 0, Int.max_value(), Int.max_value()), 0)
  _ = tiling.update(area_at(10, 10, 5, 5), height => height + 1)
  expect tiling.pieces.size == 5
  _ = tiling.update(area_at(10, 10, 5, 5), height => height - 1)
  expect tiling.pieces.size == 1
}

test "a view is cut to its window, and joins what looks the same" {
  var tiling = Tiling.filled(grid, 0)
  _ = tiling.update(area_at(0, 0, 2, 6), _ => 1)
  _ = tiling.update(area_at(2, 0, 2, 6), _ => 2)
  expect tiling.view(area_at(1, 1, 4, 2), height => height > 0) == [
    Piece { area: area_at(1, 1, 3, 2), value: true },
    Piece { area: area_at(4, 1, 1, 2), value: false },
  ]
}

test "a part that's left below the sweep's row can still join" {
  check_against_plain_grid(grid, [
    (area_at(0, 0, 1, 2), :cycle),
    (area_at(0, 0, 2, 3), :cycle),
    (area_at(0, 0, 1, 1), :cycle),
    (area_at(0, 0, 2, 3), :paint(0)),
  ])
}

test "a layer gives the same pieces as an update for each of its pieces" (
  below: List<Corners>,
  above: List<Corners>,
) {
  var tiling = Tiling.filled(grid, 0), other = Tiling.filled(grid, 0)
  for corners in below { _ = tiling.update(corners.area(), color => (color + 1) % 3) }
  for corners in above { _ = other.update(corners.area(), color => (color + 1) % 3) }
  layer = other.pieces.filter(piece => piece.value > 0)

  var expected = copy tiling
  for piece in layer {
    _ = expected.update(piece.area, color => (color + piece.value) % 3)
  }

  tiling.overlay(layer, (ours, theirs) => (ours + theirs) % 3)
  expect Set.of(tiling.pieces) == Set.of(expected.pieces)
}

fn scribbled(edit rng: random.Rng) -> Tiling<Int> {
  var tiling = Tiling.filled(area_at(0, 0, 40, 40), 0)
  for _ in 0..40 {
    area = area_at(rng.below(29), rng.below(29), rng.between(1, 12), rng.between(1, 12))
    _ = tiling.update(area, color => (color + 1) % 3)
  }

  tiling
}

test "a layer that's halved many times leaves no two pieces that could join" {
  var rng = random.new(each(0..20))
  var tiling = scribbled(edit rng)
  layer = scribbled(edit rng).pieces.filter(piece => piece.value > 0)
  tiling.overlay(layer, (ours, theirs) => max(ours, theirs))
  expect layer.size > 32
  for piece in tiling.pieces { expect not tiling.pieces.any(other => piece.can_join(other)) }
}
