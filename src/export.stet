// Turns a field into a map, unless that would hide a dispute or couldn't be read back.
import ./history { History }
import ./piece { coverage, holds }
import ./rect { Cell, Rect }
import ./source { Region, Source, disputed_regions, is_disputed }
import ./tiling { Tiling }

// A field with just one value in each cell.
pub type Undisputed { source: Source, grid: Rect, regions: List<Region> }

// An undisputed field whose values all fit in a map. Nothing else can be written.
pub type Export { field: Undisputed }

pub data Disputed { cell_count: i128 }
pub data TooLarge { cell: Cell }

pub fn Undisputed.new(field: Tiling<History>, source: Source) -> Undisputed {
  // No dispute is hidden.
  claim every cell: Cell, value: History {
    if holds(field.pieces, cell, value)
        and source.at(cell) returns ground
        and value.is_disputed(ground) returns true {
      fails Disputed
    }
  }

  // Each cell is there once, with just the writer's value.
  claim if succeeds { result.source == source and result.grid == field.bounds }
  claim if succeeds {
    every cell: Cell {
      coverage(result.regions, cell) == Int(field.bounds.has(cell))
    }
  }

  claim every cell: Cell, value: History {
    if succeeds
        and holds(field.pieces, cell, value)
        and source.at(cell) returns ground
        and value.forms(ground) returns forms {
      forms.size <= 1 and holds(result.regions, cell, forms)
    }
  }

  regions = source.regions(field, field.bounds)
  if regions.any(is_disputed) {
    fail Disputed { cell_count: disputed_regions(regions).sum(region => region.area.cell_count()) }
  }

  Undisputed { source, grid: field.bounds, regions }
}

pub fn Export.new(take field: Undisputed) -> Export {
  claim if succeeds { result.field == old field }

  for region in field.regions { check_size(region, field.source) }
  Export { field }
}

// Sums are exact beyond 64 bits, but a map's numbers have to fit.
fn check_size(region: Region, source: Source) {
  for y in region.area.top..region.area.bottom {
    for x in region.area.left..region.area.right {
      cell = Cell { x, y }
      if Int.of(source.value_in(region, cell)) is none { fail TooLarge { cell } }
      if region.value is [:plain(_)] { return }  // All its cells are the same.
    }
  }
}

// Gives `add` the map's bytes a few at a time, since a field can be far larger than memory.
pub fn Export.write<E>(self, add: fn([u8]) fails E) {
  Undisputed { source, grid, regions } = @field
  match source {
    :map(map) => add(map.header)
    :flat(_) =>
      add("ncols {grid.width()}\nnrows {grid.height()}\nxllcorner 0\nyllcorner 0\ncellsize 1\n")
  }

  var in_row = List<read Region>(), next = 0, word = ""
  for y in grid.top..grid.bottom {
    in_row.retain(region => region.area.bottom > y)
    while regions.get(next) is some(region) and region.area.top == y {
      in_row.push(region)
      next += 1
    }

    in_row.sort_by_int(region => region.area.left)
    for region in in_row {
      for x in region.area.left..region.area.right {
        word.clear()
        word.add_int(Int(source.value_in(region, Cell { x, y })))
        word.push(if x + 1 == grid.right { '\n' } else { ' ' })
        add(word)
      }
    }
  }
}
