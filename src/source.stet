// What a field's cells start from, and the values that its pieces come to on top of that.
import ./cutting
import ./form { Form, Ground, first_of_each, is_untied, no_map }
import ./history { History }
import ./piece { Piece, coverage, holds }
import ./raster { Raster }
import ./rect { Cell, Rect }
import ./rejoining { rejoined_in_reading_order }
import ./tiling { Tiling }

// A map never changes, so every node and checkpoint shares one copy, and no patch carries it.
pub type Source = flat(Int) | map(Frozen<Raster>)

pub fn Source.first_form(self) -> Form {
  // Each cell starts with its own number.
  claim every cell: Cell {
    if @at(cell) returns ground {
      result.total(ground) == match self {
        :flat(value) => value
        :map(map) => map.at(cell)
      }
    }
  }

  match self {
    :flat(value) => :plain(value)
    :map(_) => :map(0)
  }
}

pub fn Source.at(self, cell: Cell) -> Ground {
  match self {
    :flat(_) => no_map
    :map(map) => ground_at(map, cell)
  }
}

fn ground_at(map: Raster, cell: Cell) -> Ground {
  Ground { number: map.at(cell), no_data: map.no_data }
}

// Cells whose values have the same forms, whatever their histories.
pub type Region = Piece<List<Form>>

pub fn is_disputed(region: Region) -> Bool { region.value.size > 1 }

pub fn disputed_regions(regions: [Region]) -> List<Region> {
  claim every cell: Cell { coverage(result, cell) <= coverage(regions, cell) }
  claim every cell: Cell, forms: List<Form> {
    if coverage(regions, cell) == 1 and holds(regions, cell, forms) {
      if forms.size > 1 { holds(result, cell, forms) } else { coverage(result, cell) == 0 }
    }
  }

  regions.filter(is_disputed)
}

// Returns the value of one of a region's cells, or the first if it's disputed.
pub fn Source.value_in(self, region: Region, cell: Cell) -> i128 {
  region.value[0].value(@at(cell))
}

// Returns the regions that a window of a field falls into, in reading order.
pub fn Source.regions(self, field: Tiling<History>, window: Rect) -> List<Region> {
  claim every cell: Cell {
    coverage(result, cell) == Int(window.has(cell) and field.bounds.has(cell))
  }

  claim every cell: Cell, value: History {
    if window.has(cell)
        and holds(field.pieces, cell, value)
        and @at(cell) returns ground
        and value.forms(ground) returns forms {
      holds(result, cell, forms)
    }
  }

  :map(map) = self else return field.view(window, each => each.forms(no_map))
  rejoined_in_reading_order(
    cut_at_ties(field.view(window, each => each.all_forms(map.no_data)), map)
  )
}

spec fn has_forms(regions: [Region], cell: Cell, forms: [Form]) -> Bool {
  any region in regions { region.area.has(cell) and region.value == forms }
}

// Cuts the pieces until the same forms tie in all of each one's cells, and keeps the first of them.
fn cut_at_ties(take waiting: List<Piece<List<Form>>>, map: Raster) -> List<Region> {
  claim every cell: Cell { coverage(result, cell) == coverage(old waiting, cell) }
  claim every cell: Cell, forms: List<Form> {
    if holds(old waiting, cell, forms) and ground_at(map, cell) returns ground {
      has_forms(result, cell, first_of_each(forms, ground))
    }
  }

  var regions = List<Region>()
  while waiting.pop() is some(piece) {
    invariant every cell: Cell {
      coverage(regions, cell) + coverage(waiting, cell) == coverage(old waiting, cell)
    }

    invariant every cell: Cell, forms: List<Form> {
      if holds(old waiting, cell, forms) and ground_at(map, cell) returns ground {
        holds(waiting, cell, forms) or has_forms(regions, cell, first_of_each(forms, ground))
      }
    }

    if first_odd_cell(piece.area, piece.value, map) is some(odd) {
      cutting.add_pieces(edit waiting, piece.area.cut_before(odd), piece.value)
    } else {
      corner = ground_at(map, piece.area.corner())
      regions.push(Piece { area: piece.area, value: form.distinct(piece.value, corner) })
    }
  }

  regions
}

// Finds the first cell in which the forms may not tie as they do in the area's corner.
fn first_odd_cell(area: Rect, forms: [Form], map: Raster) -> Cell? {
  claim every cell: Cell {
    if result is none and area.has(cell) { is_alike(forms, map, cell, area.corner()) }
  }

  if forms.size == 1 or not forms.any(each => each is :map(_)) { return none }

  corner = ground_at(map, area.corner())
  is_corner_tied = has_tie(forms, corner)
  for y in area.top..area.bottom {
    invariant every cell: Cell {
      if area.has(cell) and cell.y < y { is_alike(forms, map, cell, area.corner()) }
    }

    for x in area.left..area.right {
      invariant every cell: Cell {
        if area.has(cell) and cell.y == y and cell.x < x {
          is_alike(forms, map, cell, area.corner())
        }
      }

      ground = ground_at(map, Cell { x, y })
      if ground != corner and (is_corner_tied or has_tie(forms, ground)) { return Cell { x, y } }
    }
  }

  none
}

spec fn is_alike(forms: [Form], map: Raster, one: Cell, other: Cell) -> Bool {
  if ground_at(map, one) returns here and ground_at(map, other) returns there {
    here == there or (is_untied(forms, here) and is_untied(forms, there))
  }
}

// Says whether a cell's number in the map makes two different forms come to the same.
fn has_tie(forms: [Form], ground: Ground) -> Bool {
  claim result or is_untied(forms, ground)

  forms.any(one => {
    one is :map(_) and forms.any(other => one.value(ground) == other.value(ground) and one != other)
  })
}
