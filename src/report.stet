// Writes out a field's values, its disputed rectangles and its pieces.
import ./form { no_map }
import ./history { History }
import ./pooling { Alternative }
import ./rect { Rect }
import ./tiling { Piece, Tiling }
import ./version { Stamp }

// A window that's wider or taller than this is listed as rectangles, and not drawn cell by cell.
const max_drawn_side = 40

// Cells that have the same values, whatever their histories.
type Region = Piece<List<i128>>

fn is_disputed(region: Region) -> Bool { region.value.size > 1 }

pub fn values(title: Str, field: Tiling<History>, window: Rect) -> List<Text> {
  regions = field.view(window, each => each.values(no_map))
  disputes = regions.filter(is_disputed)
  disputed_cells = disputes.sum(region => region.area.cell_count())

  var lines: List<Text> = [
    "{title}, {window}: {disputed_cells} of {window.cell_count()} cells disputed",
  ]
  if window.width() <= max_drawn_side and window.height() <= max_drawn_side {
    lines.append(drawing(regions, window))
  } else {
    for region in regions {
      if not is_disputed(region) { lines.push("  {describe(region)}") }
    }
  }

  lines + disputes.map(region => "  disputed {describe(region)}")
}

fn describe(region: Region) -> Text {
  "{region.area}: {region.value.map(value => "{value}").join(" or ")}"
}

fn drawing(regions: [Region], window: Rect) -> List<Text> {
  labels = regions.map(region => "{region.value[0]}{if is_disputed(region) { "*" } else { " " }}")
  width = labels.map(label => label.size).max() else panic("the window is inside the grid")
  var rows: List<List<Text>> = List.filled(window.height(), List.filled(window.width(), ""))
  for index, region in regions {
    for y in region.area.top..region.area.bottom {
      for x in region.area.left..region.area.right {
        rows[y - window.top][x - window.left] = labels[index].pad_start(width)
      }
    }
  }

  rows.map(row => "  {row.join(" ").trim_end()}")
}

pub fn pieces(title: Str, field: Tiling<History>, window: Rect, names: [Text]) -> List<Text> {
  visible = field.view(window, each => each)
  var lines: List<Text> = ["{title}, {window}: {visible.size.with_noun("piece", "pieces")}"]
  for piece in visible {
    alternatives = piece.value.alternatives().map(each => explain(each, names))
    lines.push("  {piece.area}: {alternatives.join(" or ")}")
  }

  lines
}

// As in "50 (ann@1) +5 (bob@2)".
fn explain(alternative: Alternative, names: [Text]) -> Text {
  var text = "{alternative.base} ({label_of(alternative.origin, names)})"
  for adjustment in alternative.adjustments {
    sign = if adjustment.amount < 0 { "" } else { "+" }
    text.add(" {sign}{adjustment.amount} ({label_of(adjustment.stamp, names)})")
  }

  text
}

fn label_of(stamp: Stamp, names: [Text]) -> Text {
  if stamp == version.start { "start" } else { "{names[stamp.node]}@{stamp.time}" }
}
