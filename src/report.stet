// Writes out a field's values, its disputed rectangles and its pieces.
import ./history { History }
import ./pooling { Alternative }
import ./rect { Cell, Rect }
import ./source { Region, Source, disputed_regions, is_disputed }
import ./tiling { Tiling }
import ./version { Stamp }

// A window that's wider or taller than this is listed as rectangles, and not drawn cell by cell.
const max_drawn_side = 40

pub fn values(title: Str, field: Tiling<History>, source: Source, window: Rect) -> List<Text> {
  regions = source.regions(field, window)
  disputes = disputed_regions(regions)
  disputed_cells = disputes.sum(region => region.area.cell_count())

  var lines: List<Text> = [
    "{title}, {window}: {disputed_cells} of {window.cell_count()} cells disputed",
  ]
  if window.width() <= max_drawn_side and window.height() <= max_drawn_side {
    lines.append(drawing(regions, source, window))
  } else {
    for region in regions {
      if not is_disputed(region) { lines.push("  {describe(region)}") }
    }
  }

  lines + disputes.map(region => "  disputed {describe(region)}")
}

fn describe(region: Region) -> Text {
  "{region.area}: {region.value.map(value => "{value}").join(" or ")}"
}

fn drawing(regions: [Region], source: Source, window: Rect) -> List<Text> {
  var rows: List<List<Text>> = List.filled(window.height(), List.filled(window.width(), ""))
  var width = 0
  for region in regions {
    mark = if is_disputed(region) { "*" } else { " " }
    for y in region.area.top..region.area.bottom {
      for x in region.area.left..region.area.right {
        label = "{source.value_in(region, Cell { x, y })}{mark}"
        width = max(width, label.size)
        rows[y - window.top][x - window.left] = label
      }
    }
  }

  rows.map(row => "  {row.map(label => label.pad_start(width)).join(" ").trim_end()}")
}

pub fn pieces(title: Str, field: Tiling<History>, window: Rect, names: [Text]) -> List<Text> {
  visible = field.view(window, each => each)
  var lines: List<Text> = ["{title}, {window}: {visible.size.with_noun("piece", "pieces")}"]
  for piece in visible {
    alternatives = piece.value.alternatives().map(each => explain(each, names))
    lines.push("  {piece.area}: {alternatives.join(" or ")}")
  }

  lines
}

// As in "50 (ann@1) +5 (bob@2)".
fn explain(alternative: Alternative, names: [Text]) -> Text {
  var text = "{alternative.base} ({label_of(alternative.origin, names)})"
  for adjustment in alternative.adjustments {
    sign = if adjustment.amount < 0 { "" } else { "+" }
    text.add(" {sign}{adjustment.amount} ({label_of(adjustment.stamp, names)})")
  }

  text
}

fn label_of(stamp: Stamp, names: [Text]) -> Text {
  if stamp == version.start { "start" } else { "{names[stamp.node]}@{stamp.time}" }
}
