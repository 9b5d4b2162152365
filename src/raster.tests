import ./small_grid { area_at }

const two_by_two = area_at(0, 0, 2, 2)
const sizes = "ncols 2\nnrows 2\n"

fn complaint(file: [u8], grid: Rect = two_by_two) -> Text {
  _ = parse(file, grid) catch bad {
    return if bad.line_number is some(line) { "{line}: {bad.message}" } else { bad.message }
  }

  "accepted"
}

test "keywords have any case and order, and any white space separates numbers" {
  map = parse(
    "\u{feff}NROWS   2\r\n\r\n cellsize\t0.250 \r\nnCols 2\nnodata_VALUE -9\n -9\n\n+2\u{b}3\u{c}\t04",
    two_by_two,
  )
  expect map.header == "NROWS 2\ncellsize 0.250\nnCols 2\nnodata_VALUE -9\n".bytes
  expect map.no_data == -9 and map.numbers == [-9, 2, 3, 4]
  expect map.at(Cell { x: 0, y: 1 }) == 3
}

test "other keywords are carried along as they are" {
  header = concat([sizes, "unit m\nunit ", [0xb0], "\n"])
  map = parse(concat([header, "1 2 3 4"]), two_by_two)
  expect map.header == header and map.no_data is none
}

test "any 64-bit numbers are read" (a: Int, b: Int) {
  numbers = [a, Int.min_value(), Int.max_value(), b]
  expect parse(sizes + numbers.map(number => "{number}").join(" "), two_by_two).numbers == numbers
}

test "a bad map is refused, with its line if it has one" {
  (file, message) = each(
    ("", "the header has no ncols"),
    ("ncols 2\n1 2 3 4", "the header has no nrows"),
    ("ncols 2\nNROWS 3\n", "2: expected nrows 2, as in the script's grid, not 3"),
    ("ncols 2.0\n", "1: expected a 64-bit whole number, not 2.0"),
    ("ncols\n2\n", "1: expected a keyword and one value"),
    ("ncols 2 nrows 2\n", "1: expected a keyword and one value"),
  )
  expect complaint(file) == message
}

test "a map that goes wrong after its sizes is refused, with its line if it has one" {
  (rest, message) = each(
    ("NODATA_value -9.5\n", "3: expected a 64-bit whole number, not -9.5"),
    ("NODATA_value 1\nnodata_value 2\n", "4: NODATA_value is already 1"),
    ("1 2\n3", "it ends after 3 of 4 numbers"),
    ("1 2\n3 4\n\n5", "6: there are more numbers than the grid has cells"),
    ("1 2\r\n3 4e0", "4: expected a 64-bit whole number, not 4e0"),
    ("1 2\ncellsize 1\n3 4", "4: expected a 64-bit whole number, not cellsize"),
    ("1 2 3 9223372036854775808", "3: expected a 64-bit whole number, not 9223372036854775808"),
  )
  expect complaint(sizes + rest) == message
}

test "a huge size costs nothing until its numbers come" {
  side = Int.max_value()
  expect complaint("ncols {side}\nnrows 2\n1", area_at(0, 0, side, 2))
    == "it ends after 1 of 18446744073709551614 numbers"
}

test "a damaged map doesn't cause a panic" (position: u8, removed: u8, inserted: List<u8>) {
  file = concat([sizes, "NODATA_value -9\n1 -9\n30 4\n"])
  at = Int(position) % file.size
  _ = complaint(concat([file[..at], inserted, file[min(at + removed, file.size)..]]))
}
