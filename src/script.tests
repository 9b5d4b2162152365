import ./small_grid { area_at }

const header = "grid 8x4\nnodes ann bob\nfield height 100\nfield cover -1\n"

fn command_of(line: Str) -> Command { parse(header + line).steps[0].command }

fn complaint(text: Str) -> Text {
  _ = parse(text) catch mistake { return "{mistake.line_number}: {mistake.message}" }
  "accepted"
}

test "each kind of line is read" {
  area = area_at(5, 1, 3, 2)
  expect command_of("bob: add cover 5,1 3x2 -7 # why")
    == :make(1, Edit { field: 1, area, action: :add(-7) })
  expect command_of("ann: pick height 5,1 3x2 2")
    == :make(0, Edit { field: 0, area, action: :pick(1) })
  expect command_of("\n  ann: show cover") == :show(0, 1, area_at(0, 0, 8, 4))
  expect command_of("ann: pieces cover 5,1 3x2") == :pieces(0, 1, area)
  expect command_of("bob: write cover ../a.asc") == :write(1, 1, "../a.asc")
  expect command_of("bob: write height -") == :write(1, 0, none)
  expect command_of("bob: undo # a slip") == :undo(1)
  expect command_of("bob: send ann") == :send(1, 0)
  expect command_of("faults crash=4 loss=1 delay=3 repeat=2")
    == :faults(Faults { loss: 1, repeat: 2, delay: 3 }, 4)
  expect command_of("split bob") == :split([1])
  expect command_of("heal") == :split([])
}

test "a field starts from a number or a file" {
  expect parse(header + "field from from maps/a.asc").setup.fields.map(field => field.start)
    == [:value(100), :value(-1), :file("maps/a.asc")]
}

test "a mistake in the first lines is named" {
  expect complaint("") == "1: expected grid WIDTHxHEIGHT"
  expect complaint("grid 0x4") == "1: expected a size such as 10x2, not 0x4"
  expect complaint("grid 1x1\nnodes") == "2: expected nodes NAME..."
  expect complaint("grid 1x1\nnodes a a") == "2: a is named twice"
  expect complaint("grid 1x1\nnodes a, b")
    == "2: a name is ASCII letters, digits, _ and -, unlike a,"
  expect complaint("grid 1x1\nnodes a\n") == "3: expected field NAME VALUE or field NAME from FILE"
  expect complaint(header + "field cover 2") == "5: cover is named twice"
}

test "a mistake in a command is named" {
  (line, message) = each(
    ("cy: crash", "no node is named cy"),
    ("ann: show soil", "no field is named soil"),
    ("ann: show cover 1,1", "expected X,Y WIDTHxHEIGHT or nothing after the field"),
    ("ann: set cover 1,1 1x1", "expected set FIELD X,Y WIDTHxHEIGHT NUMBER"),
    ("ann: set cover 1 1x1 0", "expected a corner such as 3,4, not 1"),
    ("ann: set cover 6,0 3x1 0", "6,0 3x1 isn't inside the grid"),
    ("ann: set cover 0,-1 1x2 0", "0,-1 1x2 isn't inside the grid"),
    (
      "ann: set cover 0,1 1x9223372036854775807 0",
      "0,1 1x9223372036854775807 isn't inside the grid",
    ),
    ("ann: set cover 0,0 1x1 1.5", "expected a 64-bit whole number, not 1.5"),
    ("ann: pick cover 0,0 1x1 0", "expected a value's place in its list, counted from 1, not 0"),
    ("ann: undo 2", "expected nothing after undo"),
    ("ann: write cover", "expected write FIELD FILE"),
    ("faults loss=101", "expected from 0 to 100 percent, not 101"),
    ("faults fire=1", "expected loss=, repeat=, delay= or crash=, not fire=1"),
    ("run -1", "expected from 0 to 2^56 ticks, not -1"),
  )
  expect complaint(header + line) == "5: {message}"
}

test "an area is accepted just if it's inside the grid" (x: Int, y: Int, width: Int, height: Int) {
  fits = x >= 0
    and y >= 0
    and width > 0
    and height > 0
    and i128(x) + width <= 8
    and i128(y) + height <= 4
  expect (complaint("{header}ann: show cover {x},{y} {width}x{height}") == "accepted") == fits
}

test "a damaged script doesn't cause a panic" (position: u8, removed: u8, inserted: Text) {
  text =
    header + "faults loss=5 delay=2\nann: pick cover 1,1 2x2 1\nsplit bob\nbob: show height 0,0 1x1"
  at = Int(position) % text.size
  _ = complaint("{text[..at]}{inserted}{text[min(at + removed, text.size)..]}")
}
