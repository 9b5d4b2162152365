// Maps, as Esri ASCII grids give them: header lines, and then a whole number for each cell.
import ./rect { Cell, Rect }

pub data Raster {
  header: List<u8>,  // its lines as they're written out, which needn't be UTF-8
  no_data: Int?,     // the number that marks a hole
  width: Int,
  numbers: List<Int>,  // top row first
}

pub fn Raster.at(self, cell: Cell) -> Int { @numbers[cell.y * @width + cell.x] }

pub data BadMap { line_number: Int? = none, message: Text }

// Reads a map that has to be the size of the grid.
pub fn parse(file: [u8], grid: Rect) -> Raster {
  var reader = Reader { rest: file.strip_prefix("\u{feff}") else file }
  (header, no_data) = reader.header(grid)
  Raster { header, no_data, width: grid.width(), numbers: reader.numbers(grid.cell_count()) }
}

type Reader { rest: [u8], line_number: Int = 1 }

fn Reader.mistake(self, message: Str) -> BadMap { BadMap { line_number: @line_number, message } }

// Returns the header's lines, and its NODATA_value.
fn Reader.header(edit self, grid: Rect) -> (List<u8>, Int?) {
  sizes = Map.of_pairs([("ncols", grid.width()), ("nrows", grid.height())])
  var lines = List<u8>(), names = Set<Text>(), no_data: Int? = none
  while @skip_to_word() and @rest[0].is_letter() {
    keyword = @word()
    value = @word()
    if value.is_empty() or not @word().is_empty() {
      fail @mistake("expected a keyword and one value")
    }

    name = keyword.utf8_lossy().lower_ascii()
    if sizes.get(name) is some(size) and @integer(value) != size {
      fail @mistake("expected {name} {size}, as in the script's grid, not {@integer(value)}")
    }

    if name == "nodata_value" {
      number = @integer(value)
      if no_data is some(earlier) and earlier != number {
        fail @mistake("NODATA_value is already {earlier}")
      }

      no_data = number
    }

    names.add(name)
    lines.append(concat([keyword, " ", value, "\n"]))
  }

  for name, _ in sizes {
    if not names.has(name) { fail BadMap { message: "the header has no {name}" } }
  }

  (lines, no_data)
}

fn Reader.numbers(edit self, count: i128) -> List<Int> {
  var numbers = List<Int>()
  while @skip_to_word() {
    word = @word()
    numbers.push(@integer(word))
    if numbers.size > count {
      fail @mistake("there are more numbers than the grid has cells")
    }
  }

  if numbers.size < count {
    fail BadMap { message: "it ends after {numbers.size} of {count} numbers" }
  }

  numbers
}

fn Reader.integer(self, word: [u8]) -> Int {
  word.to_int()
    else fail @mistake("expected a 64-bit whole number, not {word.first_items(40).utf8_lossy()}")
}

const vertical_tab = 11

fn is_blank(byte: u8) -> Bool { byte.is_space() or byte == vertical_tab }

// Returns false if no word is left.
fn Reader.skip_to_word(edit self) -> Bool {
  while @rest.first() is some(byte) and is_blank(byte) {
    if byte == '\n' { @line_number += 1 }
    @rest = @rest[1..]
  }

  not @rest.is_empty()
}

// Takes the next word of this line, which is empty at the line's end.
fn Reader.word(edit self) -> [u8] {
  while @rest.first() is some(byte) and is_blank(byte) and byte != '\n' { @rest = @rest[1..] }
  word = @rest[..(@rest.find_where(is_blank) else @rest.size)]
  @rest = @rest[word.size..]
  word
}
