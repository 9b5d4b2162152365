// Reads the scripts that drive a simulation. README.md describes their lines.
import ./history { Action }
import ./network { Faults, Percent }
import ./rect { Rect }
import ./replica { Edit, FieldId }
import ./version { NodeId }

// A script is read with U+FFFD in place of any bytes that aren't UTF-8, so a name that has one may
// not be the name that was given.
pub type FileName = Text where not it.contains("\u{fffd}")

pub type Start = value(Int) | file(FileName)
pub data Field { name: Text, start: Start }
pub data Setup { grid: Rect, nodes: List<Text>, fields: List<Field> }

pub type Command =
  | make(NodeId, Edit)
  | undo(NodeId)
  | show(NodeId, FieldId, Rect)
  | pieces(NodeId, FieldId, Rect)
  | write(NodeId, FieldId, file: FileName?)  // prints the map if there's no file
  | send(NodeId, NodeId)
  | crash(NodeId)
  | restart(NodeId)
  | faults(Faults, crash_chance: Percent)
  | split(List<NodeId>)
  | run(Size)
  | sync

pub data Step { line_number: Int, command: Command }
pub data Script { setup: Setup, steps: List<Step> }

pub data Mistake { line_number: Int, message: Text }

data Line { number: Int, words: List<Str> }

fn Line.mistake(self, message: Str) -> Mistake { Mistake { line_number: @number, message } }

pub fn parse(text: Str) -> Script {
  var lines = Deque<Line>(), end = 1
  for index, line in text.lines() {
    words = line.cut('#').0.words().list()
    if not words.is_empty() { lines.push_back(Line { number: index + 1, words }) }
    end += 1
  }

  grid = next_line(edit lines, end).grid()
  nodes = next_line(edit lines, end).nodes()
  var fields = List<Field>()
  while fields.is_empty() or (lines.first() is some(next) and next.words is ["field", ..]) {
    fields.push(next_line(edit lines, end).new_field(fields))
  }

  setup = Setup { grid, nodes, fields }
  steps = lines.map(line => Step { line_number: line.number, command: line.command(setup) })
  Script { setup, steps }
}

// Past the last line there's a blank one, so that a missing line is reported like a wrong one.
fn next_line(edit lines: Deque<Line>, end: Int) -> Line {
  lines.pop_front() else Line { number: end, words: [] }
}

fn Line.grid(self) -> Rect {
  ["grid", size] = @words else fail @mistake("expected grid WIDTHxHEIGHT")
  (right, bottom) = @size(size)
  Rect { left: 0, top: 0, right, bottom }
}

fn Line.nodes(self) -> List<Text> {
  if @words is not ["nodes", _, ..] { fail @mistake("expected nodes NAME...") }
  var names = List<Text>()
  for word in @words[1..] { names.push(@new_name(word, names)) }
  names
}

fn Line.new_field(self, earlier: [Field]) -> Field {
  taken = earlier.map(each => each.name)
  match @words {
    ["field", name, value] => Field { name: @new_name(name, taken), start: :value(@integer(value)) }
    ["field", name, "from", file] => Field {
      name: @new_name(name, taken),
      start: :file(@file_name(file)),
    }
    else => fail @mistake("expected field NAME VALUE or field NAME from FILE")
  }
}

fn Line.new_name(self, word: Str, taken: [Text]) -> Text {
  if not word.bytes.all(byte => byte.is_letter() or byte.is_digit() or byte is '_' | '-') {
    fail @mistake("a name is ASCII letters, digits, _ and -, unlike {word}")
  }

  if taken.any(name => name == word) { fail @mistake("{word} is named twice") }
  word
}

fn Line.file_name(self, word: Str) -> FileName {
  FileName.of(word) else fail @mistake("file names must be UTF-8, with no U+FFFD, unlike {word}")
}

fn Line.command(self, setup: Setup) -> Command {
  match @words {
    ["faults", ..] => @faults()
    ["split", _, ..] => :split(@words[1..].map(name => @node(name, setup)))
    ["heal"] => :split([])
    ["run", ticks] => :run(@ticks(ticks))
    ["sync"] => :sync
    [first, ..] if first.strip_suffix(":") is some(name) => @node_command(@node(name, setup), setup)
    else => fail @mistake("expected NODE: ..., faults ..., split NODE..., heal, run TICKS or sync")
  }
}

fn Line.node_command(self, node: NodeId, setup: Setup) -> Command {
  match @words[1..] {
    ["set", ..] => :make(node, @change(setup, value => :set(value)))
    ["add", ..] => :make(node, @change(setup, amount => :add(amount)))
    ["settle", ..] => :make(node, @change(setup, value => :settle(value)))
    ["pick", ..] => :make(node, @change(setup, place => :pick(@index(place))))
    ["undo"] => :undo(node)
    ["undo", ..] => fail @mistake("expected nothing after undo")
    ["show", field, ..] => :show(node, @field(field, setup), @window(setup.grid))
    ["pieces", field, ..] => :pieces(node, @field(field, setup), @window(setup.grid))
    ["write", field, "-"] => :write(node, @field(field, setup), none)
    ["write", field, file] => :write(node, @field(field, setup), @file_name(file))
    ["write", ..] => fail @mistake("expected write FIELD FILE")
    ["send", receiver] => :send(node, @node(receiver, setup))
    ["crash"] => :crash(node)
    ["restart"] => :restart(node)
    else => fail @mistake(
      "expected set, add, settle, pick, undo, write, show FIELD, pieces FIELD, send NODE, crash or restart"
    )
  }
}

fn Line.change(self, setup: Setup, action: fn(Int) -> Action fails Mistake) -> Edit {
  [_, _, field, corner, size, number] =
    @words else fail @mistake("expected {@words[1]} FIELD X,Y WIDTHxHEIGHT NUMBER")
  Edit {
    field: @field(field, setup),
    area: @area(corner, size, setup.grid),
    action: action(@integer(number)),
  }
}

fn Line.faults(self) -> Command {
  var faults = Faults {}, crash_chance: Percent = 0
  for word in @words[1..] {
    match word.cut('=') {
      ("loss", some(value)) => faults.loss = @percent(value)
      ("repeat", some(value)) => faults.repeat = @percent(value)
      ("delay", some(value)) => faults.delay = @ticks(value)
      ("crash", some(value)) => crash_chance = @percent(value)
      else => fail @mistake("expected loss=, repeat=, delay= or crash=, not {word}")
    }
  }

  :faults(faults, crash_chance)
}

fn Line.node(self, name: Str, setup: Setup) -> NodeId {
  setup.nodes.find_where(each => each == name) else fail @mistake("no node is named {name}")
}

fn Line.field(self, name: Str, setup: Setup) -> FieldId {
  setup.fields.find_where(each => each.name == name) else fail @mistake("no field is named {name}")
}

fn Line.window(self, grid: Rect) -> Rect {
  match @words {
    [_, _, _] => grid
    [_, _, _, corner, size] => @area(corner, size, grid)
    else => fail @mistake("expected X,Y WIDTHxHEIGHT or nothing after the field")
  }
}

fn Line.area(self, corner: Str, size: Str, grid: Rect) -> Rect {
  (left, top) =
    parse_pair(corner, ",") else fail @mistake("expected a corner such as 3,4, not {corner}")
  (width, height) = @size(size)
  if not (0 <= left <= grid.right - width and 0 <= top <= grid.bottom - height) {
    fail @mistake("{corner} {size} isn't inside the grid")
  }

  Rect { left, top, right: left + width, bottom: top + height }
}

fn Line.size(self, word: Str) -> (Int, Int) {
  if parse_pair(word, "x") is some((width, height)) and width > 0 and height > 0 {
    return (width, height)
  }

  fail @mistake("expected a size such as 10x2, not {word}")
}

fn parse_pair(word: Str, separator: Str) -> (Int, Int)? {
  (first, some(second)) = word.cut_text(separator) else return none
  (try first.to_int(), try second.to_int())
}

fn Line.integer(self, word: Str) -> Int {
  word.to_int() else fail @mistake("expected a 64-bit whole number, not {word}")
}

fn Line.index(self, place: Int) -> Size {
  if place >= 1 and Size.of(place - 1) is some(index) { return index }
  fail @mistake("expected a value's place in its list, counted from 1, not {place}")
}

fn Line.ticks(self, word: Str) -> Size {
  Size.of(@integer(word)) else fail @mistake("expected from 0 to 2^56 ticks, not {word}")
}

fn Line.percent(self, word: Str) -> Percent {
  Percent.of(@integer(word)) else fail @mistake("expected from 0 to 100 percent, not {word}")
}
