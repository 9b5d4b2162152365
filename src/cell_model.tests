// The slow way that pieces have to match: every cell has its own log of every edit, and every edit
// lists all those that its author had seen. It has no pieces, patches or merging.
import ./export { Disputed, Export, TooLarge, Undisputed }
import ./raster
import ./rect { Cell }
import ./replica { Edit, Replica }
import ./small_grid { cells_of, grid, map_of }
import ./source { Source }
import ./version { Seen }

// An edit's depth is one more than that of any edit it had seen. Lower names are older.
data Name { depth: Int, author: Int }

Name is Ordered

pub type Knowledge { names: Set<Name> }

data Base { number: i128, is_from_map: Bool, is_hole: Bool }

// An adjustment records, for each replacement that it was made on, the adjustments already there.
type Effect = replace(Base) | adjust(Int, Map<Name, Set<Name>>)
data Event { saw: Set<Name>, effect: Effect }
type CellLog { events: Map<Name, Event>, hole: i128? }

fn CellLog.plain(self, number: i128) -> Base {
  Base { number, is_from_map: false, is_hole: @hole == number }
}

fn CellLog.known(self, names: Set<Name>) -> List<Name> {
  @events.keys().filter(name => names.has(name))
}

fn CellLog.saw(self, later: Name, earlier: Name) -> Bool { @events[later].saw.has(earlier) }

// The replacements that the latest edits rest on, each with the adjustments on top of it.
fn CellLog.standing(self, names: Set<Name>) -> Map<Name, Set<Name>> {
  known = @known(names)
  var standing = Map<Name, Set<Name>>()
  for name in known.filter(each => not known.any(later => @saw(later, each))) {
    match @events[name].effect {
      :replace(_) => standing[name] = Set()
      :adjust(_, made_on) => for replacement, below in made_on {
        standing.get_or_insert(replacement, Set()).extend(below.keys() + [name])
      }
    }
  }

  standing
}

fn CellLog.total(self, names: [Name]) -> i128 {
  for name in names {
    if @events[name].effect is :replace(base) and base.is_hole { return base.number }
  }

  names.sum(name => match @events[name].effect {
    :replace(base) => base.number
    :adjust(amount, _) => i128(amount)
  })
}

fn CellLog.values(self, names: Set<Name>) -> List<i128> {
  standing = @standing(names)
  var values = List<i128>()
  for name in standing.keys().sorted() {
    values.push_unique(@total(standing[name].keys() + [name]))
  }

  values
}

// The oldest alternative that comes to a picked number gives its form.
fn CellLog.picked(self, names: Set<Name>, number: i128) -> Base {
  standing = @standing(names)
  oldest = standing.keys().filter(name => @total(standing[name].keys() + [name]) == number).min()
  :replace(base) = @events[oldest else panic("it's one of the values")].effect
    else panic("a value rests on a replacement")
  if base.is_from_map { Base { ..base, number } } else { @plain(number) }
}

// What people rely on, worked out without `standing`, in case that shares a mistake with the code.
fn CellLog.check_no_harm(self, names: Set<Name>, values: [i128]) {
  known = @known(names)
  replacements = known.filter(name => @events[name].effect is :replace(_))

  // A replacement that nobody knowingly replaced is still there, with every later adjustment.
  for name in replacements.filter(each => not replacements.any(later => @saw(later, each))) {
    expect values.has(@total(known.filter(later => later == name or @saw(later, name))))
  }

  // There's no dispute unless a replacement and another edit were made unaware of each other.
  if replacements.all(a => known.all(b => a == b or @saw(a, b) or @saw(b, a))) {
    expect values.size == 1
  }
}

// The third field has a map. Its numbers are small, so that clashes tie in some cells and not in
// their neighbors, and edits often land on the number that marks a hole.
const terrain = List.filled_by(36, index => index * index / 5 % 7 - 3)
const sea = -2

pub fn sources() -> List<Source> { [:flat(100), :flat(0), map_of(6, terrain, no_data: sea)] }

pub type Model {
  logs: Map<(Int, Cell), CellLog>,
  names: List<Name>,
  pub knowledge: List<Knowledge>,
}

pub fn Model.new(node_count: Size) -> Model {
  start = Name { depth: 0, author: 0 }
  var logs = Map<(Int, Cell), CellLog>()
  for index, cell in cells_of(grid) {
    for field, number in [100, 0, terrain[index]] {
      is_from_map = field == 2
      hole: i128? = if is_from_map { i128(sea) } else { none }
      base = Base { number, is_from_map, is_hole: hole == i128(number) }
      events = Map.of_pairs([(start, Event { saw: Set(), effect: :replace(base) })])
      logs[(field, cell)] = CellLog { events, hole }
    }
  }

  Model {
    logs,
    names: [start],
    knowledge: List.filled(node_count, Knowledge { names: Set.of([start]) }),
  }
}

pub fn Model.make(edit self, author: Size, change: Edit) {
  saw = @knowledge[author].names
  name = Name { depth: 1 + (saw.keys().max() else panic("everyone knows the start")).depth, author }
  for cell in cells_of(change.area) {
    edit log = @logs[(change.field, cell)]
    values = log.values(saw)
    effect: Effect = match change.action {
      :set(value) => :replace(log.plain(value))
      :add(amount) => :adjust(amount, log.standing(saw))
      :settle(value) if values.size > 1 => :replace(log.plain(value))
      :pick(index) if values.size > max(index, 1) => :replace(log.picked(saw, values[index]))
      else => continue
    }

    log.events[name] = Event { saw, effect }
  }

  @names.push(name)
  @knowledge[author].names.add(name)
}

fn Model.latest_by(self, author: Size) -> Name {
  @names.last_where(name => name.author == author) else panic("the node has made an edit")
}

// Says whether the author's latest edit changed a cell, and another node knows of it.
pub fn Model.has_spread(self, author: Size) -> Bool {
  name = @latest_by(author)
  @logs.any((_, log) => log.events.has(name)) and @knowledge.count(each => each.names.has(name)) > 1
}

// No cell has ever had the edit. Only its name is left, so that no other edit gets it.
pub fn Model.undo(edit self, author: Size) {
  name = @latest_by(author)
  for key in @logs.keys() { _ = @logs[key].events.swap_remove(name) }
}

pub fn Model.learn(edit self, node: Size, news: Knowledge) {
  @knowledge[node].names.add_all(news.names)
}

pub fn Model.learn_all(edit self, node: Size) { @knowledge[node].names = Set.of(@names) }

// Takes a node's word for which of the others' edits have reached it. It has to know all of its
// own.
pub fn Model.knows_just(edit self, node: Size, seen: Seen) {
  known = @names.filter(name => name.author == node or name.depth <= seen.time_of(name.author))
  @knowledge[node].names = Set.of(known)
}

pub fn Model.check(self, actual: Replica) {
  names = @knowledge[actual.node].names
  regions = List.filled_by(
    actual.fields.size,
    field => actual.sources[field].regions(actual.fields[field], grid),
  )
  for (field, cell), log in @logs {
    holders = actual.fields[field].pieces.filter(piece => piece.area.has(cell))
    expect holders.size == 1
    values = log.values(names)
    ground = actual.sources[field].at(cell)
    expect holders[0].value.values(ground) == values
    expect holders[0].value.is_disputed(ground) == (values.size > 1)
    shown = regions[field].filter(region => region.area.has(cell))
    expect shown.size == 1 and shown[0].value.map(each => each.value(ground)) == values
    log.check_no_harm(names, values)
  }
}

// A field is written just if no cell is disputed or too large, and then reads back as it is.
pub fn Model.check_export(self, actual: Replica, field: Size) {
  cells = cells_of(grid).map(cell => @logs[(field, cell)].values(@knowledge[actual.node].names))
  disputed = cells.count(values => values.size > 1)
  exported = Export(Undisputed(actual.fields[field], actual.sources[field])) catch refusal {
    match refusal {
      Disputed(found) => expect disputed > 0 and found.cell_count == disputed
      TooLarge(_) => expect disputed == 0 and cells.any(values => Int.of(values[0]) is none)
    }

    return
  }

  var file = List<u8>()
  exported.write(bytes => file.extend(bytes))
  expect raster.parse(file, grid).numbers.map(number => List.filled(1, i128(number))) == cells
}

pub fn check_same_pieces(one: Replica, other: Replica) {
  for field, tiling in one.fields {
    expect tiling.pieces.size == other.fields[field].pieces.size
    expect tiling.pieces.all(piece => other.fields[field].pieces.has(piece))
  }
}
