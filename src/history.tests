import ./form { no_map }

// Three nodes' copies of one cell, which starts at 100.
type Copies {
  histories: List<History> = List.filled(3, History(:plain(100))),
  seen: List<Seen> = List.filled(3, Seen()),
  ground: Ground = no_map,
}

const ann = 0
const bob = 1
const cy = 2

fn Copies.make(edit self, node: Size, action: Action) {
  stamp = @seen[node].stamp_next(node)
  @histories[node] = @histories[node].after(stamp, action, @ground)
}

fn Copies.send(edit self, from: Size, to: Size) {
  @histories[to] = merged(@histories[to], @seen[to], @histories[from], @seen[from])
  @seen[to] = @seen[to].union(@seen[from])
}

// Spreads every edit, and returns the values that all the nodes then have.
fn Copies.agreed_values(edit self) -> List<i128> {
  for (from, to) in [(ann, bob), (bob, cy), (cy, ann), (cy, bob)] { @send(from, to) }
  expect @histories.all(history => history == @histories[ann])
  @histories[ann].values(@ground)
}

fn clash() -> Copies {
  var copies = Copies {}
  copies.make(ann, :set(50))
  copies.make(bob, :add(5))
  _ = copies.agreed_values()
  copies
}

test "concurrent adjustments add together, and one that both had seen counts once" {
  var copies = Copies {}
  copies.make(ann, :add(1))
  copies.send(ann, bob)
  copies.make(ann, :add(20))
  copies.make(bob, :add(20))
  expect copies.agreed_values() == [141]
}

test "a replacement that has seen an edit replaces it" {
  var copies = Copies {}
  copies.make(ann, each(Action.add(5), Action.set(7)))
  copies.send(ann, bob)
  copies.make(bob, :set(50))
  expect copies.agreed_values() == [50]
}

test "a replacement that clashes with an adjustment is the alternative" {
  expect clash().histories[ann].values(no_map) == [105, 50]
}

test "an edit that leaves the number as it was can still clash" {
  var copies = Copies {}
  copies.make(ann, each(Action.add(0), Action.set(100)))
  copies.make(bob, :set(50))
  expect copies.agreed_values() == [100, 50]
}

test "clashing replacements are all kept, and equal ones are one value" {
  var copies = Copies {}
  copies.make(cy, :set(1))
  copies.make(bob, :set(2))
  copies.make(ann, :set(1))
  expect copies.agreed_values() == [1, 2]
}

test "adjustments of two equal replacements don't add together" {
  var copies = Copies {}
  (amount, values) = each((5, "[55]"), (7, "[55, 57]"))
  for node in [ann, bob] { copies.make(node, :set(50)) }
  copies.make(ann, :add(5))
  copies.make(bob, :add(amount))
  expect "{copies.agreed_values()}" == values
}

test "adjusting a disputed cell moves every alternative" {
  var copies = clash()
  copies.make(cy, :add(-10))
  expect copies.agreed_values() == [95, 40]
}

test "settling ends a dispute, unless someone else settles it differently" {
  var copies = clash()
  copies.make(ann, :pick(1))
  value = each(50, 60)
  copies.make(bob, :settle(value))
  expect copies.agreed_values().map(each => Int(each)) == Set.of([50, value]).keys()
}

test "settling leaves alone a cell that isn't disputed, or lacks the value that was picked" {
  stamp = Stamp { time: 9, node: ann }
  expect History(:plain(100)).after(stamp, each(Action.settle(1), Action.pick(0)), no_map)
    == History(:plain(100))
  disputed = clash().histories[ann]
  expect disputed.after(stamp, :pick(2), no_map) == disputed
}

test "a replaced adjustment lives on under one that was made on top of it" {
  var copies = Copies {}
  copies.make(ann, :add(3))
  copies.send(ann, cy)
  copies.make(ann, :set(50))
  copies.make(bob, :add(10))
  copies.send(bob, ann)
  copies.make(ann, :add(200))
  expect copies.histories[ann].values(no_map) == [310, 250]

  copies.make(cy, :add(4000))
  expect copies.agreed_values() == [4313, 250]
}

test "sums are exact beyond 64 bits" {
  var copies = Copies {}
  copies.make(ann, :add(Int.max_value()))
  copies.make(bob, :add(Int.max_value()))
  expect copies.agreed_values() == [i128(Int.max_value()) * 2 + 100]
}

const sea = -9999

// Copies of a cell that has this number in a map.
fn on_map(number: Int) -> Copies {
  Copies { histories: List.filled(3, History(:map(0))), ground: Ground { number, no_data: sea } }
}

test "a clash is a dispute or not by the cell's own first number" {
  (number, values, forms) = each(
    (70, "[75, 80]", "[map+5, 80]"),
    (75, "[80]", "[map+5]"),
    (sea, "[-9999, 80]", "[map+5, 80]"),
  )
  var copies = on_map(number)
  copies.make(ann, :set(80))
  copies.make(bob, :add(5))
  expect "{copies.agreed_values()}" == values
  expect "{copies.histories[ann].forms(copies.ground)}" == forms
}

test "adjustments don't move a hole, and any other replacement fills it" {
  var copies = on_map(each(sea, 10))
  (number, value) = each((sea, sea), (2, 7))
  copies.make(ann, :set(number))
  copies.make(ann, :add(5))
  expect copies.agreed_values() == [i128(value)]
}

test "a value that's adjusted onto a hole's number moves on, and can start a dispute" {
  var copies = on_map(sea + 1)
  copies.make(ann, :add(-1))
  copies.make(bob, :set(sea))
  expect copies.agreed_values() == [-9999]
  copies.make(cy, :add(3))
  expect copies.agreed_values() == [-9996, -9999]
}

test "a value that's picked from the map is a hole just where the map has one" {
  (number, value) = each((sea, sea), (sea - 5, sea + 1), (10, 16))
  var copies = on_map(number)
  copies.make(ann, :add(5))
  copies.make(bob, :set(80))
  copies.send(bob, ann)
  copies.make(ann, :pick(0))
  copies.make(ann, :add(1))
  expect copies.agreed_values() == [i128(value)]
}
