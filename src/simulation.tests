import ./script

type Name = ann | bob
type Layer = height | cover
type Verb = set | add | settle | pick | undo | show | pieces | write | send | crash | restart

fn line_of(name: Name, verb: Verb, layer: Layer) -> Text {
  prefix = "{name.name}: {verb.name}"
  match verb {
    :set | :add | :settle | :pick => "{prefix} {layer.name} 0,0 1x1 {1 + Int(name)}"
    :show | :pieces => "{prefix} {layer.name}"
    :write => "{prefix} {layer.name} out.asc"
    :send => "{prefix} {if name is :ann { "bob" } else { "ann" }}"
    :undo | :crash | :restart => prefix
  }
}

test "a map is written just if no edit or undo before it was skipped" (
  lines: List<(Name, Verb, Layer)>,
) {
  var text = "grid 1x1\nnodes ann bob\nfield height 0\nfield cover 0\n"
  for (name, verb, layer) in lines { text.add("{line_of(name, verb, layer)}\n") }

  var printed = List<Text>(), written = 0
  outcome = run(
    script.parse(text),
    [:flat(0), :flat(0)],
    1,
    line => printed.push(line),
    (_, _) => { written += 1 },
  )

  var missed = List<Int>(), skipped_writes = 0
  for index, (_, verb, _) in lines {
    number = index + 5
    reasons = printed.filter_map(line => line.strip_prefix("skipped line {number}: "))
    if verb is :set | :add | :settle | :pick | :undo and not reasons.is_empty() {
      missed.push(number)
    }

    if verb is not :write { continue }

    skipped_writes += reasons.size
    if reasons.any(why => why.ends_with("is down") or why.ends_with("disputed")) { continue }
    expect reasons.join("")
      == missed.first_items(1)
        .map(first => "line {first} was skipped, so the map may be wrong")
        .join("")
  }

  expect written + skipped_writes == lines.count(line => line.1 is :write)
  expect (outcome is :complete) == (skipped_writes == 0)
}
