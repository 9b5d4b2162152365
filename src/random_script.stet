// Makes up a script: one edit in each tick on a faulty network, and then the fields that result.
import cli
import random { Rng }
import ./network { Percent }

pub type Positive = Int where it >= 1

pub data Recipe {
  nodes: Positive = 3,   // how many nodes there are
  width: Positive = 16,  // the grid's width
  height: Positive = 8,  // the grid's height
  edits: Size = 12,      // how many edits to try
  side: Positive = 8,    // the longest side of an edit
  loss: Percent = 20,    // the percentage of messages that are lost
  repeat: Percent = 10,  // the percentage that arrive twice
  delay: Size = 3,       // the most ticks that a message is late by
  crash: Percent = 2,    // the percent chance that a node crashes in a tick
  script: Bool = false,  // print the script, and don't run it
}

pub Recipe is cli.Cli

pub fn write(recipe: Recipe, seed: Int) -> Text {
  var rng = random.stream(seed, 1)  // The cluster has the seed's own generator.
  names = List.filled_by(recipe.nodes, index => "n{index + 1}")
  var lines: List<Text> = [
    "grid {recipe.width}x{recipe.height}",
    "nodes {names.join(" ")}",
    "field height 100",
    "field cover 1",
    "faults loss={recipe.loss} repeat={recipe.repeat} delay={recipe.delay} crash={recipe.crash}",
  ]
  for _ in 0..recipe.edits {
    author = names[rng.below(names.size)]
    lines.push("{author}: {some_edit(recipe, edit rng)}")
    lines.push("run 1")
  }

  lines.append(["sync", "n1: show height", "n1: show cover"])
  lines.join("\n")
}

// Land cover is a category, so it's replaced and never adjusted.
fn some_edit(recipe: Recipe, edit rng: Rng) -> Text {
  area = some_area(recipe, edit rng)
  match rng.below(10) {
    0..=3 => "add height {area} {rng.between(-20, 20)}"
    4..=5 => "set height {area} {rng.between(0, 500)}"
    6..=7 => "set cover {area} {rng.between(1, 9)}"
    8 => "pick height {area} {rng.between(1, 2)}"
    else => "settle cover {area} {rng.between(1, 9)}"
  }
}

fn some_area(recipe: Recipe, edit rng: Rng) -> Text {
  width = rng.between(1, min(recipe.side, recipe.width))
  height = rng.between(1, min(recipe.side, recipe.height))
  left = rng.between(0, recipe.width - width)
  top = rng.between(0, recipe.height - height)
  "{left},{top} {width}x{height}"
}
