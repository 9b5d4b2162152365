import ./script
import ./simulation

type FewNodes = Int where 1 <= it <= 6

// The counts of nodes and edits are small only to keep the test quick.
test "any recipe gives a script that runs, and ends in step" (
  recipe: Recipe,
  nodes: FewNodes,
  seed: Int,
) {
  var last_line: Text = ""
  plan = script.parse(write(Recipe { ..recipe, nodes, edits: 20 }, seed))
  simulation.run(plan, seed, line => { last_line = copy line })
  expect last_line.ends_with("the nodes are in step")
}
