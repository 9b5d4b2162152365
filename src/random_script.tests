import ./script
import ./simulation

type FewNodes = Int where 1 <= it <= 6

// The counts of nodes and edits are small only to keep the test quick.
test "any recipe gives a script that runs, and ends in step" (
  recipe: Recipe,
  nodes: FewNodes,
  seed: Int,
) {
  var last_line: Text = ""
  plan = script.parse(write(Recipe { ..recipe, nodes, edits: 20 }, seed))
  outcome = simulation.run(
    plan,
    [:flat(100), :flat(1)],
    seed,
    line => { last_line = copy line },
    (_, _) => panic("a made-up script writes no map"),
  )
  expect outcome == :complete
  expect last_line.ends_with("the nodes are in step")
}

test "a script has its recipe's sizes and faults" {
  recipe = Recipe {
    nodes: 2,
    width: 7,
    height: 5,
    edits: 6,
    loss: 11,
    repeat: 22,
    delay: 3,
    crash: 4,
  }

  plan = script.parse(write(recipe, 1))
  expect plan.setup.nodes.size == 2 and "{plan.setup.grid}" == "0,0 7x5"
  expect plan.steps[0].command == :faults(network.Faults { loss: 11, repeat: 22, delay: 3 }, 4)
  expect plan.steps.count(step => step.command is :make(_, _)) == 6
}
