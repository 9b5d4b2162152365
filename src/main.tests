// The command line and the examples. The tests in end_to_end/ cover what a script can do.
import server/scenarios { CommandResult, read_file, run_command, write_file }
import ./end_to_end/harness { lowland, run_on, with_tool }

const readme: Str = embed "../README.md"
const ridge: Str = embed "../examples/ridge.txt"
const ridge_output: Str = embed "../examples/ridge.out"
const coast: Str = embed "../examples/coast.txt"
const coast_map: Str = embed "../examples/coast.asc"
const coast_output: Str = embed "../examples/coast.out"

const corrected_map: Text =
  coast_map.replace("20 30 40", "25 35 45").replace("75 70 90", "80 75 95")

test "the example prints its fields and disputes" with scenarios {
  with_tool(() => {
    write_file("ridge.txt", ridge)
    expect run_command("run ridge.txt") == CommandResult { stdout: ridge_output }
  })
}

test "the other example goes from file to file" with scenarios {
  with_tool(() => {
    write_file("examples/coast.asc", coast_map)
    write_file("tmp/corrected.asc", "an older map")
    expect run_command("run -", input: coast) == CommandResult { stdout: coast_output }
    expect read_file("tmp/corrected.asc") == corrected_map
  })
}

test "README.md shows the coast example as it runs" {
  shown = each(coast_map, coast, coast_output, corrected_map)
  expect readme.replace("\n    ", "\n").contains(shown)
}

test "nothing is run if the script has a mistake, or can't be read" with scenarios {
  with_tool(() => {
    expect run_on(lowland, ["ann: show height", "cy: crash"])
      == CommandResult { exit_code: 1, stderr: "gridpatch: line 5: no node is named cy\n" }
    expect run_command("run x")
      == CommandResult { exit_code: 2, stderr: "gridpatch: \"x\": no such file or folder\n" }
  })
}

test "a random run is repeated by its script and seed, and not by another seed" with scenarios {
  with_tool(() => {
    outcome = run_command("random --seed 5")
    expect outcome.exit_code == 0 and outcome.stdout.ends_with("the nodes are in step\n")
    expect run_command("run - --seed 5", input: run_command("random --seed 5 --script").stdout)
      == outcome
    expect run_command("random --seed 6") != outcome
  })
}

test "an option that's out of range is refused" with scenarios {
  option = each("--nodes 0", "--width 0", "--side 0", "--loss 101", "--delay -1")
  with_tool(() => { expect run_command("random {option}").exit_code == 2 })
}
