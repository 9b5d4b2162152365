// These tests run the real main on a simulated machine.
import server/scenarios { CommandResult, run_command, write_file }

const ridge: Str = embed "../examples/ridge.txt"
const ridge_output: Str = embed "../examples/ridge.out"
const header = "grid 3x1\nnodes ann bob\nfield height 0\n"

const terrain_header = "ncols 4\nnrows 3\nxllcorner 10.5\nyllcorner -3.25\ncellsize 0.250\n"
const terrain: Text = terrain_header + "10 20 30 40\n50 75 70 90\n-3 0 5 6\n"

fn with_tool(scene: fn()) {
  scenarios.run(
    main,
    autostart: false,
    files: [("ridge.txt", ridge), ("terrain.asc", terrain)],
    scene,
  )
}

fn run_lines(lines: [Str]) -> CommandResult {
  run_command("run -", input: header + lines.join("\n"))
}

fn run_on_terrain(lines: [Str]) -> CommandResult {
  run_command(
    "run -",
    input: "grid 4x3\nnodes ann bob\nfield height from terrain.asc\n" + lines.join("\n"),
  )
}

test "the example prints its fields and disputes" with scenarios {
  with_tool(() => {
    expect run_command("run ridge.txt") == CommandResult { stdout: ridge_output }
  })
}

test "an edit waits behind a split until it heals" with scenarios {
  with_tool(() => {
    outcome = run_lines([
      "split ann",
      "ann: set height 1,0 1x1 7",
      "run 5",
      "bob: show height",
      "heal",
      "run 3",
      "bob: show height",
    ])
    expect outcome.stdout.lines() == [
      "height at bob, 0,0 3x1: 0 of 3 cells disputed",
      "  0  0  0",
      "height at bob, 0,0 3x1: 0 of 3 cells disputed",
      "  0  7  0",
      "8 ticks, 18 messages (8 lost, 0 repeated), 0 crashes: the nodes are in step",
    ]
  })
}

test "a line for a node that's down is skipped, and says so" with scenarios {
  with_tool(() => {
    outcome = run_lines([
      "ann: crash",
      "ann: add height 0,0 1x1 1",
      "ann: restart",
      "ann: add height 2,0 1x1 2",
      "ann: send bob",
      "bob: show height",
    ])
    expect outcome.stdout.lines() == [
      "skipped line 5: ann is down",
      "height at bob, 0,0 3x1: 0 of 3 cells disputed",
      "  0  0  2",
    ]
  })
}

test "the nodes aren't in step while one is down or lacks an edit" with scenarios {
  cause = each("bob: crash", "ann: add height 0,0 1x1 0")
  with_tool(() => {
    expect run_lines(["run 1", cause]).stdout.ends_with(": the nodes are not in step\n")
  })
}

test "each field is edited and shown by its own name" with scenarios {
  with_tool(() => {
    outcome = run_lines([
      "field cover 4",
      "ann: set cover 0,0 1x1 9",
      "ann: show cover",
      "ann: show height",
    ])
    expect outcome.stdout.lines() == [
      "cover at ann, 0,0 3x1: 0 of 3 cells disputed",
      "  9  4  4",
      "height at ann, 0,0 3x1: 0 of 3 cells disputed",
      "  0  0  0",
    ]
  })
}

test "nothing is run if the script has a mistake, or can't be read" with scenarios {
  with_tool(() => {
    expect run_lines(["ann: show height", "cy: crash"])
      == CommandResult { exit_code: 1, stderr: "gridpatch: line 5: no node is named cy\n" }
    expect run_command("run x")
      == CommandResult { exit_code: 2, stderr: "gridpatch: \"x\": no such file or folder\n" }
  })
}

test "a random run is repeated by its script and seed, and not by another seed" with scenarios {
  with_tool(() => {
    outcome = run_command("random --seed 5")
    expect outcome.exit_code == 0 and outcome.stdout.ends_with("the nodes are in step\n")
    expect run_command("run - --seed 5", input: run_command("random --seed 5 --script").stdout)
      == outcome
    expect run_command("random --seed 6") != outcome
  })
}

test "an option that's out of range is refused" with scenarios {
  option = each("--nodes 0", "--width 0", "--side 0", "--loss 101", "--delay -1")
  with_tool(() => { expect run_command("random {option}").exit_code == 2 })
}

test "each cell of a map is drawn and disputed by its own number" with scenarios {
  with_tool(() => {
    outcome = run_on_terrain([
      "field before from terrain.asc",
      "ann: add height 0,0 4x2 5",
      "bob: set height 0,1 4x1 80",
      "ann: send bob",
      "bob: show height 0,0 2x2",
      "bob: show before 0,0 2x1",
    ])
    expect outcome.stdout.lines() == [
      "height at bob, 0,0 2x2: 1 of 4 cells disputed",
      "  15  25",
      "  55* 80",
      "  disputed 0,1 1x1: map+5 or 80",
      "before at bob, 0,0 2x1: 0 of 2 cells disputed",
      "  10  20",
    ]
  })
}

test "nothing is run if a map is bad, or can't be read" with scenarios {
  with_tool(() => {
    expect run_command(
      "run -",
      input: "grid 3x4\nnodes ann\nfield height from terrain.asc\nann: show height",
    )
      == CommandResult {
        exit_code: 1,
        stderr: "gridpatch: terrain.asc: line 1: expected ncols 3, as in the script's grid, not 4\n",
      }

    expect run_on_terrain(["field cover from x", "ann: show height"])
      == CommandResult { exit_code: 2, stderr: "gridpatch: \"x\": no such file or folder\n" }

    write_file("terrain.asc", terrain.replace("75", "75.5"))
    expect run_on_terrain(["ann: show height"]) == CommandResult {
      exit_code: 1,
      stderr: "gridpatch: terrain.asc: line 7: expected a 64-bit whole number, not 75.5\n",
    }
  })
}
