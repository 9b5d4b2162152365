// These tests run the real main on a simulated machine.
import server/scenarios { CommandResult, check_all_or_nothing, read_file, run_command, write_file }

const ridge: Str = embed "../examples/ridge.txt"
const ridge_output: Str = embed "../examples/ridge.out"
const coast: Str = embed "../examples/coast.txt"
const coast_map: Str = embed "../examples/coast.asc"
const coast_output: Str = embed "../examples/coast.out"

const terrain_header = "ncols 4\nnrows 3\nxllcorner 10.5\nyllcorner -3.25\ncellsize 0.250\n"
const terrain_map: Text = terrain_header + "10 20 30 40\n50 75 70 90\n-3 0 5 6\n"
const shore_map = "ncols 3\nnrows 2\nNODATA_value -9999\n-9999 20 30\n75 70 90\n"

// The first three lines of a script.
const lowland = "grid 3x1\nnodes ann bob\nfield height 0\n"
const plateau = "grid 3x1\nnodes ann bob\nfield height 100\n"
const two_cells = "grid 2x1\nnodes ann bob\nfield h 1\n"
const terrain = "grid 4x3\nnodes ann bob\nfield height from terrain.asc\n"
const shore = "grid 3x2\nnodes ann bob\nfield height from shore.asc\n"

fn with_tool(scene: fn()) {
  scenarios.run(
    main,
    autostart: false,
    files: [("terrain.asc", terrain_map), ("shore.asc", shore_map)],
    scene,
  )
}

fn text_of(lines: [Str]) -> Text { lines.join("\n") + "\n" }

fn run_on(setup: Str, lines: [Str]) -> CommandResult {
  run_command("run -", input: setup + text_of(lines))
}

test "the example prints its fields and disputes" with scenarios {
  with_tool(() => {
    write_file("ridge.txt", ridge)
    expect run_command("run ridge.txt") == CommandResult { stdout: ridge_output }
  })
}

test "the other example goes from file to file" with scenarios {
  with_tool(() => {
    write_file("examples/coast.asc", coast_map)
    write_file("tmp/corrected.asc", "an older map")
    expect run_command("run -", input: coast) == CommandResult { stdout: coast_output }
    expect read_file("tmp/corrected.asc")
      == coast_map.replace("20 30 40", "25 35 45").replace("75 70 90", "80 75 95")
  })
}

test "an edit waits behind a split until it heals" with scenarios {
  with_tool(() => {
    outcome = run_on(lowland, [
      "split ann",
      "ann: set height 1,0 1x1 7",
      "run 5",
      "bob: show height",
      "heal",
      "run 3",
      "bob: show height",
    ])
    expect outcome.stdout.lines() == [
      "height at bob, 0,0 3x1: 0 of 3 cells disputed",
      "  0  0  0",
      "height at bob, 0,0 3x1: 0 of 3 cells disputed",
      "  0  7  0",
      "8 ticks, 18 messages (8 lost, 0 repeated), 0 crashes: the nodes are in step",
    ]
  })
}

test "a line for a node that's down is skipped, and says so" with scenarios {
  with_tool(() => {
    outcome = run_on(lowland, [
      "ann: crash",
      "ann: add height 0,0 1x1 1",
      "ann: restart",
      "ann: add height 2,0 1x1 2",
      "ann: send bob",
      "bob: show height",
    ])
    expect outcome.stdout.lines() == [
      "skipped line 5: ann is down",
      "height at bob, 0,0 3x1: 0 of 3 cells disputed",
      "  0  0  2",
    ]
    expect outcome.exit_code == 0
  })
}

test "the nodes aren't in step while one is down or lacks an edit" with scenarios {
  cause = each("bob: crash", "ann: add height 0,0 1x1 0")
  with_tool(() => {
    expect run_on(lowland, ["run 1", cause]).stdout.ends_with(": the nodes are not in step\n")
  })
}

test "each field is edited and shown by its own name" with scenarios {
  with_tool(() => {
    outcome = run_on(lowland, [
      "field cover 4",
      "ann: set cover 0,0 1x1 9",
      "ann: show cover",
      "ann: show height",
    ])
    expect outcome.stdout.lines() == [
      "cover at ann, 0,0 3x1: 0 of 3 cells disputed",
      "  9  4  4",
      "height at ann, 0,0 3x1: 0 of 3 cells disputed",
      "  0  0  0",
    ]
  })
}

test "nothing is run if the script has a mistake, or can't be read" with scenarios {
  with_tool(() => {
    expect run_on(lowland, ["ann: show height", "cy: crash"])
      == CommandResult { exit_code: 1, stderr: "gridpatch: line 5: no node is named cy\n" }
    expect run_command("run x")
      == CommandResult { exit_code: 2, stderr: "gridpatch: \"x\": no such file or folder\n" }
  })
}

test "a random run is repeated by its script and seed, and not by another seed" with scenarios {
  with_tool(() => {
    outcome = run_command("random --seed 5")
    expect outcome.exit_code == 0 and outcome.stdout.ends_with("the nodes are in step\n")
    expect run_command("run - --seed 5", input: run_command("random --seed 5 --script").stdout)
      == outcome
    expect run_command("random --seed 6") != outcome
  })
}

test "an option that's out of range is refused" with scenarios {
  option = each("--nodes 0", "--width 0", "--side 0", "--loss 101", "--delay -1")
  with_tool(() => { expect run_command("random {option}").exit_code == 2 })
}

test "each cell of a map is drawn and disputed by its own number" with scenarios {
  with_tool(() => {
    outcome = run_on(terrain, [
      "field before from terrain.asc",
      "ann: add height 0,0 4x2 5",
      "bob: set height 0,1 4x1 80",
      "ann: send bob",
      "bob: show height 0,0 2x2",
      "bob: show before 0,0 2x1",
    ])
    expect outcome.stdout.lines() == [
      "height at bob, 0,0 2x2: 1 of 4 cells disputed",
      "  15  25",
      "  55* 80",
      "  disputed 0,1 1x1: map+5 or 80",
      "before at bob, 0,0 2x1: 0 of 2 cells disputed",
      "  10  20",
    ]
  })
}

test "nothing is run if a map is bad, or can't be read" with scenarios {
  with_tool(() => {
    expect run_command(
      "run -",
      input: "grid 3x4\nnodes ann\nfield height from terrain.asc\nann: show height",
    )
      == CommandResult {
        exit_code: 1,
        stderr: "gridpatch: terrain.asc: line 1: expected ncols 3, as in the script's grid, not 4\n",
      }

    expect run_on(terrain, ["field cover from x", "ann: show height"])
      == CommandResult { exit_code: 2, stderr: "gridpatch: \"x\": no such file or folder\n" }

    write_file("terrain.asc", terrain_map.replace("75", "75.5"))
    expect run_on(terrain, ["ann: show height"]) == CommandResult {
      exit_code: 1,
      stderr: "gridpatch: terrain.asc: line 7: expected a 64-bit whole number, not 75.5\n",
    }
  })
}

test "a corrected map is written, and a later run starts from it" with scenarios {
  with_tool(() => {
    outcome = run_on(terrain, [
      "bob: pieces height",
      "ann: add height 0,0 4x3 5",
      "bob: add height 2,0 2x3 -10",
      "ann: send bob",
      "bob: set height 0,0 2x1 100",
      "bob: show height",
      "bob: pieces height",
      "bob: write height out.asc",
    ])
    expect outcome.exit_code == 0
    expect outcome.stdout == text_of([
      "height at bob, 0,0 4x3: 1 piece",
      "  0,0 4x3: map (start)",
      "height at bob, 0,0 4x3: 0 of 12 cells disputed",
      "  100  100   25   35",
      "   55   80   65   85",
      "    2    5    0    1",
      "height at bob, 0,0 4x3: 3 pieces",
      "  0,0 2x1: 100 (bob@2)",
      "  2,0 2x3: map (start) +5 (ann@1) -10 (bob@1)",
      "  0,1 2x2: map (start) +5 (ann@1)",
      "height at bob: wrote out.asc",
    ])

    lines = [
      "grid 4x3",
      "nodes cy",
      "field height from out.asc",
      "field cover 7",
      "cy: write height -",
      "cy: write cover -",
    ]
    later = run_command("run -", input: text_of(lines))
    expect later.exit_code == 0
    expect later.stdout == text_of([
      "ncols 4",
      "nrows 3",
      "xllcorner 10.5",
      "yllcorner -3.25",
      "cellsize 0.250",
      "100 100 25 35",
      "55 80 65 85",
      "2 5 0 1",
      "ncols 4",
      "nrows 3",
      "xllcorner 0",
      "yllcorner 0",
      "cellsize 1",
      "7 7 7 7",
      "7 7 7 7",
      "7 7 7 7",
    ])
  })
}

test "a map is written only once all of its disputes are settled" with scenarios {
  with_tool(() => {
    outcome = run_on(terrain, [
      "ann: add height 0,0 4x2 5",
      "bob: set height 0,0 4x2 80",
      "ann: send bob",
      "bob: show height",
      "bob: settle height 0,1 3x1 60",
      "bob: write height -",
      "bob: pick height 0,0 4x3 1",
      "bob: pieces height",
      "bob: write height -",
    ])
    expect outcome.exit_code == 3
    expect outcome.stdout == text_of([
      "height at bob, 0,0 4x3: 7 of 12 cells disputed",
      "  15* 25* 35* 45*",
      "  55* 80  75* 95*",
      "  -3   0   5   6",
      "  disputed 0,0 4x1: map+5 or 80",
      "  disputed 0,1 1x1: map+5 or 80",
      "  disputed 2,1 2x1: map+5 or 80",
      "skipped line 9: height at bob has 5 of 12 cells disputed",
      "height at bob, 0,0 4x3: 6 pieces",
      "  0,0 4x1: map+5 (bob@3)",
      "  0,1 1x1: 60 (bob@2)",
      "  1,1 1x1: map (start) +5 (ann@1) or 80 (bob@1)",
      "  2,1 1x1: 60 (bob@2)",
      "  3,1 1x1: map+5 (bob@3)",
      "  0,2 4x1: map (start)",
      "ncols 4",
      "nrows 3",
      "xllcorner 10.5",
      "yllcorner -3.25",
      "cellsize 0.250",
      "15 25 35 45",
      "60 80 60 95",
      "-3 0 5 6",
    ])
  })
}

test "holes stay through adjustments, and can clash and be filled" with scenarios {
  with_tool(() => {
    write_file(
      "maps/coast.asc",
      "NROWS   2\r\nNCOLS\t3\r\nnodata_value  -9999\r\n -9999 -9999\r\n12 -9999 30\t40\r\n",
    )
    lines = [
      "grid 3x2",
      "nodes ann bob",
      "field height from maps/coast.asc",
      "ann: set height 2,1 1x1 -9999",
      "ann: add height 0,0 3x2 -5",
      "bob: set height 0,0 1x1 2",
      "bob: send ann",
      "ann: show height",
      "ann: pick height 0,0 3x2 2",
      "ann: add height 0,0 3x2 1",
      "ann: write height -",
    ]
    outcome = run_command("run -", input: text_of(lines))
    expect outcome.exit_code == 0
    expect outcome.stdout == text_of([
      "height at ann, 0,0 3x2: 1 of 6 cells disputed",
      "  -9999* -9999      7",
      "  -9999     25  -9999",
      "  disputed 0,0 1x1: map-5 or 2",
      "NROWS 2",
      "NCOLS 3",
      "nodata_value -9999",
      "3 -9999 8",
      "-9999 26 -9999",
    ])
  })
}

test "writing over the source changes nothing in the run, and isn't a node's save" with scenarios {
  with_tool(() => {
    numbers = List.filled_by(41, x => "{100 + x}").join(" ")
    write_file("strip.asc", "ncols 41\nnrows 1\n{numbers}\n")
    lines = [
      "grid 41x1",
      "nodes ann bob",
      "field height from strip.asc",
      "ann: add height 0,0 20x1 5",
      "ann: add height 10,0 20x1 -5",
      "ann: write height strip.asc",
      "ann: send bob",
      "bob: write height copy.asc",
      "ann: crash",
      "bob: crash",
      "ann: write height -",
      "ann: restart",
      "bob: restart",
      "ann: show height",
      "ann: show height 8,0 4x1",
      "bob: show height 8,0 4x1",
    ]
    outcome = run_command("run -", input: text_of(lines))
    expect outcome.exit_code == 3
    expect outcome.stdout == text_of([
      "height at ann: wrote strip.asc",
      "height at bob: wrote copy.asc",
      "skipped line 11: ann is down",
      "height at ann, 0,0 41x1: 0 of 41 cells disputed",
      "  0,0 10x1: map+5",
      "  10,0 10x1: map",
      "  20,0 10x1: map-5",
      "  30,0 11x1: map",
      "height at ann, 8,0 4x1: 0 of 4 cells disputed",
      "  113  114  110  111",
      "height at bob, 8,0 4x1: 0 of 4 cells disputed",
      "  108  109  110  111",
    ])
  })
}

test "a file that can't be written stops the run" with scenarios {
  with_tool(() => {
    outcome = run_on(terrain, [
      "ann: pieces height",
      "ann: write height missing/out.asc",
      "ann: show height",
    ])
    expect outcome.exit_code == 2
    expect outcome.stdout == text_of(["height at ann, 0,0 4x3: 1 piece", "  0,0 4x3: map (start)"])
    expect outcome.stderr.contains("missing")
  })
}

test "a skipped write leaves the file alone, and only the writer's own disputes count"
    with scenarios {
  with_tool(() => {
    outcome = run_on(terrain, [
      "ann: add height 0,0 1x1 5",
      "bob: set height 0,0 1x1 0",
      "bob: send ann",
      "ann: write height terrain.asc",
      "bob: write height out.asc",
    ])
    expect outcome == CommandResult {
      exit_code: 3,
      stdout: text_of([
        "skipped line 7: height at ann has 1 of 12 cells disputed",
        "height at bob: wrote out.asc",
      ]),
    }

    expect read_file("terrain.asc") == terrain_map
    expect read_file("out.asc") == terrain_map.replace("10 20", "0 20")
  })
}

test "a value that couldn't be read back stops the run, and nothing is written" with scenarios {
  with_tool(() => {
    for (file, name) in [("terrain.asc", "terrain.asc"), ("-", "the map")] {
      outcome = run_on(terrain, [
        "ann: add height 3,2 1x1 9223372036854775807",
        "ann: write height {file}",
        "ann: show height",
      ])
      stderr = "gridpatch: line 5: can't write {name}: height at ann is beyond 64 bits at 3,2\n"
      expect outcome == CommandResult { exit_code: 2, stderr }
    }

    expect read_file("terrain.asc") == terrain_map
  })
}

test "whatever fails, a file is replaced whole or not at all" with scenarios {
  with_tool(() => {
    write_file("job.txt", "grid 4x3\nnodes ann\nfield height 7\nann: write height terrain.asc")
    check_all_or_nothing("run job.txt")
  })
}

test "an undo gives cells their numbers and holes back, and leaves no cut" with scenarios {
  with_tool(() => {
    outcome = run_on(shore, [
      "ann: set height 0,0 2x2 0",
      "ann: write height -",
      "ann: undo",
      "ann: pieces height",
      "ann: write height -",
    ])
    expect outcome == CommandResult {
      stdout: text_of([
        "ncols 3",
        "nrows 2",
        "NODATA_value -9999",
        "0 0 30",
        "0 0 90",
        "height at ann, 0,0 3x2: 1 piece",
        "  0,0 3x2: map (start)",
        "ncols 3",
        "nrows 2",
        "NODATA_value -9999",
        "-9999 20 30",
        "75 70 90",
      ]),
    }
  })
}

test "undo goes back one step, and its edit's time isn't used again" with scenarios {
  with_tool(() => {
    outcome = run_on(plateau, [
      "ann: add height 0,0 2x1 5",
      "ann: add height 1,0 2x1 500",
      "ann: undo",
      "ann: undo",
      "ann: pieces height",
      "ann: add height 1,0 2x1 50",
      "ann: pieces height",
      "ann: undo",
      "ann: show height",
    ])
    expect outcome == CommandResult {
      stdout: text_of([
        "skipped line 7: ann has no edit that can be undone",
        "height at ann, 0,0 3x1: 2 pieces",
        "  0,0 2x1: 100 (start) +5 (ann@1)",
        "  2,0 1x1: 100 (start)",
        "height at ann, 0,0 3x1: 3 pieces",
        "  0,0 1x1: 100 (start) +5 (ann@1)",
        "  1,0 1x1: 100 (start) +5 (ann@1) +50 (ann@3)",
        "  2,0 1x1: 100 (start) +50 (ann@3)",
        "height at ann, 0,0 3x1: 0 of 3 cells disputed",
        "  105  105  100",
      ]),
    }
  })
}

test "undoing a pick brings the dispute back" with scenarios {
  with_tool(() => {
    outcome = run_on(shore, [
      "ann: add height 0,0 3x2 5",
      "bob: set height 0,1 3x1 80",
      "bob: send ann",
      "ann: pick height 0,0 3x2 2",
      "ann: show height",
      "ann: undo",
      "ann: show height",
      "ann: write height -",
      "ann: pick height 0,0 3x2 1",
      "ann: write height -",
    ])
    expect outcome == CommandResult {
      exit_code: 3,
      stdout: text_of([
        "height at ann, 0,0 3x2: 0 of 6 cells disputed",
        "  -9999     25     35",
        "     80     80     80",
        "height at ann, 0,0 3x2: 2 of 6 cells disputed",
        "  -9999     25     35",
        "     80     75*    95*",
        "  disputed 1,1 2x1: map+5 or 80",
        "skipped line 11: height at ann has 2 of 6 cells disputed",
        "ncols 3",
        "nrows 2",
        "NODATA_value -9999",
        "-9999 25 35",
        "80 75 95",
      ]),
    }
  })
}

test "an edit that was undone clashes with nothing" with scenarios {
  with_tool(() => {
    outcome = run_on(shore, [
      "ann: set height 1,0 2x2 0",
      "ann: undo",
      "bob: add height 0,0 3x2 5",
      "ann: send bob",
      "bob: send ann",
      "ann: show height",
      "bob: pieces height",
    ])
    expect outcome == CommandResult {
      stdout: text_of([
        "height at ann, 0,0 3x2: 0 of 6 cells disputed",
        "  -9999     25     35",
        "     80     75     95",
        "height at bob, 0,0 3x2: 1 piece",
        "  0,0 3x2: map (start) +5 (bob@1)",
      ]),
    }
  })
}

test "an undo lasts through a crash, but an edit from before one can't be undone" with scenarios {
  with_tool(() => {
    outcome = run_on(plateau, [
      "ann: set height 0,0 2x1 7",
      "ann: undo",
      "ann: crash",
      "ann: undo",
      "ann: restart",
      "ann: show height",
      "ann: add height 2,0 1x1 1",
      "ann: crash",
      "ann: restart",
      "ann: undo",
      "ann: show height",
    ])
    expect outcome == CommandResult {
      stdout: text_of([
        "skipped line 7: ann is down",
        "height at ann, 0,0 3x1: 0 of 3 cells disputed",
        "  100  100  100",
        "skipped line 13: ann has no edit that can be undone",
        "height at ann, 0,0 3x1: 0 of 3 cells disputed",
        "  100  100  101",
      ]),
    }
  })
}

test "undo takes a node's own latest edit, in any field, even if it changed no cell"
    with scenarios {
  with_tool(() => {
    outcome = run_on(plateau, [
      "field cover 1",
      "ann: add height 0,0 1x1 5",
      "ann: set cover 0,0 3x1 4",
      "bob: undo",
      "ann: undo",
      "ann: show height",
      "ann: show cover",
      "ann: set cover 1,0 1x1 2",
      "ann: settle cover 0,0 3x1 9",
      "ann: undo",
      "ann: show cover",
    ])
    expect outcome == CommandResult {
      stdout: text_of([
        "skipped line 7: bob has no edit that can be undone",
        "height at ann, 0,0 3x1: 0 of 3 cells disputed",
        "  105  100  100",
        "cover at ann, 0,0 3x1: 0 of 3 cells disputed",
        "  1  1  1",
        "cover at ann, 0,0 3x1: 0 of 3 cells disputed",
        "  1  2  1",
      ]),
    }
  })
}

test "a word after undo is a mistake" with scenarios {
  with_tool(() => {
    outcome = run_on(plateau, ["ann: show height", "ann: undo height"])
    expect outcome
      == CommandResult { exit_code: 1, stderr: "gridpatch: line 5: expected nothing after undo\n" }
  })
}

test "an edit that has been sent stays, so the nodes still agree" with scenarios {
  with_tool(() => {
    outcome = run_on(plateau, [
      "ann: set height 0,0 1x1 7",
      "ann: send bob",
      "ann: undo",
      "bob: add height 0,0 2x1 1",
      "bob: send ann",
      "ann: show height",
      "bob: show height",
    ])
    expect outcome == CommandResult {
      stdout: text_of([
        "skipped line 6: ann has no edit that can be undone",
        "height at ann, 0,0 3x1: 0 of 3 cells disputed",
        "    8  101  100",
        "height at bob, 0,0 3x1: 0 of 3 cells disputed",
        "    8  101  100",
      ]),
    }
  })
}

test "an edit can still be undone after lines that didn't send it" with scenarios {
  between = each(
    "split ann\nrun 9",
    "faults loss=100\nrun 9",
    "run 1",
    "ann: send ann",
    "bob: crash\nann: send bob",
    "ann: restart",
  )
  with_tool(() => {
    outcome = run_on(plateau, [
      "ann: set height 0,0 1x1 7",
      between,
      "ann: undo",
      "sync",
      "bob: pieces height",
    ])
    expect outcome.stdout.contains("1 piece\n  0,0 3x1: 100 (start)\n")
  })
}

test "an undo leaves a written file as it is" with scenarios {
  with_tool(() => {
    expect run_on(terrain, ["ann: set height 0,0 1x1 0", "ann: write height out.asc", "ann: undo"])
      == CommandResult { stdout: "height at ann: wrote out.asc\n" }
    expect read_file("out.asc") == terrain_map.replace("10 20", "0 20")
  })
}

test "a slip isn't written after its undo was skipped" with scenarios {
  with_tool(() => {
    map = "ncols 2\nnrows 1\n10 20\n"
    write_file("t.asc", map)
    lines = [
      "grid 2x1",
      "nodes ann bob",
      "field h from t.asc",
      "ann: set h 0,0 2x1 0",
      "ann: send bob",
      "ann: undo",
      "ann: write h t.asc",
      "ann: show h",
    ]
    expect run_command("run -", input: text_of(lines)) == CommandResult {
      exit_code: 3,
      stdout: text_of([
        "skipped line 6: ann has no edit that can be undone",
        "skipped line 7: line 6 was skipped, so the map may be wrong",
        "h at ann, 0,0 2x1: 0 of 2 cells disputed",
        "  0  0",
      ]),
    }

    expect read_file("t.asc") == map
  })
}

test "a map isn't written without an edit that was skipped" with scenarios {
  with_tool(() => {
    outcome = run_on(two_cells, [
      "faults crash=100",
      "run 1",
      "ann: set h 0,0 1x1 5",
      "sync",
      "ann: write h -",
    ])
    expect outcome == CommandResult {
      exit_code: 3,
      stdout: text_of([
        "skipped line 6: ann is down",
        "skipped line 8: line 6 was skipped, so the map may be wrong",
        "1 tick, 0 messages (0 lost, 0 repeated), 2 crashes: the nodes are in step",
      ]),
    }
  })
}

test "a write names the first skipped edit, unless its writer is down or sees a dispute"
    with scenarios {
  with_tool(() => {
    outcome = run_on(two_cells, [
      "field cover 7",
      "ann: write cover -",
      "ann: set h 0,0 1x1 5",
      "bob: set h 0,0 1x1 6",
      "bob: send ann",
      "bob: crash",
      "bob: add h 1,0 1x1 2",
      "bob: undo",
      "bob: write h -",
      "ann: write h -",
      "ann: write cover -",
      "ann: pick h 0,0 2x1 1",
      "ann: write h out.asc",
    ])
    expect outcome == CommandResult {
      exit_code: 3,
      stdout: text_of([
        "ncols 2\nnrows 1\nxllcorner 0\nyllcorner 0\ncellsize 1\n7 7",
        "skipped line 10: bob is down",
        "skipped line 11: bob is down",
        "skipped line 12: bob is down",
        "skipped line 13: h at ann has 1 of 2 cells disputed",
        "skipped line 14: line 10 was skipped, so the map may be wrong",
        "skipped line 16: line 10 was skipped, so the map may be wrong",
      ]),
    }

    expect read_file("out.asc") is none
  })
}

test "other skipped lines stop no write, and nor does a settle that changed no cell"
    with scenarios {
  with_tool(() => {
    outcome = run_on(two_cells, [
      "bob: crash",
      "bob: show h",
      "bob: pieces h",
      "ann: add h 0,0 1x1 4",
      "ann: send bob",
      "ann: settle h 0,0 2x1 9",
      "ann: write h -",
      "bob: set h 1,0 1x1 3",
    ])
    expect outcome == CommandResult {
      stdout: text_of([
        "skipped line 5: bob is down",
        "skipped line 6: bob is down",
        "skipped line 8: bob is down",
        "ncols 2\nnrows 1\nxllcorner 0\nyllcorner 0\ncellsize 1\n5 1",
        "skipped line 11: bob is down",
      ]),
    }
  })
}

test "after a skipped edit, a value beyond 64 bits doesn't stop the run" with scenarios {
  with_tool(() => {
    outcome = run_on(two_cells, [
      "ann: add h 0,0 1x1 9223372036854775807",
      "bob: undo",
      "ann: write h -",
      "bob: write h -",
    ])
    expect outcome == CommandResult {
      exit_code: 3,
      stdout: text_of([
        "skipped line 5: bob has no edit that can be undone",
        "skipped line 6: line 5 was skipped, so the map may be wrong",
        "skipped line 7: line 5 was skipped, so the map may be wrong",
      ]),
    }
  })
}

test "two names that aren't UTF-8 are refused, and don't become one" with scenarios {
  with_tool(() => {
    latin_1 = concat([
      lowland,
      "ann: write height h",
      [0xf6],
      "he.asc\nann: write height h",
      [0xe4],
      "he.asc\n",
    ])
    expect run_command("run -", input: latin_1) == CommandResult {
      exit_code: 1,
      stderr: "gridpatch: line 4: file names must be UTF-8, with no U+FFFD, unlike h\u{fffd}he.asc\n",
    }

    expect read_file("h\u{fffd}he.asc") is none
  })
}

test "nothing is run if a file's name is already damaged" with scenarios {
  (lines, name) = each(
    ("ann: write h first.asc\nann: write h", "h\u{fffd}he.asc"),
    ("field i from missing.asc\nfield j from", "h\u{fffd}he/t.asc"),
  )
  with_tool(() => {
    stderr = "gridpatch: line 5: file names must be UTF-8, with no U+FFFD, unlike {name}\n"
    expect run_on(two_cells, ["{lines} {name}"]) == CommandResult { exit_code: 1, stderr }
    expect read_file("first.asc") is none
  })
}

test "other names work, and so do any bytes in a comment or a map's header" with scenarios {
  with_tool(() => {
    map = concat(["ncols 2\nnrows 1\nunit H", [0xf6], "he\n10 20\n"])
    write_file("高.asc", map)
    input = concat([
      "grid 2x1 # ",
      [0xf6],
      "\nnodes cy\nfield h from 高.asc#",
      [0xe4],
      "\ncy: write h höhe.asc # was h\u{fffd}he.asc\n",
    ])
    expect run_command("run -", input) == CommandResult { stdout: "h at cy: wrote höhe.asc\n" }
    expect scenarios.read_file_bytes("höhe.asc") == map
  })
}

type NamePart = byte(u8) | letter(Char) | damage
type NameParts = List<NamePart> where it.size <= 50  // A disk limits a name to 255 bytes.

// An ASCII character could end the name or start a folder, so those are all spelled x.
fn NamePart.spelling(self) -> List<u8> {
  match self {
    :byte(byte) if byte >= 128 => [byte]
    :letter(letter) if Int(letter) >= 128 => concat(["{letter}"])
    :damage => concat(["\u{fffd}"])
    else => ['x']
  }
}

test "a file's name is used exactly as it's given, or the script is refused" (parts: NameParts)
    with scenarios {
  name = concat(["map", parts.flat_map(part => part.spelling())])
  with_tool(() => {
    writing = run_command("run -", input: concat([lowland, "ann: write height ", name, "#why"]))
    reading = run_command("run -", input: concat([lowland, "field again from ", name]))
    if name.utf8() is some(text) and not text.contains("\u{fffd}") {
      expect writing == CommandResult { stdout: "height at ann: wrote {text}\n" }
      expect read_file(text) is not none and reading == CommandResult {}
    } else {
      for outcome in [writing, reading] {
        expect outcome.exit_code == 1 and outcome.stdout == ""
        expect outcome.stderr.starts_with("gridpatch: line 4: file names must be UTF-8")
      }
    }
  })
}
