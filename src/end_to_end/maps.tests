// Reading and writing maps.
import server/scenarios { CommandResult, check_all_or_nothing, read_file, run_command, write_file }
import ./harness { run_on, terrain, terrain_map, text_of, two_cells, with_tool }

test "nothing is run if a map is bad, or can't be read" with scenarios {
  with_tool(() => {
    expect run_command(
      "run -",
      input: "grid 3x4\nnodes ann\nfield height from terrain.asc\nann: show height",
    )
      == CommandResult {
        exit_code: 1,
        stderr: "gridpatch: terrain.asc: line 1: expected ncols 3, as in the script's grid, not 4\n",
      }

    expect run_on(terrain, ["field cover from x", "ann: show height"])
      == CommandResult { exit_code: 2, stderr: "gridpatch: \"x\": no such file or folder\n" }

    write_file("terrain.asc", terrain_map.replace("75", "75.5"))
    expect run_on(terrain, ["ann: show height"]) == CommandResult {
      exit_code: 1,
      stderr: "gridpatch: terrain.asc: line 7: expected a 64-bit whole number, not 75.5\n",
    }
  })
}

test "a corrected map is written, and a later run starts from it" with scenarios {
  with_tool(() => {
    outcome = run_on(terrain, [
      "bob: pieces height",
      "ann: add height 0,0 4x3 5",
      "bob: add height 2,0 2x3 -10",
      "ann: send bob",
      "bob: set height 0,0 2x1 100",
      "bob: show height",
      "bob: pieces height",
      "bob: write height out.asc",
    ])
    expect outcome.exit_code == 0
    expect outcome.stdout == text_of([
      "height at bob, 0,0 4x3: 1 piece",
      "  0,0 4x3: map (start)",
      "height at bob, 0,0 4x3: 0 of 12 cells disputed",
      "  100  100   25   35",
      "   55   80   65   85",
      "    2    5    0    1",
      "height at bob, 0,0 4x3: 3 pieces",
      "  0,0 2x1: 100 (bob@2)",
      "  2,0 2x3: map (start) +5 (ann@1) -10 (bob@1)",
      "  0,1 2x2: map (start) +5 (ann@1)",
      "height at bob: wrote out.asc",
    ])

    lines = [
      "grid 4x3",
      "nodes cy",
      "field height from out.asc",
      "field cover 7",
      "cy: write height -",
      "cy: write cover -",
    ]
    later = run_command("run -", input: text_of(lines))
    expect later.exit_code == 0
    expect later.stdout == text_of([
      "ncols 4",
      "nrows 3",
      "xllcorner 10.5",
      "yllcorner -3.25",
      "cellsize 0.250",
      "100 100 25 35",
      "55 80 65 85",
      "2 5 0 1",
      "ncols 4",
      "nrows 3",
      "xllcorner 0",
      "yllcorner 0",
      "cellsize 1",
      "7 7 7 7",
      "7 7 7 7",
      "7 7 7 7",
    ])
  })
}

test "writing over the source changes nothing in the run, and isn't a node's save" with scenarios {
  with_tool(() => {
    numbers = List.filled_by(41, x => "{100 + x}").join(" ")
    write_file("strip.asc", "ncols 41\nnrows 1\n{numbers}\n")
    lines = [
      "grid 41x1",
      "nodes ann bob",
      "field height from strip.asc",
      "ann: add height 0,0 20x1 5",
      "ann: add height 10,0 20x1 -5",
      "ann: write height strip.asc",
      "ann: send bob",
      "bob: write height copy.asc",
      "ann: crash",
      "bob: crash",
      "ann: write height -",
      "ann: restart",
      "bob: restart",
      "ann: show height",
      "ann: show height 8,0 4x1",
      "bob: show height 8,0 4x1",
    ]
    outcome = run_command("run -", input: text_of(lines))
    expect outcome.exit_code == 3
    expect outcome.stdout == text_of([
      "height at ann: wrote strip.asc",
      "height at bob: wrote copy.asc",
      "skipped line 11: ann is down",
      "height at ann, 0,0 41x1: 0 of 41 cells disputed",
      "  0,0 10x1: map+5",
      "  10,0 10x1: map",
      "  20,0 10x1: map-5",
      "  30,0 11x1: map",
      "height at ann, 8,0 4x1: 0 of 4 cells disputed",
      "  113  114  110  111",
      "height at bob, 8,0 4x1: 0 of 4 cells disputed",
      "  108  109  110  111",
    ])
  })
}

test "a file that can't be written stops the run" with scenarios {
  with_tool(() => {
    outcome = run_on(terrain, [
      "ann: pieces height",
      "ann: write height missing/out.asc",
      "ann: show height",
    ])
    expect outcome.exit_code == 2
    expect outcome.stdout == text_of(["height at ann, 0,0 4x3: 1 piece", "  0,0 4x3: map (start)"])
    expect outcome.stderr.contains("missing")
  })
}

test "a value that couldn't be read back stops the run, and nothing is written" with scenarios {
  with_tool(() => {
    for (file, name) in [("terrain.asc", "terrain.asc"), ("-", "the map")] {
      outcome = run_on(terrain, [
        "ann: add height 3,2 1x1 9223372036854775807",
        "ann: write height {file}",
        "ann: show height",
      ])
      stderr = "gridpatch: line 5: can't write {name}: height at ann is beyond 64 bits at 3,2\n"
      expect outcome == CommandResult { exit_code: 2, stderr }
    }

    expect read_file("terrain.asc") == terrain_map
  })
}

test "whatever fails, a file is replaced whole or not at all" with scenarios {
  with_tool(() => {
    write_file("job.txt", "grid 4x3\nnodes ann\nfield height 7\nann: write height terrain.asc")
    check_all_or_nothing("run job.txt")
  })
}

test "after any tick, the summary follows a printed map" with scenarios {
  with_tool(() => {
    outcome =
      run_on(two_cells, ["ann: add h 0,0 1x1 4", "sync", "bob: write h -", "ann: add h 1,0 1x1 0"])
    expect outcome.exit_code == 0
    expect outcome.stdout == text_of([
      "ncols 2",
      "nrows 1",
      "xllcorner 0",
      "yllcorner 0",
      "cellsize 1",
      "5 1",
      "3 ticks, 8 messages (0 lost, 0 repeated), 0 crashes: the nodes are not in step",
    ])
  })
}

test "a value beyond 64 bits can be shown, but no file is made of it" with scenarios {
  with_tool(() => {
    outcome = run_on("grid 2x1\nnodes ann\nfield h 1\n", [
      "ann: add h 1,0 1x1 9223372036854775807",
      "ann: show h 1,0 1x1",
      "ann: write h big.asc",
      "ann: show h",
    ])
    expect outcome.exit_code == 2
    expect outcome.stdout
      == text_of(["h at ann, 1,0 1x1: 0 of 1 cells disputed", "  9223372036854775808"])
    expect outcome.stderr.contains("64 bits") and read_file("big.asc") is none
  })
}
