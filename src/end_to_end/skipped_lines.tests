// Which lines are skipped, and which of those stop a later write.
import server/scenarios { CommandResult, read_file, run_command, write_file }
import ./harness { lowland, run_on, terrain, terrain_map, text_of, two_cells, with_tool }

test "a line for a node that's down is skipped, and says so" with scenarios {
  with_tool(() => {
    outcome = run_on(lowland, [
      "ann: crash",
      "ann: add height 0,0 1x1 1",
      "ann: restart",
      "ann: add height 2,0 1x1 2",
      "ann: send bob",
      "bob: show height",
    ])
    expect outcome.stdout.lines() == [
      "skipped line 5: ann is down",
      "height at bob, 0,0 3x1: 0 of 3 cells disputed",
      "  0  0  2",
    ]
    expect outcome.exit_code == 0
  })
}

test "a map is written only once all of its disputes are settled" with scenarios {
  with_tool(() => {
    outcome = run_on(terrain, [
      "ann: add height 0,0 4x2 5",
      "bob: set height 0,0 4x2 80",
      "ann: send bob",
      "bob: show height",
      "bob: settle height 0,1 3x1 60",
      "bob: write height -",
      "bob: pick height 0,0 4x3 1",
      "bob: pieces height",
      "bob: write height -",
    ])
    expect outcome.exit_code == 3
    expect outcome.stdout == text_of([
      "height at bob, 0,0 4x3: 7 of 12 cells disputed",
      "  15* 25* 35* 45*",
      "  55* 80  75* 95*",
      "  -3   0   5   6",
      "  disputed 0,0 4x1: map+5 or 80",
      "  disputed 0,1 1x1: map+5 or 80",
      "  disputed 2,1 2x1: map+5 or 80",
      "skipped line 9: height at bob has 5 of 12 cells disputed",
      "height at bob, 0,0 4x3: 6 pieces",
      "  0,0 4x1: map+5 (bob@3)",
      "  0,1 1x1: 60 (bob@2)",
      "  1,1 1x1: map (start) +5 (ann@1) or 80 (bob@1)",
      "  2,1 1x1: 60 (bob@2)",
      "  3,1 1x1: map+5 (bob@3)",
      "  0,2 4x1: map (start)",
      "ncols 4",
      "nrows 3",
      "xllcorner 10.5",
      "yllcorner -3.25",
      "cellsize 0.250",
      "15 25 35 45",
      "60 80 60 95",
      "-3 0 5 6",
    ])
  })
}

test "a skipped write leaves the file alone, and only the writer's own disputes count"
    with scenarios {
  with_tool(() => {
    outcome = run_on(terrain, [
      "ann: add height 0,0 1x1 5",
      "bob: set height 0,0 1x1 0",
      "bob: send ann",
      "ann: write height terrain.asc",
      "bob: write height out.asc",
    ])
    expect outcome == CommandResult {
      exit_code: 3,
      stdout: text_of([
        "skipped line 7: height at ann has 1 of 12 cells disputed",
        "height at bob: wrote out.asc",
      ]),
    }

    expect read_file("terrain.asc") == terrain_map
    expect read_file("out.asc") == terrain_map.replace("10 20", "0 20")
  })
}

test "a slip isn't written after its undo was skipped" with scenarios {
  with_tool(() => {
    contents = "ncols 2\nnrows 1\n10 20\n"
    write_file("t.asc", contents)
    lines = [
      "grid 2x1",
      "nodes ann bob",
      "field h from t.asc",
      "ann: set h 0,0 2x1 0",
      "ann: send bob",
      "ann: undo",
      "ann: write h t.asc",
      "ann: show h",
    ]
    expect run_command("run -", input: text_of(lines)) == CommandResult {
      exit_code: 3,
      stdout: text_of([
        "skipped line 6: ann has no edit that can be undone",
        "skipped line 7: line 6 was skipped, so the map may be wrong",
        "h at ann, 0,0 2x1: 0 of 2 cells disputed",
        "  0  0",
      ]),
    }

    expect read_file("t.asc") == contents
  })
}

test "a map isn't written without an edit that was skipped" with scenarios {
  with_tool(() => {
    outcome = run_on(two_cells, [
      "faults crash=100",
      "run 1",
      "ann: set h 0,0 1x1 5",
      "sync",
      "ann: write h -",
    ])
    expect outcome == CommandResult {
      exit_code: 3,
      stdout: text_of([
        "skipped line 6: ann is down",
        "skipped line 8: line 6 was skipped, so the map may be wrong",
        "1 tick, 0 messages (0 lost, 0 repeated), 2 crashes: the nodes are in step",
      ]),
    }
  })
}

test "a write names the first skipped edit, unless its writer is down or sees a dispute"
    with scenarios {
  with_tool(() => {
    outcome = run_on(two_cells, [
      "field cover 7",
      "ann: write cover -",
      "ann: set h 0,0 1x1 5",
      "bob: set h 0,0 1x1 6",
      "bob: send ann",
      "bob: crash",
      "bob: add h 1,0 1x1 2",
      "bob: undo",
      "bob: write h -",
      "ann: write h -",
      "ann: write cover -",
      "ann: pick h 0,0 2x1 1",
      "ann: write h out.asc",
    ])
    expect outcome == CommandResult {
      exit_code: 3,
      stdout: text_of([
        "ncols 2\nnrows 1\nxllcorner 0\nyllcorner 0\ncellsize 1\n7 7",
        "skipped line 10: bob is down",
        "skipped line 11: bob is down",
        "skipped line 12: bob is down",
        "skipped line 13: h at ann has 1 of 2 cells disputed",
        "skipped line 14: line 10 was skipped, so the map may be wrong",
        "skipped line 16: line 10 was skipped, so the map may be wrong",
      ]),
    }

    expect read_file("out.asc") is none
  })
}

test "other skipped lines stop no write, and nor does a settle that changed no cell"
    with scenarios {
  with_tool(() => {
    outcome = run_on(two_cells, [
      "bob: crash",
      "bob: show h",
      "bob: pieces h",
      "ann: add h 0,0 1x1 4",
      "ann: send bob",
      "ann: settle h 0,0 2x1 9",
      "ann: write h -",
      "bob: set h 1,0 1x1 3",
    ])
    expect outcome == CommandResult {
      stdout: text_of([
        "skipped line 5: bob is down",
        "skipped line 6: bob is down",
        "skipped line 8: bob is down",
        "ncols 2\nnrows 1\nxllcorner 0\nyllcorner 0\ncellsize 1\n5 1",
        "skipped line 11: bob is down",
      ]),
    }
  })
}

test "after a skipped edit, a value beyond 64 bits doesn't stop the run" with scenarios {
  with_tool(() => {
    outcome = run_on(two_cells, [
      "ann: add h 0,0 1x1 9223372036854775807",
      "bob: undo",
      "ann: write h -",
      "bob: write h -",
    ])
    expect outcome == CommandResult {
      exit_code: 3,
      stdout: text_of([
        "skipped line 5: bob has no edit that can be undone",
        "skipped line 6: line 5 was skipped, so the map may be wrong",
        "skipped line 7: line 5 was skipped, so the map may be wrong",
      ]),
    }
  })
}

test "a value beyond 64 bits can still be shown after its write is skipped" with scenarios {
  with_tool(() => {
    outcome = run_on("grid 1x1\nnodes ann bob\nfield h 1\n", [
      "ann: add h 0,0 1x1 9223372036854775807",
      "bob: undo",
      "ann: write h -",
      "ann: show h",
    ])
    expect outcome.exit_code == 3
    expect outcome.stdout == text_of([
      "skipped line 5: bob has no edit that can be undone",
      "skipped line 6: line 5 was skipped, so the map may be wrong",
      "h at ann, 0,0 1x1: 0 of 1 cells disputed",
      "  9223372036854775808",
    ])
  })
}
