// Taking an edit back.
import server/scenarios { CommandResult, read_file }
import ./harness { plateau, run_on, shore, terrain, terrain_map, text_of, with_tool }

test "an undo gives cells their numbers and holes back, and leaves no cut" with scenarios {
  with_tool(() => {
    outcome = run_on(shore, [
      "ann: set height 0,0 2x2 0",
      "ann: write height -",
      "ann: undo",
      "ann: pieces height",
      "ann: write height -",
    ])
    expect outcome == CommandResult {
      stdout: text_of([
        "ncols 3",
        "nrows 2",
        "NODATA_value -9999",
        "0 0 30",
        "0 0 90",
        "height at ann, 0,0 3x2: 1 piece",
        "  0,0 3x2: map (start)",
        "ncols 3",
        "nrows 2",
        "NODATA_value -9999",
        "-9999 20 30",
        "75 70 90",
      ]),
    }
  })
}

test "undo goes back one step, and its edit's time isn't used again" with scenarios {
  with_tool(() => {
    outcome = run_on(plateau, [
      "ann: add height 0,0 2x1 5",
      "ann: add height 1,0 2x1 500",
      "ann: undo",
      "ann: undo",
      "ann: pieces height",
      "ann: add height 1,0 2x1 50",
      "ann: pieces height",
      "ann: undo",
      "ann: show height",
    ])
    expect outcome == CommandResult {
      stdout: text_of([
        "skipped line 7: ann has no edit that can be undone",
        "height at ann, 0,0 3x1: 2 pieces",
        "  0,0 2x1: 100 (start) +5 (ann@1)",
        "  2,0 1x1: 100 (start)",
        "height at ann, 0,0 3x1: 3 pieces",
        "  0,0 1x1: 100 (start) +5 (ann@1)",
        "  1,0 1x1: 100 (start) +5 (ann@1) +50 (ann@3)",
        "  2,0 1x1: 100 (start) +50 (ann@3)",
        "height at ann, 0,0 3x1: 0 of 3 cells disputed",
        "  105  105  100",
      ]),
    }
  })
}

test "undo takes a node's own latest edit, in any field, even if it changed no cell"
    with scenarios {
  with_tool(() => {
    outcome = run_on(plateau, [
      "field cover 1",
      "ann: add height 0,0 1x1 5",
      "ann: set cover 0,0 3x1 4",
      "bob: undo",
      "ann: undo",
      "ann: show height",
      "ann: show cover",
      "ann: set cover 1,0 1x1 2",
      "ann: settle cover 0,0 3x1 9",
      "ann: undo",
      "ann: show cover",
    ])
    expect outcome == CommandResult {
      stdout: text_of([
        "skipped line 7: bob has no edit that can be undone",
        "height at ann, 0,0 3x1: 0 of 3 cells disputed",
        "  105  100  100",
        "cover at ann, 0,0 3x1: 0 of 3 cells disputed",
        "  1  1  1",
        "cover at ann, 0,0 3x1: 0 of 3 cells disputed",
        "  1  2  1",
      ]),
    }
  })
}

test "undoing a pick brings the dispute back" with scenarios {
  with_tool(() => {
    outcome = run_on(shore, [
      "ann: add height 0,0 3x2 5",
      "bob: set height 0,1 3x1 80",
      "bob: send ann",
      "ann: pick height 0,0 3x2 2",
      "ann: show height",
      "ann: undo",
      "ann: show height",
      "ann: write height -",
      "ann: pick height 0,0 3x2 1",
      "ann: write height -",
    ])
    expect outcome == CommandResult {
      exit_code: 3,
      stdout: text_of([
        "height at ann, 0,0 3x2: 0 of 6 cells disputed",
        "  -9999     25     35",
        "     80     80     80",
        "height at ann, 0,0 3x2: 2 of 6 cells disputed",
        "  -9999     25     35",
        "     80     75*    95*",
        "  disputed 1,1 2x1: map+5 or 80",
        "skipped line 11: height at ann has 2 of 6 cells disputed",
        "ncols 3",
        "nrows 2",
        "NODATA_value -9999",
        "-9999 25 35",
        "80 75 95",
      ]),
    }
  })
}

test "an edit that was undone clashes with nothing" with scenarios {
  with_tool(() => {
    outcome = run_on(shore, [
      "ann: set height 1,0 2x2 0",
      "ann: undo",
      "bob: add height 0,0 3x2 5",
      "ann: send bob",
      "bob: send ann",
      "ann: show height",
      "bob: pieces height",
    ])
    expect outcome == CommandResult {
      stdout: text_of([
        "height at ann, 0,0 3x2: 0 of 6 cells disputed",
        "  -9999     25     35",
        "     80     75     95",
        "height at bob, 0,0 3x2: 1 piece",
        "  0,0 3x2: map (start) +5 (bob@1)",
      ]),
    }
  })
}

test "an undo lasts through a crash, but an edit from before one can't be undone" with scenarios {
  with_tool(() => {
    outcome = run_on(plateau, [
      "ann: set height 0,0 2x1 7",
      "ann: undo",
      "ann: crash",
      "ann: undo",
      "ann: restart",
      "ann: show height",
      "ann: add height 2,0 1x1 1",
      "ann: crash",
      "ann: restart",
      "ann: undo",
      "ann: show height",
    ])
    expect outcome == CommandResult {
      stdout: text_of([
        "skipped line 7: ann is down",
        "height at ann, 0,0 3x1: 0 of 3 cells disputed",
        "  100  100  100",
        "skipped line 13: ann has no edit that can be undone",
        "height at ann, 0,0 3x1: 0 of 3 cells disputed",
        "  100  100  101",
      ]),
    }
  })
}

test "an edit that has been sent stays, so the nodes still agree" with scenarios {
  with_tool(() => {
    outcome = run_on(plateau, [
      "ann: set height 0,0 1x1 7",
      "ann: send bob",
      "ann: undo",
      "bob: add height 0,0 2x1 1",
      "bob: send ann",
      "ann: show height",
      "bob: show height",
    ])
    expect outcome == CommandResult {
      stdout: text_of([
        "skipped line 6: ann has no edit that can be undone",
        "height at ann, 0,0 3x1: 0 of 3 cells disputed",
        "    8  101  100",
        "height at bob, 0,0 3x1: 0 of 3 cells disputed",
        "    8  101  100",
      ]),
    }
  })
}

test "an edit can still be undone after lines that didn't send it" with scenarios {
  between = each(
    "split ann\nrun 9",
    "faults loss=100\nrun 9",
    "run 1",
    "ann: send ann",
    "bob: crash\nann: send bob",
    "ann: restart",
  )
  with_tool(() => {
    outcome = run_on(plateau, [
      "ann: set height 0,0 1x1 7",
      between,
      "ann: undo",
      "sync",
      "bob: pieces height",
    ])
    expect outcome.stdout.contains("1 piece\n  0,0 3x1: 100 (start)\n")
  })
}

test "an undo leaves a written file as it is" with scenarios {
  with_tool(() => {
    expect run_on(terrain, ["ann: set height 0,0 1x1 0", "ann: write height out.asc", "ann: undo"])
      == CommandResult { stdout: "height at ann: wrote out.asc\n" }
    expect read_file("out.asc") == terrain_map.replace("10 20", "0 20")
  })
}

test "a word after undo is a mistake" with scenarios {
  with_tool(() => {
    outcome = run_on(plateau, ["ann: show height", "ann: undo height"])
    expect outcome
      == CommandResult { exit_code: 1, stderr: "gridpatch: line 5: expected nothing after undo\n" }
  })
}
