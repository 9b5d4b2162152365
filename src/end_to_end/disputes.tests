// Editing and showing fields, and settling what clashes.
import server/scenarios { run_command, write_file }
import ./harness { lowland, run_on, terrain, text_of, with_tool }

test "each field is edited and shown by its own name" with scenarios {
  with_tool(() => {
    outcome = run_on(lowland, [
      "field cover 4",
      "ann: set cover 0,0 1x1 9",
      "ann: show cover",
      "ann: show height",
    ])
    expect outcome.stdout.lines() == [
      "cover at ann, 0,0 3x1: 0 of 3 cells disputed",
      "  9  4  4",
      "height at ann, 0,0 3x1: 0 of 3 cells disputed",
      "  0  0  0",
    ]
  })
}

test "each cell of a map is drawn and disputed by its own number" with scenarios {
  with_tool(() => {
    outcome = run_on(terrain, [
      "field before from terrain.asc",
      "ann: add height 0,0 4x2 5",
      "bob: set height 0,1 4x1 80",
      "ann: send bob",
      "bob: show height 0,0 2x2",
      "bob: show before 0,0 2x1",
    ])
    expect outcome.stdout.lines() == [
      "height at bob, 0,0 2x2: 1 of 4 cells disputed",
      "  15  25",
      "  55* 80",
      "  disputed 0,1 1x1: map+5 or 80",
      "before at bob, 0,0 2x1: 0 of 2 cells disputed",
      "  10  20",
    ]
  })
}

test "holes stay through adjustments, and can clash and be filled" with scenarios {
  with_tool(() => {
    write_file(
      "maps/coast.asc",
      "NROWS   2\r\nNCOLS\t3\r\nnodata_value  -9999\r\n -9999 -9999\r\n12 -9999 30\t40\r\n",
    )
    lines = [
      "grid 3x2",
      "nodes ann bob",
      "field height from maps/coast.asc",
      "ann: set height 2,1 1x1 -9999",
      "ann: add height 0,0 3x2 -5",
      "bob: set height 0,0 1x1 2",
      "bob: send ann",
      "ann: show height",
      "ann: pick height 0,0 3x2 2",
      "ann: add height 0,0 3x2 1",
      "ann: write height -",
    ]
    outcome = run_command("run -", input: text_of(lines))
    expect outcome.exit_code == 0
    expect outcome.stdout == text_of([
      "height at ann, 0,0 3x2: 1 of 6 cells disputed",
      "  -9999* -9999      7",
      "  -9999     25  -9999",
      "  disputed 0,0 1x1: map-5 or 2",
      "NROWS 2",
      "NCOLS 3",
      "nodata_value -9999",
      "3 -9999 8",
      "-9999 26 -9999",
    ])
  })
}

test "a pick passes over cells with too few values, and can clash with a settle" with scenarios {
  with_tool(() => {
    outcome = run_on("grid 3x1\nnodes ann bob cy\nfield h 100\n", [
      "ann: set h 0,0 3x1 10",
      "bob: set h 0,0 2x1 20",
      "cy: set h 0,0 1x1 30",
      "bob: send ann",
      "cy: send ann",
      "ann: add h 0,0 3x1 1",
      "ann: show h",
      "ann: send bob",
      "ann: pick h 0,0 3x1 3",
      "ann: show h",
      "bob: settle h 0,0 1x1 7",
      "bob: send ann",
      "ann: show h",
    ])
    expect outcome.exit_code == 0
    expect outcome.stdout == text_of([
      "h at ann, 0,0 3x1: 2 of 3 cells disputed",
      "  11* 11* 11",
      "  disputed 0,0 1x1: 11 or 21 or 31",
      "  disputed 1,0 1x1: 11 or 21",
      "h at ann, 0,0 3x1: 1 of 3 cells disputed",
      "  31  11* 11",
      "  disputed 1,0 1x1: 11 or 21",
      "h at ann, 0,0 3x1: 2 of 3 cells disputed",
      "  31* 11* 11",
      "  disputed 0,0 1x1: 31 or 7",
      "  disputed 1,0 1x1: 11 or 21",
    ])
  })
}

test "if two people make the same pick and each adds 5, the 5 counts once" with scenarios {
  with_tool(() => {
    outcome = run_on("grid 1x1\nnodes ann bob\nfield h 100\n", [
      "ann: set h 0,0 1x1 50",
      "bob: set h 0,0 1x1 60",
      "ann: send bob",
      "bob: send ann",
      "ann: pick h 0,0 1x1 1",
      "bob: pick h 0,0 1x1 1",
      "ann: add h 0,0 1x1 5",
      "bob: add h 0,0 1x1 5",
      "bob: send ann",
      "ann: show h",
      "ann: pieces h",
    ])
    expect outcome.exit_code == 0
    expect outcome.stdout == text_of([
      "h at ann, 0,0 1x1: 0 of 1 cells disputed",
      "  55",
      "h at ann, 0,0 1x1: 1 piece",
      "  0,0 1x1: 50 (ann@2) +5 (ann@3) or 50 (bob@2) +5 (bob@3)",
    ])
  })
}
