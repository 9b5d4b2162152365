// Editing and showing fields, and settling what clashes.
import server/scenarios { run_command, write_file }
import ./harness { lowland, run_on, terrain, text_of, with_tool }

test "each field is edited and shown by its own name" with scenarios {
  with_tool(() => {
    outcome = run_on(lowland, [
      "field cover 4",
      "ann: set cover 0,0 1x1 9",
      "ann: show cover",
      "ann: show height",
    ])
    expect outcome.stdout.lines() == [
      "cover at ann, 0,0 3x1: 0 of 3 cells disputed",
      "  9  4  4",
      "height at ann, 0,0 3x1: 0 of 3 cells disputed",
      "  0  0  0",
    ]
  })
}

test "each cell of a map is drawn and disputed by its own number" with scenarios {
  with_tool(() => {
    outcome = run_on(terrain, [
      "field before from terrain.asc",
      "ann: add height 0,0 4x2 5",
      "bob: set height 0,1 4x1 80",
      "ann: send bob",
      "bob: show height 0,0 2x2",
      "bob: show before 0,0 2x1",
    ])
    expect outcome.stdout.lines() == [
      "height at bob, 0,0 2x2: 1 of 4 cells disputed",
      "  15  25",
      "  55* 80",
      "  disputed 0,1 1x1: map+5 or 80",
      "before at bob, 0,0 2x1: 0 of 2 cells disputed",
      "  10  20",
    ]
  })
}

test "holes stay through adjustments, and can clash and be filled" with scenarios {
  with_tool(() => {
    write_file(
      "maps/coast.asc",
      "NROWS   2\r\nNCOLS\t3\r\nnodata_value  -9999\r\n -9999 -9999\r\n12 -9999 30\t40\r\n",
    )
    lines = [
      "grid 3x2",
      "nodes ann bob",
      "field height from maps/coast.asc",
      "ann: set height 2,1 1x1 -9999",
      "ann: add height 0,0 3x2 -5",
      "bob: set height 0,0 1x1 2",
      "bob: send ann",
      "ann: show height",
      "ann: pick height 0,0 3x2 2",
      "ann: add height 0,0 3x2 1",
      "ann: write height -",
    ]
    outcome = run_command("run -", input: text_of(lines))
    expect outcome.exit_code == 0
    expect outcome.stdout == text_of([
      "height at ann, 0,0 3x2: 1 of 6 cells disputed",
      "  -9999* -9999      7",
      "  -9999     25  -9999",
      "  disputed 0,0 1x1: map-5 or 2",
      "NROWS 2",
      "NCOLS 3",
      "nodata_value -9999",
      "3 -9999 8",
      "-9999 26 -9999",
    ])
  })
}
