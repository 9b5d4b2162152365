// Runs the real main on a simulated machine, for the tests in this folder and in main.tests.
import server/scenarios { CommandResult, run_command }
import /src/main

const terrain_header = "ncols 4\nnrows 3\nxllcorner 10.5\nyllcorner -3.25\ncellsize 0.250\n"
pub const terrain_map: Text = terrain_header + "10 20 30 40\n50 75 70 90\n-3 0 5 6\n"
const shore_map = "ncols 3\nnrows 2\nNODATA_value -9999\n-9999 20 30\n75 70 90\n"

// The first three lines of a script.
pub const lowland = "grid 3x1\nnodes ann bob\nfield height 0\n"
pub const plateau = "grid 3x1\nnodes ann bob\nfield height 100\n"
pub const two_cells = "grid 2x1\nnodes ann bob\nfield h 1\n"
pub const terrain = "grid 4x3\nnodes ann bob\nfield height from terrain.asc\n"
pub const shore = "grid 3x2\nnodes ann bob\nfield height from shore.asc\n"

pub fn with_tool(scene: fn()) {
  scenarios.run(
    main.main,
    autostart: false,
    files: [("terrain.asc", terrain_map), ("shore.asc", shore_map)],
    scene,
  )
}

pub fn text_of(lines: [Str]) -> Text { lines.join("\n") + "\n" }

pub fn run_on(setup: Str, lines: [Str]) -> CommandResult {
  run_command("run -", input: setup + text_of(lines))
}
