// The names that a script may give its files.
import server/scenarios { CommandResult, read_file, run_command, write_file }
import ./harness { lowland, run_on, text_of, two_cells, with_tool }

test "two names that aren't UTF-8 are refused, and don't become one" with scenarios {
  with_tool(() => {
    latin_1 = concat([
      lowland,
      "ann: write height h",
      [0xf6],
      "he.asc\nann: write height h",
      [0xe4],
      "he.asc\n",
    ])
    expect run_command("run -", input: latin_1) == CommandResult {
      exit_code: 1,
      stderr: "gridpatch: line 4: file names must be UTF-8, with no U+FFFD, unlike h\u{fffd}he.asc\n",
    }

    expect read_file("h\u{fffd}he.asc") is none
  })
}

test "nothing is run if a file's name is already damaged" with scenarios {
  (lines, name) = each(
    ("ann: write h first.asc\nann: write h", "h\u{fffd}he.asc"),
    ("field i from missing.asc\nfield j from", "h\u{fffd}he/t.asc"),
  )
  with_tool(() => {
    stderr = "gridpatch: line 5: file names must be UTF-8, with no U+FFFD, unlike {name}\n"
    expect run_on(two_cells, ["{lines} {name}"]) == CommandResult { exit_code: 1, stderr }
    expect read_file("first.asc") is none
  })
}

test "other names work, and so do any bytes in a comment or a map's header" with scenarios {
  with_tool(() => {
    contents = concat(["ncols 2\nnrows 1\nunit H", [0xf6], "he\n10 20\n"])
    write_file("高.asc", contents)
    input = concat([
      "grid 2x1 # ",
      [0xf6],
      "\nnodes cy\nfield h from 高.asc#",
      [0xe4],
      "\ncy: write h höhe.asc # was h\u{fffd}he.asc\n",
    ])
    expect run_command("run -", input) == CommandResult { stdout: "h at cy: wrote höhe.asc\n" }
    expect scenarios.read_file_bytes("höhe.asc") == contents
  })
}

test "a # ends a file's name, and what's written there has holes by NODATA_value alone"
    with scenarios {
  with_tool(() => {
    header = "ncols 3\nnrows 1\nNODATA -9999\nNODATA_value 0\n"
    write_file("in.asc", header + "-9999 0 2")
    writing = run_on("grid 3x1\nnodes ann\nfield h from in.asc\n", [
      "ann: add h 0,0 3x1 -2",
      "ann: write h out#2.asc",
      "ann: add h 0,0 3x1 5",
      "ann: show h",
    ])
    expect writing == CommandResult {
      stdout: text_of([
        "h at ann: wrote out",
        "h at ann, 0,0 3x1: 0 of 3 cells disputed",
        "  -9996      0      5",
      ]),
    }

    // The last cell was adjusted onto the NODATA_value, so it reads back as a hole.
    reading =
      run_on("grid 3x1\nnodes ann\nfield h from out\n", ["ann: add h 0,0 3x1 5", "ann: write h -"])
    expect reading == CommandResult { stdout: header + "-9996 0 0\n" }
  })
}

type NamePart = byte(u8) | letter(Char) | damage
type NameParts = List<NamePart> where it.size <= 50  // A disk limits a name to 255 bytes.

// An ASCII character could end the name or start a folder, so those are all spelled x.
fn NamePart.spelling(self) -> List<u8> {
  match self {
    :byte(byte) if byte >= 128 => [byte]
    :letter(letter) if Int(letter) >= 128 => concat(["{letter}"])
    :damage => concat(["\u{fffd}"])
    else => ['x']
  }
}

test "a file's name is used exactly as it's given, or the script is refused" (parts: NameParts)
    with scenarios {
  name = concat(["map", parts.flat_map(part => part.spelling())])
  with_tool(() => {
    writing = run_command("run -", input: concat([lowland, "ann: write height ", name, "#why"]))
    reading = run_command("run -", input: concat([lowland, "field again from ", name]))
    if name.utf8() is some(text) and not text.contains("\u{fffd}") {
      expect writing == CommandResult { stdout: "height at ann: wrote {text}\n" }
      expect read_file(text) is not none and reading == CommandResult {}
    } else {
      for outcome in [writing, reading] {
        expect outcome.exit_code == 1 and outcome.stdout == ""
        expect outcome.stderr.starts_with("gridpatch: line 4: file names must be UTF-8")
      }
    }
  })
}
