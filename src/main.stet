// The command line. Only this module and map_files read or print.
import cli
import io
import system
import ./map_files { BadFile }
import ./random_script { Recipe }
import ./script
import ./simulation { Unwritable }

// A map is written only if every edit and undo before it was carried out.
claim before map_files.write(_, _) { simulation.no_edit_was_skipped() }

claim never uses files except [files.read, map_files.write]

// Simulates nodes that edit rectangles of a shared grid, over an unreliable network.
data Options {
  seed: Int = 1,  // decides all that happens by chance
  command: Command,
}

type Command =
  | run(script: cli.FileOrDash)  // run a script, or standard input for -
  | random(Recipe)               // make up a script, and run it

Options is cli.Cli { command as "COMMAND" }

fn report_line(exit_code: u8, line_number: Int, message: Str) -> u8 {
  io.report(exit_code, "gridpatch: line {line_number}: {system.unquoted_line(message)}")
}

fn run_script(text: Str, seed: Int) -> u8 {
  plan = script.parse(text) catch mistake {
    return report_line(1, mistake.line_number, mistake.message)
  }

  sources = map_files.read_sources(plan.setup) catch e {
    return match e {
      BadFile(bad) => io.report(1, "gridpatch: {system.unquoted_line(bad.text())}")
      io.Error(cause) => io.report(2, "gridpatch: {cause}")
    }
  }

  outcome = simulation.run(
    plan,
    sources,
    seed,
    line => Console.print(line),
    map_files.write,
  ) catch e {
    return match e {
      Unwritable(refusal) => report_line(2, refusal.line_number, refusal.message)
      io.Error(cause) => io.report(2, "gridpatch: {cause}")
    }
  }

  match outcome {
    :complete => 0
    :skipped_a_write => 3
  }
}

fn main() -> u8 {
  options = cli.read<Options>("gridpatch") catch e { return cli.report(e) }
  match options.command {
    :run(file) => {
      input = io.reader_or_stdin(file.path()).read_all() catch e {
        return io.report(2, "gridpatch: {e}")
      }

      run_script(input.into_text_lossy(), options.seed)
    }
    :random(recipe) => {
      text = random_script.write(recipe, options.seed)
      if not recipe.script { return run_script(text, options.seed) }
      Console.print(text)
      0
    }
  }
}
