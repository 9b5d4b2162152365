// Reads and writes the map files that a script names.
import io
import system
import ./export { Export }
import ./raster { BadMap }
import ./script { FileName, Setup }
import ./source { Source }

pub data BadFile { name: Text, fault: BadMap }

pub BadFile is Shown {
  fn text(self) -> Text {
    line = if @fault.line_number is some(number) { "line {number}: " } else { "" }
    "{@name}: {line}{@fault.message}"
  }
}

// Returns each field's source. Fields that name the same file share one reading of it.
pub fn read_sources(setup: Setup) -> List<Source> {
  var sources = List<Source>(), maps = Map<Text, Source>()
  for field in setup.fields {
    sources.push(match field.start {
      :value(value) => :flat(value)
      :file(name) => maps.get_or_insert_by(name, () => read_map(name, setup))
    })
  }

  sources
}

fn read_map(name: FileName, setup: Setup) -> Source {
  file = io.read(path_of(name))
  map = raster.parse(file, setup.grid) catch fault { fail BadFile { name, fault } }
  :map(Frozen.of(map))
}

// Replaces the file whole or not at all, or prints the map if there's no file.
pub fn write(file: FileName?, exported: Export) {
  io.save_or_print(file.map(name => path_of(name)), add => exported.write(add))
}

// A script is its user's own commands, so like a shell it may name a file in any folder.
fn path_of(name: FileName) -> Path { system.any_path(name) }
