// statemap PACKAGE FIELD
//
// Prints the transitions of a Go package's mode field.
import cli
import io
import system
import ./machine
import ./reader { Query, Reader, Source }
import ./report

// Recovers the state machine in a Go package.
data Options {
  package: cli.File,          // the package's folder, or its only file
  field: Text,                // the field that holds the mode, as in Thermostat.mode
  tags: List<Text> = [],      // a build tag to set
  excluded: List<Text> = [],  // a constant that isn't a mode, such as numModes
}

Options is cli.Cli {
  package as "PACKAGE", field as "FIELD", tags as "--tag TAG", excluded as "--exclude NAME"
}

// These are the files that Go would consider building.
fn is_go_source(name: Str) -> Bool {
  name.ends_with(".go") and not name.ends_with("_test.go") and name[0] is not '.' | '_'
}

fn read_package(package: cli.File) -> List<Source> {
  path = package.path()
  if io.stat(path)?.kind != :folder {
    (whole, last) = package.text().cut_last('/')
    return [Source { name: last else whole, content: io.read(path) }]
  }

  io.list_names(path)
    .filter(name => is_go_source(name))
    .map(name => Source { name, content: io.read("{path}/{name}") })
}

fn run(options: Options) {
  query = Query { field: options.field, tags: options.tags, excluded: options.excluded }
  description = Reader.describe(read_package(options.package), query)
  io.write_stdout(report.text(options.field, machine.extract(description)))
}

fn main() -> u8 {
  options = cli.read<Options>("statemap") catch e { return cli.report(e) }
  run(options) catch failure {
    message = match failure {
      io.Error(e) => "{e}"
      reader.Refused(e) => e.message
    }

    return io.report(2, "statemap: {system.unquoted_line(message)}")
  }

  0
}
