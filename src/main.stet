// statemap PACKAGE FIELD [--design FILE] [--brief]
//
// Prints the transitions of a Go package's mode field, and how they differ from the design's.
import cli
import io
import system
import ./design { Design }
import ./findings
import ./machine { Machine }
import ./reader { Query, Reader, Source }
import ./report

// Recovers the state machine in a Go package, and compares it with the design.
data Options {
  package: cli.File,          // the package's folder, or its only file
  field: Text,                // the field that holds the mode, as in Thermostat.mode
  design: cli.File?,          // the transitions that are allowed
  tags: List<Text> = [],      // a build tag to set
  excluded: List<Text> = [],  // a constant that isn't a mode, such as numModes
  brief: Bool,                // fold the rows that have the same two modes and assignment
}

Options is cli.Cli {
  package as "PACKAGE",
  field as "FIELD",
  design as "--design FILE",
  tags as "--tag TAG",
  excluded as "--exclude NAME"
}

// These are the files that Go would consider building.
fn is_go_source(name: Str) -> Bool {
  name.ends_with(".go") and not name.ends_with("_test.go") and name[0] is not '.' | '_'
}

fn read_folder(folder: Path, apart_from: Str = "") -> List<Source> {
  io.list_names(folder)
    .filter(name => name != apart_from)
    .filter(name => is_go_source(name) and io.stat("{folder}/{name}")?.kind != :folder)
    .map(name => Source { name, content: io.read("{folder}/{name}") })
}

fn read_package(package: cli.File, tags: [Text]) -> List<Source> {
  path = package.path()
  if io.stat(path)?.kind == :folder { return read_folder(path) }

  (whole, last) = package.text().cut_last('/')
  file = Source { name: last else whole, content: io.read(path) }
  beside = read_folder("{package.setting().parent_folder()}", apart_from: file.name)
  Reader.check_alone(file, beside, tags)
  [file]
}

type InvalidDesign { message: Text }

fn read_design(file: cli.File, code: Machine) -> Design {
  design.parse(io.read_text(file.path()), code.modes) catch design.InvalidLine(line) {
    fail InvalidDesign { message: "{file.text()}:{line.number}: {line.problem.message}" }
  }
}

// Returns whether the code is free of faults.
fn run(options: Options) -> Bool {
  // There's no verdict on input that couldn't be read or understood.
  claim if succeeds {
    io.list_names never failed
      and io.read never failed
      and io.read_text never failed
      and Reader.check_alone never failed
      and Reader.describe never failed
      and design.parse never failed
  }

  // The verdict and the report are about what was read.
  claim if succeeds {
    any findings.compare(table, plan) returned differences {
      any Reader.describe(_, _) returned description { table == machine.extract(description) }
        and not table.modes.is_empty()
        and if options.design is none {
          plan is none
        } else {
          any design.parse(_, modes) returned parsed { modes == table.modes and plan == parsed }
        }
        and result == differences.is_clean(plan)
        and io.printed() == report.text(table, plan, differences, options.brief).bytes
    }
  }

  query = Query { field: options.field, tags: options.tags, excluded: options.excluded }
  code = machine.extract(Reader.describe(read_package(options.package, options.tags), query))
  if code.modes.is_empty() {
    fail reader.Refused { message: "{query.field} has no modes, as no constant is a value of it" }
  }

  intended: Design? = if options.design is some(file) { read_design(file, code) } else { none }
  found = findings.compare(code, intended)
  io.write_stdout(report.text(code, intended, found, options.brief))
  found.is_clean(intended)
}

fn main() -> u8 {
  claim if run returned true { result == 0 }
  claim if run returned false { result == 1 }
  claim if run failed _ { result == 2 }

  options = cli.read<Options>("statemap") catch e { return cli.report(e) }
  is_clean = run(options) catch failure {
    message = match failure {
      io.Error(e) => "{e}"
      reader.Refused(e) => e.message
      InvalidDesign(e) => e.message
    }

    return io.report(2, "statemap: {system.unquoted_line(message)}")
  }

  if is_clean { 0 } else { 1 }
}
