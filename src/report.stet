// Lays out what was found, for a person to read.
import printf
import unicode
import ./flow { Place }
import ./machine { Machine }

fn cite(place: Place) -> Text { "{place.file}:{place.line}" }

fn transition_table(machine: Machine) -> Text {
  var rows: List<List<Text>> = [["FROM", "TO", "LINE", "WHEN"]]
  for row in machine.transitions {
    when = if row.conditions.is_empty() { "-" } else { row.conditions.join(" && ") }
    rows.push([machine.name(row.from), machine.name(row.to), cite(row.site.place), when])
  }

  unicode.format_table(rows, [])
}

pub fn text(field: Str, machine: Machine) -> Text {
  names = machine.constants.map(constant => constant.names[0])
  heading = printf.replace_control_chars("Modes of {field}: {names.join(", ")}")
  "{heading}\n\n{transition_table(machine)}"
}
