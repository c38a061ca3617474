// Lays out what was found, for a person to read.
import printf
import unicode
import ./design { Design }
import ./findings { Findings }
import ./flow { Place, Site }
import ./machine { Machine, Mode, Transition }

fn cite(place: Place) -> Text { "{place.file}:{place.line}" }

fn cite_with_calls(site: Site) -> Text {
  ([site.place] + site.calls.reversed()).map(place => cite(place)).join(" via ")
}

fn transition_lines(transitions: [Transition], names: [Text]) -> List<Text> {
  rows = transitions.map(row => {
    when = if row.conditions.is_empty() { "" } else { "when {row.conditions.join(" && ")}" }
    cells: List<Text> = [
      names[row.change.from],
      "-> {names[row.change.to]}",
      cite_with_calls(row.site),
      when,
    ]
    cells
  })

  unicode.format_table(rows, []).lines().map(line => copy line.trim_end())
}

// Every line passes through here, since names and conditions come from files that may be hostile.
fn section(title: Str, lines: [Text]) -> Text {
  if lines.is_empty() { return "{title}: none\n" }

  var text = "{title}: {lines.size}\n"
  for line in lines { text.add("  {printf.replace_control_chars(line)}\n") }
  text
}

fn dead_end_line(name: Str, mode: Mode, design: Design?) -> Text {
  if design is some(intended) and intended.finals.has(mode) {
    "{name} (final in the design)"
  } else {
    name
  }
}

pub fn text(machine: Machine, design: Design?, findings: Findings) -> Text {
  modes = machine.modes.map(mode => mode.names[0])
  absent = design?.absent else []
  names = modes + absent
  var sections: List<Text> = [
    section("Modes", modes),
    section("Transitions", transition_lines(machine.transitions, names)),
  ]

  if design is not none {
    missing = findings.missing.map(change => "{names[change.from]} -> {names[change.to]}")
    sections.push(section("Forbidden transitions", transition_lines(findings.forbidden, names)))
    sections.push(section("Missing transitions", missing))
  }

  if not absent.is_empty() {
    sections.push(section("Modes that only the design has", absent))
  }

  dead_ends = findings.dead_ends.map(mode => dead_end_line(names[mode], mode, design))
  sections.push(section("Modes with no way out", dead_ends))

  notes = machine.skipped.map(file => "{file}: not read, because of its build constraints")
    + machine.notes.map(note => "{cite(note.place)}: {note.reason.message}")
  if not notes.is_empty() { sections.push(section("Notes", notes)) }

  sections.join("\n")
}
