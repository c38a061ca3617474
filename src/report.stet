// Lays out what was found, for a person to read.
import printf
import unicode
import ./design { Design }
import ./findings { Findings }
import ./flow { Place, Site }
import ./folding { Folded }
import ./machine { Machine, Mode, Transition }

fn cite(place: Place) -> Text { "{place.file}:{place.line}" }

fn cite_with_calls(site: Site) -> Text {
  ([site.place] + site.calls.reversed()).map(place => cite(place)).join(" via ")
}

fn cite_with_ways(folded: Folded) -> Text {
  ways = if folded.way_count > 1 { " ({folded.way_count} ways)" } else { "" }
  cite_with_calls(folded.row.site) + ways
}

fn cells(row: Transition, citation: Str, names: [Text]) -> List<Text> {
  when = if row.conditions.is_empty() { "" } else { "when {row.conditions.join(" && ")}" }
  [names[row.change.from], "-> {names[row.change.to]}", citation, when]
}

fn transition_lines(
  transitions: [Transition],
  names: [Text],
  is_brief: Bool = false,
) -> List<Text> {
  rows = if is_brief {
    folding.fold(transitions).map(folded => cells(folded.row, cite_with_ways(folded), names))
  } else {
    transitions.map(row => cells(row, cite_with_calls(row.site), names))
  }

  unicode.format_table(rows, []).lines().map(line => copy line.trim_end())
}

// Every line passes through here, since names and conditions come from files that may be hostile.
fn section(title: Str, lines: [Text]) -> Text {
  if lines.is_empty() { return "{title}: none\n" }

  var text = "{title}: {lines.size}\n"
  for line in lines { text.add("  {printf.replace_control_chars(line)}\n") }
  text
}

fn dead_end_line(name: Str, mode: Mode, design: Design?) -> Text {
  if design is some(intended) and intended.finals.has(mode) {
    "{name} (final in the design)"
  } else {
    name
  }
}

// The code's modes come first, and then those that only the design has.
fn names_of(machine: Machine, design: Design?) -> List<Text> {
  machine.modes.map(mode => mode.names[0]) + (design?.absent else [])
}

// All the sections after the table of transitions.
fn findings_and_notes(machine: Machine, design: Design?, findings: Findings) -> Text {
  names = names_of(machine, design)
  absent = design?.absent else []
  var sections = List<Text>()
  if design is not none {
    missing = findings.missing.map(change => "{names[change.from]} -> {names[change.to]}")
    sections.push(section("Forbidden transitions", transition_lines(findings.forbidden, names)))
    sections.push(section("Missing transitions", missing))
  }

  if not absent.is_empty() {
    sections.push(section("Modes that only the design has", absent))
  }

  dead_ends = findings.dead_ends.map(mode => dead_end_line(names[mode], mode, design))
  sections.push(section("Modes with no way out", dead_ends))

  notes = machine.skipped.map(file => "{file}: not read, because of its build constraints")
    + machine.notes.map(note => "{cite(note.place)}: {note.reason.message}")
  if not notes.is_empty() { sections.push(section("Notes", notes)) }

  sections.join("\n")
}

pub fn text(machine: Machine, design: Design?, findings: Findings, is_brief: Bool) -> Text {
  // A brief report ends with the same findings and notes as a full one.
  claim result.ends_with(findings_and_notes(machine, design, findings))

  names = names_of(machine, design)
  modes = section("Modes", names[..machine.modes.size])
  transitions = section("Transitions", transition_lines(machine.transitions, names, is_brief))
  "{modes}\n{transitions}\n{findings_and_notes(machine, design, findings)}"
}
