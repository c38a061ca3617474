// These tests run the real main on a simulated machine.
import server/scenarios { CommandResult, run_command, write_file }
import ./drawn_designs { Line, Lines, Meaning, Name, code_modes }

const code: Str = `
  package p
  type Mode int
  const (Idle Mode = iota; Heating; Cooling)
  type T struct{ mode Mode }
  func (t *T) Tick(temp int) {
    if t.mode == Idle && temp < 18 { t.mode = Heating }
    if t.mode == Heating { t.mode = Cooling }
  }
  `

fn with_tool(scene: fn()) {
  files: [(Str, [u8])] = [
    ("p/t.go", code),
    ("p/t_test.go", "not Go"),
    ("p/_draft.go", "not Go"),
    ("p/README", "not Go"),
    ("p/vendor.go/x.go", "not Go"),
  ]

  scenarios.run(main, autostart: false, files: files, scene)
}

const table_text: Str = """
  Modes: 3
    Idle
    Heating
    Cooling

  Transitions: 2
    Idle     -> Heating  t.go:6  when t.mode == Idle && temp < 18
    Heating  -> Cooling  t.go:7  when t.mode == Heating
  """

test "a package is a folder or a file, and needs no design" with scenarios {
  with_tool(() => {
    stdout = "{table_text}\n\nModes with no way out: 1\n  Cooling\n"
    expect run_command("{each("p", "p/t.go")} T.mode") == CommandResult { exit_code: 1, stdout }
  })
}

test "each difference from the design is shown" with scenarios {
  with_tool(() => {
    write_file("design", "Idle -> Heating, Defrost\nHeating -> Idle\n")
    stdout = """
      {table_text}

      Forbidden transitions: 1
        Heating  -> Cooling  t.go:7  when t.mode == Heating

      Missing transitions: 2
        Idle -> Defrost
        Heating -> Idle

      Modes that only the design has: 1
        Defrost

      Modes with no way out: 1
        Cooling

      """
    expect run_command("p T.mode --design design") == CommandResult { exit_code: 1, stdout }
  })
}

test "code that matches its design exits with 0" with scenarios {
  with_tool(() => {
    write_file("design", "Idle -> Heating\nHeating -> Cooling\nfinal Cooling\n")
    stdout = """
      {table_text}

      Forbidden transitions: none

      Missing transitions: none

      Modes with no way out: 1
        Cooling (final in the design)

      """
    expect run_command("p T.mode --design design") == CommandResult { stdout }
  })
}

fn refusal(message: Str) -> CommandResult {
  CommandResult { exit_code: 2, stderr: "statemap: {message}\n" }
}

test "what can't be understood is refused" with scenarios {
  with_tool(() => {
    write_file("design", "\nIdle -> \"Heating\n")
    expect run_command("q T.mode") == refusal(`"q": no such file or folder`)
    expect run_command("p T.mode --design q") == refusal(`"q": no such file or folder`)
    expect run_command("p T.mode --design design")
      == refusal("design:2: a quoted mode isn't closed")
    expect run_command("p T.state") == refusal("T has no field state")
    write_file("p/u.go", "package p\ntype U struct\{ n int }\nfunc (u *U) F() \{ u.n++ }\n")
    expect run_command("p U.n") == refusal("U.n has no modes, as no constant is a value of it")
    write_file("p/u.go", "package p\nvar x = y\n")
    expect run_command("p T.mode") == refusal("u.go:2:9: undefined: y")
  })
}

const boost: Str = `package p; func (t *T) Boost() { t.mode = Cooling }`

test "one file of a larger package is refused" with scenarios {
  with_tool(() => {
    write_file("p/boost.go", boost)
    expect run_command("p/t.go T.mode")
      == refusal("boost.go is in the same package as t.go, so give their folder")
  })
}

test "a test, or a file that isn't built, doesn't get the named file refused" with scenarios {
  with_tool(() => {
    write_file("design", "Idle -> Heating\nHeating -> Cooling\nfinal Cooling\n")
    alone = run_command("p/t.go T.mode --design design")
    write_file("p/t_test.go", boost)
    write_file("p/bench.go", "//go:build bench\n\n{boost}")
    expect alone.exit_code == 0 and run_command("p/t.go T.mode --design design") == alone
  })
}

// Leaves out the notes, since only a folder gets one for a file that isn't built.
fn verdict_of(command: Str) -> (Int, Text) {
  outcome = run_command(command)
  (outcome.exit_code, outcome.stdout.cut_text("\nNotes:").0)
}

test "a file gets its package's verdict, or none if that needs another file" with scenarios {
  names = ["a.go", "z.go", "a_test.go", "_a.go", ".a.go", "a_plan9.go", "a.go.txt"]
  heads = ["", "// package q\n", "//go:build board\n\n", "//go:build !board\n\n"]
  (name, options) = (each(names), each("", " --tag board"))
  with_tool(() => {
    alone = verdict_of("p T.mode")
    for head in heads {
      write_file("p/{name}", head + boost)
      is_whole = verdict_of("p T.mode{options}") == alone
      expect verdict_of("p/t.go T.mode{options}") == if is_whole { alone } else { (2, "") }

      write_file("p/{name}", head + "package main; import (")
      expect verdict_of("p/t.go T.mode{options}") == alone

      // There's no telling which package this is in.
      write_file("p/{name}", head + "pack")
      expect verdict_of("p/t.go T.mode{options}") == verdict_of("p T.mode{options}")
    }
  })
}

test "control characters in the code don't reach the terminal" with scenarios {
  with_tool(() => {
    write_file(
      "p/u.go",
      "package p\nfunc (t *T) F(s string) \{ if s == `\x1b\n` \{ t.mode = Idle } }\n",
    )
    expect run_command("p T.mode").stdout.contains("u.go:3  when s == `\u{fffd}\u{fffd}`\n")
  })
}

test "notes say what wasn't read or known" with scenarios {
  with_tool(() => {
    write_file("p/board.go", "//go:build board\n\npackage p\nfunc (t *T) F() \{ t.mode++ }\n")
    expect run_command("p T.mode").stdout
      .ends_with("Notes: 1\n  board.go: not read, because of its build constraints\n")
    expect run_command("p T.mode --tag board").stdout
      .contains("Notes: 1\n  board.go:4: the value isn't known")
  })
}

fn titled(title: Str, lines: List<Text>) -> List<Text> {
  ["{title}: {if lines.is_empty() { "none" } else { "{lines.size}" }}"] + lines
}

fn model_rows(changes: [(Name, Name)]) -> List<Text> {
  changes.sorted_by(((from, to)) => drawn_designs.line_of(from, to)).map(((from, to)) => {
    line = drawn_designs.line_of(from, to)
    "{from.constant} -> {to.constant} t.go:{line} when t.mode == {from.constant}"
  })
}

// Runs the tool on code that makes these changes, and compares all that it says, apart from
// spacing.
fn check_findings(made: List<(Name, Name)>, meaning: Meaning) {
  forbidden = made.filter(((from, to)) => from != to and not meaning.allowed.has((from, to)))
  missing = meaning.allowed.filter(change => not made.has(change))
  stuck = code_modes.filter(mode => made.all(((from, to)) => from != mode or to == mode))
  fault_count = forbidden.size
    + missing.size
    + meaning.absent.size
    + stuck.count(mode => not meaning.finals.has(mode))

  var expected = titled("Modes", ["Cool", "Heat", "Idle"])
  expected += titled("Transitions", model_rows(made))
  expected += titled("Forbidden transitions", model_rows(forbidden))
  expected += titled("Missing transitions", missing.map(((a, b)) => "{a.constant} -> {b.constant}"))
  if not meaning.absent.is_empty() {
    expected += titled(
      "Modes that only the design has",
      meaning.absent.map(mode => "{mode.constant}"),
    )
  }

  expected += titled("Modes with no way out", stuck.map(mode => {
    "{mode.constant}{if meaning.finals.has(mode) { " (final in the design)" } else { "" }}"
  }))

  write_file("p/t.go", drawn_designs.code_making(made))
  outcome = run_command("p T.mode --design design")
  printed = outcome.stdout.lines().map(line => line.words().list().join(" "))
  expect printed.filter(line => not line.is_empty()) == expected
  expect outcome.exit_code == (if fault_count == 0 { 0 } else { 1 }) and outcome.stderr == ""
}

test "a drawn design's text leads to the model's findings and exit code" (
  drawn: Lines,
  all_are_final: Bool,
) with scenarios {
  var lines: List<Line> = drawn
  if all_are_final { lines.push(Line { rule: :final([:star]) }) }
  meaning = drawn_designs.meaning_of(lines)
  with_tool(() => {
    write_file("design", lines.map(line => line.text()).join(""))

    // Drawn code would nearly always have several faults, and one would hide another in the exit
    // code. So the code is as near to the design as it can be, and then differs by each change in
    // turn.
    faithful = meaning.allowed.filter(((from, to)) => code_modes.has(from) and code_modes.has(to))
    check_findings(faithful, meaning)
    for from in code_modes {
      for to in code_modes {
        var drifted = faithful.filter(change => change != (from, to))
        if drifted == faithful { drifted.push((from, to)) }
        check_findings(drifted, meaning)
      }
    }
  })
}

test "one bad line gets a drawn design refused, with no report" (above: Lines, below: Lines)
    with scenarios {
  bad_lines = [
    "Idle",
    "Idle ->",
    "-> Idle",
    "Idle Heat -> Cool",
    "Idle,, Heat -> Cool",
    "* -> * -> *",
    "final",
  ]
  with_tool(() => {
    for bad in bad_lines {
      lines = above.map(line => line.text()) + ["{bad}\n"] + below.map(line => line.text())
      write_file("design", lines.join(""))
      expect run_command("p T.mode --design design")
        == refusal("design:{above.size + 1}: {design.Problem.malformed.message}")
    }
  })
}
