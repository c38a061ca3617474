// These tests run the real main on a simulated machine.
import server/scenarios { CommandResult, run_command, write_file }

const code: Str = `
  package p
  type Mode int
  const (Idle Mode = iota; Heating; Cooling)
  type T struct{ mode Mode }
  func (t *T) Tick(temp int) {
    if t.mode == Idle && temp < 18 { t.mode = Heating }
    if t.mode == Heating { t.mode = Cooling }
  }
  `

fn with_tool(scene: fn()) {
  files: [(Str, [u8])] = [
    ("p/t.go", code),
    ("p/t_test.go", "not Go"),
    ("p/_draft.go", "not Go"),
    ("p/README", "not Go"),
  ]

  scenarios.run(main, autostart: false, files: files, scene)
}

const table_text: Str = """
  Modes: 3
    Idle
    Heating
    Cooling

  Transitions: 2
    Idle     -> Heating  t.go:6  when t.mode == Idle && temp < 18
    Heating  -> Cooling  t.go:7  when t.mode == Heating
  """

test "a package is a folder or a file, and needs no design" with scenarios {
  with_tool(() => {
    stdout = "{table_text}\n\nModes with no way out: 1\n  Cooling\n"
    expect run_command("{each("p", "p/t.go")} T.mode") == CommandResult { exit_code: 1, stdout }
  })
}

test "each difference from the design is shown" with scenarios {
  with_tool(() => {
    write_file("design", "Idle -> Heating, Defrost\nHeating -> Idle\n")
    stdout = """
      {table_text}

      Forbidden transitions: 1
        Heating  -> Cooling  t.go:7  when t.mode == Heating

      Missing transitions: 2
        Idle -> Defrost
        Heating -> Idle

      Modes that only the design has: 1
        Defrost

      Modes with no way out: 1
        Cooling

      """
    expect run_command("p T.mode --design design") == CommandResult { exit_code: 1, stdout }
  })
}

test "code that matches its design exits with 0" with scenarios {
  with_tool(() => {
    write_file("design", "Idle -> Heating\nHeating -> Cooling\nfinal Cooling\n")
    stdout = """
      {table_text}

      Forbidden transitions: none

      Missing transitions: none

      Modes with no way out: 1
        Cooling (final in the design)

      """
    expect run_command("p T.mode --design design") == CommandResult { stdout }
  })
}

fn refusal(message: Str) -> CommandResult {
  CommandResult { exit_code: 2, stderr: "statemap: {message}\n" }
}

test "what can't be understood is refused" with scenarios {
  with_tool(() => {
    write_file("design", "\nIdle -> \"Heating\n")
    expect run_command("q T.mode") == refusal(`"q": no such file or folder`)
    expect run_command("p T.mode --design q") == refusal(`"q": no such file or folder`)
    expect run_command("p T.mode --design design")
      == refusal("design:2: a quoted mode isn't closed")
    expect run_command("p T.state") == refusal("T has no field state")
    write_file("p/u.go", "package p\ntype U struct\{ n int }\nfunc (u *U) F() \{ u.n++ }\n")
    expect run_command("p U.n") == refusal("U.n has no modes, as no constant is a value of it")
    write_file("p/u.go", "package p\nvar x = y\n")
    expect run_command("p T.mode") == refusal("u.go:2:9: undefined: y")
  })
}

test "control characters in the code don't reach the terminal" with scenarios {
  with_tool(() => {
    write_file(
      "p/u.go",
      "package p\nfunc (t *T) F(s string) \{ if s == `\x1b\n` \{ t.mode = Idle } }\n",
    )
    expect run_command("p T.mode").stdout.contains("u.go:3  when s == `\u{fffd}\u{fffd}`\n")
  })
}

test "notes say what wasn't read or known" with scenarios {
  with_tool(() => {
    write_file("p/board.go", "//go:build board\n\npackage p\nfunc (t *T) F() \{ t.mode++ }\n")
    expect run_command("p T.mode").stdout
      .ends_with("Notes: 1\n  board.go: not read, because of its build constraints\n")
    expect run_command("p T.mode --tag board").stdout
      .contains("Notes: 1\n  board.go:4: the value isn't known")
  })
}
