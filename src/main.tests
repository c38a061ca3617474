// These tests run the real main on a simulated machine.
import server/scenarios { CommandResult, run_command }

const types: Str = `
  package p
  type Mode int
  const (Idle Mode = iota; Heating)
  type T struct{ mode Mode }
  func (t *T) Heat() { t.mode = Heating }
  `

fn with_tool(scene: fn()) {
  files: [(Str, [u8])] = [
    ("p/types.go", types),
    ("p/types_test.go", "not Go"),
    ("p/_draft.go", "not Go"),
    ("p/README", "not Go"),
  ]

  scenarios.run(main, autostart: false, files: files, scene)
}

test "a package is a folder or a file" with scenarios {
  with_tool(() => {
    stdout = """
      Modes of T.mode: Idle, Heating

      FROM     TO       LINE        WHEN
      Idle     Heating  types.go:5  -
      Heating  Heating  types.go:5  -

      """
    expect run_command("{each("p", "p/types.go")} T.mode") == CommandResult { stdout }
  })
}

test "what can't be read is refused" with scenarios {
  with_tool(() => {
    expect run_command("q T.mode")
      == CommandResult { exit_code: 2, stderr: "statemap: \"q\": no such file or folder\n" }
    expect run_command("p T.state")
      == CommandResult { exit_code: 2, stderr: "statemap: T has no field state\n" }
  })
}
