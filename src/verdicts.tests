// These tests run the real main on faulty packages that could pass for clean, and check whole
// reports.
import server/scenarios { CommandResult, run_command }
import ./main

fn expect_faults(
  code: Str,
  report: Str,
  field: Str = "T.mode",
  design: Str = "Idle -> Heating, Cooling\n* -> Idle\n",
) {
  files: [(Str, [u8])] = [("p/stat.go", code), ("design.txt", design)]
  scenarios.run(main.main, autostart: false, files: files, () => {
    expect run_command("p {field} --design design.txt")
      == CommandResult { exit_code: 1, stdout: "{report}\n" }
  })
}

test "a string that an imported call's result is tested for is a mode" with scenarios {
  code = `
    package stat

    import (
      "strings"
    )

    type T struct{ mode string }

    func (t *T) Tick() {
      if t.mode == "idle" {
        t.mode = "heating"
      } else {
        t.mode = "idle"
      }
    }

    func (t *T) Command(s string) {
      cmd := strings.ToLower(s)
      if cmd == "cooling" {
        t.mode = cmd
      }
    }
    `
  report = """
    Modes: 3
      "cooling"
      "heating"
      "idle"

    Transitions: 6
      "cooling"  -> "cooling"  stat.go:20  when cmd == "cooling"
      "cooling"  -> "idle"     stat.go:13  when t.mode != "idle"
      "heating"  -> "cooling"  stat.go:20  when cmd == "cooling"
      "heating"  -> "idle"     stat.go:13  when t.mode != "idle"
      "idle"     -> "cooling"  stat.go:20  when cmd == "cooling"
      "idle"     -> "heating"  stat.go:11  when t.mode == "idle"

    Forbidden transitions: 3
      "cooling"  -> "idle"     stat.go:13  when t.mode != "idle"
      "heating"  -> "cooling"  stat.go:20  when cmd == "cooling"
      "idle"     -> "cooling"  stat.go:20  when cmd == "cooling"

    Missing transitions: none

    Modes with no way out: none
    """
  expect_faults(code, report, design: "idle -> heating\nheating -> idle\n")
}
