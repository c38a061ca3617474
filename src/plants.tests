// These tests run the real main on packages that have several controllers, and check whole reports.
import server/scenarios { CommandResult, run_command }
import ./main

fn expect_report(code: Str, field: Str, exit_code: u8, report: Str, design: Str? = none) {
  files: [(Str, [u8])] = [("plant/plant.go", code), ("design.txt", design else "")]
  options = if design is none { "" } else { " --design design.txt" }
  scenarios.run(main.main, autostart: false, files: files, () => {
    expect run_command("plant {field}{options}")
      == CommandResult { exit_code, stdout: "{report}\n" }
  })
}

test "restoring a map of controllers counts as every transition" with scenarios {
  code = `
    package plant

    import "maps"

    type Mode int

    const (
      Off Mode = iota
      On
    )

    type Unit struct{ mode Mode }

    type House struct{ zones, saved map[string]Unit }

    func (u *Unit) Start() {
      if u.mode == Off {
        u.mode = On
      }
    }

    func (h *House) Restore() { maps.Copy(h.zones, h.saved) }
    `
  report = """
    Modes: 2
      Off
      On

    Transitions: 5
      Off  -> Off  plant.go:22
      Off  -> On   plant.go:18  when u.mode == Off
      Off  -> On   plant.go:22
      On   -> Off  plant.go:22
      On   -> On   plant.go:22

    Forbidden transitions: 1
      On  -> Off  plant.go:22

    Missing transitions: none

    Modes with no way out: none

    Notes: 1
      plant.go:22: the field can be written unseen through this, so it counts as every transition
    """
  expect_report(code, "Unit.mode", 1, report, "Off -> On\nfinal On\n")
}
