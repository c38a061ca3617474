// Runs the real main on a simulated machine, for the tests that check a whole report.
import server/scenarios { CommandResult, run_command }
import ./main

// The design that most of those tests share.
pub const through_idle: Str = "Idle -> Heating, Cooling\n* -> Idle\n"

// Runs the command in a folder that only has these files.
pub fn expect_run(arguments: Str, files: [(Str, [u8])], expected: CommandResult) {
  scenarios.run(main.main, autostart: false, files: files, () => {
    expect run_command(arguments) == expected
  })
}

// Runs it on a package of one file, and on the design if there's one. `arguments` has the field and
// any other options. `report` leaves out the last line's newline.
pub fn expect_report(
  file: Str,
  code: Str,
  arguments: Str,
  exit_code: u8,
  report: Str,
  design: Str? = none,
) {
  options = if design is none { "" } else { " --design design.txt" }
  files: [(Str, [u8])] = [(file, code), ("design.txt", design else "")]
  expect_run(". {arguments}{options}", files, CommandResult { exit_code, stdout: "{report}\n" })
}
