// What the tests of the commands share. Those run the real main on a simulated machine.
import server/scenarios { CommandResult, run_command }
import ../main { with_tool }

// The command has to print just this report, and nothing on standard error.
pub fn expect_report(command: Str, expected: Str, exit_code: u8 = 0) {
  with_tool(() => {
    expect run_command(command) == CommandResult { exit_code, stdout: "{expected}\n" }
  })
}

// The command has to be refused, with no report. Returns the reason that it gave.
pub fn refusal(command: Str) -> Text {
  outcome = run_command(command)
  reason = outcome.stderr.trim_prefix("seabed: ").trim_suffix("\n")
  expect outcome == CommandResult { exit_code: 2, stderr: "seabed: {reason}\n" }
  reason
}

// Returns the cells that follow a label, in the first row of a report that has it.
pub fn cells(output: Str, label: Str) -> List<Text> {
  line = output.lines().first_where(line => line.trim().starts_with("{label}  "))
    else panic("the report has no such row")
  line.trim()[label.size..].words().map(word => Text(word))
}

pub fn numbers(output: Str, label: Str) -> List<Int> {
  cells(output, label).map(cell => {
    if cell == "-" {
      0
    } else {
      cell.replace(",", "").to_int() else panic("that isn't a number")
    }
  })
}
