// Tests `legend`.
import server/scenarios { run_command }
import ../ledger { Cause }
import ../main { with_tool }
import ./helpers { cells }

test "the legend has the presets' sizes, and explains every cause" with scenarios {
  with_tool(() => {
    output = run_command("legend").stdout
    expect cells(output, "width")[..4] == ["1", "2", "4", "8"]
    expect Cause.all.all(cause => output.contains(cause.meaning))
  })
}
