// These tests run the real main on a simulated machine.
import server/scenarios { CommandResult, run_command, start_command }
import ./ledger { Cause }

fn with_tool(scene: fn()) { scenarios.run(main, autostart: false, scene) }

// Returns the cells that follow a label, in the first row of a report that has it.
fn cells(output: Str, label: Str) -> List<Text> {
  line = output.lines().first_where(line => line.trim().starts_with("{label}  "))
    else panic("the report has no such row")
  line.trim()[label.size..].words().map(word => Text(word))
}

fn numbers(output: Str, label: Str) -> List<Int> {
  cells(output, label).map(cell => {
    if cell == "-" {
      0
    } else {
      cell.replace(",", "").to_int() else panic("that isn't a number")
    }
  })
}

test "the printed slots add up to width times cycles" with scenarios {
  program = each("filter", "sort", "grid")
  with_tool(() => {
    output = run_command("compare --program {program} --pings 1 --counts").stdout
    for column, width in [1, 2, 4, 8] {
      stalls = Cause.all.sum(cause => numbers(output, cause.name)[column])
      slots = numbers(output, "retirement slots")[column]
      expect numbers(output, "useful")[column] + stalls == slots
      expect slots == width * numbers(output, "cycles")[column]
    }
  })
}

test "every program is run unless some are named" with scenarios {
  with_tool(() => {
    for (option, count) in [("", 3), ("--program grid --program filter", 2)] {
      output = run_command("compare tiny --pings 1 {option}").stdout
      expect output.starts_with("Sonar filtering: 1 ping, ") and output.count("speedup") == count
    }
  })
}

fn refused(message: Str) -> CommandResult {
  CommandResult { exit_code: 2, stderr: "seabed: {message}\n" }
}

test "a bad machine is refused before anything runs" with scenarios {
  with_tool(() => {
    expect run_command("compare small vast")
      == refused("a machine starts with tiny, small, medium, large, and not \"vast\"")
    expect run_command("compare small,fins=2") == refused("there's no part called \"fins\"")
    expect run_command("compare small,registers=32")
      == refused("registers has to be a whole number from 33 to 65536")
    expect run_command("compare --pings 0").exit_code == 2
    expect run_command("compare --program swim").exit_code == 2
  })
}

test "a reader that goes away ends the tool with 141" with scenarios {
  with_tool(() => {
    process = start_command("compare tiny --pings 1")
    process.close_output()
    expect process.wait_for_exit(1m) == 141
  })
}

test "a sweep changes one part, and leaves the rest of the machine as it was" with scenarios {
  with_tool(() => {
    options = "--program filter --pings 1"
    swept = run_command("sweep large,multipliers=2 alus 1 3 {options}").stdout
    compared =
      run_command("compare large,multipliers=2,alus=1 large,multipliers=2,alus=3 {options}").stdout
    expect swept.lines()[2].words().list() == ["alus=1", "alus=3"]
    expect numbers(swept, "cycles") == numbers(compared, "cycles")
    expect numbers(swept, "cycles")[0] > numbers(swept, "cycles")[1]
    expect cells(swept, "most blamed part")[0] == "alus"

    expect run_command("sweep small alus 1 0")
      == refused("alus has to be a whole number from 1 to 256")
    expect run_command("sweep small fins 1") == refused("there's no part called \"fins\"")
    expect run_command("sweep small alus").exit_code == 2
  })
}

test "the best upgrade for a starved machine is the part that it lacks" with scenarios {
  with_tool(() => {
    options = "--program filter --pings 1 --counts"
    ranking = run_command("upgrades large,stations=3 {options}").stdout
    compared = run_command("compare large,stations=3 large,stations=6 {options}").stdout
    cycles = cells(compared, "cycles")
    expect ranking.lines()[3].words().list() == ["large,stations=3", cycles[0]]
    expect ranking.lines()[4].trim().starts_with("stations")
    expect cells(ranking, "stations")
      == ["3", "6", cycles[1], cells(compared, "speedup")[1], cells(compared, "stations")[0]]
  })
}

test "the legend has the presets' sizes, and explains every cause" with scenarios {
  with_tool(() => {
    output = run_command("legend").stdout
    expect cells(output, "width")[..4] == ["1", "2", "4", "8"]
    expect Cause.all.all(cause => output.contains(cause.meaning))
  })
}
