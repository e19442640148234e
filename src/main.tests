// Tests what the commands share: their options, their help and their output. Each command's own
// tests are in commands/.
import server/scenarios { run_command, start_command }
import ./commands/helpers { cells, expect_report, numbers, refusal }
import ./workloads/survey

// Inside the scene, a command runs the real main on a simulated machine.
pub fn with_tool(scene: fn()) { scenarios.run(main, autostart: false, scene) }

// Which programs are run, and for how many pings.

test "every program is run unless some are named" with scenarios {
  with_tool(() => {
    for (option, count) in [("", 3), ("--program grid --program filter", 2)] {
      output = run_command("compare tiny --pings 1 {option}").stdout
      expect output.starts_with("Sonar filtering: 1 ping, ") and output.count("speedup") == count
    }
  })
}

// The period is just too short for one ping of the recording, wherever that ping comes.
test "unless I ask for fewer pings, no verdict leaves out any of the recording" with scenarios {
  options = "{each("tiny", "large")} --program {each(Workload.all).name}"
  with_tool(() => {
    whole = "--pings {survey.recorded_pings}"
    period = numbers(run_command("pace 1 {options} {whole}").stdout, "worst ping")[0] - 1
    usual = run_command("pace {period} {options}")
    expect cells(usual.stdout, "keeps up") == ["no"]
    expect usual == run_command("pace {period} {options} {whole}")
    expect run_command("trim {period} {options}").stdout.ends_with("result: none\n")
  })
}

test "compare, sweep and upgrades run 50 pings, and the help gives both defaults" with scenarios {
  with_tool(() => {
    for command in ["compare tiny", "sweep tiny alus 1", "upgrades large"] {
      output = run_command("{command} --program filter").stdout
      expect output.starts_with("Sonar filtering: 50 pings, ")
    }

    for command in ["", "compare", "pace", "trim"] {
      help = run_command("{command} --help").stdout
      expect help.contains("{survey.recorded_pings} in pace and trim, and 50 elsewhere")
    }
  })
}

// The options that only pace and trim take.

test "a deadline or a price can come before the command, and is in its help" with scenarios {
  with_tool(() => {
    options = "--deadline 9 --price alus=9 --pings 1"
    before = run_command("{options} pace 1 tiny")
    expect before.exit_code == 0 and before == run_command("pace 1 tiny {options}")
    for request in ["--help", "pace --help", "trim --help"] {
      help = run_command(request).stdout
      expect help.contains("--deadline N") and help.contains("--price PART=N")
    }
  })
}

test "only pace and trim take a deadline or a price, or offer one in their help" with scenarios {
  command = each("compare", "sweep tiny alus 1", "upgrades medium", "legend")
  with_tool(() => {
    help = run_command("{command} --help").stdout
    expect help.contains("--pings")
    for (option, value) in [("--deadline", "9"), ("--price", "alus=9000")] {
      reason = "{option} is only for pace and trim (see --help)"
      expect refusal("{command} {option} {value}") == reason
      expect refusal("{option} {value} {command}") == reason
      expect not help.contains(option)
    }
  })
}

// With so many pings, the test would never end if anything ran first.
test "pace and trim refuse a bad period, deadline, price or machine at once" with scenarios {
  command = "--pings 1000000000 {each("pace", "trim")}"
  with_tool(() => {
    for number in ["0", "-1", "1.5", "soon", "1000000000001", "99999999999999999999"] {
      expect refusal("{command} {number} small").contains("PERIOD")
      expect refusal("{command} 9 small --deadline {number}").contains("--deadline")
    }

    expect refusal(command).contains("PERIOD")
    expect refusal("{command} 9 vast").contains("vast")
    expect refusal("{command} 9 small --price fins=1").contains("fins")
    expect refusal("{command} 9 small --price alus=1000001")
      == "the --price of alus has to be a whole number from 0 to 1000000"
    for price in [0, 5] {
      expect refusal("{command} 9 small --price memory_latency={price}")
        == "memory_latency has no price, and --price can't give it one"
    }
  })
}

// An option that is given more than once.

test "of two good values of --pings or --deadline, the later wins" with scenarios {
  with_tool(() => {
    later = run_command("pace 32933 medium --pings 50 --deadline 1000000000000")
    expect later.exit_code == 0
    for command in [
      "pace 32933 medium --pings 3 --pings 50 --deadline 5 --deadline 1000000000000",
      "--pings 3 --deadline 5 pace 32933 medium --pings 50 --deadline 1000000000000",
    ] {
      expect run_command(command) == later
    }
  })
}

test "a bad deadline or number of pings is refused even if a good one follows" with scenarios {
  with_tool(() => {
    expect refusal("pace 5 tiny --deadline x --deadline 7").contains("--deadline")
    expect refusal("pace 5 tiny --pings x --pings 1").contains("--pings")
  })
}

fn good_and_bad_values(option: Str) -> (Str, List<Text>) {
  match option {
    "--program" => ("grid", ["swim", ""])
    "--pings" => ("1", ["x", "", "1.5", "0", "-1", "99999999999999999999"])
    "--deadline" => ("7", ["x", "", "1.5", "0", "-1", "1000000000001"])
    "--price" => ("alus=9", ["alus=x", "alus", "alus=-1", "alus=1000001"])
    else => panic("this test needs some values for {option}")
  }
}

// The options come from the help, so that a new one can't be left out.
test "every option refuses a bad value among good ones, just as it does alone" with scenarios {
  command = each("pace 5 tiny", "trim 5 tiny", "compare tiny", "sweep tiny alus 1", "legend")
  with_tool(() => {
    for line in run_command("{command} --help").stdout.lines() {
      [option, value_name, ..] = line.words().list() else continue
      if not option.starts_with("--") or value_name != value_name.upper_ascii() { continue }
      (good_value, bad_values) = good_and_bad_values(option)
      good = "{option}={good_value}"
      for bad in bad_values.map(value => "{option}={value}") {
        alone = refusal("{command} {bad}")
        expect alone.contains(option)
        expect refusal("{command} {bad} {good}") == alone
        expect refusal("{bad} {command} {good}") == alone
        expect refusal("{good} {bad} {good} {command}") == alone
        expect refusal("{good} {command} {bad}") == alone
      }
    }
  })
}

// The help.

test "the help lists every option and every command" with scenarios {
  expected = """
    usage: seabed [options] COMMAND
    Simulates out-of-order processors on seabed survey programs, and accounts for every stall.
      --program NAME               run only this program, and any others named this way (one of filter, sort, grid) (can be repeated)
      --pings N                    how many sonar pings each program handles: by default 128 in pace and trim, and 50 elsewhere (at least 1) (can be repeated)
      --counts                     show slots as exact counts, and not as percentages
      --deadline N                 the cycles that a ping may take to finish, if not PERIOD (1 to 1000000000000) (can be repeated)
      --price PART=N               the price of one unit of a part, such as alus=9000 (can be repeated)
      compare [MACHINES...]        compare machines, such as small or medium,alus=4
      sweep MACHINE PART SIZES...  try several sizes of one part
      upgrades MACHINE             double each part in turn, and rank the gains
      pace PERIOD [MACHINES...]    say which keep up with a ping every PERIOD cycles
      trim PERIOD MACHINE          cut a machine down for as long as it keeps up
      legend                       list the parts, the preset machines and the causes of stalls
      -h, --help
    """
  expect_report("--help", expected)
}

test "a command's help lists just the options that it takes" with scenarios {
  expected = """
    usage: seabed sweep [options] MACHINE PART SIZES...
    try several sizes of one part
      --program NAME  run only this program, and any others named this way (one of filter, sort, grid) (can be repeated)
      --pings N       how many sonar pings each program handles: by default 128 in pace and trim, and 50 elsewhere (at least 1) (can be repeated)
      --counts        show slots as exact counts, and not as percentages
      -h, --help
    """
  expect_report("sweep --help", expected)
}

// The output.

test "a reader that goes away ends the tool with 141" with scenarios {
  with_tool(() => {
    process = start_command("compare tiny --pings 1")
    process.close_output()
    expect process.wait_for_exit(1m) == 141
  })
}
