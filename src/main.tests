// These tests run the real main on a simulated machine.
import server/scenarios { run_command, start_command }
import ./commands/helpers { cells, expect_report, numbers, refusal }
import ./workloads/survey

pub fn with_tool(scene: fn()) { scenarios.run(main, autostart: false, scene) }

test "every program is run unless some are named" with scenarios {
  with_tool(() => {
    for (option, count) in [("", 3), ("--program grid --program filter", 2)] {
      output = run_command("compare tiny --pings 1 {option}").stdout
      expect output.starts_with("Sonar filtering: 1 ping, ") and output.count("speedup") == count
    }
  })
}

test "a reader that goes away ends the tool with 141" with scenarios {
  with_tool(() => {
    process = start_command("compare tiny --pings 1")
    process.close_output()
    expect process.wait_for_exit(1m) == 141
  })
}

// With so many pings, the test would never end if anything ran first.
test "a bad period, deadline, price or machine is refused before anything runs" with scenarios {
  command = "--pings 1000000000 {each("pace", "trim")}"
  with_tool(() => {
    for number in ["0", "-1", "1.5", "soon", "1000000000001", "99999999999999999999"] {
      expect refusal("{command} {number} small").contains("PERIOD")
      expect refusal("{command} 9 small --deadline {number}").contains("--deadline")
    }

    expect refusal(command).contains("PERIOD")
    expect refusal("{command} 9 vast").contains("vast")
    expect refusal("{command} 9 small --price fins=1").contains("fins")
    expect refusal("{command} 9 small --price alus=1000001")
      == "the --price of alus has to be a whole number from 0 to 1000000"
    for price in [0, 5] {
      expect refusal("{command} 9 small --price memory_latency={price}")
        == "memory_latency has no price, and --price can't give it one"
    }
  })
}

test "a bad deadline or number of pings is refused even if a good one follows" with scenarios {
  with_tool(() => {
    expect refusal("pace 5 tiny --deadline x --deadline 7").contains("--deadline")
    expect refusal("pace 5 tiny --pings x --pings 1").contains("--pings")
  })
}

test "of two good values, the later wins" with scenarios {
  with_tool(() => {
    later = run_command("pace 32933 medium --pings 50 --deadline 1000000000000")
    expect later.exit_code == 0
    for command in [
      "pace 32933 medium --pings 3 --pings 50 --deadline 5 --deadline 1000000000000",
      "--pings 3 --deadline 5 pace 32933 medium --pings 50 --deadline 1000000000000",
    ] {
      expect run_command(command) == later
    }
  })
}

fn good_and_bad_values(option: Str) -> (Str, List<Text>) {
  match option {
    "--program" => ("grid", ["swim", ""])
    "--pings" => ("1", ["x", "", "1.5", "0", "-1", "99999999999999999999"])
    "--deadline" => ("7", ["x", "", "1.5", "0", "-1", "1000000000001"])
    "--price" => ("alus=9", ["alus=x", "alus", "alus=-1", "alus=1000001"])
    else => panic("this test needs some values for {option}")
  }
}

// The options come from the help, so that a new one can't be left out.
test "every option refuses a bad value among good ones, just as it does alone" with scenarios {
  command = each("pace 5 tiny", "trim 5 tiny", "compare tiny", "sweep tiny alus 1", "legend")
  with_tool(() => {
    for line in run_command("{command} --help").stdout.lines() {
      [option, value_name, ..] = line.words().list() else continue
      if not option.starts_with("--") or value_name != value_name.upper_ascii() { continue }
      (good_value, bad_values) = good_and_bad_values(option)
      good = "{option}={good_value}"
      for bad in bad_values.map(value => "{option}={value}") {
        alone = refusal("{command} {bad}")
        expect alone.contains(option)
        expect refusal("{command} {bad} {good}") == alone
        expect refusal("{bad} {command} {good}") == alone
        expect refusal("{good} {bad} {good} {command}") == alone
        expect refusal("{good} {command} {bad}") == alone
      }
    }
  })
}

test "the other commands refuse a deadline or a price, and don't offer them" with scenarios {
  command = each("compare", "sweep tiny alus 1", "upgrades tiny", "legend")
  with_tool(() => {
    help = run_command("{command} --help").stdout
    expect help.contains("--pings")
    for (option, value) in [("--deadline", "9"), ("--price", "alus=9")] {
      expect refusal("{command} {option} {value}").contains(option)
      expect refusal("{option} {value} {command}").contains(option)
      expect not help.contains(option)
    }
  })
}

test "a deadline or a price can come before the command, and is in its help" with scenarios {
  with_tool(() => {
    options = "--deadline 9 --price alus=9 --pings 1"
    before = run_command("{options} pace 1 tiny")
    expect before.exit_code == 0 and before == run_command("pace 1 tiny {options}")
    for request in ["--help", "pace --help", "trim --help"] {
      help = run_command(request).stdout
      expect help.contains("--deadline N") and help.contains("--price PART=N")
    }
  })
}

test "trim has a row for each cut, and describes what's left" with scenarios {
  expected = """
    Trim: filter + sort + grid, 4 pings, period 36,000, deadline 36,000

                       from     to     cost   cycles  worst delay
    medium                          899,592  125,173       32,420
      predictor       4,096  2,048  895,496  125,173       32,420
      cache_kb           32     16  735,496  128,320       33,782
      cache_kb           16      8  655,496  129,319       34,053
      cache_kb            8      4  615,496  129,702       34,204
      stations           32     16  583,496  130,775       34,473
      alus                3      2  568,496  131,738       34,727
      reorder_buffer     96     48  539,696  134,212       35,359
      registers         112     72  523,696  134,456       35,419
      store_queue        16      8  511,696  134,663       35,461
      predictor       2,048  1,024  509,648  135,245       35,944
      predictor       1,024    512  508,624  135,245       35,944

    result: medium,reorder_buffer=48,stations=16,registers=72,store_queue=8,alus=2,cache_kb=4,predictor=512
    """
  expect_report("trim 36000 medium --pings 4", expected)
}

test "trim goes by my prices and deadline, and its result keeps my other changes" with scenarios {
  expected = """
    Trim: filter, 3 pings, period 3,600, deadline 3,700

                                      from     to       cost  cycles  worst delay
    large,memory_latency=40,alus=5                 1,319,304   6,325        2,119
      store_queue                       48     24  1,294,728   6,325        2,119
      predictor                     16,384  8,192  1,270,152   6,325        2,119
      miss_slots                        12      6  1,246,152   6,325        2,119
      store_queue                       24     12  1,233,864   6,325        2,119
      predictor                      8,192  4,096  1,221,576   6,325        2,119
      miss_slots                         6      3  1,209,576   6,325        2,119
      store_queue                       12      6  1,203,432   6,325        2,119
      predictor                      4,096  2,048  1,197,288   6,325        2,119
      predictor                      2,048  1,024  1,194,216   6,325        2,119
      predictor                      1,024    512  1,192,680   6,325        2,119
      predictor                        512    256  1,191,912   6,325        2,119
      predictor                        256    128  1,191,528   6,325        2,119
      alus                               5      3  1,161,528   6,326        2,120
      stations                          96     48  1,065,528   6,421        2,152
      multipliers                        3      2  1,005,528   6,506        2,179
      memory_ports                       3      2    955,528   6,757        2,262
      miss_slots                         3      2    951,528   6,787        2,278
      width                              8      4    791,528   9,399        3,154
      alus                               3      2    776,528   9,417        3,158
      stations                          48     24    728,528   9,807        3,288
      reorder_buffer                   256    128    651,728  10,383        3,477
      store_queue                        6      3    648,656  10,383        3,477
      multipliers                        2      1    588,656  10,565        3,541
      registers                        256    144    543,856  10,732        3,595
      predictor                        128     64    543,664  10,744        3,595
      predictor                         64     32    543,568  10,744        3,595
      predictor                         32     16    543,520  10,744        3,595
      predictor                         16      8    543,496  10,744        3,595
      predictor                          8      4    543,484  10,782        3,604

    result: large,width=4,reorder_buffer=128,stations=24,registers=144,store_queue=3,alus=2,multipliers=1,memory_ports=2,miss_slots=2,predictor=4,memory_latency=40
    """
  expect_report(
    "trim 3600 large,memory_latency=40,alus=5 --program filter --pings 3 --deadline 3700 --price cache_kb=0 --price store_queue=1024 --price predictor=3",
    expected,
  )
}

test "trim goes by the first lap's load too, and ranks by the whole run's cycles" with scenarios {
  expected = """
    Trim: grid, 160 pings, period 16,000, deadline 1,000,000

                from  to     cost     cycles  worst delay
    medium                384,000  2,402,565       16,330
      stations    32  16  352,000  2,402,918       16,372
      stations    16   8  336,000  2,478,885       20,046

    result: medium,stations=8
    """
  expect_report(
    "trim 16000 medium --program grid --pings 160 --deadline 1000000 --price width=0 --price reorder_buffer=0 --price registers=0 --price store_queue=0 --price alus=0 --price multipliers=0 --price memory_ports=0 --price miss_slots=0 --price predictor=0",
    expected,
  )
}

test "trim makes no cut of a machine that doesn't keep up, and exits with 1" with scenarios {
  expected = """
    Trim: filter + sort + grid, 2 pings, period 36,000, deadline 36,000

           from  to     cost  cycles  worst delay
    small            386,624  80,726       44,726

    result: none
    """
  expect_report("trim 36000 small --pings 2", expected, exit_code: 1)
}

test "a machine that can't spare any part is its own result" with scenarios {
  with_tool(() => {
    options = "--program sort --pings 1"
    free = Part.all.filter(part => part is not :width | :memory_latency)
    prices = free.map(part => "--price {part.name}=0").join(" ")
    outcome = run_command("trim 16302 small,width=2 {options} {prices}")
    expect outcome.exit_code == 0 and outcome.stdout.lines()[4..] == ["", "result: small"]
  })
}

test "trim sells no machine that's only on time for the recording's first pings" with scenarios {
  expected = """
    Trim: filter + sort + grid, 128 pings, period 36,000, deadline 36,000

            from  to     cost     cycles  worst delay
    medium            899,592  4,282,521       39,002

    result: none
    """
  expect_report("trim 36000 medium", expected, exit_code: 1)
  with_tool(() => {
    expect cells(run_command("pace 36000 medium").stdout, "late pings") == ["12"]
  })
}

// The period is just too short for one ping of the recording, wherever that ping comes.
test "unless I ask for fewer pings, no verdict leaves out any of the recording" with scenarios {
  options = "{each("tiny", "large")} --program {each(Workload.all).name}"
  with_tool(() => {
    whole = "--pings {survey.recorded_pings}"
    period = numbers(run_command("pace 1 {options} {whole}").stdout, "worst ping")[0] - 1
    usual = run_command("pace {period} {options}")
    expect cells(usual.stdout, "keeps up") == ["no"]
    expect usual == run_command("pace {period} {options} {whole}")
    expect run_command("trim {period} {options}").stdout.ends_with("result: none\n")
  })
}

test "the other commands run 50 pings, and the help gives both numbers" with scenarios {
  with_tool(() => {
    for command in ["compare tiny", "sweep tiny alus 1", "upgrades large"] {
      output = run_command("{command} --program filter").stdout
      expect output.starts_with("Sonar filtering: 50 pings, ")
    }

    for command in ["", "compare", "pace", "trim"] {
      help = run_command("{command} --help").stdout
      expect help.contains("{survey.recorded_pings} in pace and trim, and 50 elsewhere")
    }
  })
}
