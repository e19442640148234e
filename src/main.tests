// These tests run the real main on a simulated machine.
import server/scenarios { CommandResult, run_command, start_command }
import ./ledger { Cause }

fn with_tool(scene: fn()) { scenarios.run(main, autostart: false, scene) }

// Returns the cells that follow a label, in the first row of a report that has it.
fn cells(output: Str, label: Str) -> List<Text> {
  line = output.lines().first_where(line => line.trim().starts_with("{label}  "))
    else panic("the report has no such row")
  line.trim()[label.size..].words().map(word => Text(word))
}

fn numbers(output: Str, label: Str) -> List<Int> {
  cells(output, label).map(cell => {
    if cell == "-" {
      0
    } else {
      cell.replace(",", "").to_int() else panic("that isn't a number")
    }
  })
}

test "the printed slots add up to width times cycles" with scenarios {
  program = each("filter", "sort", "grid")
  with_tool(() => {
    output = run_command("compare --program {program} --pings 1 --counts").stdout
    for column, width in [1, 2, 4, 8] {
      stalls = Cause.all.sum(cause => numbers(output, cause.name)[column])
      slots = numbers(output, "retirement slots")[column]
      expect numbers(output, "useful")[column] + stalls == slots
      expect slots == width * numbers(output, "cycles")[column]
    }
  })
}

test "every program is run unless some are named" with scenarios {
  with_tool(() => {
    for (option, count) in [("", 3), ("--program grid --program filter", 2)] {
      output = run_command("compare tiny --pings 1 {option}").stdout
      expect output.starts_with("Sonar filtering: 1 ping, ") and output.count("speedup") == count
    }
  })
}

fn refused(message: Str) -> CommandResult {
  CommandResult { exit_code: 2, stderr: "seabed: {message}\n" }
}

test "a bad machine is refused before anything runs" with scenarios {
  with_tool(() => {
    expect run_command("compare small vast")
      == refused("a machine starts with tiny, small, medium, large, and not \"vast\"")
    expect run_command("compare small,fins=2") == refused("there's no part called \"fins\"")
    expect run_command("compare small,registers=32")
      == refused("registers has to be a whole number from 33 to 65536")
    expect run_command("compare --pings 0").exit_code == 2
    expect run_command("compare --program swim").exit_code == 2
  })
}

test "a reader that goes away ends the tool with 141" with scenarios {
  with_tool(() => {
    process = start_command("compare tiny --pings 1")
    process.close_output()
    expect process.wait_for_exit(1m) == 141
  })
}

test "a sweep changes one part, and leaves the rest of the machine as it was" with scenarios {
  with_tool(() => {
    options = "--program filter --pings 1"
    swept = run_command("sweep large,multipliers=2 alus 1 3 {options}").stdout
    compared =
      run_command("compare large,multipliers=2,alus=1 large,multipliers=2,alus=3 {options}").stdout
    expect swept.lines()[2].words().list() == ["alus=1", "alus=3"]
    expect numbers(swept, "cycles") == numbers(compared, "cycles")
    expect numbers(swept, "cycles")[0] > numbers(swept, "cycles")[1]
    expect cells(swept, "most blamed part")[0] == "alus"

    expect run_command("sweep small alus 1 0")
      == refused("alus has to be a whole number from 1 to 256")
    expect run_command("sweep small fins 1") == refused("there's no part called \"fins\"")
    expect run_command("sweep small alus").exit_code == 2
  })
}

test "the best upgrade for a starved machine is the part that it lacks" with scenarios {
  with_tool(() => {
    options = "--program filter --pings 1 --counts"
    ranking = run_command("upgrades large,stations=3 {options}").stdout
    compared = run_command("compare large,stations=3 large,stations=6 {options}").stdout
    cycles = cells(compared, "cycles")
    expect ranking.lines()[3].words().list() == ["large,stations=3", cycles[0]]
    expect ranking.lines()[4].trim().starts_with("stations")
    expect cells(ranking, "stations")
      == ["3", "6", cycles[1], cells(compared, "speedup")[1], cells(compared, "stations")[0]]
  })
}

test "the legend has the presets' sizes, and explains every cause" with scenarios {
  with_tool(() => {
    output = run_command("legend").stdout
    expect cells(output, "width")[..4] == ["1", "2", "4", "8"]
    expect Cause.all.all(cause => output.contains(cause.meaning))
  })
}

fn expect_report(command: Str, expected: Str) {
  with_tool(() => {
    expect run_command(command) == CommandResult { exit_code: 0, stdout: "{expected}\n" }
  })
}

test "a machine that's too narrow is told so, and not to get faster memory" with scenarios {
  expected = """
    Sonar filtering: 50 pings, 550,053 instructions

                            large,width=1
    cycles                        558,618
    cycles per ping                11,173
    instructions per cycle           0.98
    speedup                         1.00x
    recoveries                        420
    instructions discarded          6,823

    retirement slots              558,618
      useful                        98.5%
      fetch                          0.0%
      misprediction                  0.1%
      reorder_buffer                    -
      stations                          -
      registers                         -
      store_queue                       -
      alus                              -
      multipliers                       -
      memory_ports                      -
      miss_slots                        -
      cache_size                        -
      memory_latency                 1.4%
      store_order                       -
      dependency                     0.0%
      finished                          -

    most blamed part                width
    """
  expect_report("compare large,width=1 --program filter --pings 50", expected)
}

test "a sweep blames the width until the machine is wide enough" with scenarios {
  expected = """
    Sonar filtering: 5 pings, 54,992 instructions

                            width=1  width=2  width=4         width=8
    cycles                   55,672   28,928   16,030          13,321
    cycles per ping          11,135    5,786    3,206           2,665
    instructions per cycle     0.99     1.90     3.43            4.13
    speedup                   1.00x    1.92x    3.47x           4.18x
    recoveries                   32       32       32              32
    instructions discarded      490    1,224    2,825           3,795

    retirement slots         55,672   57,856   64,120         106,568
      useful                  98.8%    95.0%    85.8%           51.6%
      fetch                    0.0%     0.1%     0.3%            0.9%
      misprediction            0.1%     0.1%     0.3%            0.5%
      reorder_buffer              -        -        -               -
      stations                    -        -        -               -
      registers                   -        -        -               -
      store_queue                 -        -        -               -
      alus                        -        -        -               -
      multipliers                 -        -        -               -
      memory_ports                -        -        -               -
      miss_slots                  -        -        -               -
      cache_size                  -        -        -               -
      memory_latency           1.1%     4.6%    12.8%           45.3%
      store_order                 -        -        -               -
      dependency               0.0%     0.2%     0.7%            1.8%
      finished                    -     0.0%     0.0%            0.0%

    most blamed part          width    width    width  memory_latency
    """
  expect_report("sweep large width 1 2 4 8 --program filter --pings 5", expected)
}

test "exactly two thirds of the slots is enough to blame the width" with scenarios {
  expected = """
    Depth sorting: 3 pings, 51,694 instructions

                            tiny,memory_latency=42,predictor=1  tiny,memory_latency=43,predictor=1
    cycles                                              77,541                              77,695
    cycles per ping                                     25,847                              25,899
    instructions per cycle                                0.67                                0.67
    speedup                                              1.00x                               1.00x
    recoveries                                           3,846                               3,846
    instructions discarded                               5,029                               5,029

    retirement slots                                    77,541                              77,695
      useful                                            51,694                              51,694
      fetch                                                  5                                   5
      misprediction                                     20,241                              20,241
      reorder_buffer                                         -                                   -
      stations                                               -                                   -
      registers                                              -                                   -
      store_queue                                          586                                 586
      alus                                                 119                                 119
      multipliers                                            -                                   -
      memory_ports                                           -                                   -
      miss_slots                                           528                                 575
      cache_size                                           199                                 206
      memory_latency                                     3,662                               3,762
      store_order                                            -                                   -
      dependency                                           507                                 507
      finished                                               -                                   -

    most blamed part                                     width                           predictor
    """
  expect_report(
    "compare tiny,memory_latency=42,predictor=1 tiny,memory_latency=43,predictor=1 --program sort --pings 3 --counts",
    expected,
  )
}

test "a share that only rounds to two thirds isn't enough" with scenarios {
  expected = """
    Depth sorting: 2 pings, 34,777 instructions

                            tiny,memory_latency=73
    cycles                                  52,176
    cycles per ping                         26,088
    instructions per cycle                    0.67
    speedup                                  1.00x
    recoveries                               1,863
    instructions discarded                   2,765

    retirement slots                        52,176
      useful                                 66.7%
      fetch                                   0.0%
      misprediction                          19.3%
      reorder_buffer                             -
      stations                                   -
      registers                                  -
      store_queue                             0.9%
      alus                                    0.1%
      multipliers                                -
      memory_ports                               -
      miss_slots                              3.1%
      cache_size                              0.5%
      memory_latency                          8.8%
      store_order                                -
      dependency                              0.5%
      finished                                   -

    most blamed part                     predictor
    """
  expect_report("compare tiny,memory_latency=73 --program sort --pings 2", expected)
}

test "a narrow machine that mostly waits for memory has memory blamed" with scenarios {
  expected = """
    Map gridding: 3 pings, 16,305 instructions

                                      tiny   large,width=1
    cycles                          84,709          34,339
    cycles per ping                 28,237          11,447
    instructions per cycle            0.19            0.47
    speedup                          1.00x           2.47x
    recoveries                         292             314
    instructions discarded             367          12,910

    retirement slots                84,709          34,339
      useful                         19.2%           47.5%
      fetch                           0.0%            0.0%
      misprediction                   1.5%            4.9%
      reorder_buffer                  0.5%               -
      stations                        0.0%               -
      registers                          -               -
      store_queue                     3.0%               -
      alus                            0.0%               -
      multipliers                     6.0%               -
      memory_ports                       -            0.2%
      miss_slots                      9.3%               -
      cache_size                      0.6%               -
      memory_latency                 53.2%           46.4%
      store_order                        -               -
      dependency                      6.6%            1.0%
      finished                           -               -

    most blamed part        memory_latency  memory_latency
    """
  expect_report("compare tiny large,width=1 --program grid --pings 3", expected)
}

test "a narrow machine that's starved of another part has that part blamed" with scenarios {
  expected = """
    Sonar filtering: 3 pings, 32,998 instructions

                            large,width=1,reorder_buffer=1
    cycles                                         109,894
    cycles per ping                                 36,632
    instructions per cycle                            0.30
    speedup                                          1.00x
    recoveries                                          21
    instructions discarded                               0

    retirement slots                               109,894
      useful                                         30.0%
      fetch                                           0.0%
      misprediction                                   0.1%
      reorder_buffer                                 64.4%
      stations                                           -
      registers                                          -
      store_queue                                        -
      alus                                               -
      multipliers                                        -
      memory_ports                                       -
      miss_slots                                         -
      cache_size                                         -
      memory_latency                                  5.2%
      store_order                                        -
      dependency                                      0.2%
      finished                                           -

    most blamed part                        reorder_buffer
    """
  expect_report("compare large,width=1,reorder_buffer=1 --program filter --pings 3", expected)
}

test "the width is charged no slots, even when it's the best upgrade" with scenarios {
  expected = """
    Sonar filtering: 3 pings, 32,998 instructions

                        from      to  cycles  speedup  slots blamed
    large,width=1                     33,503
      width                1       2  17,481    1.92x             -
      memory_latency      60      30  33,291    1.01x          1.4%
      reorder_buffer     256     512  33,503    1.00x             -
      stations            96     192  33,503    1.00x             -
      registers          256     512  33,503    1.00x             -
      store_queue         48      96  33,503    1.00x             -
      alus                 6      12  33,503    1.00x             -
      multipliers          3       6  33,503    1.00x             -
      memory_ports         3       6  33,503    1.00x             -
      cache_kb            64     128  33,503    1.00x             -
      miss_slots          12      24  33,503    1.00x             -
      predictor       16,384  32,768  33,503    1.00x          0.1%
    """
  expect_report("upgrades large,width=1 --program filter --pings 3", expected)
}

test "a long run doesn't sell a cache that would gain nothing at sea" with scenarios {
  expected = """
    Sonar filtering: 500 pings, 5,500,437 instructions

                                     large  large,cache_kb=128  large,cache_kb=256
    cycles                       1,358,336           1,358,336           1,358,336
    cycles per ping                  2,717               2,717               2,717
    instructions per cycle            4.05                4.05                4.05
    speedup                          1.00x               1.00x               1.00x
    recoveries                       4,214               4,214               4,214
    instructions discarded         524,850             524,850             524,850

    retirement slots            10,866,688          10,866,688          10,866,688
      useful                         50.6%               50.6%               50.6%
      fetch                           1.1%                1.1%                1.1%
      misprediction                   0.9%                0.9%                0.9%
      reorder_buffer                     -                   -                   -
      stations                           -                   -                   -
      registers                          -                   -                   -
      store_queue                        -                   -                   -
      alus                               -                   -                   -
      multipliers                        -                   -                   -
      memory_ports                       -                   -                   -
      miss_slots                         -                   -                   -
      cache_size                         -                   -                   -
      memory_latency                 44.7%               44.7%               44.7%
      store_order                        -                   -                   -
      dependency                      2.8%                2.8%                2.8%
      finished                        0.0%                0.0%                0.0%

    most blamed part        memory_latency      memory_latency      memory_latency
    """
  expect_report(
    "compare large large,cache_kb=128 large,cache_kb=256 --program filter --pings 500",
    expected,
  )
}
