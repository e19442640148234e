// Tests `trim`. The short test comes first, and then whole reports, grouped by what they show.
import server/scenarios { run_command }
import ../machine { Part }
import ../main { with_tool }
import ./helpers { cells, expect_report }

test "a machine that can't spare any part is its own result" with scenarios {
  with_tool(() => {
    options = "--program sort --pings 1"
    free = Part.all.filter(part => part is not :width | :memory_latency)
    prices = free.map(part => "--price {part.name}=0").join(" ")
    outcome = run_command("trim 16302 small,width=2 {options} {prices}")
    expect outcome.exit_code == 0 and outcome.stdout.lines()[4..] == ["", "result: small"]
  })
}

// Machines that keep up.

test "trim has a row for each cut, and describes what's left" with scenarios {
  expected = """
    Trim: filter + sort + grid, 4 pings, period 36,000, deadline 36,000

                       from     to     cost   cycles  worst delay
    medium                          899,592  125,173       32,420
      predictor       4,096  2,048  895,496  125,173       32,420
      cache_kb           32     16  735,496  128,320       33,782
      cache_kb           16      8  655,496  129,319       34,053
      cache_kb            8      4  615,496  129,702       34,204
      stations           32     16  583,496  130,775       34,473
      alus                3      2  568,496  131,738       34,727
      reorder_buffer     96     48  539,696  134,212       35,359
      registers         112     72  523,696  134,456       35,419
      store_queue        16      8  511,696  134,663       35,461
      predictor       2,048  1,024  509,648  135,245       35,944
      predictor       1,024    512  508,624  135,245       35,944

    result: medium,reorder_buffer=48,stations=16,registers=72,store_queue=8,alus=2,cache_kb=4,predictor=512
    """
  expect_report("trim 36000 medium --pings 4", expected)
}

test "trim goes by my prices and deadline, and its result keeps my other changes" with scenarios {
  expected = """
    Trim: filter, 3 pings, period 3,600, deadline 3,700

                                      from     to       cost  cycles  worst delay
    large,memory_latency=40,alus=5                 1,319,304   6,325        2,119
      store_queue                       48     24  1,294,728   6,325        2,119
      predictor                     16,384  8,192  1,270,152   6,325        2,119
      miss_slots                        12      6  1,246,152   6,325        2,119
      store_queue                       24     12  1,233,864   6,325        2,119
      predictor                      8,192  4,096  1,221,576   6,325        2,119
      miss_slots                         6      3  1,209,576   6,325        2,119
      store_queue                       12      6  1,203,432   6,325        2,119
      predictor                      4,096  2,048  1,197,288   6,325        2,119
      predictor                      2,048  1,024  1,194,216   6,325        2,119
      predictor                      1,024    512  1,192,680   6,325        2,119
      predictor                        512    256  1,191,912   6,325        2,119
      predictor                        256    128  1,191,528   6,325        2,119
      alus                               5      3  1,161,528   6,326        2,120
      stations                          96     48  1,065,528   6,421        2,152
      multipliers                        3      2  1,005,528   6,506        2,179
      memory_ports                       3      2    955,528   6,757        2,262
      miss_slots                         3      2    951,528   6,787        2,278
      width                              8      4    791,528   9,399        3,154
      alus                               3      2    776,528   9,417        3,158
      stations                          48     24    728,528   9,807        3,288
      reorder_buffer                   256    128    651,728  10,383        3,477
      store_queue                        6      3    648,656  10,383        3,477
      multipliers                        2      1    588,656  10,565        3,541
      registers                        256    144    543,856  10,732        3,595
      predictor                        128     64    543,664  10,744        3,595
      predictor                         64     32    543,568  10,744        3,595
      predictor                         32     16    543,520  10,744        3,595
      predictor                         16      8    543,496  10,744        3,595
      predictor                          8      4    543,484  10,782        3,604

    result: large,width=4,reorder_buffer=128,stations=24,registers=144,store_queue=3,alus=2,multipliers=1,memory_ports=2,miss_slots=2,predictor=4,memory_latency=40
    """
  expect_report(
    "trim 3600 large,memory_latency=40,alus=5 --program filter --pings 3 --deadline 3700 --price cache_kb=0 --price store_queue=1024 --price predictor=3",
    expected,
  )
}

test "trim goes by the first lap's load too, and ranks by the whole run's cycles" with scenarios {
  expected = """
    Trim: grid, 160 pings, period 16,000, deadline 1,000,000

                from  to     cost     cycles  worst delay
    medium                384,000  2,402,565       16,330
      stations    32  16  352,000  2,402,918       16,372
      stations    16   8  336,000  2,478,885       20,046

    result: medium,stations=8
    """
  expect_report(
    "trim 16000 medium --program grid --pings 160 --deadline 1000000 --price width=0 --price reorder_buffer=0 --price registers=0 --price store_queue=0 --price alus=0 --price multipliers=0 --price memory_ports=0 --price miss_slots=0 --price predictor=0",
    expected,
  )
}

test "a machine with no cut to spare gets its own row, and no others" with scenarios {
  expected = """
    Trim: sort, 1 ping, period 16,302, deadline 16,302

           from  to     cost  cycles  worst delay
    small            228,000  16,302       16,302

    result: small
    """
  expect_report(
    "trim 16302 small --program sort --pings 1 --price reorder_buffer=0 --price stations=0 --price registers=0 --price store_queue=0 --price cache_kb=0 --price predictor=0",
    expected,
  )
}

// Machines that don't keep up.

test "trim makes no cut of a machine that doesn't keep up, and exits with 1" with scenarios {
  expected = """
    Trim: filter + sort + grid, 2 pings, period 36,000, deadline 36,000

           from  to     cost  cycles  worst delay
    small            386,624  80,726       44,726

    result: none
    """
  expect_report("trim 36000 small --pings 2", expected, exit_code: 1)
}

test "trim sells no machine that's only on time for the recording's first pings" with scenarios {
  expected = """
    Trim: filter + sort + grid, 128 pings, period 36,000, deadline 36,000

            from  to     cost     cycles  worst delay
    medium            899,592  4,282,521       39,002

    result: none
    """
  expect_report("trim 36000 medium", expected, exit_code: 1)
  with_tool(() => {
    expect cells(run_command("pace 36000 medium").stdout, "late pings") == ["12"]
  })
}
