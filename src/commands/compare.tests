// Tests `compare`. The short tests come first, and then whole reports, grouped by what they show.
import server/scenarios { run_command }
import ../ledger { Cause }
import ../main { with_tool }
import ./helpers { expect_report, numbers, refusal }

test "the printed slots add up to width times cycles" with scenarios {
  program = each("filter", "sort", "grid")
  with_tool(() => {
    output = run_command("compare --program {program} --pings 1 --counts").stdout
    for column, width in [1, 2, 4, 8] {
      stalls = Cause.all.sum(cause => numbers(output, cause.name)[column])
      slots = numbers(output, "retirement slots")[column]
      expect numbers(output, "useful")[column] + stalls == slots
      expect slots == width * numbers(output, "cycles")[column]
    }
  })
}

test "compare refuses a bad machine, number of pings or program" with scenarios {
  with_tool(() => {
    expect refusal("compare small vast")
      == "a machine starts with tiny, small, medium, large, and not \"vast\""
    expect refusal("compare small,fins=2") == "there's no part called \"fins\""
    expect refusal("compare small,registers=32")
      == "registers has to be a whole number from 33 to 65536"
    expect refusal("compare --pings 0").contains("--pings")
    expect refusal("compare --program swim").contains("--program")
  })
}

// The most blamed part.

test "a machine that's too narrow is told so, and not to get faster memory" with scenarios {
  expected = """
    Sonar filtering: 50 pings, 550,053 instructions

                            large,width=1
    cycles                        558,618
    cycles per ping                11,173
    instructions per cycle           0.98
    speedup                         1.00x
    recoveries                        420
    instructions discarded          6,823

    retirement slots              558,618
      useful                        98.5%
      fetch                          0.0%
      misprediction                  0.1%
      reorder_buffer                    -
      stations                          -
      registers                         -
      store_queue                       -
      alus                              -
      multipliers                       -
      memory_ports                      -
      miss_slots                        -
      cache_size                        -
      memory_latency                 1.4%
      store_order                       -
      dependency                     0.0%
      finished                          -

    most blamed part                width
    """
  expect_report("compare large,width=1 --program filter --pings 50", expected)
}

test "exactly two thirds of the slots is enough to blame the width" with scenarios {
  expected = """
    Depth sorting: 3 pings, 51,694 instructions

                            tiny,memory_latency=42,predictor=1  tiny,memory_latency=43,predictor=1
    cycles                                              77,541                              77,695
    cycles per ping                                     25,847                              25,899
    instructions per cycle                                0.67                                0.67
    speedup                                              1.00x                               1.00x
    recoveries                                           3,846                               3,846
    instructions discarded                               5,029                               5,029

    retirement slots                                    77,541                              77,695
      useful                                            51,694                              51,694
      fetch                                                  5                                   5
      misprediction                                     20,241                              20,241
      reorder_buffer                                         -                                   -
      stations                                               -                                   -
      registers                                              -                                   -
      store_queue                                          586                                 586
      alus                                                 119                                 119
      multipliers                                            -                                   -
      memory_ports                                           -                                   -
      miss_slots                                           528                                 575
      cache_size                                           199                                 206
      memory_latency                                     3,662                               3,762
      store_order                                            -                                   -
      dependency                                           507                                 507
      finished                                               -                                   -

    most blamed part                                     width                           predictor
    """
  expect_report(
    "compare tiny,memory_latency=42,predictor=1 tiny,memory_latency=43,predictor=1 --program sort --pings 3 --counts",
    expected,
  )
}

test "a share that only rounds to two thirds isn't enough to blame the width" with scenarios {
  expected = """
    Depth sorting: 2 pings, 34,777 instructions

                            tiny,memory_latency=73
    cycles                                  52,176
    cycles per ping                         26,088
    instructions per cycle                    0.67
    speedup                                  1.00x
    recoveries                               1,863
    instructions discarded                   2,765

    retirement slots                        52,176
      useful                                 66.7%
      fetch                                   0.0%
      misprediction                          19.3%
      reorder_buffer                             -
      stations                                   -
      registers                                  -
      store_queue                             0.9%
      alus                                    0.1%
      multipliers                                -
      memory_ports                               -
      miss_slots                              3.1%
      cache_size                              0.5%
      memory_latency                          8.8%
      store_order                                -
      dependency                              0.5%
      finished                                   -

    most blamed part                     predictor
    """
  expect_report("compare tiny,memory_latency=73 --program sort --pings 2", expected)
}

test "a narrow machine that mostly waits for memory has memory blamed" with scenarios {
  expected = """
    Map gridding: 3 pings, 16,305 instructions

                                      tiny   large,width=1
    cycles                          84,709          34,339
    cycles per ping                 28,237          11,447
    instructions per cycle            0.19            0.47
    speedup                          1.00x           2.47x
    recoveries                         292             314
    instructions discarded             367          12,910

    retirement slots                84,709          34,339
      useful                         19.2%           47.5%
      fetch                           0.0%            0.0%
      misprediction                   1.5%            4.9%
      reorder_buffer                  0.5%               -
      stations                        0.0%               -
      registers                          -               -
      store_queue                     3.0%               -
      alus                            0.0%               -
      multipliers                     6.0%               -
      memory_ports                       -            0.2%
      miss_slots                      9.3%               -
      cache_size                      0.6%               -
      memory_latency                 53.2%           46.4%
      store_order                        -               -
      dependency                      6.6%            1.0%
      finished                           -               -

    most blamed part        memory_latency  memory_latency
    """
  expect_report("compare tiny large,width=1 --program grid --pings 3", expected)
}

test "a narrow machine that's starved of its window has the window blamed" with scenarios {
  expected = """
    Sonar filtering: 3 pings, 32,998 instructions

                            large,width=1,reorder_buffer=1
    cycles                                         109,894
    cycles per ping                                 36,632
    instructions per cycle                            0.30
    speedup                                          1.00x
    recoveries                                          21
    instructions discarded                               0

    retirement slots                               109,894
      useful                                         30.0%
      fetch                                           0.0%
      misprediction                                   0.1%
      reorder_buffer                                 64.4%
      stations                                           -
      registers                                          -
      store_queue                                        -
      alus                                               -
      multipliers                                        -
      memory_ports                                       -
      miss_slots                                         -
      cache_size                                         -
      memory_latency                                  5.2%
      store_order                                        -
      dependency                                      0.2%
      finished                                           -

    most blamed part                        reorder_buffer
    """
  expect_report("compare large,width=1,reorder_buffer=1 --program filter --pings 3", expected)
}

// What a delay is charged.

test "a one-cycle miss is charged one cycle's slots, and no more" with scenarios {
  expected = """
    Sonar filtering: 1 ping, 11,000 instructions

                            large,memory_latency=1,memory_ports=1  large,memory_latency=1,memory_ports=1,reorder_buffer=1
    cycles                                                  3,489                                                  34,748
    cycles per ping                                         3,489                                                  34,748
    instructions per cycle                                   3.15                                                    0.32
    speedup                                                 1.00x                                                   0.10x
    recoveries                                                  7                                                       7
    instructions discarded                                    587                                                       0

    retirement slots                                       27,912                                                 277,984
      useful                                               11,000                                                  11,000
      fetch                                                    55                                                      40
      misprediction                                           215                                                     224
      reorder_buffer                                            -                                                 265,792
      stations                                                  -                                                       -
      registers                                                 -                                                       -
      store_queue                                               -                                                       -
      alus                                                      -                                                       -
      multipliers                                               -                                                       -
      memory_ports                                         15,681                                                       -
      miss_slots                                                -                                                       -
      cache_size                                                -                                                       -
      memory_latency                                          256                                                     256
      store_order                                               -                                                       -
      dependency                                              705                                                     665
      finished                                                  -                                                       7

    most blamed part                                 memory_ports                                          reorder_buffer
    """
  expect_report(
    "compare large,memory_latency=1,memory_ports=1 large,memory_latency=1,memory_ports=1,reorder_buffer=1 --program filter --pings 1 --counts",
    expected,
  )
}

test "a wide machine's delays only take what they cost, so the right part is named" with scenarios {
  expected = """
    Sonar filtering: 50 pings, 550,053 instructions

                            medium,width=16  large,width=32
    cycles                          216,185         130,133
    cycles per ping                   4,324           2,603
    instructions per cycle             2.54            4.23
    speedup                           1.00x           1.66x
    recoveries                          414             414
    instructions discarded           21,702          75,518

    retirement slots              3,458,960       4,164,256
      useful                        550,053         550,053
      fetch                           4,165          10,053
      misprediction                  28,927          67,648
      reorder_buffer                      -               -
      stations                            -               -
      registers                      77,045         233,953
      store_queue                         -               -
      alus                            5,072               -
      multipliers                 1,269,812         128,820
      memory_ports                        -         194,661
      miss_slots                          -               -
      cache_size                          -               -
      memory_latency              1,280,596       2,572,959
      store_order                         -               -
      dependency                    243,282         406,085
      finished                            8              24

    most blamed part         memory_latency  memory_latency

    Depth sorting: 50 pings, 936,049 instructions

                            medium,width=16  large,width=32
    cycles                          614,176         560,671
    cycles per ping                  12,284          11,214
    instructions per cycle             1.52            1.67
    speedup                           1.00x           1.10x
    recoveries                       50,119          48,837
    instructions discarded          711,087         694,896

    retirement slots              9,826,816      17,941,472
      useful                        936,049         936,049
      fetch                       1,704,224       4,247,263
      misprediction               3,437,438       6,289,996
      reorder_buffer                      -               -
      stations                            -               -
      registers                           -               -
      store_queue                        99              98
      alus                            3,604             744
      multipliers                         -               -
      memory_ports                  700,792         489,246
      miss_slots                      5,676             544
      cache_size                        960               -
      memory_latency                572,260         545,808
      store_order                   112,046         312,464
      dependency                  2,353,653       5,119,229
      finished                           15              31

    most blamed part              predictor       predictor

    Map gridding: 50 pings, 282,845 instructions

                            medium,width=16  large,width=32
    cycles                          770,019         576,366
    cycles per ping                  15,401          11,528
    instructions per cycle             0.37            0.49
    speedup                           1.00x           1.34x
    recoveries                        9,522           9,376
    instructions discarded          379,436         950,095

    retirement slots             12,320,304      18,443,712
      useful                        282,845         282,845
      fetch                          99,692         218,039
      misprediction                 703,241       1,533,211
      reorder_buffer                      -               -
      stations                            -               -
      registers                           -               -
      store_queue                         -               -
      alus                            9,699               4
      multipliers                 1,845,622             416
      memory_ports                  155,436         240,548
      miss_slots                      2,592               -
      cache_size                  2,330,729         250,419
      memory_latency              3,258,830       7,872,607
      store_order                     2,117           3,021
      dependency                  3,629,486       8,042,571
      finished                           15              31

    most blamed part         memory_latency  memory_latency
    """
  expect_report("compare medium,width=16 large,width=32 --counts", expected)
}

// Runs that reach the end of the recording.

test "a long run doesn't sell a cache that would gain nothing at sea" with scenarios {
  expected = """
    Sonar filtering: 500 pings, 5,500,437 instructions

                                     large  large,cache_kb=128  large,cache_kb=256
    cycles                       1,358,336           1,358,336           1,358,336
    cycles per ping                  2,717               2,717               2,717
    instructions per cycle            4.05                4.05                4.05
    speedup                          1.00x               1.00x               1.00x
    recoveries                       4,214               4,214               4,214
    instructions discarded         524,850             524,850             524,850

    retirement slots            10,866,688          10,866,688          10,866,688
      useful                         50.6%               50.6%               50.6%
      fetch                           1.0%                1.0%                1.0%
      misprediction                   0.9%                0.9%                0.9%
      reorder_buffer                     -                   -                   -
      stations                           -                   -                   -
      registers                          -                   -                   -
      store_queue                        -                   -                   -
      alus                               -                   -                   -
      multipliers                        -                   -                   -
      memory_ports                       -                   -                   -
      miss_slots                         -                   -                   -
      cache_size                         -                   -                   -
      memory_latency                 44.7%               44.7%               44.7%
      store_order                        -                   -                   -
      dependency                      2.8%                2.8%                2.8%
      finished                        0.0%                0.0%                0.0%

    most blamed part        memory_latency      memory_latency      memory_latency
    """
  expect_report(
    "compare large large,cache_kb=128 large,cache_kb=256 --program filter --pings 500",
    expected,
  )
}

test "a run of the whole recording makes nothing stale" with scenarios {
  expected = """
    Sonar filtering: 128 pings, 1,408,111 instructions

                            large,cache_kb=2048
    cycles                              347,726
    cycles per ping                       2,717
    instructions per cycle                 4.05
    speedup                               1.00x
    recoveries                            1,079
    instructions discarded              134,173

    retirement slots                  2,781,808
      useful                          1,408,111
      fetch                              27,439
      misprediction                      24,247
      reorder_buffer                          -
      stations                                -
      registers                               -
      store_queue                             -
      alus                                    -
      multipliers                             -
      memory_ports                            -
      miss_slots                              -
      cache_size                              -
      memory_latency                  1,242,868
      store_order                             -
      dependency                         79,138
      finished                                5

    most blamed part             memory_latency

    Depth sorting: 128 pings, 2,668,975 instructions

                            large,cache_kb=2048
    cycles                            1,474,361
    cycles per ping                      11,519
    instructions per cycle                 1.81
    speedup                               1.00x
    recoveries                          121,848
    instructions discarded            1,664,995

    retirement slots                 11,794,888
      useful                          2,668,975
      fetch                           1,882,911
      misprediction                   4,404,283
      reorder_buffer                          -
      stations                                -
      registers                               -
      store_queue                             -
      alus                                    -
      multipliers                             -
      memory_ports                      221,100
      miss_slots                            136
      cache_size                              -
      memory_latency                    226,680
      store_order                       233,464
      dependency                      2,157,332
      finished                                7

    most blamed part                  predictor

    Map gridding: 128 pings, 725,327 instructions

                            large,cache_kb=2048
    cycles                            1,470,632
    cycles per ping                      11,490
    instructions per cycle                 0.49
    speedup                               1.00x
    recoveries                           24,238
    instructions discarded            2,414,503

    retirement slots                 11,765,056
      useful                            725,327
      fetch                             102,590
      misprediction                     953,574
      reorder_buffer                          -
      stations                                -
      registers                               -
      store_queue                             -
      alus                                    -
      multipliers                           400
      memory_ports                      125,888
      miss_slots                              -
      cache_size                              -
      memory_latency                  4,990,240
      store_order                           490
      dependency                      4,866,543
      finished                                4

    most blamed part             memory_latency
    """
  expect_report("compare large,cache_kb=2048 --pings 128 --counts", expected)
}

test "the first ping to be played again misses, in every program" with scenarios {
  expected = """
    Sonar filtering: 129 pings, 1,419,108 instructions

                            large,cache_kb=2048
    cycles                              350,403
    cycles per ping                       2,717
    instructions per cycle                 4.05
    speedup                               1.00x
    recoveries                            1,085
    instructions discarded              135,026

    retirement slots                  2,803,224
      useful                          1,419,108
      fetch                              27,608
      misprediction                      24,339
      reorder_buffer                          -
      stations                                -
      registers                               -
      store_queue                             -
      alus                                    -
      multipliers                             -
      memory_ports                            -
      miss_slots                              -
      cache_size                              -
      memory_latency                  1,252,668
      store_order                             -
      dependency                         79,496
      finished                                5

    most blamed part             memory_latency

    Depth sorting: 129 pings, 2,685,640 instructions

                            large,cache_kb=2048
    cycles                            1,485,353
    cycles per ping                      11,515
    instructions per cycle                 1.81
    speedup                               1.00x
    recoveries                          122,814
    instructions discarded            1,676,440

    retirement slots                 11,882,824
      useful                          2,685,640
      fetch                           1,899,159
      misprediction                   4,438,969
      reorder_buffer                          -
      stations                                -
      registers                               -
      store_queue                             -
      alus                                    -
      multipliers                             -
      memory_ports                      221,580
      miss_slots                            136
      cache_size                              -
      memory_latency                    228,416
      store_order                       234,350
      dependency                      2,174,567
      finished                                7

    most blamed part                  predictor

    Map gridding: 129 pings, 730,721 instructions

                            large,cache_kb=2048
    cycles                            1,480,542
    cycles per ping                      11,478
    instructions per cycle                 0.49
    speedup                               1.00x
    recoveries                           24,263
    instructions discarded            2,416,934

    retirement slots                 11,844,336
      useful                            730,721
      fetch                             102,680
      misprediction                     953,861
      reorder_buffer                          -
      stations                                -
      registers                               -
      store_queue                             -
      alus                                    -
      multipliers                           400
      memory_ports                      128,313
      miss_slots                              -
      cache_size                              -
      memory_latency                  5,027,067
      store_order                           490
      dependency                      4,900,800
      finished                                4

    most blamed part             memory_latency
    """
  expect_report("compare large,cache_kb=2048 --pings 129 --counts", expected)
}
