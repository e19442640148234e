// Tests `pace`. The short test comes first, and then whole reports, grouped by what they show.
import server/scenarios { run_command }
import ../main { with_tool }
import ./helpers { expect_report, numbers }

test "a program's pings add up to the cycles that compare gives it" with scenarios {
  program = each("filter", "sort", "grid")
  with_tool(() => {
    machines = "tiny,memory_latency=500 large,width=100 medium,registers=33 --pings 3"
    paced = run_command("pace 9 {machines}").stdout
    compared = run_command("compare {machines} --program {program}").stdout
    expect numbers(paced, program) == numbers(compared, "cycles")
  })
}

// Late pings.

test "pace has a column for each preset, and says which keep up" with scenarios {
  expected = """
    Pace: filter + sort + grid, 128 pings, period 36,000, deadline 36,000

                          tiny      small     medium      large
    cost               240,928    386,624    899,592  1,980,768
    cycles           9,124,461  5,768,457  4,282,521  3,297,527
      filter         1,659,649    948,341    567,760    347,726
      sort           3,629,853  2,318,714  1,725,351  1,474,361
      grid           3,834,959  2,501,402  1,989,410  1,475,440
    load                198.0%     125.2%      92.9%      71.6%
    worst ping          91,350     54,767     37,907     28,650
    worst delay      4,552,461  1,196,457     39,002     28,650
    late pings             128        128         12          0
    first late ping          1          1         62          -
    keeps up                no         no         no        yes
    shortest period     91,350     54,767     37,907     28,650
    """
  expect_report("pace 36000", expected)
}

test "a backlog makes a ping late, and one that finishes on its deadline isn't" with scenarios {
  expected = """
    Pace: filter + grid, 140 pings, period 14,300, deadline 14,906

                         large  large,cache_kb=256
    cost             1,980,768           3,900,768
    cycles           1,977,802           1,972,994
      filter           380,130             380,130
      grid           1,597,672           1,592,864
    load                 99.6%               99.3%
    worst ping          14,807              14,807
    worst delay         15,123              14,906
    late pings               4                   0
    first late ping          8                   -
    keeps up                no                 yes
    shortest period     14,332              14,300
    """
  expect_report(
    "pace 14300 large large,cache_kb=256 --program grid --program filter --pings 140 --deadline 14906",
    expected,
  )
}

test "deeper windows, each in another size of ring, make fewer pings late" with scenarios {
  expected = """
    Pace: filter, 3 pings, period 30,000, deadline 60,000

                     large,stations=9000,registers=9000,store_queue=512,miss_slots=256,memory_latency=1500,reorder_buffer=192  large,stations=9000,registers=9000,store_queue=512,miss_slots=256,memory_latency=1500,reorder_buffer=961  large,stations=9000,registers=9000,store_queue=512,miss_slots=256,memory_latency=1500,reorder_buffer=8129
    cost                                                                                                           24,919,968                                                                                                25,381,368                                                                                                 29,682,168
    cycles                                                                                                            142,530                                                                                                    47,071                                                                                                     11,690
      filter                                                                                                          142,530                                                                                                    47,071                                                                                                     11,690
    load                                                                                                               158.4%                                                                                                     52.3%                                                                                                      13.0%
    worst ping                                                                                                         47,528                                                                                                    15,857                                                                                                      4,804
    worst delay                                                                                                        82,530                                                                                                    15,857                                                                                                      4,804
    late pings                                                                                                              2                                                                                                         0                                                                                                          0
    first late ping                                                                                                         2                                                                                                         -                                                                                                          -
    keeps up                                                                                                               no                                                                                                       yes                                                                                                        yes
    shortest period                                                                                                    47,510                                                                                                    15,691                                                                                                      3,897
    """
  deep = "large,stations=9000,registers=9000,store_queue=512,miss_slots=256,memory_latency=1500"
  machines = [192, 961, 8129].map(window => "{deep},reorder_buffer={window}").join(" ")
  expect_report("pace 30000 {machines} --program filter --pings 3 --deadline 60000", expected)
}

// The load.

test "a load of exactly 100% keeps up, and the later of two prices wins" with scenarios {
  expected = """
    Pace: sort, 1 ping, period 16,302, deadline 16,302

                         small  small,memory_latency=61
    cost             2,226,624                2,226,624
    cycles              16,302                   16,338
      sort              16,302                   16,338
    load                100.0%                   100.2%
    worst ping          16,302                   16,338
    worst delay         16,302                   16,338
    late pings               0                        1
    first late ping          -                        1
    keeps up               yes                       no
    shortest period     16,302                   16,338
    """
  expect_report(
    "pace 16302 small small,memory_latency=61 --program sort --pings 1 --price width=7 --price cache_kb=0 --price width=1000000",
    expected,
  )
}

test "a load that only rounds to 100% doesn't keep up, however long the deadline" with scenarios {
  expected = """
    Pace: filter + sort + grid, 50 pings, period 32,933, deadline 1,000,000,000,000

                        medium
    cost               899,592
    cycles           1,646,653
      filter           221,634
      sort             653,691
      grid             771,328
    load                100.0%
    worst ping          34,731
    worst delay         41,107
    late pings               0
    first late ping          -
    keeps up                no
    shortest period     32,934
    """
  expect_report("pace 32933 medium --pings 50 --deadline 1000000000000 --counts", expected)
}

test "unless I give --pings, the load is that of the whole recording" with scenarios {
  expected = """
    Pace: filter + sort + grid, 128 pings, period 32,933, deadline 1,000,000,000,000

                        medium
    cost               899,592
    cycles           4,282,521
      filter           567,760
      sort           1,725,351
      grid           1,989,410
    load                101.6%
    worst ping          37,907
    worst delay        108,622
    late pings               0
    first late ping          -
    keeps up                no
    shortest period     33,458
    """
  expect_report("pace 32933 medium --deadline 1000000000000 --counts", expected)
}

test "running on over a map that's already filled doesn't turn no into yes" with scenarios {
  expected = """
    Pace: filter + sort + grid, 1,000 pings, period 32,000, deadline 400,000

                         medium
    cost                899,592
    cycles           31,176,412
      filter          4,435,839
      sort           13,483,685
      grid           13,256,888
    load                 104.6%
    worst ping           37,907
    worst delay         221,874
    late pings                0
    first late ping           -
    keeps up                 no
    shortest period      33,458
    """
  expect_report("pace 32000 medium --deadline 400000 --pings 1000", expected)
}

test "the whole run's load counts when it's larger than the first lap's" with scenarios {
  expected = """
    Pace: sort, 200 pings, period 13,500, deadline 1,000,000

                        medium
    cost               899,592
    cycles           2,705,550
      sort           2,705,550
    load                100.2%
    worst ping          17,822
    worst delay         58,384
    late pings               0
    first late ping          -
    keeps up                no
    shortest period     13,528
    """
  expect_report("pace 13500 medium --program sort --pings 200 --deadline 1000000", expected)
}

// The shortest period.

test "the shortest period meets my deadline, unless one ping's work is more than that"
    with scenarios {
  expected = """
    Pace: filter + sort + grid, 128 pings, period 35,752, deadline 40,000

                         small     medium      large
    cost               386,624    899,592  1,980,768
    cycles           5,768,457  4,282,521  3,297,527
      filter           948,341    567,760    347,726
      sort           2,318,714  1,725,351  1,474,361
      grid           2,501,402  1,989,410  1,475,440
    load                126.1%      93.6%      72.1%
    worst ping          54,767     37,907     28,650
    worst delay      1,227,953     40,000     28,650
    late pings             127          0          0
    first late ping          2          -          -
    keeps up                no        yes        yes
    shortest period          -     35,752     26,286
    """
  expect_report("pace 35752 small medium large --pings 128 --deadline 40000", expected)
}

test "a machine doesn't keep up at one cycle under its shortest period" with scenarios {
  expected = """
    Pace: filter + sort + grid, 128 pings, period 35,751, deadline 40,000

                        medium
    cost               899,592
    cycles           4,282,521
      filter           567,760
      sort           1,725,351
      grid           1,989,410
    load                 93.6%
    worst ping          37,907
    worst delay         40,010
    late pings               1
    first late ping         75
    keeps up                no
    shortest period     35,752
    """
  expect_report("pace 35751 medium --pings 128 --deadline 40000", expected)
}

test "a deadline that just fits the worst ping has a shortest period, whatever PERIOD is"
    with scenarios {
  expected = """
    Pace: filter + sort + grid, 30 pings, period 1, deadline 34,449

                         medium
    cost                899,592
    cycles              986,230
      filter            132,757
      sort              392,562
      grid              460,911
    load             3287433.3%
    worst ping           34,449
    worst delay         986,201
    late pings               29
    first late ping           2
    keeps up                 no
    shortest period      33,546
    """
  expect_report("pace 1 medium --pings 30 --deadline 34449", expected)
}

test "a deadline one cycle under the worst ping leaves no shortest period" with scenarios {
  expected = """
    Pace: filter + sort + grid, 30 pings, period 1,000,000,000,000, deadline 34,448

                      medium
    cost             899,592
    cycles           986,230
      filter         132,757
      sort           392,562
      grid           460,911
    load                0.0%
    worst ping        34,449
    worst delay       34,449
    late pings             1
    first late ping       10
    keeps up              no
    shortest period        -
    """
  expect_report("pace 1000000000000 medium --pings 30 --deadline 34448", expected)
}

test "with no deadline, the shortest period is its own deadline" with scenarios {
  expected = """
    Pace: sort, 40 pings, period 60,000, deadline 60,000

                          tiny
    cost               240,928
    cycles           1,026,738
      sort           1,026,738
    load                 42.8%
    worst ping          28,438
    worst delay         28,438
    late pings               0
    first late ping          -
    keeps up               yes
    shortest period     28,438
    """
  expect_report("pace 60000 tiny --program sort --pings 40", expected)
}

test "a deadline that I give holds for every period, even if it equals PERIOD" with scenarios {
  expected = """
    Pace: sort, 40 pings, period 60,000, deadline 60,000

                          tiny
    cost               240,928
    cycles           1,026,738
      sort           1,026,738
    load                 42.8%
    worst ping          28,438
    worst delay         28,438
    late pings               0
    first late ping          -
    keeps up               yes
    shortest period     25,669
    """
  expect_report("pace 60000 tiny --program sort --pings 40 --deadline 60000", expected)
}

test "the shortest period of a single ping is its work, however long the deadline" with scenarios {
  expected = """
    Pace: grid, 1 ping, period 9,000, deadline 1,000,000

                         large
    cost             1,980,768
    cycles              10,312
      grid              10,312
    load                114.6%
    worst ping          10,312
    worst delay         10,312
    late pings               0
    first late ping          -
    keeps up                no
    shortest period     10,312
    """
  expect_report("pace 9000 large --program grid --pings 1 --deadline 1000000", expected)
}
