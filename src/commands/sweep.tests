// Tests `sweep`. The short tests come first, and then whole reports.
import server/scenarios { run_command }
import ../main { with_tool }
import ./helpers { cells, expect_report, numbers, refusal }

test "a sweep changes one part, and leaves the rest of the machine as it was" with scenarios {
  with_tool(() => {
    options = "--program filter --pings 1"
    swept = run_command("sweep large,multipliers=2 alus 1 3 {options}").stdout
    compared =
      run_command("compare large,multipliers=2,alus=1 large,multipliers=2,alus=3 {options}").stdout
    expect swept.lines()[2].words().list() == ["alus=1", "alus=3"]
    expect numbers(swept, "cycles") == numbers(compared, "cycles")
    expect numbers(swept, "cycles")[0] > numbers(swept, "cycles")[1]
    expect cells(swept, "most blamed part")[0] == "alus"
  })
}

test "a sweep refuses a bad size, an unknown part, or no sizes at all" with scenarios {
  with_tool(() => {
    expect refusal("sweep small alus 1 0") == "alus has to be a whole number from 1 to 256"
    expect refusal("sweep small fins 1") == "there's no part called \"fins\""
    expect refusal("sweep small alus").contains("SIZES")
  })
}

test "a sweep blames the width until the machine is wide enough" with scenarios {
  expected = """
    Sonar filtering: 5 pings, 54,992 instructions

                            width=1  width=2  width=4         width=8
    cycles                   55,672   28,928   16,030          13,321
    cycles per ping          11,135    5,786    3,206           2,665
    instructions per cycle     0.99     1.90     3.43            4.13
    speedup                   1.00x    1.92x    3.47x           4.18x
    recoveries                   32       32       32              32
    instructions discarded      490    1,224    2,825           3,795

    retirement slots         55,672   57,856   64,120         106,568
      useful                  98.8%    95.0%    85.8%           51.6%
      fetch                    0.0%     0.1%     0.3%            0.8%
      misprediction            0.1%     0.1%     0.3%            0.5%
      reorder_buffer              -        -        -               -
      stations                    -        -        -               -
      registers                   -        -        -               -
      store_queue                 -        -        -               -
      alus                        -        -        -               -
      multipliers                 -        -        -               -
      memory_ports                -        -        -               -
      miss_slots                  -        -        -               -
      cache_size                  -        -        -               -
      memory_latency           1.1%     4.6%    12.8%           45.3%
      store_order                 -        -        -               -
      dependency               0.0%     0.2%     0.7%            1.8%
      finished                    -     0.0%     0.0%            0.0%

    most blamed part          width    width    width  memory_latency
    """
  expect_report("sweep large width 1 2 4 8 --program filter --pings 5", expected)
}

test "a sweep's numbers don't jump where a window needs the next size of ring" with scenarios {
  expected = """
    Sonar filtering: 2 pings, 21,997 instructions

                            reorder_buffer=192  reorder_buffer=193  reorder_buffer=448  reorder_buffer=449  reorder_buffer=960  reorder_buffer=961  reorder_buffer=8128  reorder_buffer=8129
    cycles                              95,040              95,040              48,528              48,528              31,541              31,540                8,252                8,252
    cycles per ping                     47,520              47,520              24,264              24,264              15,771              15,770                4,126                4,126
    instructions per cycle                0.23                0.23                0.45                0.45                0.70                0.70                 2.67                 2.67
    speedup                              1.00x               1.00x               1.96x               1.96x               3.01x               3.01x               11.52x               11.52x
    recoveries                              13                  13                  13                  13                  13                  13                   13                   13
    instructions discarded               1,473               1,480               3,789               3,797               8,918               8,926               17,894               17,896

    retirement slots                   760,320             760,320             388,224             388,224             252,328             252,320               66,016               66,016
      useful                            21,997              21,997              21,997              21,997              21,997              21,997               21,997               21,997
      fetch                                411                 411                 514                 514                 845                 845                3,878                3,886
      misprediction                        184                 184                 184                 184                 184                 184                  387                  387
      reorder_buffer                         -                   -                   -                   -                   -                   -                    -                    -
      stations                               -                   -                   -                   -                   -                   -                    -                    -
      registers                              -                   -                   -                   -                   -                   -                    -                    -
      store_queue                            -                   -                   -                   -                   -                   -                    -                    -
      alus                                   -                   -                   -                   -                   -                   -                    -                    -
      multipliers                            -                   -                   -                   -                   -                   -                    -                    -
      memory_ports                           -                   -                   -                   -                   -                   -                    -                    -
      miss_slots                             -                   -                   -                   -                   -                   -                    -                    -
      cache_size                             -                   -                   -                   -                   -                   -                    -                    -
      memory_latency                   736,606             736,606             364,648             364,648             228,421             228,413               38,557               38,549
      store_order                            -                   -                   -                   -                   -                   -                    -                    -
      dependency                         1,117               1,117                 876                 876                 876                 876                1,192                1,192
      finished                               5                   5                   5                   5                   5                   5                    5                    5

    most blamed part            memory_latency      memory_latency      memory_latency      memory_latency      memory_latency      memory_latency       memory_latency       memory_latency
    """
  machine = "large,stations=9000,registers=9000,store_queue=512,miss_slots=256,memory_latency=1500"
  sizes = "192 193 448 449 960 961 8128 8129"
  expect_report(
    "sweep {machine} reorder_buffer {sizes} --program filter --pings 2 --counts",
    expected,
  )
}

// Runs that go past the end of the recording.

test "no size of cache serves a replayed ping, even in a deep window" with scenarios {
  expected = """
    Sonar filtering: 260 pings, 2,860,211 instructions

                            cache_kb=64  cache_kb=100  cache_kb=300  cache_kb=65536
    cycles                      525,532       525,532       525,532         525,532
    cycles per ping               2,022         2,022         2,022           2,022
    instructions per cycle         5.44          5.44          5.44            5.44
    speedup                       1.00x         1.00x         1.00x           1.00x
    recoveries                    2,175         2,175         2,175           2,175
    instructions discarded      466,814       466,814       466,814         466,814

    retirement slots          4,204,256     4,204,256     4,204,256       4,204,256
      useful                  2,860,211     2,860,211     2,860,211       2,860,211
      fetch                      99,435        99,435        99,435          99,435
      misprediction              53,613        53,613        53,613          53,613
      reorder_buffer                  -             -             -               -
      stations                        -             -             -               -
      registers                       -             -             -               -
      store_queue                     -             -             -               -
      alus                            -             -             -               -
      multipliers                     -             -             -               -
      memory_ports                    -             -             -               -
      miss_slots                      -             -             -               -
      cache_size                      -             -             -               -
      memory_latency          1,028,751     1,028,751     1,028,751       1,028,751
      store_order                     -             -             -               -
      dependency                162,241       162,241       162,241         162,241
      finished                        5             5             5               5

    most blamed part              width         width         width           width
    """
  expect_report(
    "sweep large,reorder_buffer=1024,stations=256,registers=1024 cache_kb 64 100 300 65536 --program filter --pings 260 --counts",
    expected,
  )
}

test "the sort's stack and outputs stay cached on a long run" with scenarios {
  expected = """
    Depth sorting: 260 pings, 5,407,487 instructions

                            cache_kb=32  cache_kb=128  cache_kb=512
    cycles                    3,501,883     3,501,785     3,501,751
    cycles per ping              13,469        13,469        13,469
    instructions per cycle         1.54          1.54          1.54
    speedup                       1.00x         1.00x         1.00x
    recoveries                  248,757       248,755       248,755
    instructions discarded    1,982,329     1,982,247     1,982,231

    retirement slots         14,007,532    14,007,140    14,007,004
      useful                  5,407,487     5,407,487     5,407,487
      fetch                   1,363,069     1,363,283     1,363,361
      misprediction           4,869,556     4,870,308     4,870,561
      reorder_buffer                  -             -             -
      stations                        -             -             -
      registers                       -             -             -
      store_queue                     -             -             -
      alus                            -             -             -
      multipliers                     -             -             -
      memory_ports               35,072        35,102        35,128
      miss_slots                  1,618         1,618         1,618
      cache_size                  1,180           388             -
      memory_latency            539,010       538,074       537,838
      store_order                91,174        91,184        91,184
      dependency              1,699,363     1,699,693     1,699,824
      finished                        3             3             3

    most blamed part          predictor     predictor     predictor
    """
  expect_report("sweep medium cache_kb 32 128 512 --program sort --pings 260 --counts", expected)
}

test "a big cache can still be charged for not holding the map" with scenarios {
  expected = """
    Map gridding: 300 pings, 1,706,709 instructions

                               cache_kb=64    cache_kb=512   cache_kb=1024   cache_kb=2048
    cycles                       3,229,955       3,225,159       3,225,235       3,225,295
    cycles per ping                 10,767          10,751          10,751          10,751
    instructions per cycle            0.53            0.53            0.53            0.53
    speedup                          1.00x           1.00x           1.00x           1.00x
    recoveries                      24,930          24,800          24,800          24,800
    instructions discarded       2,472,674       2,458,031       2,458,252       2,458,324

    retirement slots            25,839,640      25,801,272      25,801,880      25,802,360
      useful                     1,706,709       1,706,709       1,706,709       1,706,709
      fetch                        103,979         103,750         103,999         104,091
      misprediction                981,610         985,254         986,347         987,058
      reorder_buffer                     -               -               -               -
      stations                           -               -               -               -
      registers                          -               -               -               -
      store_queue                        -               -               -               -
      alus                               -               -               -               -
      multipliers                      384             400             400             400
      memory_ports                 475,205         486,231         557,988         599,657
      miss_slots                         -               -               -               -
      cache_size                   433,842       1,705,507       1,015,808               -
      memory_latency            12,384,259      11,235,501      11,010,465      11,360,577
      store_order                    2,435           2,282           1,252             490
      dependency                 9,751,213       9,575,634      10,418,908      11,043,374
      finished                           4               4               4               4

    most blamed part        memory_latency  memory_latency  memory_latency  memory_latency
    """
  expect_report(
    "sweep large cache_kb 64 512 1024 2048 --program grid --pings 300 --counts",
    expected,
  )
}
