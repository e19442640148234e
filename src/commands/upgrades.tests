// Tests `upgrades`. The short test comes first, and then whole reports.
import server/scenarios { run_command }
import ../main { with_tool }
import ./helpers { cells, expect_report }

test "the best upgrade for a starved machine is the part that it lacks" with scenarios {
  with_tool(() => {
    options = "--program filter --pings 1 --counts"
    ranking = run_command("upgrades large,stations=3 {options}").stdout
    compared = run_command("compare large,stations=3 large,stations=6 {options}").stdout
    cycles = cells(compared, "cycles")
    expect ranking.lines()[3].words().list() == ["large,stations=3", cycles[0]]
    expect ranking.lines()[4].trim().starts_with("stations")
    expect cells(ranking, "stations")
      == ["3", "6", cycles[1], cells(compared, "speedup")[1], cells(compared, "stations")[0]]
  })
}

test "an upgrade stops at its part's limit, and a part that's already there is left out"
    with scenarios {
  expected = """
    Map gridding: 2 pings, 10,715 instructions

                                              from   to  cycles  speedup  slots blamed
    tiny,width=256,alus=200,memory_latency=1             20,157
      multipliers                                1    2  15,161    1.33x     1,278,976
      store_queue                                2    4  19,765    1.02x       160,249
      reorder_buffer                             8   16  20,131    1.00x        36,771
      miss_slots                                 1    2  20,150    1.00x         1,792
      memory_ports                               1    2  20,151    1.00x       140,312
      cache_kb                                   4    8  20,152    1.00x         1,280
      stations                                   4    8  20,157    1.00x        31,372
      registers                                 40   80  20,157    1.00x             -
      alus                                     200  256  20,157    1.00x             -
      predictor                                 64  128  20,163    1.00x       130,769
    """
  expect_report(
    "upgrades tiny,width=256,alus=200,memory_latency=1 --program grid --pings 2 --counts",
    expected,
  )
}

test "the width is charged no slots, even when it's the best upgrade" with scenarios {
  expected = """
    Sonar filtering: 3 pings, 32,998 instructions

                        from      to  cycles  speedup  slots blamed
    large,width=1                     33,503
      width                1       2  17,481    1.92x             -
      memory_latency      60      30  33,291    1.01x          1.4%
      reorder_buffer     256     512  33,503    1.00x             -
      stations            96     192  33,503    1.00x             -
      registers          256     512  33,503    1.00x             -
      store_queue         48      96  33,503    1.00x             -
      alus                 6      12  33,503    1.00x             -
      multipliers          3       6  33,503    1.00x             -
      memory_ports         3       6  33,503    1.00x             -
      cache_kb            64     128  33,503    1.00x             -
      miss_slots          12      24  33,503    1.00x             -
      predictor       16,384  32,768  33,503    1.00x          0.1%
    """
  expect_report("upgrades large,width=1 --program filter --pings 3", expected)
}

test "a long run's upgrades promise nothing from a cache that would gain nothing at sea"
    with scenarios {
  expected = """
    Sonar filtering: 200 pings, 2,200,187 instructions

                          from      to   cycles  speedup  slots blamed
    large,cache_kb=128                  543,219
      memory_latency        60      30  382,001    1.42x         44.7%
      width                  8      16  521,121    1.04x             -
      registers            256     512  533,943    1.02x             -
      multipliers            3       6  542,502    1.00x             -
      stations              96     192  542,781    1.00x             -
      predictor         16,384  32,768  543,111    1.00x          0.9%
      reorder_buffer       256     512  543,219    1.00x             -
      store_queue           48      96  543,219    1.00x             -
      alus                   6      12  543,219    1.00x             -
      memory_ports           3       6  543,219    1.00x             -
      cache_kb             128     256  543,219    1.00x             -
      miss_slots            12      24  543,219    1.00x             -
    """
  expect_report("upgrades large,cache_kb=128 --program filter --pings 200", expected)
}
