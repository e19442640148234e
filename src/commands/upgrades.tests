// Tests `upgrades`. The short test comes first, and then whole reports.
import server/scenarios { run_command }
import ../main { with_tool }
import ./helpers { cells, expect_report }

test "the best upgrade for a starved machine is the part that it lacks" with scenarios {
  with_tool(() => {
    options = "--program filter --pings 1 --counts"
    ranking = run_command("upgrades large,stations=3 {options}").stdout
    compared = run_command("compare large,stations=3 large,stations=6 {options}").stdout
    cycles = cells(compared, "cycles")
    expect ranking.lines()[3].words().list() == ["large,stations=3", cycles[0]]
    expect ranking.lines()[4].trim().starts_with("stations")
    expect cells(ranking, "stations")
      == ["3", "6", cycles[1], cells(compared, "speedup")[1], cells(compared, "stations")[0]]
  })
}

test "the width is charged no slots, even when it's the best upgrade" with scenarios {
  expected = """
    Sonar filtering: 3 pings, 32,998 instructions

                        from      to  cycles  speedup  slots blamed
    large,width=1                     33,503
      width                1       2  17,481    1.92x             -
      memory_latency      60      30  33,291    1.01x          1.4%
      reorder_buffer     256     512  33,503    1.00x             -
      stations            96     192  33,503    1.00x             -
      registers          256     512  33,503    1.00x             -
      store_queue         48      96  33,503    1.00x             -
      alus                 6      12  33,503    1.00x             -
      multipliers          3       6  33,503    1.00x             -
      memory_ports         3       6  33,503    1.00x             -
      cache_kb            64     128  33,503    1.00x             -
      miss_slots          12      24  33,503    1.00x             -
      predictor       16,384  32,768  33,503    1.00x          0.1%
    """
  expect_report("upgrades large,width=1 --program filter --pings 3", expected)
}

test "a long run's upgrades promise nothing from a cache that would gain nothing at sea"
    with scenarios {
  expected = """
    Sonar filtering: 200 pings, 2,200,187 instructions

                          from      to   cycles  speedup  slots blamed
    large,cache_kb=128                  543,219
      memory_latency        60      30  382,001    1.42x         44.7%
      width                  8      16  521,121    1.04x             -
      registers            256     512  533,943    1.02x             -
      multipliers            3       6  542,502    1.00x             -
      stations              96     192  542,781    1.00x             -
      predictor         16,384  32,768  543,111    1.00x          0.9%
      reorder_buffer       256     512  543,219    1.00x             -
      store_queue           48      96  543,219    1.00x             -
      alus                   6      12  543,219    1.00x             -
      memory_ports           3       6  543,219    1.00x             -
      cache_kb             128     256  543,219    1.00x             -
      miss_slots            12      24  543,219    1.00x             -
    """
  expect_report("upgrades large,cache_kb=128 --program filter --pings 200", expected)
}
