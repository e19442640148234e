// Tests `legend`.
import server/scenarios { run_command }
import ../ledger { Cause }
import ../main { with_tool }
import ./helpers { cells, expect_report }

test "the legend has the presets' sizes, and explains every cause" with scenarios {
  with_tool(() => {
    output = run_command("legend").stdout
    expect cells(output, "width")[..4] == ["1", "2", "4", "8"]
    expect Cause.all.all(cause => output.contains(cause.meaning))
  })
}

test "the legend lists the parts, and then the causes with the part that each blames"
    with scenarios {
  expected = """
    part            tiny  small  medium  large  meaning
    width              1      2       4      8  instructions fetched, renamed and retired each cycle
    reorder_buffer     8     32      96    256  instructions between rename and retirement
    stations           4     12      32     96  reservation stations, where instructions wait to issue
    registers         40     56     112    256  physical registers, of which 32 are always in use
    store_queue        2      8      16     48  stores between rename and retirement
    alus               1      2       3      6  units for simple arithmetic and branches
    multipliers        1      1       1      3  units that multiply and divide
    memory_ports       1      1       2      3  loads and stores issued each cycle
    cache_kb           4      8      32     64  kilobytes of data cache
    miss_slots         1      2       4     12  cache misses that can be under way at once
    predictor         64    512    4096  16384  two-bit counters in the branch predictor
    memory_latency    60     60      60     60  cycles that a cache miss adds

    cause           part blamed     meaning
    fetch           -               the pipeline was filling, or a taken branch cut a fetch short
    misprediction   predictor       a branch or a return was guessed wrong
    reorder_buffer  reorder_buffer  the reorder buffer was full
    stations        stations        every reservation station was taken
    registers       registers       no physical register was free
    store_queue     store_queue     the store queue was full
    alus            alus            every ALU was busy
    multipliers     multipliers     every multiplier was busy
    memory_ports    memory_ports    every memory port was busy
    miss_slots      miss_slots      a cache miss had to wait for others to end
    cache_size      cache_kb        a load missed, and would have hit in twice the cache
    memory_latency  memory_latency  a load missed, and would have missed in twice the cache too
    store_order     -               a load was waiting for an older store's address or value
    dependency      -               each result was needed for the next, and no part was short
    finished        -               the program ended partway through its last cycle
    """
  expect_report("legend", expected)
}
