// Holds the tuned core to the plain one's timing and blame, on all kinds of machine and program.
import random
import ../builder { Builder }
import ../cache
import ../isa
import ../machine { Machine }
import ../workloads/filter
import ../workloads/grid
import ../workloads/sort
import ../workloads/survey
import ./core { checked_run, run }
import ./machines {
  any_allowed_machine, largest, random_deep_machine, random_machine, random_wide_machine,
}
import ./plain
import ./programs { random_long_loop, random_program, random_survey }

test "a random program has the plain core's timing and blame" (seed: u64) {
  var rng = random.new(seed)
  for _ in 0..10 {
    machine = random_machine(edit rng)
    program = random_program(edit rng)
    expect run(machine, program, 300) == plain.run(machine, program, 300)
  }
}

test "the survey programs have the plain core's timing and blame on random machines" {
  var rng = random.new(2)
  for program in [filter.program(1), sort.program(1), grid.program(1)] {
    for _ in 0..4 {
      machine = random_machine(edit rng)
      expect run(machine, program, 6000) == plain.run_without_shortcuts(machine, program, 6000)
    }
  }
}

test "the plain core's own shortcuts change no timing and no blame" (seed: u64) {
  var rng = random.new(seed)
  machine = random_machine(edit rng)
  program = random_program(edit rng)
  expect plain.run(machine, program, 300) == plain.run_without_shortcuts(machine, program, 300)
}

// Deep windows.

test "a long loop that fills a deep window has the plain core's timing and blame" (seed: u64) {
  var rng = random.new(seed)
  machine = random_deep_machine(edit rng)
  program = random_long_loop(edit rng)
  expect run(machine, program, 1000) == plain.run(machine, program, 1000)
}

test "the survey programs have the plain core's timing and blame in a deep window" {
  set_time_limit(120s)
  program = each(filter.program(1), sort.program(1), grid.program(1))
  var rng = random.new(3)
  for _ in 0..4 {
    machine = random_deep_machine(edit rng)
    expect run(machine, program, 4000) == plain.run(machine, program, 4000)
  }
}

test "a result and a store's address wake what waits for them, however far away it is" {
  gap = each(60, 130, 300)
  var code = Builder.new()
  _ = code.zeros(100)
  code.load(1, isa.zero, 0)
  code.compute_constant(:divide, 2, 1, 3)
  code.store(2, 2, 16)
  for _ in 0..gap { code.set(3, 1) }
  code.load(4, isa.zero, 32)
  code.increase(1, 1)
  code.increase(2, 1)
  code.halt()
  machine = Machine.parse("large,reorder_buffer=400,registers=500,memory_latency=100")
  program = code.finish()
  expect checked_run(machine, program) == plain.run(machine, program)
}

test "every size of ring has the plain core's timing, up to the largest window that it takes" {
  window = each(192, 193, 448, 449, 960, 961, 8128, 8129, 65_536)
  var code = Builder.new()
  _ = code.zeros(1)
  code.load(1, isa.zero, 0)
  again = code.here()
  for _ in 0..20 { code.increase(2, 1) }
  code.compute(:add, 3, 3, 1)
  code.jump(again)
  program = code.finish()
  sizes = "reorder_buffer={window},stations={window},registers=65536,memory_latency=200"
  machine = Machine.parse("large,{sizes}")
  expect checked_run(machine, program, 2000) == plain.run(machine, program, 2000)
}

// Wide machines, and those at their limits.

test "a machine that's wider than a block has the plain core's timing and blame" (seed: u64) {
  var rng = random.new(seed)
  machine = random_wide_machine(edit rng)
  program = random_long_loop(edit rng, longest: 600)
  expect run(machine, program, 1500) == plain.run(machine, program, 1500)
}

test "a machine that's wider than a block passes its audit" {
  var rng = random.new(each(0..8))
  _ = checked_run(random_wide_machine(edit rng), random_long_loop(edit rng, longest: 600), 600)
}

test "any machine that's allowed has the plain core's timing and blame" (seed: u64) {
  var rng = random.new(seed)
  machine = any_allowed_machine(edit rng)
  program = if rng.below(3) == 0 { random_program(edit rng) } else { random_long_loop(edit rng) }
  expect run(machine, program, 300) == plain.run(machine, program, 300)
}

test "the survey programs have the plain core's timing on the largest machine" {
  program = each(filter.program(1), sort.program(1), grid.program(1))
  machine = Machine.parse(largest)
  expect run(machine, program, 4000) == plain.run(machine, program, 4000)
}

// Runs that go past the end of the recording.

test "a survey of any length has the plain core's timing and blame" (seed: u64) {
  var rng = random.new(seed)
  machine = if rng.below(4) == 0 { random_wide_machine(edit rng) } else { random_machine(edit rng) }
  program = random_survey(seed, rng.between(120, 270))
  expect run(machine, program) == plain.run(machine, program)
}

// Only the whole recording could fill the cache, and only playing it again would show an eviction.
test "the survey programs have the plain core's timing in a cache that the tuned one cuts down" {
  set_time_limit(120s)
  pings = survey.recorded_pings + 2
  program = each(filter.program(pings), sort.program(pings), grid.program(pings))
  machine = Machine.parse("small,cache_kb=10000")
  expect cache.kilobytes_to_hold(program.memory.size) < machine.size(:cache_kb)
  simulation = run(machine, program)
  expect simulation.outcome.ending == :halted and simulation == plain.run(machine, program)
}
