// Tests which cause the unused slots are charged to.
import random
import ../builder { Builder }
import ../isa { Operation }
import ../workloads/filter
import ../workloads/sort
import ./machines { random_machine }
import ./programs { load_next_line, random_program, repeated }

fn main_cause(simulation: Simulation) -> Cause? {
  Cause.all.max_by(cause => simulation.ledger.charged_to(cause))
}

// Parts that run short.

// This needs some of every part, and runs at nearly full width on the large preset.
fn mixed_work(edit code: Builder) {
  code.load(1, isa.zero, 0)
  code.compute_constant(:multiply, 2, 1, 3)
  code.compute_constant(:multiply, 3, 1, 5)
  code.compute(:add, 4, 2, 3)
  code.increase(4, 1)
  code.increase(4, 1)
  code.store(4, isa.zero, 1)
  code.store(2, isa.zero, 2)
}

table Shortage   | change: Str        | cause: Cause {
  reorder_buffer | "reorder_buffer=8" | :reorder_buffer
  stations       | "stations=4"       | :stations
  registers      | "registers=38"     | :registers
  store_queue    | "store_queue=2"    | :store_queue
  alus           | "alus=1"           | :alus
  multipliers    | "multipliers=1"    | :multipliers
  memory_ports   | "memory_ports=1"   | :memory_ports
}

test "a machine that's starved of one part is slower, and that part is blamed" {
  shortage = each(Shortage.all)
  ample = repeated("large", 300, mixed_work)
  starved = repeated("large,{shortage.change}", 300, mixed_work)
  expect starved.ledger.cycles > ample.ledger.cycles * 3 / 2
  expect main_cause(starved) == shortage.cause

  // It's charged for most of what it cost.
  lost_slots = starved.ledger.slots() - ample.ledger.slots()
  expect starved.ledger.charged_to(shortage.cause) >= lost_slots * 3 / 4
}

// Goes round 32 lines, which is twice what the smallest cache holds.
fn load_around_2_kb(edit code: Builder) {
  for line in 0..32 { code.load(1, 1, 8 * line) }
}

// Runs work that needs the part, on a machine that has plenty of everything else.
fn starved_of(part: Part) -> Simulation {
  machine = "large,{part.name}={if part is :memory_latency { 500 } else { part.least }}"
  match part {
    :width | :reorder_buffer | :stations | :registers | :store_queue | :alus | :multipliers
      | :memory_ports => repeated(machine, 300, mixed_work)
    :cache_kb => repeated(machine, 10, load_around_2_kb)
    :miss_slots | :memory_latency => repeated(machine, 10, load_next_line)
    :predictor => run(Machine.parse(machine), sort.program(1))
  }
}

test "every part is named when it alone holds the work back" {
  part = each(Part.all)
  expect starved_of(part).ledger.most_blamed_part() == part
}

test "a part that can't have run out is never blamed" (seed: u64) {
  var rng = random.new(seed)
  ample = "medium,reorder_buffer=40,stations=41,registers=73,store_queue=41,alus=40,memory_ports=40"
  simulation = checked_run(Machine.parse(ample), random_program(edit rng), 300)
  for cause in [Cause.stations, :registers, :store_queue, :alus, :memory_ports] {
    expect simulation.ledger.charged_to(cause) == 0
  }

  if simulation.speculation.recoveries == 0 {
    expect simulation.ledger.charged_to(:misprediction) == 0
  }
}

// Chains, stores and branches.

test "a chain of results fills the window, but the window isn't blamed for it" {
  simulation = repeated("small", 500, (edit code) => code.compute(:multiply, 1, 1, 1))
  expect simulation.ledger.charged_to(:dependency) > simulation.ledger.slots() * 4 / 5
  expect simulation.ledger.most_blamed_part() is none
}

test "a load that waits for a store is blamed on their order" {
  simulation = repeated("large", 100, (edit code) => {
    code.load(1, isa.zero, 0)
    code.increase(1, 1)
    code.store(1, isa.zero, 0)
  })

  expect main_cause(simulation) == :store_order
}

test "jumps are blamed on fetch, and sorting on wrong guesses" {
  jumps = repeated("large", 100, (edit code) => {
    next = code.label()
    code.jump(next)
    code.halt()
    code.place(next)
  })

  expect main_cause(jumps) == :fetch
  expect main_cause(run(Machine.of(:medium), sort.program(2))) == :misprediction
}

// Misses.

test "a miss at the start of a chain is only charged what it cost" {
  var code = Builder.new()
  word = code.zeros(1)
  code.load(1, isa.zero, word)
  for _ in 0..500 { code.increase(1, 1) }
  expect checked_run(Machine.of(:medium), code.finish()).ledger.charged_to(:memory_latency)
    == 60 * 4
}

// The cost is worked out from the program, and not from the delays that the core records.
test "misses are never charged more than the slots that they took" (seed: u64) {
  var rng = random.new(seed), code = Builder.new()
  machine = random_machine(edit rng).resized(:memory_latency, rng.between(1, 60 >> rng.below(6)))
  misses = rng.between(1, 20)
  for _ in 0..misses {
    code.load(1, Register(rng.below(2)), code.zeros(8))
    for _ in 0..rng.below(12) {
      operation = [Operation.add, :multiply][rng.below(2)]
      code.compute(operation, Register(rng.between(1, 3)), Register(rng.below(4)), isa.zero)
    }
  }

  code.halt()
  ledger = run(machine, code.finish()).ledger
  expect ledger.charged_to(:memory_latency) <= misses * machine.size(:memory_latency) * ledger.width
}

test "misses are blamed on the miss slots if they had to wait for one" {
  expect main_cause(repeated("large,miss_slots=1", 100, load_next_line)) == :miss_slots
  expect main_cause(repeated("large,miss_slots=100", 10, load_next_line)) == :memory_latency
  stores = repeated("large,miss_slots=1", 100, (edit code) => {
    code.increase(1, 8)
    code.store(1, 1, 0)
  })

  expect main_cause(stores) == :miss_slots
}

test "the cache's size is blamed for lines that nearly fit, and not for a stream" {
  var code = Builder.new()
  words = code.zeros(256)
  for step in 0..320 { code.load(1, 1, words + 8 * (step % 32)) }
  expect main_cause(checked_run(Machine.parse("large,cache_kb=1"), code.finish())) == :cache_size

  stream = run(Machine.parse("large,cache_kb=1"), filter.program(2))
  expect main_cause(stream) == :memory_latency and stream.ledger.charged_to(:cache_size) == 0
}

test "the cache's size isn't blamed for a line that twice the cache would still be waiting for" {
  // Five lines compete for a set of four, so the first is evicted before it has arrived.
  var code = Builder.new()
  _ = code.zeros(256)
  for line in [0, 4, 8, 12, 16, 0] { code.load(1, isa.zero, 8 * line) }
  for _ in 0..100 { code.increase(1, 1) }
  code.halt()
  program = code.finish()
  ledger = checked_run(Machine.parse("large,cache_kb=1"), program).ledger
  expect checked_run(Machine.parse("large,cache_kb=2"), program).ledger.cycles == ledger.cycles - 1
  expect ledger.charged_to(:cache_size) == 0
}
