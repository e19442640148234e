// Tests how many cycles small programs take, and how well their branches are guessed.
import ../builder { Builder }
import ../isa { Instruction, Program }
import ../machine { Machine }
import ./core { checked_run }
import ./machines { largest }
import ./plain
import ./programs { load_next_line, repeated }

// Returns how many cycles 12 more copies of some code take, once the pipeline is full.
fn cycles_for_12(machine: Str, body: fn(edit Builder)) -> Int {
  repeated(machine, 24, body).ledger.cycles - repeated(machine, 12, body).ledger.cycles
}

test "an instruction is fetched, renamed, issued and retired" {
  expect repeated("tiny", 0, (edit _) => {}).ledger.cycles == 7
}

test "a chain of results takes the sum of their latencies" {
  expect cycles_for_12("large", (edit code) => code.increase(1, 1)) == 12
  expect cycles_for_12("large", (edit code) => code.compute(:multiply, 1, 1, 1)) == 36
  expect cycles_for_12("large", (edit code) => code.compute_constant(:divide, 1, 1, 3)) == 144
}

test "renaming lets writes to one register overlap, as far as the units and the width allow" {
  expect cycles_for_12("large,alus=3", (edit code) => code.set(1, 1)) == 4
  expect cycles_for_12("large,width=2", (edit code) => code.set(1, 1)) == 6
  expect cycles_for_12("large,multipliers=2", (edit code) => code.compute(:multiply, 1, 2, 2)) == 6
  expect cycles_for_12("large", (edit code) => code.compute_constant(:divide, 1, 2, 3)) == 48
}

test "younger instructions issue while an older one waits" {
  cycles = cycles_for_12("large,alus=1", (edit code) => {
    code.compute_constant(:divide, 1, 1, 3)
    code.move(2, 1)
    for _ in 0..8 { code.set(3, 1) }
  })

  expect cycles == 144
}

test "a division by zero on a wrong path ties up its multiplier after it has finished" {
  var code = Builder.new()
  wrong = code.label()
  code.compute(:multiply, 1, 1, 1)
  code.branch(:not_equal, 1, 1, wrong)
  code.compute(:multiply, 2, 1, 1)
  code.halt()
  code.place(wrong)
  code.compute(:divide, 2, isa.zero, isa.zero)
  simulation = checked_run(Machine.of(:medium), code.finish())
  expect simulation.ledger.charged_to(:multipliers) > 0
}

test "the largest machine keeps all 256 units of a kind busy" {
  units: [(Instruction, Int); 5] = [
    (:compute(:add, 1, 2, :constant(3)), 1),
    (:compute(:multiply, 1, 2, :constant(3)), 1),
    (:compute(:divide, 1, 2, :constant(3)), 12),
    (:load(1, 2, 0), 1),
    (:store(1, 2, 0), 1),
  ]

  (instruction, cycles_per_group) = each(units)
  machine = Machine.parse("{largest},memory_latency=1")
  cycles = [3, 4].map(groups => {
    program = Program { code: List.filled(256 * groups - 1, instruction) + [:halt], memory: [0] }
    simulation = checked_run(machine, program)
    expect simulation == plain.run(machine, program)
    simulation.ledger.cycles
  })

  expect cycles[1] - cycles[0] == cycles_per_group
}

// Memory.

test "a hit takes three cycles, and misses overlap as far as the miss slots allow" {
  expect cycles_for_12("large", (edit code) => code.load(1, 1, 0)) == 12 * 3
  expect cycles_for_12("large,miss_slots=1", load_next_line) == 12 * 60
  expect cycles_for_12("large,miss_slots=4,memory_latency=100", load_next_line) == 3 * 100
}

test "a store's value can't be forwarded before it's ready" {
  cycles = cycles_for_12("large", (edit code) => {
    code.load(1, isa.zero, 0)
    code.compute_constant(:divide, 1, 1, 3)
    code.store(1, isa.zero, 0)
  })

  expect cycles == 12 * (3 + 12)
}

// Guesses.

test "the predictor learns a branch that alternates, and is put back after each wrong guess" {
  var code = Builder.new()
  is_odd = code.label()
  code.set(1, 400)
  again = code.here()
  code.compute_constant(:bit_and, 2, 1, 1)
  code.branch(:not_equal, 2, isa.zero, is_odd)
  code.increase(3, 1)
  code.place(is_odd)
  code.increase(1, -1)
  code.branch(:less, isa.zero, 1, again)
  code.halt()
  expect checked_run(Machine.of(:medium), code.finish()).speculation.recoveries < 15
}

test "a call on a wrong path doesn't spoil the guess for a return" {
  var code = Builder.new()
  subroutine = code.label()
  wrong = code.label()
  code.call(subroutine)
  code.halt()
  code.place(subroutine)
  code.branch(:not_equal, 1, isa.zero, wrong)
  code.return_to_caller()
  code.place(wrong)
  code.call(wrong)
  expect checked_run(Machine.of(:tiny), code.finish()).speculation.recoveries == 1
}

test "a loop with a call in it is only guessed wrong when it ends" {
  var code = Builder.new()
  count_down = code.label()
  code.set(1, 100)
  again = code.here()
  code.call(count_down)
  code.branch(:less, isa.zero, 1, again)
  code.halt()
  code.place(count_down)
  code.increase(1, -1)
  code.return_to_caller()

  simulation = checked_run(Machine.of(:medium), code.finish())
  expect simulation.speculation.recoveries == 1

  // Each pass has three jumps, and each jump ends a cycle's fetch.
  expect 300 <= simulation.ledger.cycles <= 315
}
