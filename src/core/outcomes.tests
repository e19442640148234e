// Tests that a run ends as the interpreter's does, whatever ran early or down a wrong path.
import random
import ../builder { Builder }
import ../isa { Operation }
import ../machine { Machine, Preset }
import ../workloads/filter
import ../workloads/grid
import ../workloads/sort
import ./core { Simulation, Speculation, checked_run, try_out }
import ./machines { random_machine }
import ./programs { random_program, repeated }

test "a random program on a random machine matches the interpreter" (seed: u64) {
  var rng = random.new(seed)
  for _ in 0..10 {
    _ = checked_run(random_machine(edit rng), random_program(edit rng), rng.below(400))
  }
}

test "each operation matches the interpreter at the ends of its range" {
  edges = [Int.min_value(), -65, -1, 0, 1, 63, 64, Int.max_value()]
  for operation in Operation.all {
    for left in edges {
      for right in edges {
        var code = Builder.new()
        code.set(1, left)
        code.compute_constant(operation, 2, 1, right)
        _ = checked_run(Machine.of(:tiny), code.finish())
      }
    }
  }
}

test "the survey programs match the interpreter on every preset" {
  set_time_limit(120s)
  for program in [filter.program(1), sort.program(1), grid.program(1)] {
    for preset in Preset.all {
      simulation = checked_run(Machine.of(preset), program)
      expect simulation.outcome.ending == :halted and simulation.speculation.recoveries > 0
    }
  }
}

test "a fault undoes the younger instructions that had already run" {
  outcome = repeated("large", 1, (edit code) => {
    code.compute_constant(:divide, 1, 1, 3)
    code.compute(:divide, 2, 2, 1)
    code.set(3, 99)
  }).outcome

  expect outcome.ending == :faulted(:division_by_zero, 1) and outcome.registers[3] == 0
}

// Loads and stores.

test "a load waits for an older store whose address comes late" {
  outcome = repeated("large", 1, (edit code) => {
    code.set(1, 15)
    code.compute_constant(:divide, 2, 1, 3)
    code.store(1, 2, 0)
    code.load(3, isa.zero, 5)
  }).outcome

  expect outcome.registers[3] == 15
}

test "a load doesn't see a younger store that issues before it" {
  outcome = repeated("large", 1, (edit code) => {
    code.set(1, 15)
    code.compute_constant(:divide, 2, 1, 3)
    code.load(3, 2, 0)
    code.store(1, isa.zero, 5)
  }).outcome

  expect outcome.registers[3] == 0 and outcome.memory[5] == 15
}

test "a run reads the program's own read-only words, and copies only the rest" {
  var code = Builder.new()
  _ = code.read_only([3, 4])
  word = code.words([5])
  code.load(1, isa.zero, word - 1)
  code.load(2, isa.zero, word)
  code.compute(:add, 1, 1, 2)
  code.store(1, isa.zero, word)
  code.halt()
  expect try_out(Machine.of(:small), code.finish()).simulation.outcome.memory == [9]
}

// Wrong paths.

// Runs a branch that's first guessed to be taken, and takes a long division to find that it isn't.
fn with_wrong_path(machine: Str, wrong_path: fn(edit Builder)) -> Simulation {
  var code = Builder.new()
  _ = code.zeros(4)
  wrong = code.label()
  code.compute_constant(:divide, 1, 1, 3)
  code.branch(:not_equal, 1, isa.zero, wrong)
  code.halt()
  code.place(wrong)
  wrong_path(edit code)
  checked_run(Machine.parse(machine), code.finish())
}

test "a wrong path leaves no result, fault or halt behind" {
  simulation = with_wrong_path("large", (edit code) => {
    code.set(2, 99)
    code.compute(:divide, 3, 2, isa.zero)
    code.halt()
  })

  expect simulation.speculation == Speculation { recoveries: 1, discarded: 3 }
  expect simulation.outcome.ending == :halted and simulation.outcome.instructions == 3
  expect simulation.outcome.registers.all(value => value == 0)
}

test "a wrong path that takes every physical register gives them all back" {
  simulation = with_wrong_path("large,registers=40", (edit code) => {
    for _ in 0..20 { code.increase(1, 1) }
  })

  // The division had the eighth spare register.
  expect simulation.speculation == Speculation { recoveries: 1, discarded: 7 }
}

test "a wrong path's stores never reach memory, though its own loads see them" {
  simulation = with_wrong_path("large", (edit code) => {
    code.set(2, 99)
    code.store(2, isa.zero, 1)
    code.load(3, isa.zero, 1)
    code.load(4, 3, 0)
    code.store(2, isa.zero, -1)
    code.halt()
  })

  expect simulation.speculation.discarded == 6
  expect simulation.outcome.ending == :halted and simulation.outcome.memory == [0, 0, 0, 0]
}

test "a discarded instruction stops waiting, even if both its sources are the same register" {
  var code = Builder.new()
  wrong = code.label()
  code.compute_constant(:divide, 1, 1, 3)
  code.compute_constant(:divide, 2, 1, 3)
  code.increase(2, 5)
  code.branch(:not_equal, 1, isa.zero, wrong)
  code.move(3, 2)
  code.halt()
  code.place(wrong)
  code.compute(:add, 3, 2, 2)
  expect checked_run(Machine.of(:large), code.finish()).outcome.registers[3] == 5
}
