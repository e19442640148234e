// Tests the parts that a run says were ample, which let it stand for a larger machine's run.
import random
import ../builder { Builder }
import ../machine { Machine, Part }
import ./core { try_out }
import ./machines { random_machine }
import ./plain
import ./programs { random_long_loop, random_program }

test "a part is ample until something waits for it" {
  var code = Builder.new()
  for _ in 0..3 { code.set(1, 1) }
  code.halt()
  program = code.finish()
  expect try_out(Machine.of(:medium), program).ample == Part.all.filter(Part.is_only_a_limit)
  expect not try_out(Machine.parse("medium,alus=2"), program).ample.has(:alus)
}

test "more of the parts that were ample changes nothing" (seed: u64) {
  var rng = random.new(seed)
  for round in 0..6 {
    machine = random_machine(edit rng)
    program = if round % 2 == 0 { random_program(edit rng) } else { random_long_loop(edit rng) }
    trial = try_out(machine, program, 200)
    var larger = machine
    for part in trial.ample {
      larger = larger.resized(part, machine.size(part) + rng.below(20))
    }

    expect plain.run(larger, program, 200) == trial.simulation
  }
}

// A shortage that went unnoted would show at the edge, where it's the only one of that part.
test "the least of a part that's ample has the timing of the most that's allowed" (seed: u64) {
  var rng = random.new(seed)
  machine = random_machine(edit rng)
  program = if rng.below(2) == 0 { random_program(edit rng) } else { random_long_loop(edit rng) }
  instructions = rng.between(1, 80)
  for part in Part.all.filter(Part.is_only_a_limit) {
    var lacking = part.least - 1, ample = part.least + 255
    while ample - lacking > 1 {
      size = (lacking + ample) / 2
      trial = try_out(machine.resized(part, size), program, instructions)
      if trial.ample.has(part) { ample = size } else { lacking = size }
    }

    trial = try_out(machine.resized(part, ample), program, instructions)
    if trial.ample.has(part) {
      expect trial.simulation == plain.run(machine.resized(part, part.most), program, instructions)
    }
  }
}
