// Machines for the core's tests. Each maker of random ones reaches what the others seldom do.
import random
import ../machine { Machine, Part }

// Each part is often at its smallest, and otherwise any size up to the large preset's.
pub fn random_machine(edit rng: random.Rng) -> Machine {
  var machine = Machine.of(:large)
  for part in Part.all {
    extra = if rng.below(4) == 0 {
      rng.below(2)
    } else {
      rng.below(machine.size(part) - part.least + 1)
    }

    machine = machine.resized(part, part.least + extra)
  }

  machine
}

// Hundreds of instructions wait at once in it, and its units are still few enough to run out.
pub fn random_deep_machine(edit rng: random.Rng) -> Machine {
  var machine = random_machine(edit rng).resized(:width, rng.between(2, 20))
  window = [60, 130, 450, 1100][rng.below(4)]
  for part in [Part.reorder_buffer, :stations, :registers, :store_queue] {
    machine = machine.resized(part, window + rng.below(window))
  }

  machine.resized(:memory_latency, rng.between(1, 300)).resized(:cache_kb, rng.between(1, 3))
}

// It renames more than a block of instructions in a cycle, and has any number of units.
pub fn random_wide_machine(edit rng: random.Rng) -> Machine {
  var machine = random_deep_machine(edit rng).resized(:width, rng.between(60, 256))
  for part in [Part.alus, :multipliers, :memory_ports, :miss_slots] {
    machine = machine.resized(part, rng.between(1, 256 >> rng.below(5)))
  }

  machine.resized(:memory_latency, rng.between(1, 30))
}

// Each part is at one of its limits, or else anywhere between them, in any order of magnitude.
pub fn any_allowed_machine(edit rng: random.Rng) -> Machine {
  var machine = Machine.of(:large)
  for part in Part.all {
    range = part.most - part.least
    extra = match rng.below(10) {
      0 => 0
      1..=3 => range
      else => rng.between(0, range) >> rng.below(range.bit_width())
    }

    machine = machine.resized(part, part.least + extra)
  }

  machine
}

pub const largest = "large,width=256,reorder_buffer=65536,stations=65536,registers=65536,"
  + "store_queue=65536,alus=256,multipliers=256,memory_ports=256,cache_kb=65536,miss_slots=65536,"
  + "predictor=1048576"
