// Describes a machine, by the size of each of its parts.
import ./isa

// A machine needs a physical register for each of the instruction set's, and one to rename into.
// The upper limits are far beyond any real processor, and only keep a slip of the finger from
// filling the host's memory.
pub table Part   | least: Int | most: Int | meaning: Str {
  width          | 1          | 256       | "instructions fetched, renamed and retired each cycle"
  reorder_buffer | 1          | 65_536    | "instructions between rename and retirement"
  stations       | 1          | 65_536    | "reservation stations, where instructions wait to issue"
  registers      | 33         | 65_536    | "physical registers, of which 32 are always in use"
  store_queue    | 1          | 65_536    | "stores between rename and retirement"
  alus           | 1          | 256       | "units for simple arithmetic and branches"
  multipliers    | 1          | 256       | "units that multiply and divide"
  memory_ports   | 1          | 256       | "loads and stores issued each cycle"
  cache_kb       | 1          | 65_536    | "kilobytes of data cache"
  miss_slots     | 1          | 65_536    | "cache misses that can be under way at once"
  predictor      | 1          | 1_048_576 | "two-bit counters in the branch predictor"
  memory_latency | 1          | 10_000    | "cycles that a cache miss adds"
}

const part_count = Part.all.size

// The sizes are in the order of Part's rows.
pub table Preset | sizes: [Int; part_count] {
  tiny           | [1, 8, 4, 40, 2, 1, 1, 1, 4, 1, 64, 60]
  small          | [2, 32, 12, 56, 8, 2, 1, 1, 8, 2, 512, 60]
  medium         | [4, 96, 32, 112, 16, 3, 1, 2, 32, 4, 4096, 60]
  large          | [8, 256, 96, 256, 48, 6, 3, 3, 64, 12, 16_384, 60]
}

pub fn Part.allows(self, size: Int) -> Bool { @least <= size <= @most }

// Says that the part's size only matters when all of it is in use.
pub fn Part.is_only_a_limit(self) -> Bool {
  // Each of these changes the timing or the blame, even if nothing ever waits for it.
  claim result == (self is not :width | :cache_kb | :predictor | :memory_latency)

  match self {
    :reorder_buffer | :stations | :registers | :store_queue | :alus | :multipliers | :memory_ports
      | :miss_slots => true
    :width | :cache_kb | :predictor | :memory_latency => false
  }
}

pub type Machine { sizes: [Int; part_count] }
  // Every part's size is within its limits.
  claim every part: Part { part.least <= @sizes[Int(part)] <= part.most }

pub type DescriptionError = unknown_preset(Text) | unknown_part(Text) | bad_size(Part)

pub DescriptionError is Shown {
  fn text(self) -> Text {
    match self {
      :unknown_preset(name) => {
        "a machine starts with {Preset.all.map(each => each.name).join(", ")}, and not \"{name}\""
      }
      :unknown_part(name) => "there's no part called \"{name}\""
      :bad_size(part) => "{part.name} has to be a whole number from {part.least} to {part.most}"
    }
  }
}

pub fn Part.parse(name: Str) -> Part {
  Part.from_name(name) else fail DescriptionError.unknown_part(name)
}

pub fn Machine.of(preset: Preset) -> Machine { Machine { sizes: preset.sizes } }

pub fn Machine.size(self, part: Part) -> Int {
  claim part.least <= result <= part.most

  @sizes[Int(part)]
}

pub fn Machine.resized(self, part: Part, size: Int) -> Machine {
  claim succeeds == (part.least <= size <= part.most)
  claim if succeeds { result.is_resized(self, part, size) }

  if not part.allows(size) { fail DescriptionError.bad_size(part) }
  var sizes = @sizes
  sizes[Int(part)] = size
  Machine { sizes }
}

// It's the other machine, but with this size of one part.
pub spec fn Machine.is_resized(self, from: Machine, part: Part, size: Int) -> Bool {
  every other: Part {
    @size(other) == if other == part { size } else { from.size(other) }
  }
}

// Says that the other machine is this one, with at least as much of some of these parts.
pub fn Machine.grows_into(self, other: Machine, parts: [Part]) -> Bool {
  claim result == every part: Part {
    if parts.has(part) { @size(part) <= other.size(part) } else { @size(part) == other.size(part) }
  }

  Part.all.all(
    part => @size(part) == other.size(part) or @size(part) < other.size(part) and parts.has(part)
  )
}

// Halves one part, rounding up. Of the registers, it only halves those that aren't always in use.
pub fn Machine.halved(self, part: Part) -> Machine {
  claim result.is_resized(self, part, result.size(part))
  claim result.size(part)
    == if part is :registers { (@size(part) + 33) / 2 } else { (@size(part) + 1) / 2 }

  // Only a part that's already at its least stays as it is.
  claim (result.size(part) < @size(part)) == (@size(part) > part.least)

  kept = if part is :registers { isa.register_count } else { 0 }
  var sizes = @sizes
  sizes[Int(part)] = kept + (@size(part) - kept).ceil_div(2)
  Machine { sizes }
}

// Reads a preset's name and any changes to it, as in "medium,alus=4,cache_kb=64".
pub fn Machine.parse(description: Str) -> Machine {
  var machine = Machine.of(Preset.described_by(description))
  changes = description.cut(',').1 else return machine
  for change in changes.split(',') {
    (part_name, digits) = change.cut('=')
    part = Part.parse(part_name)
    size = digits?.to_int() else fail DescriptionError.bad_size(part)
    machine = machine.resized(part, size)
  }

  machine
}

// Finds the preset that a machine's description starts from.
pub fn Preset.described_by(description: Str) -> Preset {
  (name, _) = description.cut(',')
  Preset.from_name(name) else fail DescriptionError.unknown_preset(name)
}

// Writes it as `parse` reads it: the preset, and then each part that differs from that.
pub fn Machine.description(self, preset: Preset) -> Text {
  changed = Part.all.filter(part => @size(part) != Machine.of(preset).size(part))
  preset.name + changed.map(part => ",{part.name}={@size(part)}").join("")
}

// `machine` is the whole machine after the change.
pub data Upgrade { part: Part, from: Int, to: Int, machine: Machine }

spec fn Part.is_better(self, size: Int, than: Int) -> Bool {
  if self is :memory_latency { size < than } else { size > than }
}

// Doubles each part in turn, or halves it if it's a latency. A part stops at its limit, and one
// that's already there is left out.
pub fn Machine.upgrades(self) -> List<Upgrade> {
  claim every upgrade in result {
    upgrade.from == @size(upgrade.part)
      and upgrade.machine.is_resized(self, upgrade.part, upgrade.to)
  }

  // Each is a better part, and no part that could be better is left out.
  claim every upgrade in result { upgrade.part.is_better(upgrade.to, than: upgrade.from) }

  claim every part: Part {
    every size in part.least..=part.most {
      if part.is_better(size, than: @size(part)) { result.any(upgrade => upgrade.part == part) }
    }
  }

  Part.all.filter_map(part => {
    from = @size(part)
    to = if part is :memory_latency { from.ceil_div(2) } else { min(2 * from, part.most) }
    var sizes = @sizes
    sizes[Int(part)] = to
    if to == from { none } else { Upgrade { part, from, to, machine: Machine { sizes } } }
  })
}
