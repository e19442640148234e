// Accounts for every retirement slot: each is either useful, or charged to one cause.
import ./machine { Part }

// `remedy` is the part that a designer could improve, where there's one.
pub table Cause  | remedy: Part?   | meaning: Str {
  fetch          | none            | "the pipeline was filling, or a taken branch cut a fetch short"
  misprediction  | :predictor      | "a branch or a return was guessed wrong"
  reorder_buffer | :reorder_buffer | "the reorder buffer was full"
  stations       | :stations       | "every reservation station was taken"
  registers      | :registers      | "no physical register was free"
  store_queue    | :store_queue    | "the store queue was full"
  alus           | :alus           | "every ALU was busy"
  multipliers    | :multipliers    | "every multiplier was busy"
  memory_ports   | :memory_ports   | "every memory port was busy"
  miss_slots     | :miss_slots     | "a cache miss had to wait for others to end"
  cache_size     | :cache_kb       | "a load missed, and would have hit in twice the cache"
  memory_latency | :memory_latency | "a load missed, and would have missed in twice the cache too"
  store_order    | none            | "a load was waiting for an older store's address or value"
  dependency     | none            | "each result was needed for the next, and no part was short"
  finished       | none            | "the program ended partway through its last cycle"
}

// A cause stands for the part with its own name, apart from these two.
claim Cause.misprediction.remedy == :predictor and Cause.cache_size.remedy == :cache_kb

claim every cause: Cause {
  cause is :misprediction | :cache_size
    or every part: Part { (cause.remedy == part) == (cause.name == part.name) }
}

// No two causes share a part, so the cause with the most slots also has the part with the most.
claim every cause: Cause {
  every other: Cause {
    cause == other or cause.remedy is none or cause.remedy != other.remedy
  }
}

// Every part but the width can be blamed.
claim every part: Part {
  (part != :width) == Cause.all.any(cause => cause.remedy == part)
}

pub const cause_count = Cause.all.size

// Who is charged for some unused slots: `first` takes up to `most` of them, and `rest` the others.
pub data Blame { first: Cause, most: Slots, rest: Cause }

pub type Slots = Int where it >= 0

pub inline fn Blame.all_on(cause: Cause) -> Blame { Blame { first: cause, most: 0, rest: cause } }

pub spec fn Blame.share(self, cause: Cause, unused: Int) -> Int {
  taken = min(@most, unused)
  (if cause == @first { taken } else { 0 }) + (if cause == @rest { unused - taken } else { 0 })
}

pub type Ledger {
  pub readonly width: Size,
  pub readonly cycles: Size,
  pub readonly useful: Size,
  stalls: [Size; cause_count],
}
  // Useful slots and charged stalls add up exactly to the slots available.
  claim @useful + @stalls.sum() == @width * @cycles

pub fn Ledger.new(width: Size) -> Ledger {
  claim result.width == width and result.cycles == 0

  Ledger { width, cycles: 0, useful: 0, stalls: [0; cause_count] }
}

pub fn Ledger.slots(self) -> Int {
  claim result == @useful + Cause.all.sum(cause => @charged_to(cause))

  @width * @cycles
}

pub fn Ledger.charged_to(self, cause: Cause) -> Size { @stalls[Int(cause)] }

// Ends a cycle, and charges the slots that it didn't use.
pub inline fn Ledger.record_cycle(edit self, retired: Size, blame: Blame) {
  require retired <= @width
  claim @cycles == old @cycles + 1 and @useful == old @useful + retired and @width == old @width
  claim every cause: Cause {
    @charged_to(cause) == (old self).charged_to(cause) + blame.share(cause, @width - retired)
  }

  @cycles += 1
  @useful += retired
  charge(edit @stalls, @width - retired, blame)
}

// Ends several cycles in which nothing retired, and charges all their slots as one lot.
pub fn Ledger.record_idle(edit self, cycles: Size, blame: Blame) {
  claim @cycles == old @cycles + cycles and @useful == old @useful and @width == old @width
  claim every cause: Cause {
    @charged_to(cause) == (old self).charged_to(cause) + blame.share(cause, @width * cycles)
  }

  @cycles += cycles
  charge(edit @stalls, @width * cycles, blame)
}

inline fn charge(edit stalls: [Size; cause_count], unused: Size, blame: Blame) {
  taken = min(blame.most, unused)
  stalls[Int(blame.first)] += taken
  stalls[Int(blame.rest)] += unused - taken
}

// A machine that's too narrow hardly stalls, so the width is blamed if at least two thirds of the
// slots are useful. Otherwise, of the causes that a better part could cure, this finds the one with
// the most slots, and returns its part.
pub fn Ledger.most_blamed_part(self) -> Part? {
  // The width is blamed just when there are useful slots, at least two for each that stalled.
  claim (result == :width) == (@useful > 0 and @useful >= 2 * @stalls.sum())

  // No other part is named if it was charged nothing, or less than another part was.
  claim if result is some(part) and part != :width {
    any named in Cause.all {
      named.remedy == part and @charged_to(named) > 0 and every cause in Cause.all {
        cause.remedy is none or @charged_to(cause) <= @charged_to(named)
      }
    }
  }

  // If any part was charged, one is named.
  claim if result is none {
    every cause in Cause.all { cause.remedy is none or @charged_to(cause) == 0 }
  }

  if @useful > 0 and 3 * @useful >= 2 * @slots() { return :width }
  curable = Cause.all.filter(cause => cause.remedy is not none and @charged_to(cause) > 0)
  curable.max_by(cause => @charged_to(cause))?.remedy
}

pub fn Ledger.blamed_on(self, part: Part) -> Int {
  claim every cause: Cause {
    if cause.remedy == part { result == @charged_to(cause) }
  }

  claim if part is :width { result == 0 }

  Cause.all.filter(cause => cause.remedy == part).sum(cause => @charged_to(cause))
}
