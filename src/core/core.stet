// The out-of-order core. Each of its stages is in a part of its own.
//
// Instructions get consecutive sequence numbers as they're fetched, and stay in one slot of a ring
// until they retire. Those from `retired` to `renamed` are the reorder buffer, and those from there
// to `fetched` are still in the front end.
part fetch, rename, wakeup, issue, parking, retire, blame, idle

import hint
import ../cache { Access, Cache }
import ../isa { Ending, Outcome, Program, Register }
import ../ledger { Cause, Ledger }
import ../machine { Machine }
import ../predictor { Checkpoint, CounterIndex, Predictor }
import ../renamer { Physical, Renamer }
import ./micro_op { Decoded, Kind, MicroOp }
import ./store_queue { Origin, StoreQueue }

// These are in cycles. A multiplier can start a product every cycle, but a division ties it up.
const fetch_latency = 4
const alu_latency = 1
const multiply_latency = 3
const divide_latency = 12
const load_latency = 3

// This stands for a cycle that isn't known yet.
const not_yet = Int.max_value()

// It takes 64 bytes, which is one of the host's cache lines.
type Entry<n> {
  op: MicroOp,
  dependents: u64 = 0,  // Those that wait for it, which are less than a block's size after it.
  holdup: Holdup = no_holdup,

  // At first, this is the cycle after it was renamed. While it's blocked, it's the cycle from which
  // its holdup's cause has been in the way. In the end, it's the cycle in which it issued.
  since: Int = 0,
  done_at: Int = not_yet,
  older_stores: Int = 0,  // For a store, this is also its own number in the store queue.

  // These are physical registers. Number 0 is never renamed, so it also stands for none.
  left: Physical<n> = 0,
  right: Physical<n> = 0,
  target: Physical<n> = 0,

  is_blocked: Bool = false,         // It has had its sources, and found something else in the way.
  miss_cause: Cause = :dependency,  // This is only something else in a load that has missed.
}

// A value is written when its producer issues, and can be read from `ready_at` on.
type PhysicalRegister {
  value: Int = 0,
  ready_at: Int = 0,
  holdup: Holdup = no_holdup,
  producer: Int = 0,
}

// It has `n` slots, which is a power of two. With its tables inside it, one pointer reaches them
// all.
type Core<n> {
  machine: Machine,
  code: List<Decoded>,
  memory: List<Int>,
  max_instructions: Int,
  ledger: Ledger,
  ending: Ending? = none,

  entries: [Entry<n>; n],
  retired: Int = 0,
  renamed: Int = 0,
  fetched: Int = 0,

  fetch_address: Int = 0,
  is_fetching: Bool = true,  // It stops once it has come to the end of its path.
  fetched_by: [Int; fetch_latency] = [0; fetch_latency],  // A ring of `fetched` in recent cycles.
  guesses: [Guess; n],
  predictor: Predictor,
  is_refilling: Bool = false,  // Nothing has been renamed since the last recovery.
  speculation: Speculation = Speculation {},

  rename_address: Int = 0,
  renamer: Renamer<n>,
  retired_results: Int = 0,                       // This counts the renames that have retired.
  rename_holdup: Holdup = Holdup.new(:fetch, 0),  // Why rename last fell short.
  registers: [PhysicalRegister; n],
  stations_used: Int = 0,
  blocks: [Block; n / block_size],
  // Before this cycle, no late load finishes and no awaited miss slot comes free.
  alarm_at: Int = not_yet,
  events_due: u64 = 0,  // Bit n is set if a slow result or a divider comes n cycles from now.
  free_multipliers: Int,
  multipliers_freed: [Int; horizon] = [0; horizon],  // A ring of how many come free in each cycle.
  youngest_parked: Int = 0,                          // No load that's parked is younger than this.
  shortages: [PortShortage; shortage_log_size] = [PortShortage {}; shortage_log_size],
  shortage_count: Int = 0,
  stores: StoreQueue<n>,
  cache: Cache,
}

// `discarded` counts the instructions that had been renamed when a recovery threw them away.
pub data Speculation { recoveries: Int = 0, discarded: Int = 0 }

pub data Simulation { outcome: Outcome, ledger: Ledger, speculation: Speculation }

// Runs a program until it halts, faults or has retired `max_instructions`.
pub fn run(
  machine: Machine,
  program: Program,
  max_instructions: Int = Int.max_value(),
) -> Simulation {
  // The oldest and the youngest in the reorder buffer mustn't come round to share a block.
  slots_needed = machine.size(:reorder_buffer) + max(front_end_capacity(machine), block_size)
  match slots_needed {
    ..=256 => run_with_slots<256>(machine, program, max_instructions)
    ..=512 => run_with_slots<512>(machine, program, max_instructions)
    ..=8192 => run_with_slots<8192>(machine, program, max_instructions)
    else => run_with_slots<131_072>(machine, program, max_instructions)
  }
}

fn run_with_slots<n>(machine: Machine, program: Program, max_instructions: Int) -> Simulation {
  var core = Box.of(Core<n>.new(machine, program, max_instructions))
  core.value.run_to_end()
  core.value.finish()
}

simd fn Core.run_to_end<n>(edit self) {
  while @is_running() { @advance() }
}

inline fn Core.new<n>(machine: Machine, program: Program, max_instructions: Int) -> Core<n> {
  Core {
    machine,
    code: micro_op.decode(program.code),
    memory: program.memory,
    max_instructions,
    ledger: Ledger.new(machine.size(:width)),
    entries: [Entry<n> { op: MicroOp { kind: :halt } }; n],
    guesses: [Guess {}; n],
    predictor: Predictor.new(machine.size(:predictor)),
    // The reorder buffer would fill before more than `n` registers were in use.
    renamer: Renamer<n>.new(min(machine.size(:registers), n)),
    registers: [PhysicalRegister {}; n],
    blocks: [Block {}; n / block_size],
    free_multipliers: machine.size(:multipliers),
    stores: StoreQueue<n>.new(machine.size(:store_queue)),
    cache: Cache.new(
      machine.size(:cache_kb),
      machine.size(:miss_slots),
      machine.size(:memory_latency),
    ),
  }
}

fn Core.is_running<n>(self) -> Bool { @ending is none and @retired < @max_instructions }

// Simulates a cycle, and any idle ones that follow it.
inline fn Core.advance<n>(edit self) {
  // However long a run is, it takes no more memory than it started with.
  claim never allocates

  before = @progress()
  @step()
  if @progress() == before and @is_running() { @pass_idle_cycles() }
}

// Simulates one cycle. The stages go last to first, so an instruction moves on by one at most.
inline fn Core.step<n>(edit self) {
  // The cycle goes in the ledger once, and its useful slots are the instructions that retired.
  tested claim @ledger.cycles == old @ledger.cycles + 1 and @ledger.width == old @ledger.width
  tested claim @ledger.useful - old @ledger.useful == @retired - old @retired

  if @now() >= @alarm_at { @answer_alarm() }
  retired_before = @retired
  stall = @retire()
  retired_now = @retired - retired_before
  var last_served = not_yet
  if @is_running() {
    last_served = @issue()
    @rename()
    @fetch()
  }

  @events_due >>= 1
  @ledger.record_cycle(retired_now, stall)
  if last_served < @youngest_parked {
    @log_port_shortage(last_served, stall, @ledger.width - retired_now)
  }
}

fn Core.finish<n>(edit self) -> Simulation {
  for sequence in @retired..@renamed {
    if @entries[@slot(sequence)].target != 0 { @renamer.undo_newest() }
  }

  if @renamer.in_flight != 0 { panic("a physical register was never given back") }

  var registers = [0; isa.register_count]
  for index, edit value in registers { value = @registers[@renamer.lookup(Register(index))].value }
  ending = @ending else :reached_limit
  Simulation {
    outcome: Outcome {
      ending,
      instructions: @retired,
      registers,
      memory: replace(edit @memory, []),
    },
    ledger: @ledger,
    speculation: @speculation,
  }
}

// The ledger is the only clock, so no cycle can pass without being accounted for.
fn Core.now<n>(self) -> Size { @ledger.cycles }

fn Core.slot<n>(self, sequence: Int) -> Int { sequence & (n - 1) }
