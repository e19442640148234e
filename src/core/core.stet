// The out-of-order core. Each of its stages is in a part of its own.
//
// Instructions get consecutive sequence numbers as they're fetched, and stay in one slot of a ring
// until they retire. Those from `retired` to `renamed` are the reorder buffer, and those from there
// to `fetched` are still in the front end.
part fetch, rename, issue, retire, blame

import ../cache { Access, Cache }
import ../isa { Ending, Fault, Outcome, Program, Register }
import ../ledger { Cause, Ledger }
import ../machine { Machine }
import ../predictor { Checkpoint, CounterIndex, Predictor }
import ../renamer { Physical, Renamer }
import ./micro_op { Decoded, MicroOp }
import ./ready_set { ReadySet }
import ./store_queue { Origin, StoreQueue }

// These are in cycles. A multiplier can start a product every cycle, but a division ties it up.
const fetch_latency = 4
const alu_latency = 1
const multiply_latency = 3
const divide_latency = 12
const load_latency = 3

// This stands for a cycle that isn't known yet.
const not_yet = Int.max_value()

type Entry {
  op: MicroOp,

  // The first cycle in which it could issue.
  ready_at: Int,
  done_at: Int = not_yet,
  fault: Fault? = none,

  sources: [Physical; 2] = [0, 0],
  target: Physical = 0,
  unknown_sources: Int = 0,  // This counts the sources whose producers haven't issued.
  next_waiters: [Waiter?; 2] = [none, none],

  older_stores: Size = 0,            // For a store, this is also its own number in the store queue.
  is_clear_of_stores: Bool = false,  // For a load, no older store in the queue has its address.

  holdup: Holdup = no_holdup,
  blocked_since: Int? = none,  // From this cycle on, its holdup's cause has kept it from issuing.
  miss: Miss? = none,
}

// A source of an instruction in a reservation station. Those that wait for one physical register
// are in a linked list, youngest first.
type Waiter { sequence: Size, source: u8 }

// A value is written when its producer issues, and can be read from `ready_at` on.
type PhysicalRegister {
  value: Int = 0,
  ready_at: Int = 0,
  holdup: Holdup = no_holdup,
  first_waiter: Waiter? = none,
}

type Core {
  machine: Machine,
  code: List<Decoded>,
  memory: List<Int>,
  max_instructions: Int,
  ledger: Ledger,
  ending: Ending? = none,

  entries: List<Entry>,
  retired: Size = 0,
  renamed: Size = 0,
  fetched: Size = 0,

  fetch_address: Int = 0,
  is_fetching: Bool = true,  // It stops once it has come to the end of its path.
  fetched_by: [Size; fetch_latency] = [0; fetch_latency],  // A ring of `fetched` in recent cycles.
  guesses: List<Guess>,
  predictor: Predictor,
  is_refilling: Bool = false,  // Nothing has been renamed since the last recovery.
  speculation: Speculation = Speculation {},

  rename_address: Int = 0,
  renamer: Renamer,
  rename_holdup: Holdup = Holdup { cause: :fetch, limit: 0 },  // Why rename last fell short.
  registers: List<PhysicalRegister>,
  stations_used: Size = 0,
  ready: ReadySet,         // This has the stations' instructions that have no unknown sources.
  next_issue_at: Int = 0,  // Nothing can issue before this cycle, so there's no need to look.
  multipliers_free_at: List<Int>,
  stores: StoreQueue,
  cache: Cache,
}

// `discarded` counts the instructions that had been renamed when a recovery threw them away.
pub data Speculation { recoveries: Int = 0, discarded: Int = 0 }

pub data Simulation { outcome: Outcome, ledger: Ledger, speculation: Speculation }

// Runs a program until it halts, faults or has retired `max_instructions`.
pub fn run(
  machine: Machine,
  program: Program,
  max_instructions: Int = Int.max_value(),
) -> Simulation {
  var core = Core.new(machine, program, max_instructions)
  while core.is_running() { core.step() }
  core.finish()
}

fn Core.new(machine: Machine, program: Program, max_instructions: Int) -> Core {
  most_in_flight = machine.size(:reorder_buffer) + front_end_capacity(machine)
  slot_count = max(1 << (most_in_flight - 1).bit_width(), 64)
  Core {
    machine,
    code: micro_op.decode(program.code),
    memory: program.memory,
    max_instructions,
    ledger: Ledger.new(machine.size(:width)),
    entries: List.filled(slot_count, Entry { op: MicroOp { kind: :halt }, ready_at: 0 }),
    guesses: List.filled(slot_count, Guess {}),
    predictor: Predictor.new(machine.size(:predictor)),
    renamer: Renamer.new(machine.size(:registers)),
    registers: List.filled(machine.size(:registers), PhysicalRegister {}),
    ready: ReadySet.new(slot_count),
    multipliers_free_at: List.filled(machine.size(:multipliers), 0),
    stores: StoreQueue.new(machine.size(:store_queue)),
    cache: Cache.new(
      machine.size(:cache_kb),
      machine.size(:miss_slots),
      machine.size(:memory_latency),
    ),
  }
}

fn Core.is_running(self) -> Bool { @ending is none and @retired < @max_instructions }

// Simulates one cycle. The stages go last to first, so an instruction moves on by one at most.
fn Core.step(edit self) {
  // However long a run is, it takes no more memory than it started with.
  claim never allocates

  // The cycle goes in the ledger once, and its useful slots are the instructions that retired.
  claim @ledger.cycles == old @ledger.cycles + 1 and @ledger.width == old @ledger.width
  claim @ledger.useful - old @ledger.useful == @retired - old @retired

  retired_before = @retired
  stall = @retire()
  retired_now = @retired - retired_before
  if @is_running() {
    @issue()
    @rename()
    @fetch()
  }

  @ledger.record_cycle(retired_now, stall)
}

fn Core.finish(take self) -> Simulation {
  @discard_from(@retired)
  if @renamer.in_flight != 0 { panic("a physical register was never given back") }

  var registers = [0; isa.register_count]
  for index, edit value in registers { value = @registers[@renamer.lookup(Register(index))].value }
  ending = @ending else :reached_limit
  Simulation {
    outcome: Outcome { ending, instructions: @retired, registers, memory: take @memory },
    ledger: @ledger,
    speculation: @speculation,
  }
}

// The ledger is the only clock, so no cycle can pass without being accounted for.
fn Core.now(self) -> Size { @ledger.cycles }

fn Core.slot(self, sequence: Size) -> Int { sequence & (@entries.size - 1) }
