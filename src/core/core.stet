// The out-of-order core. Each of its stages is in a part of its own.
//
// Instructions get consecutive sequence numbers as they're fetched, and stay in one place in a ring
// until they retire. Those from `retired` to `renamed` are the reorder buffer, and those from there
// to `fetched` are still in the front end.
part fetch, rename, wakeup, issue, parking, retire, blame, idle, lockstep, ring, window

import ../cache { Access, Cache }
import ../interpreter
import ../isa { Ending, Outcome, Playback, Program, Register }
import ../ledger { Blame, Cause, Ledger, cause_count }
import ../machine { Machine, Part }
import ../pace { Pace }
import ../predictor { Checkpoint, CounterIndex, Predictor }
import ../renamer { Physical, Rename, Renamer }
import ./micro_op { Kind, MicroOp, Row }
import ./dividers { Dividers }
import ./store_queue { StoreQueue }

// These are in cycles. A multiplier can start a product every cycle, but a division ties it up.
const fetch_latency = 4
const alu_latency = 1
const multiply_latency = 3
const divide_latency = 12
const load_latency = 3

// The oldest instruction waits at most for a miss slot, its own miss and a few short latencies, so
// a core that retires nothing for this long never will.
const longest_wait = 10 * Part.memory_latency.most

// This stands for a cycle that isn't known yet.
const not_yet = Int.max_value()

// An instruction is blocked once it has had its sources, and found something else in the way. It's
// gone from its station once it has issued or been discarded.
type State = waiting | blocked | gone

type Entry<n> {
  constant: Int = 0,
  dependents: Dependents = [0, 0],
  holdup: Holdup = no_holdup,

  // At first, this is the cycle after it was renamed. While it's blocked, it's the cycle from which
  // its holdup's cause has been in the way. In the end, it's the cycle in which it issued.
  since: Int = 0,
  done_at: Int = not_yet,
  older_stores: Int = 0,  // For a store, this is also its own number in the store queue.

  // These are physical registers. Number 0 is never renamed, so it also stands for none.
  left: Physical<n> = 0,
  right: Physical<n> = 0,
  target: Physical<n> = 0,

  reach: u16 = 0,  // If it's its own dependent, this is how many blocks away the furthest one is.
  row: Row = 0,
  kind: Kind = :halt,
  state: State = :gone,
  miss_cause: Cause = :dependency,  // This is only something else in a load that has missed.
}

// A value is written when its producer issues, and can be read from `ready_at` on.
type PhysicalRegister {
  value: Int = 0,
  ready_at: Int = 0,
  holdup: Holdup = no_holdup,
  producer: Int = 0,
}

// Its ring has `n` places, which is a power of two. With its tables inside it, one pointer reaches
// them all.
type Core<n> {
  width: u16,
  code: List<MicroOp>,
  instruction_count: Size,
  read_only: [Int],   // Memory starts with these words, which belong to the program.
  memory: List<Int>,  // This is the rest of it.
  memory_size: Size,
  retire_limit: Int,  // The run stops once this many have retired.
  ledger: Ledger,
  has_lacked: [Bool; cause_count] = [false; cause_count],  // For a cause that's a shortage.
  ending: Ending = :reached_limit,

  entries: [Entry<n>; n],
  buffer_size: u32,
  retired: Int = 0,
  renamed: Int = 0,
  fetched: Int = 0,

  fetch_row: Row = 0,
  is_fetching: Bool = true,  // It stops once it has come to the end of its path.
  front_end_capacity: u32,
  fetched_by: [Int; fetch_latency] = [0; fetch_latency],  // A ring of `fetched` in recent cycles.
  front_end_cause: Cause = :fetch,  // This is charged if rename finds that nothing has arrived.
  guesses: [Guess; n],
  predictor: Predictor,
  speculation: Speculation = Speculation {},

  rename_row: Row = 0,
  renamer: Renamer<n>,
  rename_holdup: Holdup = Holdup.new(:fetch, 0),  // Why rename last fell short.
  registers: [PhysicalRegister; n],
  stations_end: Int,  // Every station is taken when `renamed` comes to this.

  wake_ups: [u64; n / block_size * horizon],
  wake_ups_ahead: [u64; n / block_size * horizon],  // A block books these for the one after it.
  blocks: [Block; n / block_size],
  units: Units,  // These leave out the multipliers that are dividing.
  free: Units,   // These haven't been taken yet in this cycle.
  dividers: Dividers,
  stores: StoreQueue<n>,
  cache: Cache,
  playback: Playback?,
  pings_ended: Int = 0,

  last_served: Int = 0,      // The last instruction to take a memory port.
  youngest_parked: Int = 0,  // No load that's parked is younger than this.
  shortages: [PortShortage; shortage_log_size] = [PortShortage {}; shortage_log_size],
  shortage_count: Int = 0,

  active_at: Int = 0,       // The last cycle in which any stage got something done.
  settled_at: Int = 0,      // Only divisions and misses can finish after this cycle.
  alarm_at: Int = not_yet,  // Before it, no miss finishes and no awaited miss slot comes free.
}

// `discarded` counts the instructions that had been renamed when a recovery threw them away.
pub data Speculation { recoveries: Int = 0, discarded: Int = 0 }

pub data Simulation { outcome: Outcome, ledger: Ledger, speculation: Speculation }

// One machine's run. A machine that only has more of the `ample` parts would do just the same in
// every cycle, since nothing ever waited for one of them.
pub type Trial {
  pub readonly machine: Machine,
  pub readonly simulation: Simulation,
  pub readonly ample: List<Part>,
}
  // The ledger has the machine's width, and a useful slot for each instruction that retired.
  claim @simulation.ledger.width == @machine.size(:width)
  claim @simulation.ledger.useful == @simulation.outcome.instructions
  claim every part in @ample { part.is_only_a_limit() }

// The other machine is the one that was run, or differs only in having more of its ample parts.
pub spec fn Trial.stands_for(self, other: Machine) -> Bool {
  every part: Part {
    @machine.size(part) == other.size(part)
      or @machine.size(part) < other.size(part) and @ample.has(part)
  }
}

// Runs a program until it halts, faults or has retired `max_instructions`. The outcome's memory
// leaves out the read-only words.
pub fn try_out(
  machine: Machine,
  program: Program,
  max_instructions: Int = Int.max_value(),
) -> Trial {
  claim result.machine == machine
  claim never uses interpreter.apply
  claim never uses interpreter.holds

  on_smallest_ring(machine, SingleRun { program, max_instructions })
}

type SingleRun { program: read Program, max_instructions: Int }

SingleRun is Task {
  Result = Trial

  // The core stays on the stack, since it would have to pass through there on its way to a box.
  fn on_ring<n>(self, fitted: Fitted<n>) -> Trial {
    claim result.machine == fitted.machine

    // Its ample parts are those that the core found ample, once the whole run was over.
    claim any Core<n>.ample_parts returned ample { result.ample == ample }
    claim before Core<n>.ample_parts(finished) { not finished.is_running() }

    machine = fitted.machine
    var core = Core<n>.new(machine, @program, @max_instructions)
    core.run_to_end()
    Trial { machine, simulation: core.finish(), ample: core.ample_parts() }
  }
}

fn Core.run_to_end<n>(edit self) {
  proved require @is_sound()
  claim @follows(old self) and not @is_running()
  claim @ledger.width == old @ledger.width
  claim @ledger.useful - old @ledger.useful == @retired - old @retired

  while @is_running() { @run_stretch() }
}

// Runs until a ping or the program ends, or for `longest_wait`. A lost wake-up would otherwise hang
// the run, and say nothing.
simd fn Core.run_stretch<n>(edit self) {
  proved require @is_sound()
  claim @follows(old self)
  claim @ledger.width == old @ledger.width and @ledger.cycles >= old @ledger.cycles
  claim @ledger.useful - old @ledger.useful == @retired - old @retired

  (retired_before, pings_before) = (@retired, @pings_ended)
  check_at = @now() + longest_wait
  while @is_running() and @pings_ended == pings_before and @now() < check_at { @advance() }
  if @is_running() and @retired == retired_before { panic("the core is deadlocked") }
}

inline fn Core.new<n>(machine: Machine, program: Program, max_instructions: Int) -> Core<n> {
  claim if places_needed(machine) <= n { result.is_sound() }
  claim result.ledger.cycles == 0

  units = Units {
    alus: u16(machine.size(:alus)),
    multipliers: u16(machine.size(:multipliers)),
    memory_ports: u16(machine.size(:memory_ports)),
  }

  Core {
    width: u16(machine.size(:width)),
    code: micro_op.decode(program.code),
    instruction_count: program.code.size,
    read_only: program.memory[..program.read_only_words],
    memory: copy program.memory[program.read_only_words..],
    memory_size: program.memory.size,
    retire_limit: max_instructions,
    ledger: Ledger.new(machine.size(:width)),
    entries: [Entry<n> {}; n],
    buffer_size: u32(machine.size(:reorder_buffer)),
    front_end_capacity: u32(front_end_capacity(machine)),
    guesses: [Guess {}; n],
    predictor: Predictor.new(machine.size(:predictor)),
    // The reorder buffer would fill before more than `n` registers were in use.
    renamer: Renamer<n>.new(min(machine.size(:registers), n)),
    registers: [PhysicalRegister {}; n],
    blocks: [Block {}; n / block_size],
    stations_end: machine.size(:stations),
    wake_ups: [0; n / block_size * horizon],
    wake_ups_ahead: [0; n / block_size * horizon],
    units,
    free: units,
    dividers: Dividers.new(),
    stores: StoreQueue<n>.new(machine.size(:store_queue)),
    cache: Cache.new(
      min(machine.size(:cache_kb), cache.kilobytes_to_hold(program.memory.size)),
      machine.size(:miss_slots),
      machine.size(:memory_latency),
    ),
    playback: program.playback,
  }
}

fn Core.is_running<n>(self) -> Bool { @retired < @retire_limit }

// Simulates a cycle, and any idle ones that follow it.
inline fn Core.advance<n>(edit self) {
  proved require @is_sound()
  claim @follows(old self)

  // However long a run is, it takes no more memory than it started with.
  claim never allocates

  claim @has_written_retired_stores(old self, @retired)
  claim @ledger.cycles > old @ledger.cycles and @ledger.width == old @ledger.width
  claim @ledger.useful - old @ledger.useful == @retired - old @retired

  @step()
  if @active_at < @now() - 1 and @is_running() { @pass_idle_cycles() }
}

// Simulates one cycle. The stages go last to first, so an instruction moves on by one at most.
inline fn Core.step<n>(edit self) {
  proved require @is_sound()
  claim @follows(old self)

  // No two instructions in the reorder buffer write the same physical register.
  claim every younger in @retired..@renamed {
    every older in @retired..younger {
      @entry(older).target == 0 or @entry(older).target != @entry(younger).target
    }
  } by {
    results_differ(@renamer.renames, @targets(), @retired, @renamed)
  }

  // A parked load isn't tried, but the ports are still lacking if they ran out before its turn.
  claim if @is_running() and @free.memory_ports == 0 and @last_served < @youngest_parked {
    @has_lacked[Int(Cause.memory_ports)]
  }

  // Only a store that retires writes memory.
  claim @has_written_retired_stores(old self, @retired)

  // The cycle goes in the ledger once, and its useful slots are the instructions that retired.
  claim @ledger.cycles == old @ledger.cycles + 1 and @ledger.width == old @ledger.width
  claim @ledger.useful - old @ledger.useful == @retired - old @retired

  // The rest of its slots are shared out as `retire` said.
  claim any Core<n>.retire returned blame {
    every cause: Cause {
      unused = @ledger.width - (@retired - old @retired)
      @ledger.charged_to(cause) == (old @ledger).charged_to(cause) + blame.share(cause, unused)
    }
  }

  if @now() >= @alarm_at { @answer_alarm() }
  retired_before = @retired
  blame = @retire()
  retired_now = @retired - retired_before
  if not @is_running() {
    @ledger.record_cycle(retired_now, blame)
    return
  }

  @issue(retired_before)
  @rename()
  @fetch()
  charged_to_ports = @ledger.charged_to(:memory_ports)
  @ledger.record_cycle(retired_now, blame)
  if @last_served < @youngest_parked and @free.memory_ports == 0 {
    @log_port_shortage(@last_served, charged_to_ports)
  }
}

fn Core.finish<n>(edit self) -> Simulation {
  proved require @is_sound()

  // Every physical register has been given back.
  claim @renamer.in_flight == 0

  for sequence in @retired..@renamed {
    invariant @renamer.in_flight + results_of(@targets(), @retired, sequence).size
      == old @renamer.in_flight

    if @entries[@place(sequence)].target != 0 { @renamer.undo_newest() }
  }

  var registers = [0; isa.register_count]
  for index, edit value in registers { value = @registers[@renamer.lookup(Register(index))].value }
  Simulation {
    outcome: Outcome {
      ending: @ending,
      instructions: @retired,
      registers,
      memory: replace(edit @memory, []),
    },
    ledger: @ledger,
    speculation: @speculation,
  }
}

fn Core.ample_parts<n>(self) -> List<Part> {
  claim every part in result { part.is_only_a_limit() }
  claim every cause: Cause {
    if cause.remedy is some(part) and part.is_only_a_limit() {
      result.has(part) == not @has_lacked[Int(cause)]
    }
  }

  Cause.all.filter_map(cause => {
    if cause.remedy is some(part) and part.is_only_a_limit() and not @has_lacked[Int(cause)] {
      part
    } else {
      none
    }
  })
}

// The ledger is the only clock, so no cycle can pass without being accounted for.
fn Core.now<n>(self) -> Size { @ledger.cycles }

fn Core.place<n>(self, sequence: Int) -> Int { sequence & (n - 1) }
