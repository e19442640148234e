// How the core's tests run a program, and the audit of its bookkeeping. The tests themselves are in
// the files beside this one, by subject, apart from the last few here.
import runtime
import sim
import tasks
import ../builder { Builder }
import ../machine { Preset }
import ../workloads/filter
import ../workloads/grid
import ../workloads/survey

pub fn run(
  machine: Machine,
  program: Program,
  max_instructions: Int = Int.max_value(),
) -> Simulation {
  with_whole_memory(try_out(machine, program, max_instructions).simulation, program)
}

fn with_whole_memory(take simulation: Simulation, program: Program) -> Simulation {
  memory = (copy program.memory[..program.read_only_words]) + simulation.outcome.memory
  Simulation { ..simulation, outcome: Outcome { ..simulation.outcome, memory } }
}

// Runs a program, checks the core's bookkeeping in every cycle, and compares the outcome with the
// interpreter's.
pub fn checked_run(
  machine: Machine,
  program: Program,
  max_instructions: Int = 100_000,
) -> Simulation {
  simulation = on_smallest_ring(machine, AuditedRun { program, max_instructions })

  expected = interpreter.run(program, max_instructions)
  expect simulation.outcome == expected
  expect run(machine, program, max_instructions) == simulation
  expect simulation.ledger.useful == expected.instructions
  expect simulation.ledger.width == machine.size(:width)
  simulation
}

type AuditedRun { program: read Program, max_instructions: Int }

AuditedRun is Task {
  Result = Simulation

  fn on_ring<n>(self, fitted: Fitted<n>) -> Simulation {
    audited_run<n>(fitted.machine, @program, @max_instructions)
  }
}

// One core passes over idle cycles, as a real run's does, and another steps through them all. Both
// are audited, and they have to be in the same state whenever they're in the same cycle.
fn audited_run<n>(machine: Machine, program: Program, max_instructions: Int) -> Simulation {
  var core = Core<n>.new(machine, program, max_instructions)
  var stepped = Core<n>.new(machine, program, max_instructions), cycles = 0, idle_cycles = 0
  while core.is_running() {
    start = core.now()
    core.advance()
    while stepped.now() < core.now() {
      retired_before = stepped.retired
      stepped.step()
      cycles += 1
      stepped.audit(machine)

      // The oldest instruction never waits for long, so the machine can't deadlock.
      idle_cycles = if stepped.retired == retired_before { idle_cycles + 1 } else { 0 }
      expect idle_cycles <= 2 * machine.size(:memory_latency) + 40
    }

    expect core.ledger == stepped.ledger and core.has_lacked == stepped.has_lacked
    expect (core.retired, core.renamed, core.fetched, core.rename_holdup)
      == (stepped.retired, stepped.renamed, stepped.fetched, stepped.rename_holdup)
    if core.now() > start + 1 { core.audit(machine) }
  }

  simulation = core.finish()
  expect stepped.finish() == simulation
  stalls = Cause.all.sum(cause => simulation.ledger.charged_to(cause))
  expect simulation.outcome.instructions + stalls == cycles * machine.size(:width)
  with_whole_memory(simulation, program)
}

// Counts everything again from the reorder buffer.
fn Core.audit<n>(self, machine: Machine) {
  var targets = Set<Int>(), unissued = 0, stores = 0
  for sequence in @retired..@renamed {
    entry = @entries[@place(sequence)]
    is_unissued = entry.done_at == not_yet
    expect is_unissued == (entry.state is not :gone)
    expect not is_unissued or @will_be_woken(sequence)
    unissued += Int(is_unissued)
    stores += Int(@code[entry.row].kind is :store)
    if @code[entry.row].target != isa.zero {
      expect not targets.has(entry.target)
      targets.add(entry.target)
    }
  }

  expect @renamer.in_flight == targets.size
  for unused in @renamed..block_start(@renamed) + block_size {
    expect @entries[@place(unused)].state is :gone
  }

  expect @stations_end - @renamed == machine.size(:stations) - unissued
    and unissued <= machine.size(:stations)
  expect @stores.size() == stores and stores <= machine.size(:store_queue)
  expect @renamed - @retired <= machine.size(:reorder_buffer)
  expect @fetched - @retired <= @entries.size
}

fn Core.will_be_woken<n>(self, sequence: Size) -> Bool {
  block = @blocks[@block_index(sequence)]
  var booked = block.need_miss_slot
  if block.has_queue {
    booked |= block.need_alu | block.need_multiplier | block.need_port
  }

  for cycle in 0..horizon {
    booked |= @wake_ups[@booking(sequence, cycle)]
      | @wake_ups_ahead[@booking(sequence - block_size, cycle)]
  }

  if booked & bit_of(sequence) != 0 { return true }

  if block.distant & bit_of(sequence) != 0 {
    for older in @retired..sequence {
      producer = @entries[@place(older)]
      reaches = older / block_size + producer.reach >= sequence / block_size
      is_own_dependent = producer.dependents[0] & bit_of(older) != 0
      if is_own_dependent and reaches and producer.done_at >= @now() { return true }
    }
  }

  for older in reverse max(@retired, block_start(sequence) - block_size)..sequence {
    producer = @entries[@place(older)]
    dependents = producer.dependents[sequence / block_size - older / block_size]
    if dependents & bit_of(sequence) != 0 and producer.done_at >= @now() { return true }
  }

  false
}

// The tests that need the core's private names.

test "a ping's last playing leaves its lines in the cache" {
  var code = Builder.new()
  recording_at = code.read_only(List.filled(8 * survey.recorded_pings, 0))
  survey.each_ping(edit code, each(128, 129, 256, 257), (edit body) => {
    body.compute_constant(:multiply, 1, survey.ping, 8)
    body.load(1, 1, recording_at)
  })

  // With a window of one, no wrong path can bring a stale line back.
  machine = Machine.parse("large,reorder_buffer=1")
  program = code.finish()
  var core = Core<256>.new(machine, program, Int.max_value())
  core.run_to_end()
  for address in 0..program.read_only_words {
    expect core.cache.access(address, core.now())?.wait == 0
  }
}

test "a lost wake-up stops the run, and doesn't hang it" {
  sim.allow_panics(1)
  machine = Machine.of(each(Preset.all))
  program = filter.program(1)
  tasks.isolated(() => {
    var core = Core<512>.new(machine, program, 1000)
    while core.renamed == 0 { core.step() }
    core.wake_ups.fill(0)
    core.run_to_end()
  }) catch _ {
    expect runtime.last_stop()?.message == "the core is deadlocked"
    return
  }

  panic("it ran on without the instructions that were never woken")
}

test "the slowest machine isn't taken to be deadlocked" {
  machine = Machine.parse("tiny,memory_latency={Part.memory_latency.most}")
  expect run(machine, grid.program(1), 500).ledger.cycles > 3 * longest_wait
}
