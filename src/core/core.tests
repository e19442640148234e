import random
import runtime
import sim
import tasks
import ../builder { Builder }
import ../machine { Preset }
import ../pace { Schedule }
import ../workloads/filter
import ../workloads/grid
import ../workloads/sort
import ../workloads/survey
import ./machines { largest, random_machine, random_wide_machine }
import ./plain
import ./programs { random_survey }

pub fn run(
  machine: Machine,
  program: Program,
  max_instructions: Int = Int.max_value(),
) -> Simulation {
  with_whole_memory(try_out(machine, program, max_instructions).simulation, program)
}

fn with_whole_memory(take simulation: Simulation, program: Program) -> Simulation {
  memory = (copy program.memory[..program.read_only_words]) + simulation.outcome.memory
  Simulation { ..simulation, outcome: Outcome { ..simulation.outcome, memory } }
}

// Runs a program, checks the core's bookkeeping in every cycle, and compares the outcome with the
// interpreter's.
pub fn checked_run(
  machine: Machine,
  program: Program,
  max_instructions: Int = 100_000,
) -> Simulation {
  simulation = on_smallest_ring(machine, AuditedRun { program, max_instructions })

  expected = interpreter.run(program, max_instructions)
  expect simulation.outcome == expected
  expect run(machine, program, max_instructions) == simulation
  expect simulation.ledger.useful == expected.instructions
  expect simulation.ledger.width == machine.size(:width)
  simulation
}

type AuditedRun { program: read Program, max_instructions: Int }

AuditedRun is Task {
  Result = Simulation

  fn on_ring<n>(self, fitted: Fitted<n>) -> Simulation {
    audited_run<n>(fitted.machine, @program, @max_instructions)
  }
}

// One core passes over idle cycles, as a real run's does, and another steps through them all. Both
// are audited, and they have to be in the same state whenever they're in the same cycle.
fn audited_run<n>(machine: Machine, program: Program, max_instructions: Int) -> Simulation {
  var core = Core<n>.new(machine, program, max_instructions)
  var stepped = Core<n>.new(machine, program, max_instructions), cycles = 0, idle_cycles = 0
  while core.is_running() {
    start = core.now()
    core.advance()
    while stepped.now() < core.now() {
      retired_before = stepped.retired
      stepped.step()
      cycles += 1
      stepped.audit(machine)

      // The oldest instruction never waits for long, so the machine can't deadlock.
      idle_cycles = if stepped.retired == retired_before { idle_cycles + 1 } else { 0 }
      expect idle_cycles <= 2 * machine.size(:memory_latency) + 40
    }

    expect core.ledger == stepped.ledger and core.has_lacked == stepped.has_lacked
    expect (core.retired, core.renamed, core.fetched, core.rename_holdup)
      == (stepped.retired, stepped.renamed, stepped.fetched, stepped.rename_holdup)
    if core.now() > start + 1 { core.audit(machine) }
  }

  simulation = core.finish()
  expect stepped.finish() == simulation
  stalls = Cause.all.sum(cause => simulation.ledger.charged_to(cause))
  expect simulation.outcome.instructions + stalls == cycles * machine.size(:width)
  with_whole_memory(simulation, program)
}

// Counts everything again from the reorder buffer.
fn Core.audit<n>(self, machine: Machine) {
  var targets = Set<Int>(), unissued = 0, stores = 0
  for sequence in @retired..@renamed {
    entry = @entries[@place(sequence)]
    is_unissued = entry.done_at == not_yet
    expect is_unissued == (entry.state is not :gone)
    expect not is_unissued or @will_be_woken(sequence)
    unissued += Int(is_unissued)
    stores += Int(@code[entry.row].kind is :store)
    if @code[entry.row].target != isa.zero {
      expect not targets.has(entry.target)
      targets.add(entry.target)
    }
  }

  expect @renamer.in_flight == targets.size
  for unused in @renamed..block_start(@renamed) + block_size {
    expect @entries[@place(unused)].state is :gone
  }

  expect @stations_end - @renamed == machine.size(:stations) - unissued
    and unissued <= machine.size(:stations)
  expect @stores.size() == stores and stores <= machine.size(:store_queue)
  expect @renamed - @retired <= machine.size(:reorder_buffer)
  expect @fetched - @retired <= @entries.size
}

fn Core.will_be_woken<n>(self, sequence: Size) -> Bool {
  block = @blocks[@block_index(sequence)]
  var booked = block.need_miss_slot
  if block.has_queue {
    booked |= block.need_alu | block.need_multiplier | block.need_port
  }

  for cycle in 0..horizon {
    booked |= @wake_ups[@booking(sequence, cycle)]
      | @wake_ups_ahead[@booking(sequence - block_size, cycle)]
  }

  if booked & bit_of(sequence) != 0 { return true }

  if block.distant & bit_of(sequence) != 0 {
    for older in @retired..sequence {
      producer = @entries[@place(older)]
      reaches = older / block_size + producer.reach >= sequence / block_size
      is_own_dependent = producer.dependents[0] & bit_of(older) != 0
      if is_own_dependent and reaches and producer.done_at >= @now() { return true }
    }
  }

  for older in reverse max(@retired, block_start(sequence) - block_size)..sequence {
    producer = @entries[@place(older)]
    dependents = producer.dependents[sequence / block_size - older / block_size]
    if dependents & bit_of(sequence) != 0 and producer.done_at >= @now() { return true }
  }

  false
}

test "a ping that's played again has the timing and the blame of a fresh one" (seed: u64) {
  var rng = random.new(seed)
  kilobytes = rng.between(1, 256 >> rng.below(5))
  machine = random_machine(edit rng).resized(:cache_kb, kilobytes)

  // Each copy of a line falls in the same set as the line, in this cache and in twice the cache.
  lap_words = 8192.round_up(64 * kilobytes)

  // A ping takes 13 to 16 instructions, so this goes round the recording about three times. It
  // stops well before the last ping, since a wrong path past that one finds lines that aren't
  // stale.
  (pings, instructions) = (600, 6000)
  replayed = try_out(machine, random_survey(seed, pings), instructions).simulation
  fresh = try_out(machine, random_survey(seed, pings, lap_words), instructions).simulation
  expect fresh.outcome.ending == :reached_limit
  expect replayed.ledger == fresh.ledger and replayed.speculation == fresh.speculation
}

// Each ping has `length` instructions, and reads a line at its start. It may also read one at its
// end, whose miss keeps it from ending while the window fills with later pings.
fn survey_of_length(length: Int, pings: survey.Pings, lines: Int) -> Program {
  var code = Builder.new()
  ping_words = 8 * lines
  recording_words = survey.recorded_pings * ping_words
  _ = code.read_only(List.filled(recording_words, 0))
  [next_samples, samples] = [Register(1), Register(2)]
  survey.each_ping(edit code, pings, (edit body) => {
    body.load(isa.zero, next_samples, 0)
    body.move(samples, next_samples)
    body.increase(next_samples, ping_words)
    body.compute_constant(:bit_and, next_samples, next_samples, recording_words - 1)

    // The loop itself has three instructions, and these take no physical register.
    for _ in 6 + lines..length { body.set(isa.zero, 0) }
    if lines == 2 { body.load(isa.zero, samples, 8) }
  })

  code.finish()
}

// With one miss slot, new lines can only come one after another.
fn is_faster_than_new_lines(
  description: Str,
  length: Int,
  pings: survey.Pings,
  lines: Int,
) -> Bool {
  machine = Machine.parse("{description},miss_slots=1")
  ledger = run(machine, survey_of_length(length, pings, lines)).ledger
  expect ledger.useful == pings * length + 2
  ledger.cycles < pings * lines * machine.size(:memory_latency)
}

test "a short ping is served by its earlier playing, once the window holds them both" {
  window = each(1024, 4096)
  sizes = "reorder_buffer={window},stations={window},registers={window},store_queue={window}"
  is_served = is_faster_than_new_lines("large,cache_kb=256,{sizes}", 15, pings: 12_800, lines: 1)
  expect is_served == (window > survey.recorded_pings * 15)
}

// At a width of one, a ping's last instructions retire slowly enough for one more load to get in.
test "the deepest window can do that to a ping only if it's under the least length" {
  set_time_limit(120s)
  length = survey.least_ping_length - each(1, 0)
  machine = "{largest},width=1,memory_latency={Part.memory_latency.most}"
  is_served = is_faster_than_new_lines(machine, length, pings: 140, lines: 2)
  expect is_served == (length < survey.least_ping_length)
}

// Each ping's work has to be what the plain core gives it when it runs each program alone, and
// pausing between pings mustn't change a run.
fn expect_plain_pace(machine: Machine, programs: [Program], pings: Int, edit rng: random.Rng) {
  cycles = programs.map(program => plain.ping_cycles(machine, program))
  works = List.filled_by(pings, ping => cycles.sum(each => each[ping]))
  typical = works[rng.below(pings)] + 1
  schedule = Schedule {
    period: rng.between(1, 2 * typical),
    fixed_deadline: rng.between(1, 3 * typical),
  }

  var expected = Pace.new(schedule), pace = Pace.new(schedule)
  for work in works { expected.add_ping(work) }

  simulations = run_in_lockstep(machine, programs, pings, edit pace)
  expect (pace.pings, pace.cycles, pace.worst_ping, pace.worst_delay)
    == (expected.pings, expected.cycles, expected.worst_ping, expected.worst_delay)
  expect (pace.late_pings, pace.first_late_ping) == (expected.late_pings, expected.first_late_ping)
  expect pace.load() == expected.load()
  expect simulations == programs.map(program => try_out(machine, program).simulation)
}

test "surveys in lockstep have the plain core's pings, and the runs that they have alone" (
  seed: u64,
) {
  var rng = random.new(seed)
  machine = if rng.below(4) == 0 { random_wide_machine(edit rng) } else { random_machine(edit rng) }
  pings = rng.between(1, 140 >> rng.below(6))
  programs = List.filled_by(rng.between(1, 3), _ => random_survey(u64(rng.below(1000)), pings))
  expect_plain_pace(machine, programs, pings, edit rng)
}

test "so do the survey programs, in every size of core" {
  var rng = random.new(4)
  machine = Machine.parse("large,reorder_buffer={each(64, 256, 900, 8000, 65_536)}")
  expect_plain_pace(machine, [filter.program(2), sort.program(2), grid.program(2)], 2, edit rng)
}

test "a ping takes no cycles if it ends in the same one as the ping before" {
  var code = Builder.new(), rng = random.new(5)

  // The first pings are all done by the time that this load is, and so they retire together.
  code.load(1, isa.zero, code.zeros(1))
  survey.each_ping(edit code, 40, (edit _body) => {})
  program = code.finish()
  machine = Machine.parse("large,width=16")
  expect plain.ping_cycles(machine, program).has(0)
  expect_plain_pace(machine, [program], 40, edit rng)
}

test "a ping's last playing leaves its lines in the cache" {
  var code = Builder.new()
  recording_at = code.read_only(List.filled(8 * survey.recorded_pings, 0))
  survey.each_ping(edit code, each(128, 129, 256, 257), (edit body) => {
    body.compute_constant(:multiply, 1, survey.ping, 8)
    body.load(1, 1, recording_at)
  })

  // With a window of one, no wrong path can bring a stale line back.
  machine = Machine.parse("large,reorder_buffer=1")
  program = code.finish()
  var core = Core<256>.new(machine, program, Int.max_value())
  core.run_to_end()
  for address in 0..program.read_only_words {
    expect core.cache.access(address, core.now())?.wait == 0
  }
}

test "a lost wake-up stops the run, and doesn't hang it" {
  sim.allow_panics(1)
  machine = Machine.of(each(Preset.all))
  program = filter.program(1)
  tasks.isolated(() => {
    var core = Core<512>.new(machine, program, 1000)
    while core.renamed == 0 { core.step() }
    core.wake_ups.fill(0)
    core.run_to_end()
  }) catch _ {
    expect runtime.last_stop()?.message == "the core is deadlocked"
    return
  }

  panic("it ran on without the instructions that were never woken")
}

test "the slowest machine isn't taken to be deadlocked" {
  machine = Machine.parse("tiny,memory_latency={Part.memory_latency.most}")
  expect run(machine, grid.program(1), 500).ledger.cycles > 3 * longest_wait
}
