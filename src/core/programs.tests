// Programs for the core's tests. Three kinds are random, and the last is written out by a test.
import random
import ../builder { Builder }
import ../isa { Condition, Instruction, Operand, Operation, Program, Register }
import ../machine { Machine }
import ../workloads/survey
import ./core { Simulation, checked_run }
import ./machines { random_machine }

const random_program_size = 40

// It may loop forever, or fault in any way.
pub fn random_program(edit rng: random.Rng) -> Program {
  var code = List<Instruction>()
  for index in 1..6 {
    code.push(:compute(:add, Register(index), 0, :constant(rng.between(1, 9))))
  }

  while code.size < random_program_size { code.push(random_instruction(edit rng, code.size)) }
  for _ in 0..rng.below(9) {
    code.push(if rng.below(4) == 0 { :halt } else { :jump(5) })
  }

  Program { code, memory: List.filled_by(200, _ => rng.between(0, 33)) }
}

fn random_instruction(edit rng: random.Rng, address: Int) -> Instruction {
  first = random_register(edit rng)
  second = random_register(edit rng)
  nearby = max(address + rng.between(-4, 8), 0)

  // Most accesses share a few words, in lines that compete for one set of a small cache.
  base = if rng.below(4) == 0 { second } else { isa.zero }
  offset = 32 * rng.below(1 + rng.below(6)) + rng.below(2)
  match rng.below(40) {
    0 => :jump(nearby)
    1..=2 => :call(builder.link, nearby)
    3 => :return_to(if rng.below(3) == 0 { first } else { builder.link })
    4..=11 => :branch(Condition.all[rng.below(Condition.all.size)], first, second, nearby)
    12..=15 => :compute(:add, first, first, :constant(1))
    16..=21 => :load(first, base, offset)
    22..=27 => :store(first, base, offset)
    else => {
      operation = Operation.all[rng.below(Operation.all.size)]
      :compute(operation, first, second, random_operand(edit rng))
    }
  }
}

// With so few registers, most instructions depend on others.
fn random_register(edit rng: random.Rng) -> Register { Register(rng.below(6)) }

fn random_operand(edit rng: random.Rng) -> Operand {
  match rng.below(8) {
    0 => :constant([Int.min_value(), Int.max_value(), -1, 64][rng.below(4)])
    1..=3 => :constant(rng.between(-3, 9))
    else => :register(random_register(edit rng))
  }
}

test "the random programs reach every ending, and recover often" {
  var rng = random.new(1), endings = Set<Text>(), recoveries = 0, instructions = 0
  for _ in 0..300 {
    simulation = checked_run(random_machine(edit rng), random_program(edit rng), 300)
    recoveries += simulation.speculation.recoveries
    instructions += simulation.outcome.instructions
    endings.add(match simulation.outcome.ending {
      :faulted(fault, _) => fault.name
      :halted => "halted"
      :reached_limit => "reached_limit"
    })
  }

  expect endings.size == 5 and recoveries > 1000 and instructions > 30_000
}

// A loop that never faults. Some of its registers are seldom written, so results are awaited from
// far away, and it reads and writes more lines than a small cache holds.
pub fn random_long_loop(edit rng: random.Rng, longest: Int = 150) -> Program {
  var code = Builder.new()
  _ = code.words(List.filled_by(1024, _ => rng.below(1024)))
  branch_odds = [8, 40, 400][rng.below(3)]
  again = code.here()
  for _ in 0..rng.between(5, longest) {
    target = Register(1 + rng.below(1 + rng.below(12)))
    source = Register(rng.below(13))
    match rng.below(10) {
      0..=2 => code.load(target, Register(20 + rng.below(4)), rng.below(1 + rng.below(512)))
      3 => code.store(source, Register(20 + rng.below(4)), rng.below(1 + rng.below(512)))
      4 => code.compute_constant(:bit_and, Register(21 + rng.below(3)), source, 511)
      5 => code.compute_constant([Operation.multiply, :divide][rng.below(2)], target, source, 3)
      else => code.compute(:add, target, source, Register(rng.below(13)))
    }

    if rng.below(branch_odds) == 0 {
      skipped = code.label()
      code.branch(:less, target, source, skipped)
      code.increase(target, 1)
      code.place(skipped)
    }
  }

  code.jump(again)
  code.finish()
}

// A survey of short pings, which reads a table that it seldom comes back to, and writes outputs.
// With a `lap_words` of 0 it plays its recording again. Otherwise it never hears a ping twice: it
// has the same code, but each lap reads a copy of the recording that's so many words further on.
pub fn random_survey(seed: u64, pings: survey.Pings, lap_words: Int = 0) -> Program {
  var rng = random.new(seed), code = Builder.new()
  ping_words = 8 * rng.between(1, 3)
  recording = List.filled_by(survey.recorded_pings * ping_words, _ => rng.below(100))
  _ = code.read_only(recording)
  table_lines = 1 << rng.below(9)
  table_at = code.zeros(8 * table_lines)
  outputs_at = code.zeros(survey.recorded_pings)
  if lap_words > 0 {
    for lap in 1..=pings / survey.recorded_pings {
      _ = code.zeros(lap * lap_words - code.zeros(0))
      _ = code.words(recording)
    }
  }

  [heard, samples, row, word] = [Register(1), Register(2), Register(3), Register(4)]
  survey.each_ping(edit code, pings, (edit body) => {
    body.compute_constant(:divide, samples, heard, survey.recorded_pings)
    body.compute_constant(:multiply, samples, samples, lap_words)
    body.compute_constant(:multiply, word, survey.ping, ping_words)
    body.compute(:add, samples, samples, word)
    body.compute_constant(:bit_and, row, heard, table_lines - 1)
    body.compute_constant(:shift_left, row, row, 3)
    body.load(word, row, table_at)
    for _ in 0..rng.between(1, 3) { body.load(word, samples, rng.below(ping_words)) }

    skipped = body.label()
    body.increase(word, -rng.below(100))
    body.branch(:less, word, isa.zero, skipped)
    body.store(word, survey.ping, outputs_at)
    body.place(skipped)
    body.increase(heard, 1)
  })

  code.finish()
}

// Runs some code that's written out many times, and then halts.
pub fn repeated(machine: Str, times: Int, body: fn(edit Builder)) -> Simulation {
  var code = Builder.new()
  _ = code.zeros(1000)
  for _ in 0..times { body(edit code) }
  code.halt()
  checked_run(Machine.parse(machine), code.finish())
}

pub fn load_next_line(edit code: Builder) {
  code.increase(1, 8)
  code.load(2, 1, 0)
}
