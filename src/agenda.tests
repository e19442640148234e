import ./builder { Builder }

// It multiplies and stores, and takes longer for a larger count.
fn sample_program(count: Int) -> Program {
  var code = Builder.new()
  word = code.zeros(1)
  for step in 0..count {
    code.compute_constant(:multiply, 1, 2, step)
    code.increase(2, 1)
    code.store(1, 0, word)
  }

  code.halt()
  code.finish()
}

const descriptions: List<Text> = [
  "medium",
  "medium,miss_slots=8",
  "medium,width=8",
  "medium,store_queue=1",
  "medium,store_queue=2",
  "medium,miss_slots=8,alus=4",
  "medium",
]

test "several cores get every run done, in whatever order they finish" (
  cores: u8,
  turns: [u8; 20],
) {
  programs = [sample_program(5), sample_program(12)]
  machines = descriptions.map(Machine.parse)
  var agenda = Agenda.new(programs.size, machines), running = List<Job>()
  for turn in turns {
    while running.size <= cores % 6 and agenda.take_job() is some(job) { running.push(job) }
    if running.is_empty() { break }
    agenda.add(running.remove(turn % running.size).carry_out(programs, machines))
  }

  expect running.is_empty() and agenda.take_job() is none
  for program in 0..programs.size {
    for machine in 0..machines.size {
      alone = core.try_out(machines[machine], programs[program]).simulation
      expect agenda.instructions(program) == alone.outcome.instructions
      timing = agenda.timing(program, machines[machine])
      expect timing.ledger == alone.ledger and timing.speculation == alone.speculation
    }
  }
}

test "a machine isn't run if it only has more of what another never ran out of" {
  programs = [sample_program(12)]
  machines = descriptions.map(Machine.parse)
  var agenda = Agenda.new(programs.size, machines), simulated = List<Text>()
  while agenda.take_job() is some(job) {
    if job is :simulate(_, machine) { simulated.push(descriptions[machine]) }
    agenda.add(job.carry_out(programs, machines))
  }

  expect simulated.sorted()
    == ["medium", "medium,store_queue=1", "medium,store_queue=2", "medium,width=8"]
}
