// Hands out a study's runs to the host's cores, and checks each against the interpreter.
import ./core/core { Simulation, Speculation }
import ./interpreter
import ./isa { Outcome, Program }
import ./ledger { Ledger }
import ./machine { Machine }

// Programs and machines go by their positions in the study.
pub type Job = interpret(program: Int) | simulate(program: Int, machine: Int)

pub type Done =
  | interpreted(program: Int, Outcome)
  | simulated(program: Int, machine: Int, Simulation)

pub fn Job.carry_out(self, programs: [Program], machines: [Machine]) -> Done {
  match self {
    :interpret(program) => :interpreted(program, interpreter.run(programs[program]))
    :simulate(program, machine) => {
      :simulated(program, machine, core.run(machines[machine], programs[program]))
    }
  }
}

pub data Timing { ledger: Ledger, speculation: Speculation }

type Progress = waiting | running | finished(Timing)

// One program's runs, which start once the interpreter has said what to expect of them.
type Batch { expected: Outcome? = none, runs: List<Progress> }

pub type Agenda { machines: List<Machine>, batches: List<Batch>, interpreters_started: Size = 0 }

pub fn Agenda.new(program_count: Size, machines: [Machine]) -> Agenda {
  Agenda {
    machines: copy machines,
    batches: List.filled(program_count, Batch {
      runs: List.filled(machines.size, Progress.waiting),
    }),
  }
}

// Returns none if no job can start until another is done, or if none is left.
pub fn Agenda.take_job(edit self) -> Job? {
  if @interpreters_started < @batches.size {
    @interpreters_started += 1
    return :interpret(@interpreters_started - 1)
  }

  (program, machine) = try @next_run()
  @batches[program].runs[machine] = :running
  :simulate(program, machine)
}

fn Agenda.next_run(self) -> (Int, Int)? {
  for machine in 0..@machines.size {
    for program, batch in @batches {
      if batch.expected is not none and batch.runs[machine] is :waiting {
        return (program, machine)
      }
    }
  }

  none
}

pub fn Agenda.add(edit self, take done: Done) {
  match take done {
    :interpreted(program, outcome) => {
      if outcome.ending != :halted { panic("a survey program faulted") }
      @batches[program].expected = outcome
    }
    :simulated(program, machine, simulation) => {
      edit batch = @batches[program]
      if batch.expected != simulation.outcome { panic("the core and the interpreter disagree") }
      batch.runs[machine] =
        :finished(Timing { ledger: simulation.ledger, speculation: simulation.speculation })
    }
  }
}

pub fn Agenda.instructions(self, program: Int) -> Int {
  @batches[program].expected?.instructions else panic("a program was never interpreted")
}

pub fn Agenda.timing(self, program: Int, machine: Int) -> Timing {
  :finished(timing) = @batches[program].runs[machine] else panic("a run was never finished")
  timing
}
