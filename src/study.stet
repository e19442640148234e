// Runs a survey program on several machines, and checks each run against the interpreter.
import parallel
import ./core/core { Speculation }
import ./interpreter
import ./isa { Program }
import ./ledger { Ledger }
import ./machine { Machine, Part }
import ./workloads/filter
import ./workloads/grid
import ./workloads/sort
import ./workloads/survey { Pings }

pub table Workload | title: Str {
  filter           | "Sonar filtering"
  sort             | "Depth sorting"
  grid             | "Map gridding"
}

fn Workload.program(self, pings: Pings) -> Program {
  match self {
    :filter => filter.program(pings)
    :sort => sort.program(pings)
    :grid => grid.program(pings)
  }
}

pub data Candidate { name: Text, machine: Machine }

pub fn Candidate.parse(description: Str) -> Candidate {
  Candidate { name: description, machine: Machine.parse(description) }
}

// Makes a copy of the machine for each size of one part.
pub fn sweep(machine: Machine, part: Part, sizes: [Int]) -> List<Candidate> {
  sizes.map(size => Candidate { name: "{part.name}={size}", machine: machine.resized(part, size) })
}

pub data Measurement { name: Text, ledger: Ledger, speculation: Speculation }

// The measurements are in the order of the candidates.
pub data Study {
  workload: Workload,
  pings: Pings,
  instructions: Int,
  measurements: List<Measurement>,
}

pub fn measure(workload: Workload, pings: Pings, candidates: [Candidate]) -> Study {
  program = workload.program(pings)
  expected = interpreter.run(program)
  if expected.ending != :halted { panic("a survey program faulted") }

  measurements = parallel.map(candidates, candidate => {
    simulation = core.run(candidate.machine, program)
    if simulation.outcome != expected { panic("the core and the interpreter disagree") }
    Measurement {
      name: candidate.name,
      ledger: simulation.ledger,
      speculation: simulation.speculation,
    }
  })

  Study { workload, pings, instructions: expected.instructions, measurements }
}
