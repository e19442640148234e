// Runs the survey programs on several machines.
import parallel
import ./agenda { Agenda, Timing }
import ./isa { Program }
import ./machine { Machine, Part }
import ./workloads/filter
import ./workloads/grid
import ./workloads/sort
import ./workloads/survey { Pings }

pub table Workload | title: Str {
  filter           | "Sonar filtering"
  sort             | "Depth sorting"
  grid             | "Map gridding"
}

pub fn Workload.program(self, pings: Pings) -> Program {
  match self {
    :filter => filter.program(pings)
    :sort => sort.program(pings)
    :grid => grid.program(pings)
  }
}

pub data Candidate { name: Text, machine: Machine }

pub fn Candidate.parse(description: Str) -> Candidate {
  Candidate { name: description, machine: Machine.parse(description) }
}

// Makes a copy of the machine for each size of one part.
pub fn sweep(machine: Machine, part: Part, sizes: [Int]) -> List<Candidate> {
  claim succeeds == every size in sizes { part.least <= size <= part.most }
  claim if succeeds {
    result.size == sizes.size
      and every at, candidate in result { candidate.machine.is_resized(machine, part, sizes[at]) }
  }

  sizes.map(size => Candidate { name: "{part.name}={size}", machine: machine.resized(part, size) })
}

pub data Measurement { name: Text, timing: Timing }

// The measurements are in the order of the candidates.
pub data Study {
  workload: Workload,
  pings: Pings,
  instructions: Int,
  measurements: List<Measurement>,
}

// Runs every workload on every candidate. All the runs share the cores, so none waits for the
// slowest of one workload's.
pub fn measure(
  workloads: [Workload],
  pings: Pings,
  candidates: [Candidate],
  cores: Int,
) -> List<Study> {
  claim result.size == workloads.size
  claim every program, study in result {
    study.workload == workloads[program] and study.measurements.size == candidates.size
  }

  // Each column has its own machine's name and timing, and its useful slots are the instructions
  // that the heading counts.
  claim every study in result {
    every column, candidate in candidates {
      measured = study.measurements[column]
      measured.name == candidate.name
        and measured.timing.trial.stands_for(candidate.machine)
        and measured.timing.ledger.width == candidate.machine.size(:width)
        and measured.timing.ledger.useful == study.instructions
    }
  }

  programs = workloads.map(workload => workload.program(pings))
  machines = candidates.map(candidate => candidate.machine)
  agenda = parallel.work_through(
    Agenda.new(programs.size, machines),
    at_once: cores,
    next: (edit agenda) => agenda.take_job(),
    run: (take job) => job.carry_out(programs, machines),
    finish: (edit agenda, take done) => agenda.add(done),
  )

  List.filled_by(workloads.size, program => Study {
    workload: workloads[program],
    pings,
    instructions: agenda.instructions(program),
    measurements: candidates.map(candidate => Measurement {
      name: candidate.name,
      timing: agenda.timing(program, candidate.machine),
    }),
  })
}
