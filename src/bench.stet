// Paces machines against the sonar, and checks each run against the interpreter.
import parallel
import ./core/core
import ./expected
import ./isa { Outcome, Program }
import ./machine { Machine }
import ./pace { Pace, Schedule }
import ./prices { Prices }
import ./study { Workload }
import ./workloads/survey { Pings }

// All that `pace` and `trim` judge a machine by. The programs are built and interpreted just once.
pub type Bench {
  pub readonly workloads: List<Workload>,
  pub readonly pings: Pings,
  pub readonly schedule: Schedule,
  pub readonly prices: Prices,
  programs: List<Program>,
  outcomes: List<Outcome>,  // These are the interpreter's.
}

// `program_cycles` is in the order of the bench's workloads.
pub data Rating { machine: Machine, cost: Int, pace: Pace, program_cycles: List<Int> }

pub fn Bench.new(workloads: [Workload], pings: Pings, schedule: Schedule, prices: Prices) -> Bench {
  programs = workloads.map(workload => workload.program(pings))
  outcomes = parallel.map(programs, expected.outcome_of)
  Bench { workloads, pings, schedule, prices, programs, outcomes }
}

pub fn Bench.rate(self, machine: Machine) -> Rating {
  claim result.machine == machine and result.cost == @prices.cost(machine)
  claim result.pace.schedule == @schedule and result.pace.pings == @pings

  // The pings add up to the cycles of the programs' runs.
  claim result.pace.works.sum() == result.program_cycles.sum()

  var pace = Pace.new(@schedule)
  simulations = core.run_in_lockstep(machine, @programs, @pings, edit pace)
  for program, outcome in @outcomes { expected.check_match(outcome, simulations[program].outcome) }

  program_cycles = simulations.map(simulation => Int(simulation.ledger.cycles))
  Rating { machine, cost: @prices.cost(machine), pace, program_cycles }
}

// The machines share the host's cores.
pub fn Bench.rate_each(self, machines: [Machine]) -> List<Rating> {
  // No machine's rating depends on the others.
  claim result.size == machines.size
  claim every at, machine in machines { result[at] == @rate(machine) }

  parallel.map(machines, machine => @rate(machine))
}
