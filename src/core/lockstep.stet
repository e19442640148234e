// Runs several programs a ping at a time, so that a ping's work can be added up and then forgotten.
// Each program has a core to itself, and runs just as it would alone.
part of core

// Runs each program to its end, and adds each ping's work to `pace`.
pub fn run_in_lockstep(
  machine: Machine,
  programs: [Program],
  pings: Int,
  edit pace: Pace,
) -> List<Simulation> {
  require pings >= 1
  claim has_paced(pace, old pace, pings, result) and result.size == programs.size
  claim never uses interpreter.apply
  claim never uses interpreter.holds

  (paced, simulations) = on_smallest_ring(machine, Lockstep { programs, pings, pace })
  pace = paced
  simulations
}

type Lockstep { programs: [Program], pings: Int, pace: Pace } where pings >= 1

Lockstep is Task {
  Result = (Pace, List<Simulation>)

  fn on_ring<n>(self, fitted: Fitted<n>) -> (Pace, List<Simulation>) {
    claim has_paced(result.0, @pace, @pings, result.1) and result.1.size == @programs.size

    var cores = List<Core<n>>(), pace = @pace
    cores.reserve(@programs.size)
    for program in @programs {
      cores.push(Core<n>.new(fitted.machine, program, Int.max_value()))
    }

    for ping in 0..@pings { pace.add_ping(run_ping_on_each(edit cores, ping, @pings)) }

    (pace, finish_each(edit cores))
  }
}

// So many pings have been added, and they have every cycle of these runs and no others.
pub spec fn has_paced(pace: Pace, earlier: Pace, pings: Int, runs: [Simulation]) -> Bool {
  pace.schedule == earlier.schedule
    and pace.pings == earlier.pings + pings
    and pace.cycles == earlier.cycles + runs.sum(run => run.ledger.cycles)
}

spec fn cycles_of<n>(cores: [Core<n>]) -> Int { cores.sum(core => core.ledger.cycles) }

// Returns the ping's work.
fn run_ping_on_each<n>(edit cores: [Core<n>], ping: Int, pings: Int) -> Size {
  proved require every core in cores { core.is_sound() }
  claim every core in cores { core.is_sound() }
  claim result == cycles_of(cores) - cycles_of(old cores)

  var work = 0
  for at in 0..cores.size { work += cores[at].run_ping(ping, pings) }

  work
}

fn finish_each<n>(edit cores: [Core<n>]) -> List<Simulation> {
  proved require every core in cores { core.is_sound() }
  claim result.size == cores.size and result.sum(run => run.ledger.cycles) == cycles_of(old cores)

  var simulations = List<Simulation>()
  for at in 0..cores.size {
    invariant simulations.size == at
      and simulations.sum(run => run.ledger.cycles) == cycles_of((old cores)[..at])

    simulations.push(cores[at].finish())
  }

  simulations
}

// Runs through the cycle in which this ping ends, and returns how many cycles that took. The last
// ping also takes the rest of the run.
fn Core.run_ping<n>(edit self, ping: Int, pings: Int) -> Int {
  proved require @is_sound()
  claim @is_sound() and result == @ledger.cycles - old @ledger.cycles
  claim if ping == pings - 1 { not @is_running() }

  start = @now()
  while @is_running() and (@pings_ended <= ping or ping == pings - 1) { @run_stretch() }
  @now() - start
}
