// Runs several programs a ping at a time, so that a ping's work can be added up and then forgotten.
// Each program has a core to itself, and runs just as it would alone.
part of core

// Runs each program to its end, and adds each ping's work to `pace`.
pub fn run_in_lockstep(
  machine: Machine,
  programs: [Program],
  pings: Int,
  edit pace: Pace,
) -> List<Simulation> {
  require pings >= 1
  claim never uses interpreter.apply
  claim never uses interpreter.holds

  match slots_needed(machine) {
    ..=256 => lockstep_with_slots<256>(machine, programs, pings, edit pace)
    ..=512 => lockstep_with_slots<512>(machine, programs, pings, edit pace)
    ..=1024 => lockstep_with_slots<1024>(machine, programs, pings, edit pace)
    ..=8192 => lockstep_with_slots<8192>(machine, programs, pings, edit pace)
    else => lockstep_with_slots<131_072>(machine, programs, pings, edit pace)
  }
}

fn lockstep_with_slots<n>(
  machine: Machine,
  programs: [Program],
  pings: Int,
  edit pace: Pace,
) -> List<Simulation> {
  proved require slots_needed(machine) <= n

  var cores = programs.map(program => Core<n>.new(machine, program, Int.max_value()))
  for ping in 0..pings {
    var work = 0
    for edit core in cores { work += core.run_ping(ping, pings) }
    pace.add_ping(work)
  }

  var simulations = List<Simulation>()
  for edit core in cores { simulations.push(core.finish()) }
  simulations
}

// Runs through the cycle in which this ping ends, and returns how many cycles that took. The last
// ping also takes the rest of the run.
fn Core.run_ping<n>(edit self, ping: Int, pings: Int) -> Int {
  proved require @is_sound()

  start = @now()
  while @is_running() and (@pings_ended <= ping or ping == pings - 1) { @run_stretch() }
  @now() - start
}
