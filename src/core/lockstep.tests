// Tests running several programs a ping at a time.
import random
import ../builder { Builder }
import ../pace { Schedule }
import ../workloads/filter
import ../workloads/grid
import ../workloads/sort
import ../workloads/survey
import ./machines { random_machine, random_wide_machine }
import ./plain
import ./programs { random_survey }

// Each ping's work has to be what the plain core gives it when it runs each program alone, and
// pausing between pings mustn't change a run.
fn expect_plain_pace(machine: Machine, programs: [Program], pings: Int, edit rng: random.Rng) {
  cycles = programs.map(program => plain.ping_cycles(machine, program))
  works = List.filled_by(pings, ping => cycles.sum(each => each[ping]))
  typical = works[rng.below(pings)] + 1
  schedule = Schedule {
    period: rng.between(1, 2 * typical),
    fixed_deadline: rng.between(1, 3 * typical),
  }

  var expected = Pace.new(schedule), pace = Pace.new(schedule)
  for work in works { expected.add_ping(work) }

  simulations = run_in_lockstep(machine, programs, pings, edit pace)
  expect (pace.pings, pace.cycles, pace.worst_ping, pace.worst_delay)
    == (expected.pings, expected.cycles, expected.worst_ping, expected.worst_delay)
  expect (pace.late_pings, pace.first_late_ping) == (expected.late_pings, expected.first_late_ping)
  expect pace.load() == expected.load()
  expect simulations == programs.map(program => try_out(machine, program).simulation)
}

test "surveys in lockstep have the plain core's pings, and the runs that they have alone" (
  seed: u64,
) {
  var rng = random.new(seed)
  machine = if rng.below(4) == 0 { random_wide_machine(edit rng) } else { random_machine(edit rng) }
  pings = rng.between(1, 140 >> rng.below(6))
  programs = List.filled_by(rng.between(1, 3), _ => random_survey(u64(rng.below(1000)), pings))
  expect_plain_pace(machine, programs, pings, edit rng)
}

test "the survey programs in lockstep have the plain core's pings, in every size of ring" {
  var rng = random.new(4)
  machine = Machine.parse("large,reorder_buffer={each(64, 256, 900, 8000, 65_536)}")
  expect_plain_pace(machine, [filter.program(2), sort.program(2), grid.program(2)], 2, edit rng)
}

test "a ping takes no cycles if it ends in the same one as the ping before" {
  var code = Builder.new(), rng = random.new(5)

  // The first pings are all done by the time that this load is, and so they retire together.
  code.load(1, isa.zero, code.zeros(1))
  survey.each_ping(edit code, 40, (edit _body) => {})
  program = code.finish()
  machine = Machine.parse("large,width=16")
  expect plain.ping_cycles(machine, program).has(0)
  expect_plain_pace(machine, [program], 40, edit rng)
}
