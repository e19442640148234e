// Hands out a study's runs to the host's cores, and checks each against the interpreter.
//
// A study often gives a machine more of a part that it never runs out of. That run would be the
// same in every cycle, so it takes the smaller machine's timing.
import ./core/core { Speculation, Trial }
import ./expected
import ./isa { Outcome, Program }
import ./ledger { Ledger }
import ./machine { Machine, Part }

// Programs and machines go by their positions in the study.
pub type Job = interpret(program: Int) | simulate(program: Int, machine: Int)

pub type Done = interpreted(program: Int, Outcome) | simulated(program: Int, machine: Int, Trial)

spec fn Done.job(self) -> Job {
  match self {
    :interpreted(program, _) => :interpret(program)
    :simulated(program, machine, _) => :simulate(program, machine)
  }
}

pub fn Job.carry_out(self, programs: [Program], machines: [Machine]) -> Done {
  claim result.job() == self
  claim if self is :simulate(program, machine) {
    result == :simulated(program, machine, core.try_out(machines[machine], programs[program]))
  }

  match self {
    :interpret(program) => :interpreted(program, expected.outcome_of(programs[program]))
    :simulate(program, machine) => {
      :simulated(program, machine, core.try_out(machines[machine], programs[program]))
    }
  }
}

// What a report needs of a trial.
pub type Timing {
  pub readonly ledger: Ledger,
  pub readonly speculation: Speculation,
  pub readonly trial: ProofOnly<Trial>,
}
  claim @ledger == @trial.simulation.ledger and @speculation == @trial.simulation.speculation

type Progress = waiting | running | finished(Timing)

// One program's runs, which start once the interpreter has said what to expect of them.
type Batch { expected: Outcome? = none, runs: List<Progress> }

spec fn Batch.can_start(self, machine: Int) -> Bool {
  @expected is not none and @runs.get(machine) is some(:waiting)
}

pub type Agenda {
  machines: List<Machine>,
  leaders: List<Int?>,  // For each machine, one whose run might turn out to stand for its own.
  is_leader: List<Bool>,
  batches: List<Batch>,
  interpreters_started: Size = 0,
}
  claim @interpreters_started <= @batches.size
  claim every batch in @batches { batch.runs.size == @machines.size }
  claim every method {
    @machines == old @machines and @batches.size == old @batches.size
  }

  // Whether or not a machine was run, its timing is from a trial that stands for it, and that
  // matched the interpreter.
  claim every batch in @batches {
    every machine, run in batch.runs {
      if run is :finished(timing) {
        timing.trial.stands_for(@machines[machine])
          and batch.expected == timing.trial.simulation.outcome
      }
    }
  }

// Says that the job has been handed out, and its result hasn't been added.
spec fn Agenda.awaits(self, job: Job) -> Bool {
  match job {
    :interpret(program) =>
      0 <= program < @interpreters_started and @batches[program].expected is none
    :simulate(program, machine) => {
      0 <= program < @batches.size
        and 0 <= machine < @machines.size
        and @batches[program].runs[machine] is :running
    }
  }
}

// Says that the job has neither been handed out nor been spared.
spec fn Agenda.is_waiting(self, job: Job) -> Bool {
  match job {
    :interpret(program) => @interpreters_started <= program < @batches.size
    :simulate(program, machine) => {
      0 <= program < @batches.size
        and 0 <= machine < @machines.size
        and @batches[program].runs[machine] is :waiting
    }
  }
}

pub fn Agenda.new(program_count: Size, machines: [Machine]) -> Agenda {
  claim result.machines == machines and result.batches.size == program_count
  claim every job: Job { not result.awaits(job) }

  leaders = List.filled_by(machines.size, machine => leader_of(machine, machines))
  Agenda {
    machines: copy machines,
    is_leader: List.filled_by(machines.size, machine => leaders.has(machine)),
    leaders,
    batches: List.filled(program_count, Batch {
      runs: List.filled(machines.size, Progress.waiting),
    }),
  }
}

fn leader_of(machine: Int, machines: [Machine]) -> Int? {
  limits = Part.all.filter(Part.is_only_a_limit)
  machines[..machine].find_last_where(earlier => earlier.grows_into(machines[machine], limits))
}

// Returns none if no job can start until another is done, or if none is left.
pub fn Agenda.take_job(edit self) -> Job? {
  // Each job is handed out at most once, and only then is its result awaited.
  claim if result is some(job) { (old self).is_waiting(job) }
  claim every job: Job {
    @is_waiting(job) == ((old self).is_waiting(job) and result != job)
  }

  claim every job: Job {
    if @awaits(job) { (old self).awaits(job) or result == job }
  }

  // With no job to hand out and none to wait for, every run has been done.
  claim if result is none {
    every program, batch in @batches {
      every machine, run in batch.runs {
        run is :finished(_) or @awaits(:simulate(program, machine)) or @awaits(:interpret(program))
      }
    }
  }

  if @interpreters_started < @batches.size {
    @interpreters_started += 1
    return :interpret(@interpreters_started - 1)
  }

  (program, machine) = try @next_run()
  @batches[program].runs[machine] = :running
  :simulate(program, machine)
}

// A leader goes first, and a run waits for its leader while there's anything else to do. So that
// the cores finish together, long programs go before short ones, and later machines before earlier
// ones, since they're usually listed from small to large.
fn Agenda.next_run(self) -> (Int, Int)? {
  claim if result is some((program, machine)) { @is_waiting(:simulate(program, machine)) }
  claim if result is none {
    every batch in @batches {
      every machine in 0..@machines.size { not batch.can_start(machine) }
    }
  }

  var best: (Int, Int)? = none, best_rank = (-1, 0)
  for machine in reverse 0..@machines.size {
    invariant if best is none {
      best_rank.0 == -1 and every batch in @batches {
        every later in machine..@machines.size { not batch.can_start(later) }
      }
    }

    for program, batch in @batches {
      instructions = batch.expected?.instructions else continue
      if batch.runs[machine] is not :waiting { continue }
      is_held = @leaders[machine] is some(leader) and batch.runs[leader] is not :finished(_)
      rank = if is_held { (0, 0) } else { (1 + Int(@is_leader[machine]), instructions) }
      if rank > best_rank { (best, best_rank) = ((program, machine), rank) }
    }
  }

  best
}

pub fn Agenda.add(edit self, take done: Done) {
  // Whichever job it is, that one is no longer awaited, and none goes back to an earlier stage.
  claim every job: Job {
    if @awaits(job) { (old self).awaits(job) and job != (old done).job() }
  }

  claim every job: Job {
    if @is_waiting(job) { (old self).is_waiting(job) }
  }

  match take done {
    :interpreted(program, outcome) => {
      if @batches[program].expected is not none { panic("a program was interpreted twice") }
      @batches[program].expected = outcome
    }
    :simulated(program, machine, trial) => {
      simulation = trial.simulation
      outcome = @batches[program].expected else panic("a program was never interpreted")
      expected.check_match(outcome, simulation.outcome)
      if trial.machine != @machines[machine] { panic("a run was made on the wrong machine") }
      timing = Timing {
        ledger: simulation.ledger,
        speculation: simulation.speculation,
        trial: proof_only(trial),
      }

      for other, edit run in @batches[program].runs {
        invariant other <= machine or @batches[program].runs[machine] is :finished(_)

        is_same = run is :waiting and trial.machine.grows_into(@machines[other], trial.ample)
        if other == machine or is_same { run = :finished(timing) }
      }
    }
  }
}

pub fn Agenda.instructions(self, program: Int) -> Int {
  @batches[program].expected?.instructions else panic("a program was never interpreted")
}

pub fn Agenda.timing(self, program: Int, machine: Machine) -> Timing {
  claim result.trial.stands_for(machine)
  claim result.ledger.width == machine.size(:width)
  claim result.ledger.useful == @batches[program].expected?.instructions

  position = @machines.find(machine) else panic("that machine isn't in the study")
  :finished(timing) = @batches[program].runs[position] else panic("a run was never finished")
  timing
}
