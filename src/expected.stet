// Holds each simulated run to the plain interpreter's. Only a bug can make these checks fail, so
// they panic, and no report is printed.
import ./interpreter
import ./isa { Outcome, Program }

// Runs a survey program on the interpreter. Like the core's outcome, this one leaves out the
// read-only words.
pub fn outcome_of(program: Program) -> Outcome {
  var outcome = interpreter.run(program)
  writable = outcome.memory.split_off(program.read_only_words)
  if outcome.memory != program.memory[..program.read_only_words] {
    panic("a read-only word was changed")
  }

  if outcome.ending != :halted { panic("a survey program faulted") }
  outcome.memory = writable
  outcome
}

pub fn check_match(interpreted: Outcome, simulated: Outcome) {
  claim simulated == interpreted

  if simulated != interpreted { panic("the core and the interpreter disagree") }
}
