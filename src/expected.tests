import runtime
import sim
import tasks
import ./builder { Builder }

// It has a read-only word and then a writable one, and stores 7 at `address`.
fn storing_at(address: Int) -> Program {
  var code = Builder.new()
  _ = code.read_only([3])
  _ = code.words([5])
  code.set(1, 7)
  code.store(1, isa.zero, address)
  code.halt()
  code.finish()
}

fn panic_message(action: fn()) -> Text? {
  sim.allow_panics(1)
  tasks.isolated(action) catch _ { return runtime.last_stop()?.message }
  none
}

test "the expected memory leaves out the read-only words" {
  expect outcome_of(storing_at(1)).memory == [7]
}

test "a program that faults, or changes a read-only word, stops the tool" {
  (address, message) = each((-1, "a survey program faulted"), (0, "a read-only word was changed"))
  expect panic_message(() => { _ = outcome_of(storing_at(address)) }) == message
}

test "a run that differs from the interpreter's by one word stops the tool" {
  outcome = outcome_of(storing_at(1))
  check_match(outcome, outcome)
  expect panic_message(() => check_match(outcome, Outcome { ..outcome, memory: [8] }))
    == "the core and the interpreter disagree"
}
