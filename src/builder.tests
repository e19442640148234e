import sim
import tasks
import ./interpreter

const at: Register = 1
const word: Register = 2
const total: Register = 3

test "labels work forward and backward, in loops and calls" {
  var code = Builder.new()
  answer = code.zeros(1)
  numbers = code.words([3, 4, 5])
  add_square = code.label()
  done = code.label()

  code.set(at, 2)
  next_word = code.here()
  code.branch(:less, at, isa.zero, done)
  code.load(word, at, numbers)
  code.call(add_square)
  code.increase(at, -1)
  code.jump(next_word)

  code.place(add_square)
  code.compute(:multiply, word, word, word)
  code.compute(:add, total, total, word)
  code.return_to_caller()

  code.place(done)
  code.store(total, isa.zero, answer)
  code.halt()

  outcome = interpreter.run(code.finish())
  expect outcome.ending == :halted and outcome.memory == [50, 3, 4, 5]
}

fn jump_to_label_placed(times: Int) -> Program {
  var code = Builder.new()
  label = code.label()
  code.jump(label)
  for _ in 0..times { code.place(label) }
  code.finish()
}

test "a label has to be placed exactly once" {
  expect jump_to_label_placed(1).code == [:jump(1)]
  sim.allow_panics(2)
  expect tasks.isolated(() => jump_to_label_placed(0)) fails tasks.StopReport { .. }
  expect tasks.isolated(() => jump_to_label_placed(2)) fails tasks.StopReport { .. }
}
