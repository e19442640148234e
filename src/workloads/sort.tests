import ../interpreter

test "it sorts each ping's depths, and keeps their median" {
  outcome = interpreter.run(program(3))
  heard = recording()
  sorted = List.filled_by(3, ping => heard[ping * beams..(ping + 1) * beams].sorted())
  medians = sorted.map(depths => depths[beams / 2]) + List.filled(survey.recorded_pings - 3, 0)
  expect outcome.ending == :halted
  expect outcome.memory[..outcome.memory.size - frame_words * beams] == heard + sorted[2] + medians
}

test "the stack has room for a flat seabed, which is the quicksort's worst case" {
  var flat = program(1)
  flat.memory[..beams].fill(2000)
  expect interpreter.run(flat).ending == :halted
}
